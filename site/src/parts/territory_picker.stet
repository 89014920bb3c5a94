// The field in which territories are picked.
import widgets/combobox { MultiSelect, Option }
import widgets/menus { Popover }
import ../rules/picking { Pick }
import ../rules/territories { Rest, Territory }

fn as_option(pick: Pick) -> Option { Option { value: pick.label(), label: pick.label() } }

// MultiSelect hides an option that has a chip's value, but "Europe" has to be on offer while the
// chips say "Europe" and "Except France".
fn as_chip(pick: Pick) -> Option { Option { value: "Chip {pick.label()}", label: pick.label() } }

// MultiSelect always has an option ready for Enter. With nothing typed it's this one, which is no
// pick.
const prompt = Option { value: "", label: "Type a name, or move to one" }

fn options_for(search: Str, chosen: [Territory]) -> List<Option> {
  options = picking.matching(search, chosen).map(as_option)
  if picking.is_nothing_typed(search) { [prompt] + options } else { options }
}

// MultiSelect gives the chips that are left, and any option that's been taken.
fn territories_for(options: [Option], before: [Territory]) -> List<Territory> {
  var chosen: List<Territory> = before
  for chip in picking.chips(before) {
    if not options.has(as_chip(chip)) { chosen = picking.without_chip(chosen, chip) }
  }

  for pick in picking.all_picks() {
    if options.has(as_option(pick)) { chosen = picking.with_pick(chosen, pick) }
  }

  chosen
}

pub view TerritoryPicker(edit chosen: List<Territory>, edit search: Text) {
  <MultiSelect
    aria-label="Add a territory"
    placeholder={if @chosen.is_empty() { "A country, a region or Worldwide" } else { "Add…" }}
    chosen={picking.chips(@chosen).map(as_chip)}
    options={options_for(@search, @chosen)}
    no_options="No country or region has that name."
    on.search={@search = value}
    on.change={@chosen = territories_for(value, @chosen)}
  />
  <RestGuide/>
}

view RestGuide() {
  <Popover
    type="button"
    class="link rest-link"
    popup_label="“Rest of” entries"
    popup_class="rest-guide"
  >
    view label() { "What's in each “Rest of”?" }
    <dl>
      for rest in Rest.all {
        <dt>{rest.label}</dt>
        <dd>{rest.territories().map(it => it.label).join(", ")}</dd>
      }
    </dl>
  </Popover>
}
