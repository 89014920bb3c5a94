// The field in which territories are picked.
import text_search
import widgets/combobox { MultiSelect, Option }
import ../rules/picking { Pick }
import ../rules/territories { Territory, all_areas }

fn as_option(pick: Pick) -> Option { Option { value: pick.label(), label: pick.label() } }

fn options_for(search: Str, chosen: [Territory]) -> List<Option> {
  all_areas()
    .flat_map(area => picking.offers(area, chosen).map(as_option))
    .filter(it => text_search.contains(it.label, search))
}

fn territories_for(options: [Option]) -> List<Territory> {
  picking.territories_for(picking.all_picks().filter(pick => options.has(as_option(pick))))
}

pub view TerritoryPicker(edit chosen: List<Territory>) {
  var search = ""

  <MultiSelect
    aria-label="Add a territory"
    placeholder={if @chosen.is_empty() { "A country, a region or Worldwide" } else { "Add…" }}
    chosen={picking.chips(@chosen).map(as_option)}
    options={options_for(@search, @chosen)}
    no_options="Not listed. Use its region's “Rest of” entry."
    on.search={@search = value}
    on.change={@chosen = territories_for(value)}
  />
}
