// Picks territories by country or region. Whatever lies inside a chosen region is offered as an
// exception, which is how to enter "Worldwide except France".
import text_search
import widgets/combobox { MultiSelect, Option }
import ../rules/territories { Area, Territory, all_areas, inside }

fn including(area: Area) -> Option { Option { value: area.label(), label: area.label() } }

fn excepting(area: Area) -> Option {
  Option { value: "-{area.label()}", label: "Except {area.label()}" }
}

fn offer(area: Area, chosen: [Territory]) -> Option {
  if inside([area]).all(territory => chosen.has(territory)) {
    excepting(area)
  } else {
    including(area)
  }
}

fn territories_for(picked: [Option]) -> List<Territory> {
  included = inside(all_areas().filter(area => picked.has(including(area))))
  excepted = inside(all_areas().filter(area => picked.has(excepting(area))))
  included.filter(territory => not excepted.has(territory))
}

pub view TerritoryPicker(edit chosen: List<Territory>) {
  var search = ""
  live offered = all_areas()
    .map(area => offer(area, @chosen))
    .filter(it => text_search.contains(it.label, @search))

  <MultiSelect
    aria-label="Add a territory"
    placeholder={if @chosen.is_empty() { "A country, a region or Worldwide" } else { "Add…" }}
    chosen={territories.as_areas(@chosen).map(including)}
    options={@offered}
    no_options="Not listed. Use its region's “Rest of” entry."
    on.search={@search = value}
    on.change={@chosen = territories_for(value)}
  />
}
