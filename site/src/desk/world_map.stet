// Where a program may be shown, for the outlets and the term that were asked for.
import ../rules/areas { Area, inside }
import ../rules/rights { Rights, Showing, any_includes }
import ../rules/spans { Span }
import ../rules/terms
import ../rules/territories { Territory }
import ../wording
import ./map_layout

table Standing | label: Str {
  cleared      | "The whole term"
  partly       | "Part of it"
  uncleared    | "None of it"
}

data Tile { key area: Area, column: Int, row: Int, standing: Standing, summary: Text }

fn open_days(territory: Territory, request: Rights, windows: [Rights]) -> List<Span> {
  Rights { ..request, territories: [territory] }.days_covered_by(windows)
}

fn standing_of(area: Area, request: Rights, windows: [Rights]) -> Standing {
  // The map never calls a tile cleared unless the windows cover the whole request in all of it.
  claim every showing: Showing {
    if result == :cleared
        and area.has(showing.territory)
        and request.outlets.has(showing.outlet)
        and request.term.days().has(showing.day) {
      any_includes(windows, showing)
    }
  }

  places = inside([area])
  if (Rights { ..request, territories: places }).without(windows).is_empty() { return :cleared }
  if places.all(it => open_days(it, request, windows).is_empty()) { :uncleared } else { :partly }
}

fn describe(open: [Span], request: Rights) -> Text {
  if open.is_empty() { return "not cleared" }
  if open == [request.term.days()] { return "cleared" }
  "only {open.map(days => wording.term(terms.from_days(days))).join(" and ")}"
}

// If the area's countries differ, this names all but the most numerous kind.
fn summary_of(area: Area, request: Rights, windows: [Rights]) -> Text {
  var alike = Map<Text, List<Text>>()
  for it in inside([area]) {
    alike.get_or_insert(describe(open_days(it, request, windows), request), []).push(it.label)
  }

  usual = alike.keys().max_by(it => alike[it].size) else panic("no area is empty")
  if alike.size == 1 { return "{area.label()}: {usual}" }
  odd = alike.keys().filter(it => it != usual).map(it => "{alike[it].join(", ")}: {it}.")
  "{area.label()} varies. {odd.join(" ")} The others: {usual}."
}

pub view WorldMap(request: Rights, windows: List<Rights>, on.pick: Area) {
  live tiles = map_layout.tiles.map(((area, column, row)) => Tile {
    area,
    column,
    row,
    standing: standing_of(area, request, windows),
    summary: summary_of(area, request, windows),
  })

  <div class="map" role="group" aria-label="Territories of the world">
    for tile in @tiles {
      <button
        class="plain tile is-{tile.standing.name}"
        style.grid-column="{tile.column}"
        style.grid-row="{tile.row}"
        aria-label={tile.summary}
        aria-pressed={inside([tile.area]).all(it => request.territories.has(it))}
        data-tip="{tile.summary}"
        on.click={on.pick(tile.area)}
      >
        if tile.area is :single(territory) { {territory.code} } else { "…" }
      </button>
    }
  </div>
  <ul class="legend">
    for standing in Standing.all {
      <li>
        <span class="swatch is-{standing.name}"></span>
        "{standing.label} ({@tiles.count(it => it.standing == standing)})"
      </li>
    }
  </ul>

  // A tooltip can't be printed, or read by touch.
  for tile in @tiles if tile.area is :rest(_) and tile.standing == :partly {
    <small class="muted rest-note">{tile.summary}</small>
  }
}
