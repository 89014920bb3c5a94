// Where a program may be shown, for the outlets and the term that were asked for.
import ../rules/rights { Rights, Showing, any_includes }
import ../rules/spans { Span }
import ../rules/terms
import ../rules/territories { Territory }
import ../wording

table Standing | label: Str {
  cleared      | "The whole term"
  partly       | "Part of it"
  uncleared    | "None of it"
}

data Tile { key territory: Territory, standing: Standing, open: List<Span> }

fn tile_for(territory: Territory, request: Rights, windows: [Rights]) -> Tile {
  // The map never calls a territory cleared unless the windows cover the whole request there.
  claim every showing: Showing {
    if result.standing == :cleared
        and showing.territory == territory
        and request.outlets.has(showing.outlet)
        and request.term.days().has(showing.day) {
      any_includes(windows, showing)
    }
  }

  here = Rights { ..request, territories: [territory] }
  open = here.days_covered_by(windows)
  prove every showing: Showing {
    if open == [request.term.days()] and here.includes(showing) {
      spans.any_has(open, showing.day) and any_includes(windows, showing)
    }
  }

  standing: Standing = if open.is_empty() {
    :uncleared
  } else if open == [request.term.days()] {
    :cleared
  } else {
    :partly
  }

  Tile { territory, standing, open }
}

fn describe(tile: Tile) -> Text {
  detail = match tile.standing {
    :cleared => "cleared"
    :partly => "only {tile.open.map(days => wording.term(terms.from_days(days))).join(" and ")}"
    :uncleared => "not cleared"
  }

  "{tile.territory.label}: {detail}"
}

pub view WorldMap(request: Rights, windows: List<Rights>, on.pick: Territory) {
  live tiles = Territory.all.map(territory => tile_for(territory, request, windows))

  <div class="map" role="group" aria-label="Territories of the world">
    for tile in @tiles {
      <button
        class="plain tile is-{tile.standing.name}"
        style.grid-column="{tile.territory.column}"
        style.grid-row="{tile.territory.row}"
        aria-label={describe(tile)}
        aria-pressed={request.territories.has(tile.territory)}
        data-tip="{describe(tile)}"
        on.click={on.pick(tile.territory)}
      >
        {tile.territory.code}
      </button>
    }
  </div>
  <ul class="legend">
    for standing in Standing.all {
      <li>
        <span class="swatch is-{standing.name}"></span>
        "{standing.label} ({@tiles.count(it => it.standing == standing)})"
      </li>
    }
  </ul>
}
