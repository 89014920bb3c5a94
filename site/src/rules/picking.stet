// How territories are picked by country or region. Whatever lies inside those that are chosen is
// offered as an exception, which is how to enter "Worldwide except France".
import ./territories { Area, Territory, all_areas, as_areas, inside }

pub type Pick = including(Area) | keeping(Area) | excepting(Area)

pub fn Pick.label(self) -> Text {
  match self {
    :including(area) => area.label()
    :keeping(area) => "{area.label()} (already included)"
    :excepting(area) => "Except {area.label()}"
  }
}

// What may be typed to get this pick.
pub fn Pick.spellings(self) -> List<Text> {
  match self {
    :including(area) | :keeping(area) => area.names()
    :excepting(area) => area.names().map(name => "Except {name}")
  }
}

pub fn all_picks() -> List<Pick> {
  all_areas().flat_map(area => [Pick.including(area), :keeping(area), :excepting(area)])
}

pub fn chips(chosen: [Territory]) -> List<Pick> {
  claim every pick: Pick {
    result.has(pick) == (pick is :including(area) and as_areas(chosen).has(area))
  }

  as_areas(chosen).map(area => Pick.including(area))
}

pub fn offers(area: Area, chosen: [Territory]) -> List<Pick> {
  // Enter takes the first, and entering a place's name must never take that place out.
  claim result.size > 0 and result[0] is not :excepting(_)
  claim every pick in result {
    pick == :including(area)
      or pick == :excepting(area)
      or (pick == :keeping(area) and every territory: Territory {
        if area.has(territory) { chosen.has(territory) }
      })
  }

  if inside([area]).all(territory => chosen.has(territory)) {
    [:keeping(area), :excepting(area)]
  } else {
    [:including(area)]
  }
}

pub fn territories_for(picks: [Pick]) -> List<Territory> {
  claim every territory: Territory {
    result.has(territory)
      == ((any area: Area { area.has(territory) and picks.has(:including(area)) })
        and not any area: Area { area.has(territory) and picks.has(:excepting(area)) })
  }

  proof territories.all_are_listed()
  Territory.all.filter(
    territory => picks.any(pick => pick is :including(area) and area.has(territory))
      and not picks.any(pick => pick is :excepting(area) and area.has(territory))
  )
}

// Taking an offer adds just its area, or if it's an exception, removes just that.
pub proof fn an_offer_changes_its_area(
  chosen: [Territory],
  area: Area,
  pick: Pick,
  picks: [Pick],
  territory: Territory,
) {
  require offers(area, chosen).has(pick)
  require every it: Pick { picks.has(it) == (chips(chosen).has(it) or it == pick) }
  claim territories_for(picks).has(territory)
    == if area.has(territory) { pick is not :excepting(_) } else { chosen.has(territory) }

  prove every it: Area {
    picks.has(:including(it)) == (as_areas(chosen).has(it) or pick == :including(it))
  }

  prove chosen.has(territory) == any it: Area { it.has(territory) and as_areas(chosen).has(it) }
}

// Removing a chip removes all of its area, and nothing else.
pub proof fn a_chip_takes_its_area(
  chosen: [Territory],
  area: Area,
  picks: [Pick],
  territory: Territory,
) {
  require chips(chosen).has(:including(area))
  require every it: Pick {
    picks.has(it) == (chips(chosen).has(it) and it != :including(area))
  }

  claim territories_for(picks).has(territory) == (chosen.has(territory) and not area.has(territory))
}
