// How territories are picked by country or region. Whatever has some of those that are chosen is
// offered as an exception, which is how to enter "Worldwide except France".
import text_search
import ./areas { Area, all_areas, inside }
import ./naming { Naming }
import ./territories { Territory }

pub type Pick = including(Area) | keeping(Area) | excepting(Area)

fn Pick.area(self) -> Area {
  claim self == :including(result) or self == :keeping(result) or self == :excepting(result)

  match self {
    :including(area) | :keeping(area) | :excepting(area) => area
  }
}

pub fn Pick.label(self) -> Text {
  match self {
    :including(area) => area.label()
    :keeping(area) => "{area.label()} (already included)"
    :excepting(area) => "Except {area.label()}"
  }
}

// What may be typed to get this pick.
fn Pick.spellings(self) -> List<Text> {
  match self {
    :including(area) | :keeping(area) => area.names()
    :excepting(area) => area.names().map(name => "Except {name}")
  }
}

pub fn all_picks() -> List<Pick> {
  all_areas().flat_map(area => [Pick.including(area), :keeping(area), :excepting(area)])
}

// The chips stand for exactly the territories that are chosen.
pub fn chips(chosen: [Territory]) -> List<Pick> {
  claim every territory: Territory {
    chosen.has(territory)
      == ((any area: Area { area.has(territory) and result.has(:including(area)) })
        and not any area: Area { area.has(territory) and result.has(:excepting(area)) })
  }

  Naming { named, excepted } = Naming.of(chosen)
  named.map(area => Pick.including(area)) + excepted.map(area => Pick.excepting(area))
}

fn offers(area: Area, chosen: [Territory]) -> List<Pick> {
  // Enter takes the first, and entering a place's name must never take that place out.
  claim result.size > 0 and result[0] is not :excepting(_)
  claim every pick in result {
    pick == :including(area)
      or pick == :excepting(area)
      or (pick == :keeping(area) and every territory: Territory {
        if area.has(territory) { chosen.has(territory) }
      })
  }

  members = inside([area])
  if members.all(territory => chosen.has(territory)) {
    [:keeping(area), :excepting(area)]
  } else if members.any(territory => chosen.has(territory)) {
    [:including(area), :excepting(area)]
  } else {
    [:including(area)]
  }
}

// The offers that fit what's been typed. Enter takes the first, so the best fit leads, and an
// exception never wins a tie.
pub fn matching(search: Str, chosen: [Territory]) -> List<Pick> {
  typed = as_words(search)
  found = all_areas()
    .flat_map(area => offers(area, chosen))
    .filter_map(pick => (pick, try fit(pick, typed)))
    .sorted_by(((pick, how)) => (Int(how), pick is :excepting(_)))
    .map(((pick, _)) => pick)

  if found.first() is some(best) and is_wrong_exception(best, typed) { [] } else { found }
}

// What's typed is the whole name of an exception, but not of this one. With no member chosen,
// “Except EU” isn't on offer, and mustn't be taken for the start of “Except Europe”.
fn is_wrong_exception(pick: Pick, typed: Str) -> Bool {
  pick is :excepting(_)
    and fit(pick, typed) != :whole_name
    and all_areas().any(area => fit(:excepting(area), typed) == :whole_name)
}

pub fn is_nothing_typed(search: Str) -> Bool { as_words(search).is_blank() }

// Each word has a space before it, so that "us" isn't found in "Australia".
fn as_words(text: Str) -> Text { " " + text_search.fold(text.trim()).replace("-", " ") }

// The best fit is first.
type Fit = whole_name | start_of_name | later_word

fn fit(pick: Pick, typed: Str) -> Fit? {
  names = pick.spellings().map(it => as_words(it))
  if names.any(it => it == typed) { return :whole_name }
  if names.any(it => it.starts_with(typed)) { return :start_of_name }
  if names.any(it => it.contains(typed)) { :later_word } else { none }
}

// Taking an offer adds just its area, or if it's an exception, removes just that.
pub fn with_pick(chosen: [Territory], pick: Pick) -> List<Territory> {
  claim every territory: Territory {
    result.has(territory)
      == if pick.area().has(territory) { pick is not :excepting(_) } else { chosen.has(territory) }
  }

  with_area(chosen, pick.area(), pick is not :excepting(_))
}

// Removing a chip removes just its area, or if it's an exception, puts just that back.
pub fn without_chip(chosen: [Territory], chip: Pick) -> List<Territory> {
  claim every territory: Territory {
    result.has(territory)
      == if chip.area().has(territory) { chip is :excepting(_) } else { chosen.has(territory) }
  }

  with_area(chosen, chip.area(), chip is :excepting(_))
}

fn with_area(chosen: [Territory], area: Area, is_in: Bool) -> List<Territory> {
  proof territories.all_are_listed()
  Territory.all.filter(territory => if area.has(territory) { is_in } else { chosen.has(territory) })
}
