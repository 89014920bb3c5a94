import ../rules/territories { Area, inside }

// What's chosen after typing this text and pressing Enter.
fn entered(text: Str, chosen: [Territory]) -> List<Territory> {
  territories_for(picking.chips(chosen).map(as_option) + [options_for(text, chosen)[0]])
}

test "each name adds just its own area, and each exception removes just its own" {
  for area in all_areas() {
    expect entered(area.label(), []) == inside([area])
    expect entered(area.label(), inside([area])) == inside([area])
    expect entered(area.label(), Territory.all) == Territory.all
    expect entered("Except {area.label()}", Territory.all)
      == Territory.all.filter(it => not area.has(it))
  }
}

test "a name adds its area to whatever was chosen" (before: List<Area>, area: Area) {
  expect entered(area.label(), inside(before)) == inside(before + [area])
}

test "each code on the map enters its own territory" (before: List<Area>) {
  for territory in Territory.all.filter(it => it.code != "…") {
    for code in [territory.code, territory.code.lower_ascii()[..]] {
      expect entered(code, inside(before)) == inside(before + [Area.single(territory)])
      expect entered("Except {code}", Territory.all) == Territory.all.filter(it => it != territory)
    }
  }
}

// Two letters may be the code of a country that isn't listed, as RU is.
test "no two letters add a place that they don't begin a word of, or take one out" {
  letters = "abcdefghijklmnopqrstuvwxyz".chars.list()
  for typed in letters.flat_map(first => letters.map(second => "{first}{second}")) {
    if Territory.all.any(it => it.code.lower_ascii() == typed) { continue }
    if options_for(typed, []).first() is some(taken) {
      words = text_search.fold(taken.label).replace("-", " ").split(' ').list()
      expect words.any(word => word.starts_with(typed))
      expect entered(typed, Territory.all) == Territory.all
    }
  }
}
