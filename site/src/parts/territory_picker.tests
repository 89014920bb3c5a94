import ../rules/territories { Area, inside }

// What's chosen after typing this text and pressing Enter.
fn entered(text: Str, chosen: [Territory]) -> List<Territory> {
  territories_for(picking.chips(chosen).map(as_option) + [options_for(text, chosen)[0]])
}

test "each name adds just its own area, and each exception removes just its own" {
  for area in all_areas() {
    expect entered(area.label(), []) == inside([area])
    expect entered(area.label(), inside([area])) == inside([area])
    expect entered(area.label(), Territory.all) == Territory.all
    expect entered("Except {area.label()}", Territory.all)
      == Territory.all.filter(it => not area.has(it))
  }
}

test "a name adds its area to whatever was chosen" (before: List<Area>, area: Area) {
  expect entered(area.label(), inside(before)) == inside(before + [area])
}
