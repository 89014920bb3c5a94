expect describe(Territory.all) == "Worldwide"
expect describe([:japan, :canada, :united_states]) == "North America, Japan"
expect describe([:canada]) == "Canada"
expect describe(Territory.all.filter(it => it != :france)) == "Worldwide except France"

test "the short names stand for exactly the territories that were chosen" (
  areas: List<Area>,
  left_out: Territory?,
) {
  chosen = inside(areas).filter(territory => territory != left_out)
  expect inside(as_areas(chosen)) == chosen
}

test "no two areas share a name, and no two territories share a tile" {
  expect Set.of(all_areas().map(area => "{area.label()}")).size == all_areas().size
  expect Set.of(Territory.all.map(it => (it.column, it.row))).size == Territory.all.size
}
