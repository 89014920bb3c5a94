expect describe(Territory.all) == "Worldwide"
expect describe([:japan, :canada, :united_states]) == "North America, Japan"
expect describe([:canada]) == "Canada"
expect describe(Territory.all.filter(it => it != :france)) == "Worldwide except France"

test "the short names stand for exactly the territories that were chosen" (
  areas: List<Area>,
  left_out: Territory?,
) {
  chosen = inside(areas).filter(territory => territory != left_out)
  expect inside(as_areas(chosen)) == chosen
}

test "no two areas share a name, and no two territories share a tile" {
  expect Set.of(all_areas().map(area => "{area.label()}")).size == all_areas().size
  expect Set.of(Territory.all.map(it => (it.column, it.row))).size == Territory.all.size
}

// The proofs take the table's regions as given, so they're written out again here.
test "each region has its own countries" {
  expect Region.all.map(region => inside([:region(region)]).map(it => it.code).join(" ")) == [
    "US CA",
    "MX CO PE BR CL AR …",
    "UK IE FR DE NL BE CH AT IT ES PT GR NO SE FI DK PL CZ UA …",
    "TR IL AE …",
    "MA EG NG KE ZA …",
    "CN KR JP IN SG ID AU NZ …",
  ]
  expect inside([:world]) == Territory.all
  for territory in Territory.all { expect inside([:single(territory)]) == [territory] }
}
