import ./areas { all_areas, inside }
import ./fixtures

expect describe(Territory.all) == "Worldwide"
expect describe([:japan, :canada, :united_states]) == "North America, Japan"
expect describe([:canada]) == "Canada"
expect describe(Territory.all.filter(it => it != :france)) == "Worldwide except France"
expect describe(Territory.all.filter(it => it != :russia)) == "Worldwide except Russia"
expect describe(inside([:rest(:other_europe), :single(:france)])) == "France, Rest of Europe"

expect describe(Rest.other_middle_east.territories().filter(it => it != :iran))
  == "Rest of the Middle East except Iran"

fn described(areas: [Area], left_out: [Area]) -> Text {
  describe(inside(areas).filter(it => not inside(left_out).has(it)))
}

test "most of a region is written by what it leaves out, but a few countries by name" {
  (europe, africa) = (Area.region(:europe), Area.region(:africa))
  expect described([europe], [:single(:france)]) == "Europe except France"
  expect described([europe], [:single(:iceland), :single(:france)])
    == "Europe except France, Iceland"
  expect described([europe], [:rest(:other_europe)]) == "Europe except Rest of Europe"
  expect described([europe, africa, :single(:japan)], [:single(:france), :single(:niger)])
    == "Japan; Europe except France; Africa except Niger"
  expect described([:world], [africa, :single(:france)]) == "Worldwide except France, Africa"
  expect described([africa], [:rest(:other_africa)])
    == "Morocco, Egypt, Nigeria, Kenya, South Africa"
}

test "“Worldwide except” is written only where it saves more than one name" {
  expect described([:world], [:region(:africa)]) == "Worldwide except Africa"
  expect described([:world], [:region(:africa), :region(:asia_pacific)])
    == "North America, Latin America, Europe, Middle East"
}

test "“Rest of Europe” is named in place of the European Union if both are whole" {
  expect described([:european_union, :rest(:other_europe)], [])
    == "Europe except United Kingdom, Switzerland, Norway, Ukraine"
  expect as_areas(inside([:european_union, :rest(:other_europe)])).last() == :rest(:other_europe)
}

test "the European Union is named only where all of its members are meant" {
  (union, europe) = (Area.european_union, Area.region(:europe))
  expect describe(fixtures.european_union()) == "European Union"
  expect described([union, :single(:canada), :single(:iceland), :single(:norway)], [])
    == "Canada, European Union, Norway, Iceland"
  expect described([:world], [union]) == "Worldwide except European Union"
  expect described([europe], [union, :single(:russia)]) == "Europe except European Union, Russia"
  expect described([europe], [:single(:russia)]) == "Europe except Russia"
  for member in fixtures.european_union() {
    expect described([union], [:single(member)]).split_text(", ").list().size == 26
  }
}

fn areas_in(names: Str) -> List<Area> {
  all_areas().filter(it => ", {names}, ".contains(", {it.label()}, "))
}

test "the words read back as exactly the territories that were chosen" (
  areas: List<Area>,
  left_out: List<Area>,
) {
  missing = inside(left_out)
  chosen = inside(areas).filter(it => not missing.has(it))
  var read = List<Area>()
  for phrase in describe(chosen).split_text("; ") {
    (named, excepted) = phrase.cut_text(" except ")
    outside = inside(areas_in(excepted else ""))
    for it in inside(areas_in(named)) {
      if not outside.has(it) { read.push(:single(it)) }
    }
  }

  expect inside(read) == chosen
}

test "the short names stand for exactly the territories that were chosen" (
  areas: List<Area>,
  left_out: Territory?,
) {
  chosen = inside(areas).filter(territory => territory != left_out)
  expect inside(as_areas(chosen)) == chosen
}
