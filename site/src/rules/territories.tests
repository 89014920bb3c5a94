import ./fixtures

expect describe(Territory.all) == "Worldwide"
expect describe([:japan, :canada, :united_states]) == "North America, Japan"
expect describe([:canada]) == "Canada"
expect describe(Territory.all.filter(it => it != :france)) == "Worldwide except France"
expect describe(Territory.all.filter(it => it != :russia)) == "Worldwide except Russia"
expect describe(inside([:rest(:other_europe), :single(:france)])) == "France, Rest of Europe"

expect describe(Rest.other_middle_east.territories().filter(it => it != :iran))
  == "Rest of the Middle East except Iran"

fn described(areas: [Area], left_out: [Area]) -> Text {
  describe(inside(areas).filter(it => not inside(left_out).has(it)))
}

test "most of a region is written by what it leaves out, but a few countries by name" {
  (europe, africa) = (Area.region(:europe), Area.region(:africa))
  expect described([europe], [:single(:france)]) == "Europe except France"
  expect described([europe], [:single(:iceland), :single(:france)])
    == "Europe except France, Iceland"
  expect described([europe], [:rest(:other_europe)]) == "Europe except Rest of Europe"
  expect described([europe, africa, :single(:japan)], [:single(:france), :single(:niger)])
    == "Japan; Europe except France; Africa except Niger"
  expect described([:world], [africa, :single(:france)]) == "Worldwide except France, Africa"
  expect described([africa], [:rest(:other_africa)])
    == "Morocco, Egypt, Nigeria, Kenya, South Africa"
}

test "the European Union is named only where all of its members are meant" {
  (union, europe) = (Area.european_union, Area.region(:europe))
  expect describe(fixtures.european_union()) == "European Union"
  expect described([union, :single(:canada), :single(:iceland), :single(:norway)], [])
    == "Canada, European Union, Norway, Iceland"
  expect described([:world], [union]) == "Worldwide except European Union"
  expect described([europe], [union, :single(:russia)]) == "Europe except European Union, Russia"
  expect described([europe], [:single(:russia)]) == "Europe except Russia"
  for member in fixtures.european_union() {
    expect described([union], [:single(member)]).split_text(", ").list().size == 26
  }
}

fn areas_in(names: Str) -> List<Area> {
  all_areas().filter(it => ", {names}, ".contains(", {it.label()}, "))
}

test "the words read back as exactly the territories that were chosen" (
  areas: List<Area>,
  left_out: List<Area>,
) {
  missing = inside(left_out)
  chosen = inside(areas).filter(it => not missing.has(it))
  var read = List<Area>()
  for phrase in describe(chosen).split_text("; ") {
    (named, excepted) = phrase.cut_text(" except ")
    outside = inside(areas_in(excepted else ""))
    for it in inside(areas_in(named)) {
      if not outside.has(it) { read.push(:single(it)) }
    }
  }

  expect inside(read) == chosen
}

test "the short names stand for exactly the territories that were chosen" (
  areas: List<Area>,
  left_out: Territory?,
) {
  chosen = inside(areas).filter(territory => territory != left_out)
  expect inside(as_areas(chosen)) == chosen
}

test "no two areas share a name" {
  expect Set.of(all_areas().map(area => "{area.label()}")).size == all_areas().size
}

fn codes(list: [Territory]) -> Text { list.map(it => it.code).join(" ") }

// The proofs take the table's regions as given, so they're written out again here.
test "each region has its own countries" {
  named = Territory.all.filter(it => not it.is_in_rest)
  expect Region.all.map(region => codes(inside([:region(region)]).filter(it => named.has(it)))) == [
    "US CA",
    "MX CO PE BR CL AR",
    "UK IE FR DE NL BE CH AT IT ES PT GR NO SE FI DK PL CZ UA",
    "TR IL AE",
    "MA EG NG KE ZA",
    "CN KR JP IN SG ID AU NZ",
  ]
  expect inside([:world]) == Territory.all
  for territory in Territory.all { expect inside([:single(territory)]) == [territory] }
}

// Saved licenses rest on these, so they must never change.
test "each “Rest of” entry has its own countries" {
  expect Rest.all.map(rest => codes(inside([:rest(rest)]).sorted_by(it => it.code))) == [
    "AG AI AW BB BL BM BO BQ BS BV BZ CR CU CW DM DO EC FK GD GF GL GP GS GT GY HN HT JM KN KY"
      + " LC MF MQ MS NI PA PM PR PY SR SV SX TC TT UY VC VE VG VI",
    "AD AL AM AX AZ BA BG BY CY EE FO GE GG GI HR HU IM IS JE LI LT LU LV MC MD ME MK MT RO RS"
      + " RU SI SJ SK SM VA XK",
    "BH IQ IR JO KW LB OM PS QA SA SY YE",
    "AO BF BI BJ BW CD CF CG CI CM CV DJ DZ EH ER ET GA GH GM GN GQ GW IO KM LR LS LY MG ML MR"
      + " MU MW MZ NA NE RE RW SC SD SH SL SN SO SS ST SZ TD TF TG TN TZ UG YT ZM ZW",
    "AF AQ AS BD BN BT CC CK CX FJ FM GU HK HM KG KH KI KP KZ LA LK MH MM MN MO MP MV MY NC NF"
      + " NP NR NU PF PG PH PK PN PW SB TH TJ TK TL TM TO TV TW UM UZ VN VU WF WS",
  ]
}
