import ./areas { all_areas, inside }

test "no two areas share a name" {
  expect Set.of(all_areas().map(area => "{area.label()}")).size == all_areas().size
}

fn codes(list: [Territory]) -> Text { list.map(it => it.code).join(" ") }

// The proofs take the table's regions as given, so they're written out again here.
test "each region has its own countries" {
  named = Territory.all.filter(it => not it.is_in_rest)
  expect Region.all.map(region => codes(inside([:region(region)]).filter(it => named.has(it)))) == [
    "US CA",
    "MX CO PE BR CL AR",
    "UK IE FR DE NL BE CH AT IT ES PT GR NO SE FI DK PL CZ UA",
    "TR IL AE",
    "MA EG NG KE ZA",
    "CN KR JP IN SG ID AU NZ",
  ]
  expect inside([:world]) == Territory.all
  for territory in Territory.all { expect inside([:single(territory)]) == [territory] }
}

// Saved licenses rest on these, so they must never change.
test "each “Rest of” entry has its own countries" {
  expect Rest.all.map(rest => codes(inside([:rest(rest)]).sorted_by(it => it.code))) == [
    "AG AI AW BB BL BM BO BQ BS BV BZ CR CU CW DM DO EC FK GD GF GL GP GS GT GY HN HT JM KN KY"
      + " LC MF MQ MS NI PA PM PR PY SR SV SX TC TT UY VC VE VG VI",
    "AD AL AM AX AZ BA BG BY CY EE FO GE GG GI HR HU IM IS JE LI LT LU LV MC MD ME MK MT RO RS"
      + " RU SI SJ SK SM VA XK",
    "BH IQ IR JO KW LB OM PS QA SA SY YE",
    "AO BF BI BJ BW CD CF CG CI CM CV DJ DZ EH ER ET GA GH GM GN GQ GW IO KM LR LS LY MG ML MR"
      + " MU MW MZ NA NE RE RW SC SD SH SL SN SO SS ST SZ TD TF TG TN TZ UG YT ZM ZW",
    "AF AQ AS BD BN BT CC CK CX FJ FM GU HK HM KG KH KI KP KZ LA LK MH MM MN MO MP MV MY NC NF"
      + " NP NR NU PF PG PH PK PN PW SB TH TJ TK TL TM TO TV TW UM UZ VN VU WF WS",
  ]
}
