import text_search
import ../rules/areas { Area, all_areas, inside }
import ../rules/fixtures { european_union }

// What's chosen after typing this text and pressing Enter.
fn entered(text: Str, chosen: [Territory]) -> List<Territory> {
  territories_for(picking.chips(chosen).map(as_chip) + [options_for(text, chosen)[0]], chosen)
}

test "each name adds just its own area, and each exception removes just its own" {
  for area in all_areas() {
    expect entered(area.label(), []) == inside([area])
    expect entered(area.label(), inside([area])) == inside([area])
    expect entered(area.label(), Territory.all) == Territory.all
    expect entered("Except {area.label()}", Territory.all)
      == Territory.all.filter(it => not area.has(it))
  }
}

test "a name adds its area to whatever was chosen" (before: List<Area>, area: Area) {
  expect entered(area.label(), inside(before)) == inside(before + [area])
}

test "a name adds all of its area, even one that has a chip with exceptions" (
  area: Area,
  left_out: Area,
) {
  before = inside([area]).filter(it => not left_out.has(it))
  expect entered(area.label(), before) == inside([area])
  expect entered(left_out.label(), before) == inside([area, left_out])
  expect not picking.chips(before).any(it => options_for("", before).has(as_chip(it)))
}

test "a code adds its territory to whatever was chosen" (before: List<Area>, territory: Territory) {
  for code in [territory.code, territory.code.lower_ascii()[..]] {
    expect entered(code, inside(before)) == inside(before + [Area.single(territory)])
    expect entered("Except {code}", Territory.all) == Territory.all.filter(it => it != territory)
  }
}

test "no two letters add a place that they don't begin a word of, or take one out" {
  letters = "abcdefghijklmnopqrstuvwxyz".chars.list()
  for typed in letters.flat_map(first => letters.map(second => "{first}{second}")) {
    if iso_codes.lower_ascii().contains(typed) or typed == "uk" { continue }
    if options_for(typed, []).first() is some(taken) {
      area = all_areas().first_where(it => it.label() == taken.label) else panic("it's no area")
      words = text_search.fold(area.names().join(" ")).replace("-", " ").split(' ').list()
      expect words.any(word => word.starts_with(typed))
      expect entered(typed, Territory.all) == Territory.all
    }
  }
}

// Every code in ISO 3166-1, and the one that's commonly used for Kosovo.
const iso_codes = """
  AD AE AF AG AI AL AM AO AQ AR AS AT AU AW AX AZ BA BB BD BE BF BG BH BI BJ BL BM BN BO BQ BR BS
  BT BV BW BY BZ CA CC CD CF CG CH CI CK CL CM CN CO CR CU CV CW CX CY CZ DE DJ DK DM DO DZ EC EE
  EG EH ER ES ET FI FJ FK FM FO FR GA GB GD GE GF GG GH GI GL GM GN GP GQ GR GS GT GU GW GY HK HM
  HN HR HT HU ID IE IL IM IN IO IQ IR IS IT JE JM JO JP KE KG KH KI KM KN KP KR KW KY KZ LA LB LC
  LI LK LR LS LT LU LV LY MA MC MD ME MF MG MH MK ML MM MN MO MP MQ MR MS MT MU MV MW MX MY MZ NA
  NC NE NF NG NI NL NO NP NR NU NZ OM PA PE PF PG PH PK PL PM PN PR PS PT PW PY QA RE RO RS RU RW
  SA SB SC SD SE SG SH SI SJ SK SL SM SN SO SR SS ST SV SX SY SZ TC TD TF TG TH TJ TK TL TM TN TO
  TR TT TV TW TZ UA UG UM US UY UZ VA VC VE VG VI VN VU WF WS YE YT ZA ZM ZW XK
  """

test "every country in the standard can be picked or excepted alone" {
  var found = Set<Territory>()
  for code in iso_codes.words() {
    expect options_for(code, []).size > 0
    [territory] = entered(code, []) else panic("{code} isn't one territory")
    expect territory.code == if code == "GB" { "UK" } else { code }
    expect entered("Except {code}", Territory.all) == Territory.all.filter(it => it != territory)
    expect entered(territory.code.lower_ascii(), []) == [territory]
    found.add(territory)
  }

  expect found.size == 250 and Territory.all.size == 250
}

test "a name that's part of a longer one, or that a country used to have, enters its own country" {
  for (typed, country) in [
    ("Niger", Territory.niger),
    ("Guinea", :guinea),
    ("Dominica", :dominica),
    ("Sudan", :sudan),
    ("Samoa", :samoa),
    ("Korea", :south_korea),
    ("Congo", :congo_brazzaville),
    ("Ivory Coast", :cote_d_ivoire),
    ("Aland", :aland_islands),
  ] {
    expect entered(typed, []) == [country]
  }
}

// An exception may have nothing on offer, if none of its place is chosen.
fn excepted(name: Str, chosen: [Territory]) -> List<Territory> {
  if options_for("Except {name}", chosen).is_empty() { return chosen }
  entered("Except {name}", chosen)
}

test "the EU adds or removes its 27 members and no other, whatever was chosen" (
  areas: List<Area>,
  left_out: List<Area>,
) {
  (members, missing) = (european_union(), inside(left_out))
  before = inside(areas).filter(it => not missing.has(it))
  for name in ["EU", " eu ", "European Union"] {
    expect entered(name, before) == Territory.all.filter(it => before.has(it) or members.has(it))
    expect excepted(name.trim(), before) == before.filter(it => not members.has(it))
  }
}

test "an exception's whole name is never taken for the start of another place's" {
  set_time_limit(120s)
  for area in all_areas() {
    others = Territory.all.filter(it => not area.has(it))
    for name in area.names() {
      expect (name, others.size - excepted(name, others).size) == (name, 0)
    }
  }
}

test "the start of “Europe” still enters Europe, and the world except the EU has 223 territories" {
  europe = inside([:region(:europe)])
  for typed in ["Eur", "Euro", "Europe"] {
    expect entered(typed, each([], european_union())) == europe
    expect entered("Except {typed}", europe).is_empty()
  }

  expect entered("Except EU", Territory.all).size == 223
}
