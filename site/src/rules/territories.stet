// Where a program may be shown: every entry of ISO 3166-1, and Kosovo.

pub table Region | label: Str {
  north_america  | "North America"
  latin_america  | "Latin America"
  europe         | "Europe"
  middle_east    | "Middle East"
  africa         | "Africa"
  asia_pacific   | "Asia-Pacific"
}

// A name for those of a region's territories that are marked `is_in_rest`.
pub table Rest       | label: Str                | region: Region {
  other_americas     | "Rest of the Americas"    | :latin_america
  other_europe       | "Rest of Europe"          | :europe
  other_middle_east  | "Rest of the Middle East" | :middle_east
  other_africa       | "Rest of Africa"          | :africa
  other_asia_pacific | "Rest of Asia-Pacific"    | :asia_pacific
}

// Saved licenses use the “Rest of” names, so to move a territory into or out of one would change
// what they grant. Those of each are kept together, which is what lets them be saved as one name.
pub table Territory        | label: Str                                     | code: Str | region: Region | is_in_rest: Bool {
  united_states            | "United States"                                | "US"      | :north_america | false
  canada                   | "Canada"                                       | "CA"      | :north_america | false
  mexico                   | "Mexico"                                       | "MX"      | :latin_america | false
  colombia                 | "Colombia"                                     | "CO"      | :latin_america | false
  peru                     | "Peru"                                         | "PE"      | :latin_america | false
  brazil                   | "Brazil"                                       | "BR"      | :latin_america | false
  chile                    | "Chile"                                        | "CL"      | :latin_america | false
  argentina                | "Argentina"                                    | "AR"      | :latin_america | false
  anguilla                 | "Anguilla"                                     | "AI"      | :latin_america | true
  antigua_and_barbuda      | "Antigua and Barbuda"                          | "AG"      | :latin_america | true
  aruba                    | "Aruba"                                        | "AW"      | :latin_america | true
  bahamas                  | "Bahamas"                                      | "BS"      | :latin_america | true
  barbados                 | "Barbados"                                     | "BB"      | :latin_america | true
  belize                   | "Belize"                                       | "BZ"      | :latin_america | true
  bermuda                  | "Bermuda"                                      | "BM"      | :latin_america | true
  bolivia                  | "Bolivia"                                      | "BO"      | :latin_america | true
  bouvet_island            | "Bouvet Island"                                | "BV"      | :latin_america | true
  british_virgin_islands   | "British Virgin Islands"                       | "VG"      | :latin_america | true
  caribbean_netherlands    | "Caribbean Netherlands"                        | "BQ"      | :latin_america | true
  cayman_islands           | "Cayman Islands"                               | "KY"      | :latin_america | true
  costa_rica               | "Costa Rica"                                   | "CR"      | :latin_america | true
  cuba                     | "Cuba"                                         | "CU"      | :latin_america | true
  curacao                  | "Curaçao"                                      | "CW"      | :latin_america | true
  dominica                 | "Dominica"                                     | "DM"      | :latin_america | true
  dominican_republic       | "Dominican Republic"                           | "DO"      | :latin_america | true
  ecuador                  | "Ecuador"                                      | "EC"      | :latin_america | true
  el_salvador              | "El Salvador"                                  | "SV"      | :latin_america | true
  falkland_islands         | "Falkland Islands"                             | "FK"      | :latin_america | true
  french_guiana            | "French Guiana"                                | "GF"      | :latin_america | true
  greenland                | "Greenland"                                    | "GL"      | :latin_america | true
  grenada                  | "Grenada"                                      | "GD"      | :latin_america | true
  guadeloupe               | "Guadeloupe"                                   | "GP"      | :latin_america | true
  guatemala                | "Guatemala"                                    | "GT"      | :latin_america | true
  guyana                   | "Guyana"                                       | "GY"      | :latin_america | true
  haiti                    | "Haiti"                                        | "HT"      | :latin_america | true
  honduras                 | "Honduras"                                     | "HN"      | :latin_america | true
  jamaica                  | "Jamaica"                                      | "JM"      | :latin_america | true
  martinique               | "Martinique"                                   | "MQ"      | :latin_america | true
  montserrat               | "Montserrat"                                   | "MS"      | :latin_america | true
  nicaragua                | "Nicaragua"                                    | "NI"      | :latin_america | true
  panama                   | "Panama"                                       | "PA"      | :latin_america | true
  paraguay                 | "Paraguay"                                     | "PY"      | :latin_america | true
  puerto_rico              | "Puerto Rico"                                  | "PR"      | :latin_america | true
  saint_barthelemy         | "Saint Barthélemy"                             | "BL"      | :latin_america | true
  saint_kitts_and_nevis    | "Saint Kitts and Nevis"                        | "KN"      | :latin_america | true
  saint_lucia              | "Saint Lucia"                                  | "LC"      | :latin_america | true
  saint_martin             | "Saint Martin"                                 | "MF"      | :latin_america | true
  saint_pierre             | "Saint Pierre and Miquelon"                    | "PM"      | :latin_america | true
  saint_vincent            | "Saint Vincent and the Grenadines"             | "VC"      | :latin_america | true
  sint_maarten             | "Sint Maarten"                                 | "SX"      | :latin_america | true
  south_georgia            | "South Georgia and the South Sandwich Islands" | "GS"      | :latin_america | true
  suriname                 | "Suriname"                                     | "SR"      | :latin_america | true
  trinidad_and_tobago      | "Trinidad and Tobago"                          | "TT"      | :latin_america | true
  turks_and_caicos         | "Turks and Caicos Islands"                     | "TC"      | :latin_america | true
  uruguay                  | "Uruguay"                                      | "UY"      | :latin_america | true
  us_virgin_islands        | "US Virgin Islands"                            | "VI"      | :latin_america | true
  venezuela                | "Venezuela"                                    | "VE"      | :latin_america | true
  united_kingdom           | "United Kingdom"                               | "UK"      | :europe        | false
  ireland                  | "Ireland"                                      | "IE"      | :europe        | false
  france                   | "France"                                       | "FR"      | :europe        | false
  germany                  | "Germany"                                      | "DE"      | :europe        | false
  netherlands              | "Netherlands"                                  | "NL"      | :europe        | false
  belgium                  | "Belgium"                                      | "BE"      | :europe        | false
  switzerland              | "Switzerland"                                  | "CH"      | :europe        | false
  austria                  | "Austria"                                      | "AT"      | :europe        | false
  italy                    | "Italy"                                        | "IT"      | :europe        | false
  spain                    | "Spain"                                        | "ES"      | :europe        | false
  portugal                 | "Portugal"                                     | "PT"      | :europe        | false
  greece                   | "Greece"                                       | "GR"      | :europe        | false
  norway                   | "Norway"                                       | "NO"      | :europe        | false
  sweden                   | "Sweden"                                       | "SE"      | :europe        | false
  finland                  | "Finland"                                      | "FI"      | :europe        | false
  denmark                  | "Denmark"                                      | "DK"      | :europe        | false
  poland                   | "Poland"                                       | "PL"      | :europe        | false
  czechia                  | "Czechia"                                      | "CZ"      | :europe        | false
  ukraine                  | "Ukraine"                                      | "UA"      | :europe        | false
  aland_islands            | "Åland Islands"                                | "AX"      | :europe        | true
  albania                  | "Albania"                                      | "AL"      | :europe        | true
  andorra                  | "Andorra"                                      | "AD"      | :europe        | true
  armenia                  | "Armenia"                                      | "AM"      | :europe        | true
  azerbaijan               | "Azerbaijan"                                   | "AZ"      | :europe        | true
  belarus                  | "Belarus"                                      | "BY"      | :europe        | true
  bosnia_and_herzegovina   | "Bosnia and Herzegovina"                       | "BA"      | :europe        | true
  bulgaria                 | "Bulgaria"                                     | "BG"      | :europe        | true
  croatia                  | "Croatia"                                      | "HR"      | :europe        | true
  cyprus                   | "Cyprus"                                       | "CY"      | :europe        | true
  estonia                  | "Estonia"                                      | "EE"      | :europe        | true
  faroe_islands            | "Faroe Islands"                                | "FO"      | :europe        | true
  georgia                  | "Georgia"                                      | "GE"      | :europe        | true
  gibraltar                | "Gibraltar"                                    | "GI"      | :europe        | true
  guernsey                 | "Guernsey"                                     | "GG"      | :europe        | true
  hungary                  | "Hungary"                                      | "HU"      | :europe        | true
  iceland                  | "Iceland"                                      | "IS"      | :europe        | true
  isle_of_man              | "Isle of Man"                                  | "IM"      | :europe        | true
  jersey                   | "Jersey"                                       | "JE"      | :europe        | true
  kosovo                   | "Kosovo"                                       | "XK"      | :europe        | true
  latvia                   | "Latvia"                                       | "LV"      | :europe        | true
  liechtenstein            | "Liechtenstein"                                | "LI"      | :europe        | true
  lithuania                | "Lithuania"                                    | "LT"      | :europe        | true
  luxembourg               | "Luxembourg"                                   | "LU"      | :europe        | true
  malta                    | "Malta"                                        | "MT"      | :europe        | true
  moldova                  | "Moldova"                                      | "MD"      | :europe        | true
  monaco                   | "Monaco"                                       | "MC"      | :europe        | true
  montenegro               | "Montenegro"                                   | "ME"      | :europe        | true
  north_macedonia          | "North Macedonia"                              | "MK"      | :europe        | true
  romania                  | "Romania"                                      | "RO"      | :europe        | true
  russia                   | "Russia"                                       | "RU"      | :europe        | true
  san_marino               | "San Marino"                                   | "SM"      | :europe        | true
  serbia                   | "Serbia"                                       | "RS"      | :europe        | true
  slovakia                 | "Slovakia"                                     | "SK"      | :europe        | true
  slovenia                 | "Slovenia"                                     | "SI"      | :europe        | true
  svalbard_and_jan_mayen   | "Svalbard and Jan Mayen"                       | "SJ"      | :europe        | true
  vatican_city             | "Vatican City"                                 | "VA"      | :europe        | true
  turkey                   | "Türkiye"                                      | "TR"      | :middle_east   | false
  israel                   | "Israel"                                       | "IL"      | :middle_east   | false
  emirates                 | "United Arab Emirates"                         | "AE"      | :middle_east   | false
  bahrain                  | "Bahrain"                                      | "BH"      | :middle_east   | true
  iran                     | "Iran"                                         | "IR"      | :middle_east   | true
  iraq                     | "Iraq"                                         | "IQ"      | :middle_east   | true
  jordan                   | "Jordan"                                       | "JO"      | :middle_east   | true
  kuwait                   | "Kuwait"                                       | "KW"      | :middle_east   | true
  lebanon                  | "Lebanon"                                      | "LB"      | :middle_east   | true
  oman                     | "Oman"                                         | "OM"      | :middle_east   | true
  palestine                | "Palestine"                                    | "PS"      | :middle_east   | true
  qatar                    | "Qatar"                                        | "QA"      | :middle_east   | true
  saudi_arabia             | "Saudi Arabia"                                 | "SA"      | :middle_east   | true
  syria                    | "Syria"                                        | "SY"      | :middle_east   | true
  yemen                    | "Yemen"                                        | "YE"      | :middle_east   | true
  morocco                  | "Morocco"                                      | "MA"      | :africa        | false
  egypt                    | "Egypt"                                        | "EG"      | :africa        | false
  nigeria                  | "Nigeria"                                      | "NG"      | :africa        | false
  kenya                    | "Kenya"                                        | "KE"      | :africa        | false
  south_africa             | "South Africa"                                 | "ZA"      | :africa        | false
  algeria                  | "Algeria"                                      | "DZ"      | :africa        | true
  angola                   | "Angola"                                       | "AO"      | :africa        | true
  benin                    | "Benin"                                        | "BJ"      | :africa        | true
  botswana                 | "Botswana"                                     | "BW"      | :africa        | true
  british_indian_ocean     | "British Indian Ocean Territory"               | "IO"      | :africa        | true
  burkina_faso             | "Burkina Faso"                                 | "BF"      | :africa        | true
  burundi                  | "Burundi"                                      | "BI"      | :africa        | true
  cameroon                 | "Cameroon"                                     | "CM"      | :africa        | true
  cape_verde               | "Cape Verde"                                   | "CV"      | :africa        | true
  central_african_republic | "Central African Republic"                     | "CF"      | :africa        | true
  chad                     | "Chad"                                         | "TD"      | :africa        | true
  comoros                  | "Comoros"                                      | "KM"      | :africa        | true
  cote_d_ivoire            | "Côte d'Ivoire"                                | "CI"      | :africa        | true
  congo_kinshasa           | "Democratic Republic of the Congo"             | "CD"      | :africa        | true
  djibouti                 | "Djibouti"                                     | "DJ"      | :africa        | true
  equatorial_guinea        | "Equatorial Guinea"                            | "GQ"      | :africa        | true
  eritrea                  | "Eritrea"                                      | "ER"      | :africa        | true
  eswatini                 | "Eswatini"                                     | "SZ"      | :africa        | true
  ethiopia                 | "Ethiopia"                                     | "ET"      | :africa        | true
  french_southern          | "French Southern Territories"                  | "TF"      | :africa        | true
  gabon                    | "Gabon"                                        | "GA"      | :africa        | true
  gambia                   | "Gambia"                                       | "GM"      | :africa        | true
  ghana                    | "Ghana"                                        | "GH"      | :africa        | true
  guinea                   | "Guinea"                                       | "GN"      | :africa        | true
  guinea_bissau            | "Guinea-Bissau"                                | "GW"      | :africa        | true
  lesotho                  | "Lesotho"                                      | "LS"      | :africa        | true
  liberia                  | "Liberia"                                      | "LR"      | :africa        | true
  libya                    | "Libya"                                        | "LY"      | :africa        | true
  madagascar               | "Madagascar"                                   | "MG"      | :africa        | true
  malawi                   | "Malawi"                                       | "MW"      | :africa        | true
  mali                     | "Mali"                                         | "ML"      | :africa        | true
  mauritania               | "Mauritania"                                   | "MR"      | :africa        | true
  mauritius                | "Mauritius"                                    | "MU"      | :africa        | true
  mayotte                  | "Mayotte"                                      | "YT"      | :africa        | true
  mozambique               | "Mozambique"                                   | "MZ"      | :africa        | true
  namibia                  | "Namibia"                                      | "NA"      | :africa        | true
  niger                    | "Niger"                                        | "NE"      | :africa        | true
  congo_brazzaville        | "Republic of the Congo"                        | "CG"      | :africa        | true
  reunion                  | "Réunion"                                      | "RE"      | :africa        | true
  rwanda                   | "Rwanda"                                       | "RW"      | :africa        | true
  saint_helena             | "Saint Helena, Ascension and Tristan da Cunha" | "SH"      | :africa        | true
  sao_tome_and_principe    | "São Tomé and Príncipe"                        | "ST"      | :africa        | true
  senegal                  | "Senegal"                                      | "SN"      | :africa        | true
  seychelles               | "Seychelles"                                   | "SC"      | :africa        | true
  sierra_leone             | "Sierra Leone"                                 | "SL"      | :africa        | true
  somalia                  | "Somalia"                                      | "SO"      | :africa        | true
  south_sudan              | "South Sudan"                                  | "SS"      | :africa        | true
  sudan                    | "Sudan"                                        | "SD"      | :africa        | true
  tanzania                 | "Tanzania"                                     | "TZ"      | :africa        | true
  togo                     | "Togo"                                         | "TG"      | :africa        | true
  tunisia                  | "Tunisia"                                      | "TN"      | :africa        | true
  uganda                   | "Uganda"                                       | "UG"      | :africa        | true
  western_sahara           | "Western Sahara"                               | "EH"      | :africa        | true
  zambia                   | "Zambia"                                       | "ZM"      | :africa        | true
  zimbabwe                 | "Zimbabwe"                                     | "ZW"      | :africa        | true
  china                    | "China"                                        | "CN"      | :asia_pacific  | false
  south_korea              | "South Korea"                                  | "KR"      | :asia_pacific  | false
  japan                    | "Japan"                                        | "JP"      | :asia_pacific  | false
  india                    | "India"                                        | "IN"      | :asia_pacific  | false
  singapore                | "Singapore"                                    | "SG"      | :asia_pacific  | false
  indonesia                | "Indonesia"                                    | "ID"      | :asia_pacific  | false
  australia                | "Australia"                                    | "AU"      | :asia_pacific  | false
  new_zealand              | "New Zealand"                                  | "NZ"      | :asia_pacific  | false
  afghanistan              | "Afghanistan"                                  | "AF"      | :asia_pacific  | true
  american_samoa           | "American Samoa"                               | "AS"      | :asia_pacific  | true
  antarctica               | "Antarctica"                                   | "AQ"      | :asia_pacific  | true
  bangladesh               | "Bangladesh"                                   | "BD"      | :asia_pacific  | true
  bhutan                   | "Bhutan"                                       | "BT"      | :asia_pacific  | true
  brunei                   | "Brunei"                                       | "BN"      | :asia_pacific  | true
  cambodia                 | "Cambodia"                                     | "KH"      | :asia_pacific  | true
  christmas_island         | "Christmas Island"                             | "CX"      | :asia_pacific  | true
  cocos_islands            | "Cocos (Keeling) Islands"                      | "CC"      | :asia_pacific  | true
  cook_islands             | "Cook Islands"                                 | "CK"      | :asia_pacific  | true
  fiji                     | "Fiji"                                         | "FJ"      | :asia_pacific  | true
  french_polynesia         | "French Polynesia"                             | "PF"      | :asia_pacific  | true
  guam                     | "Guam"                                         | "GU"      | :asia_pacific  | true
  heard_and_mcdonald       | "Heard Island and McDonald Islands"            | "HM"      | :asia_pacific  | true
  hong_kong                | "Hong Kong"                                    | "HK"      | :asia_pacific  | true
  kazakhstan               | "Kazakhstan"                                   | "KZ"      | :asia_pacific  | true
  kiribati                 | "Kiribati"                                     | "KI"      | :asia_pacific  | true
  kyrgyzstan               | "Kyrgyzstan"                                   | "KG"      | :asia_pacific  | true
  laos                     | "Laos"                                         | "LA"      | :asia_pacific  | true
  macau                    | "Macau"                                        | "MO"      | :asia_pacific  | true
  malaysia                 | "Malaysia"                                     | "MY"      | :asia_pacific  | true
  maldives                 | "Maldives"                                     | "MV"      | :asia_pacific  | true
  marshall_islands         | "Marshall Islands"                             | "MH"      | :asia_pacific  | true
  micronesia               | "Micronesia"                                   | "FM"      | :asia_pacific  | true
  mongolia                 | "Mongolia"                                     | "MN"      | :asia_pacific  | true
  myanmar                  | "Myanmar"                                      | "MM"      | :asia_pacific  | true
  nauru                    | "Nauru"                                        | "NR"      | :asia_pacific  | true
  nepal                    | "Nepal"                                        | "NP"      | :asia_pacific  | true
  new_caledonia            | "New Caledonia"                                | "NC"      | :asia_pacific  | true
  niue                     | "Niue"                                         | "NU"      | :asia_pacific  | true
  norfolk_island           | "Norfolk Island"                               | "NF"      | :asia_pacific  | true
  north_korea              | "North Korea"                                  | "KP"      | :asia_pacific  | true
  northern_marianas        | "Northern Mariana Islands"                     | "MP"      | :asia_pacific  | true
  pakistan                 | "Pakistan"                                     | "PK"      | :asia_pacific  | true
  palau                    | "Palau"                                        | "PW"      | :asia_pacific  | true
  papua_new_guinea         | "Papua New Guinea"                             | "PG"      | :asia_pacific  | true
  philippines              | "Philippines"                                  | "PH"      | :asia_pacific  | true
  pitcairn_islands         | "Pitcairn Islands"                             | "PN"      | :asia_pacific  | true
  samoa                    | "Samoa"                                        | "WS"      | :asia_pacific  | true
  solomon_islands          | "Solomon Islands"                              | "SB"      | :asia_pacific  | true
  sri_lanka                | "Sri Lanka"                                    | "LK"      | :asia_pacific  | true
  taiwan                   | "Taiwan"                                       | "TW"      | :asia_pacific  | true
  tajikistan               | "Tajikistan"                                   | "TJ"      | :asia_pacific  | true
  thailand                 | "Thailand"                                     | "TH"      | :asia_pacific  | true
  timor_leste              | "Timor-Leste"                                  | "TL"      | :asia_pacific  | true
  tokelau                  | "Tokelau"                                      | "TK"      | :asia_pacific  | true
  tonga                    | "Tonga"                                        | "TO"      | :asia_pacific  | true
  turkmenistan             | "Turkmenistan"                                 | "TM"      | :asia_pacific  | true
  tuvalu                   | "Tuvalu"                                       | "TV"      | :asia_pacific  | true
  us_outlying_islands      | "United States Minor Outlying Islands"         | "UM"      | :asia_pacific  | true
  uzbekistan               | "Uzbekistan"                                   | "UZ"      | :asia_pacific  | true
  vanuatu                  | "Vanuatu"                                      | "VU"      | :asia_pacific  | true
  vietnam                  | "Vietnam"                                      | "VN"      | :asia_pacific  | true
  wallis_and_futuna        | "Wallis and Futuna"                            | "WF"      | :asia_pacific  | true
}

// With a table this long, the prover doesn't find this in the middle of another proof.
pub proof fn all_are_listed() {
  claim every territory: Territory { Territory.all.has(territory) }
}

pub fn Region.territories(self) -> List<Territory> {
  claim every territory: Territory { result.has(territory) == (territory.region == self) }

  proof all_are_listed()
  Territory.all.filter(territory => territory.region == self)
}

pub fn Rest.territories(self) -> List<Territory> {
  claim every territory: Territory { result.has(territory) == Area.rest(self).has(territory) }

  proof all_are_listed()
  Territory.all.filter(territory => territory.is_in_rest and territory.region == @region)
}

// A license is saved with the countries themselves, so to change this would alter none.
const eu_members: List<Territory> = [
  :austria, :belgium, :bulgaria, :croatia, :cyprus, :czechia, :denmark, :estonia, :finland, :france,
  :germany, :greece, :hungary, :ireland, :italy, :latvia, :lithuania, :luxembourg, :malta,
  :netherlands, :poland, :portugal, :romania, :slovakia, :slovenia, :spain, :sweden,
]

proof fn the_eu_is_in_europe() {
  claim every territory: Territory {
    if eu_members.has(territory) { territory.region == :europe }
  }
}

// A name that stands for one territory or for several.
pub type Area = world | region(Region) | european_union | rest(Rest) | single(Territory)

pub fn Area.label(self) -> Str {
  match self {
    :world => "Worldwide"
    :region(region) => region.label
    :european_union => "European Union"
    :rest(rest) => rest.label
    :single(territory) => territory.label
  }
}

// Its label, its code, and any other name that a contract is likely to use.
pub fn Area.names(self) -> List<Text> {
  if self == :european_union { return [@label(), "EU"] }
  :single(territory) = self else return [@label()]
  others: List<Text> = match territory {
    :united_states => ["USA", "United States of America"]
    :united_kingdom => ["GB"]
    :czechia => ["Czech Republic"]
    :turkey => ["Turkey"]
    :emirates => ["UAE"]
    :south_korea => ["Korea"]
    :caribbean_netherlands => ["Bonaire, Sint Eustatius and Saba"]
    :russia => ["Russian Federation"]
    :vatican_city => ["Holy See"]
    :cape_verde => ["Cabo Verde"]
    :congo_brazzaville => ["Congo"]
    :congo_kinshasa => ["DR Congo", "DRC"]
    :cote_d_ivoire => ["Ivory Coast"]
    :eswatini => ["Swaziland"]
    :macau => ["Macao"]
    :myanmar => ["Burma"]
    :timor_leste => ["East Timor"]
    :vietnam => ["Viet Nam"]
    else => []
  }

  others + [territory.label, territory.code]
}

pub fn Area.has(self, territory: Territory) -> Bool {
  match self {
    :world => true
    :region(region) => territory.region == region
    :european_union => eu_members.has(territory)
    :rest(rest) => territory.is_in_rest and territory.region == rest.region
    :single(only) => territory == only
  }
}

pub fn all_areas() -> List<Area> {
  var areas: List<Area> = [:world]
  for region in Region.all { areas.push(:region(region)) }
  areas.push(:european_union)
  for rest in Rest.all { areas.push(:rest(rest)) }
  for territory in Territory.all.sorted_by(it => it.label) { areas.push(:single(territory)) }
  areas
}

pub fn inside(areas: [Area]) -> List<Territory> {
  claim every territory: Territory {
    result.has(territory) == any area in areas { area.has(territory) }
  }

  proof all_are_listed()
  Territory.all.filter(territory => areas.any(area => area.has(territory)))
}

// Whether each territory is in a list, by its place in the table. It saves searching the list.
type Marks = [Bool; Territory.all.size]

fn marks(chosen: [Territory]) -> Marks {
  claim every territory: Territory { result[Int(territory)] == chosen.has(territory) }

  var found = [false; Territory.all.size]
  for territory in chosen { found[Int(territory)] = true }
  found
}

// The fewest names that stand for exactly these territories.
pub fn as_areas(chosen: [Territory]) -> List<Area> {
  claim every territory: Territory {
    chosen.has(territory) == any area in result { area.has(territory) }
  }

  claim are_apart(result)

  proof all_are_listed()
  is_chosen = marks(chosen)
  if Territory.all.all(territory => is_chosen[Int(territory)]) { return [:world] }
  var areas = List<Area>()
  for done, region in Region.all {
    invariant every territory: Territory {
      (any area in areas { area.has(territory) })
        == (chosen.has(territory) and Int(territory.region) < done)
    }

    areas.append(areas_within(region, is_chosen))
  }

  areas
}

fn areas_within(region: Region, is_chosen: Marks) -> List<Area> {
  claim every territory: Territory {
    (any area in result { area.has(territory) })
      == (is_chosen[Int(territory)] and territory.region == region)
  }

  claim are_apart(result)

  members = region.territories().filter(territory => is_chosen[Int(territory)])
  if members == region.territories() { return [:region(region)] }
  if Rest.all.first_where(it => it.region == region) is some(rest)
      and rest.territories().all(territory => is_chosen[Int(territory)]) {
    return members.filter(it => not it.is_in_rest).map(it => Area.single(it)) + [Area.rest(rest)]
  }

  if region == :europe and eu_members.all(territory => is_chosen[Int(territory)]) {
    proof the_eu_is_in_europe()
    others = members.filter(it => not eu_members.has(it))
    return [Area.european_union] + others.map(it => Area.single(it))
  }

  members.map(it => Area.single(it))
}

// No territory is in two of the areas.
pub spec fn are_apart(areas: [Area]) -> Bool {
  every territory: Territory {
    every a in areas {
      every b in areas {
        if a.has(territory) and b.has(territory) { a == b }
      }
    }
  }
}

// Some territories, as the areas that they lie in and the parts of those that are left out.
pub data Naming { named: List<Area>, excepted: List<Area> }

pub fn naming(chosen: [Territory]) -> Naming {
  claim every territory: Territory {
    chosen.has(territory)
      == ((any area in result.named { area.has(territory) })
        and not any area in result.excepted { area.has(territory) })
  }

  claim are_apart(result.named) and are_apart(result.excepted)

  plain = as_areas(chosen)
  if plain.size <= 2 { return Naming { named: plain, excepted: [] } }
  is_chosen = marks(chosen)
  missing = Territory.all.filter(territory => not is_chosen[Int(territory)])
  wholes = nearly_whole(is_chosen, marks(missing))
  left_out = missing.filter(territory => wholes.any(area => area.has(territory)))
  Naming { named: as_areas(left_out + chosen), excepted: as_areas(left_out) }
}

// The areas that it's shorter to name with their exceptions than part by part.
fn nearly_whole(is_chosen: Marks, is_missing: Marks) -> List<Area> {
  var wholes = List<Area>(), names = 0, missing_names = 0
  for region in Region.all {
    (parts, missing) = (areas_within(region, is_chosen), areas_within(region, is_missing))
    var count = parts.size

    // With the “Rest of” entry, those of its countries that are missing are named, and any others
    // that are chosen.
    with_rest =
      1 + Territory.all.count(it => it.region == region and it.is_in_rest != is_chosen[Int(it)])
    if with_rest < count and Rest.all.first_where(it => it.region == region) is some(rest) {
      wholes.push(:rest(rest))
      count = with_rest
    }

    // A handful of countries are clearer by name than as "Africa except Rest of Africa".
    is_handful = count <= 8 and missing.any(it => it is :rest(_))
    if 1 + missing.size < count and not is_handful {
      wholes.push(:region(region))
      count = 1 + missing.size
    }

    names += count
    missing_names += missing.size
  }

  if names > missing_names + 2 { [:world] } else { wholes }
}

fn Area.takes_in(self, part: Area) -> Bool {
  match part {
    :single(territory) => @has(territory)
    :european_union => self == :world or self == :region(:europe)
    :rest(rest) => self == :world or self == :region(rest.region)
    else => self == :world
  }
}

// Areas that have exceptions come last, so that no other name can be taken for an exception.
pub fn describe(chosen: [Territory]) -> Text {
  Naming { named, excepted } = naming(chosen)
  var whole = List<Area>(), phrases = List<Text>()
  for area in named {
    left_out = excepted.filter(it => area.takes_in(it))
    if left_out.is_empty() {
      whole.push(area)
    } else {
      phrases.push("{area.label()} except {labels(left_out)}")
    }
  }

  if not whole.is_empty() { phrases.insert(0, labels(whole)) }
  phrases.join("; ")
}

fn labels(areas: [Area]) -> Text { areas.map(area => area.label()).join(", ") }
