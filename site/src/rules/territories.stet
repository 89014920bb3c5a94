// Where a program may be shown: every entry of ISO 3166-1, and Kosovo. areas.stet has the names
// for groups of these, and naming.stet finds a short way to write any list of them.

pub table Region | label: Str {
  north_america  | "North America"
  latin_america  | "Latin America"
  europe         | "Europe"
  middle_east    | "Middle East"
  africa         | "Africa"
  asia_pacific   | "Asia-Pacific"
}

// A name for those of a region's territories that are marked `is_in_rest`.
pub table Rest       | label: Str                | region: Region {
  other_americas     | "Rest of the Americas"    | :latin_america
  other_europe       | "Rest of Europe"          | :europe
  other_middle_east  | "Rest of the Middle East" | :middle_east
  other_africa       | "Rest of Africa"          | :africa
  other_asia_pacific | "Rest of Asia-Pacific"    | :asia_pacific
}

// Saved licenses use the “Rest of” names, so to move a territory into or out of one would change
// what they grant. Those of each are kept together, which is what lets them be saved as one name.
pub table Territory        | label: Str                                     | code: Str | region: Region | is_in_rest: Bool {
  united_states            | "United States"                                | "US"      | :north_america | false
  canada                   | "Canada"                                       | "CA"      | :north_america | false
  mexico                   | "Mexico"                                       | "MX"      | :latin_america | false
  colombia                 | "Colombia"                                     | "CO"      | :latin_america | false
  peru                     | "Peru"                                         | "PE"      | :latin_america | false
  brazil                   | "Brazil"                                       | "BR"      | :latin_america | false
  chile                    | "Chile"                                        | "CL"      | :latin_america | false
  argentina                | "Argentina"                                    | "AR"      | :latin_america | false
  anguilla                 | "Anguilla"                                     | "AI"      | :latin_america | true
  antigua_and_barbuda      | "Antigua and Barbuda"                          | "AG"      | :latin_america | true
  aruba                    | "Aruba"                                        | "AW"      | :latin_america | true
  bahamas                  | "Bahamas"                                      | "BS"      | :latin_america | true
  barbados                 | "Barbados"                                     | "BB"      | :latin_america | true
  belize                   | "Belize"                                       | "BZ"      | :latin_america | true
  bermuda                  | "Bermuda"                                      | "BM"      | :latin_america | true
  bolivia                  | "Bolivia"                                      | "BO"      | :latin_america | true
  bouvet_island            | "Bouvet Island"                                | "BV"      | :latin_america | true
  british_virgin_islands   | "British Virgin Islands"                       | "VG"      | :latin_america | true
  caribbean_netherlands    | "Caribbean Netherlands"                        | "BQ"      | :latin_america | true
  cayman_islands           | "Cayman Islands"                               | "KY"      | :latin_america | true
  costa_rica               | "Costa Rica"                                   | "CR"      | :latin_america | true
  cuba                     | "Cuba"                                         | "CU"      | :latin_america | true
  curacao                  | "Curaçao"                                      | "CW"      | :latin_america | true
  dominica                 | "Dominica"                                     | "DM"      | :latin_america | true
  dominican_republic       | "Dominican Republic"                           | "DO"      | :latin_america | true
  ecuador                  | "Ecuador"                                      | "EC"      | :latin_america | true
  el_salvador              | "El Salvador"                                  | "SV"      | :latin_america | true
  falkland_islands         | "Falkland Islands"                             | "FK"      | :latin_america | true
  french_guiana            | "French Guiana"                                | "GF"      | :latin_america | true
  greenland                | "Greenland"                                    | "GL"      | :latin_america | true
  grenada                  | "Grenada"                                      | "GD"      | :latin_america | true
  guadeloupe               | "Guadeloupe"                                   | "GP"      | :latin_america | true
  guatemala                | "Guatemala"                                    | "GT"      | :latin_america | true
  guyana                   | "Guyana"                                       | "GY"      | :latin_america | true
  haiti                    | "Haiti"                                        | "HT"      | :latin_america | true
  honduras                 | "Honduras"                                     | "HN"      | :latin_america | true
  jamaica                  | "Jamaica"                                      | "JM"      | :latin_america | true
  martinique               | "Martinique"                                   | "MQ"      | :latin_america | true
  montserrat               | "Montserrat"                                   | "MS"      | :latin_america | true
  nicaragua                | "Nicaragua"                                    | "NI"      | :latin_america | true
  panama                   | "Panama"                                       | "PA"      | :latin_america | true
  paraguay                 | "Paraguay"                                     | "PY"      | :latin_america | true
  puerto_rico              | "Puerto Rico"                                  | "PR"      | :latin_america | true
  saint_barthelemy         | "Saint Barthélemy"                             | "BL"      | :latin_america | true
  saint_kitts_and_nevis    | "Saint Kitts and Nevis"                        | "KN"      | :latin_america | true
  saint_lucia              | "Saint Lucia"                                  | "LC"      | :latin_america | true
  saint_martin             | "Saint Martin"                                 | "MF"      | :latin_america | true
  saint_pierre             | "Saint Pierre and Miquelon"                    | "PM"      | :latin_america | true
  saint_vincent            | "Saint Vincent and the Grenadines"             | "VC"      | :latin_america | true
  sint_maarten             | "Sint Maarten"                                 | "SX"      | :latin_america | true
  south_georgia            | "South Georgia and the South Sandwich Islands" | "GS"      | :latin_america | true
  suriname                 | "Suriname"                                     | "SR"      | :latin_america | true
  trinidad_and_tobago      | "Trinidad and Tobago"                          | "TT"      | :latin_america | true
  turks_and_caicos         | "Turks and Caicos Islands"                     | "TC"      | :latin_america | true
  uruguay                  | "Uruguay"                                      | "UY"      | :latin_america | true
  us_virgin_islands        | "US Virgin Islands"                            | "VI"      | :latin_america | true
  venezuela                | "Venezuela"                                    | "VE"      | :latin_america | true
  united_kingdom           | "United Kingdom"                               | "UK"      | :europe        | false
  ireland                  | "Ireland"                                      | "IE"      | :europe        | false
  france                   | "France"                                       | "FR"      | :europe        | false
  germany                  | "Germany"                                      | "DE"      | :europe        | false
  netherlands              | "Netherlands"                                  | "NL"      | :europe        | false
  belgium                  | "Belgium"                                      | "BE"      | :europe        | false
  switzerland              | "Switzerland"                                  | "CH"      | :europe        | false
  austria                  | "Austria"                                      | "AT"      | :europe        | false
  italy                    | "Italy"                                        | "IT"      | :europe        | false
  spain                    | "Spain"                                        | "ES"      | :europe        | false
  portugal                 | "Portugal"                                     | "PT"      | :europe        | false
  greece                   | "Greece"                                       | "GR"      | :europe        | false
  norway                   | "Norway"                                       | "NO"      | :europe        | false
  sweden                   | "Sweden"                                       | "SE"      | :europe        | false
  finland                  | "Finland"                                      | "FI"      | :europe        | false
  denmark                  | "Denmark"                                      | "DK"      | :europe        | false
  poland                   | "Poland"                                       | "PL"      | :europe        | false
  czechia                  | "Czechia"                                      | "CZ"      | :europe        | false
  ukraine                  | "Ukraine"                                      | "UA"      | :europe        | false
  aland_islands            | "Åland Islands"                                | "AX"      | :europe        | true
  albania                  | "Albania"                                      | "AL"      | :europe        | true
  andorra                  | "Andorra"                                      | "AD"      | :europe        | true
  armenia                  | "Armenia"                                      | "AM"      | :europe        | true
  azerbaijan               | "Azerbaijan"                                   | "AZ"      | :europe        | true
  belarus                  | "Belarus"                                      | "BY"      | :europe        | true
  bosnia_and_herzegovina   | "Bosnia and Herzegovina"                       | "BA"      | :europe        | true
  bulgaria                 | "Bulgaria"                                     | "BG"      | :europe        | true
  croatia                  | "Croatia"                                      | "HR"      | :europe        | true
  cyprus                   | "Cyprus"                                       | "CY"      | :europe        | true
  estonia                  | "Estonia"                                      | "EE"      | :europe        | true
  faroe_islands            | "Faroe Islands"                                | "FO"      | :europe        | true
  georgia                  | "Georgia"                                      | "GE"      | :europe        | true
  gibraltar                | "Gibraltar"                                    | "GI"      | :europe        | true
  guernsey                 | "Guernsey"                                     | "GG"      | :europe        | true
  hungary                  | "Hungary"                                      | "HU"      | :europe        | true
  iceland                  | "Iceland"                                      | "IS"      | :europe        | true
  isle_of_man              | "Isle of Man"                                  | "IM"      | :europe        | true
  jersey                   | "Jersey"                                       | "JE"      | :europe        | true
  kosovo                   | "Kosovo"                                       | "XK"      | :europe        | true
  latvia                   | "Latvia"                                       | "LV"      | :europe        | true
  liechtenstein            | "Liechtenstein"                                | "LI"      | :europe        | true
  lithuania                | "Lithuania"                                    | "LT"      | :europe        | true
  luxembourg               | "Luxembourg"                                   | "LU"      | :europe        | true
  malta                    | "Malta"                                        | "MT"      | :europe        | true
  moldova                  | "Moldova"                                      | "MD"      | :europe        | true
  monaco                   | "Monaco"                                       | "MC"      | :europe        | true
  montenegro               | "Montenegro"                                   | "ME"      | :europe        | true
  north_macedonia          | "North Macedonia"                              | "MK"      | :europe        | true
  romania                  | "Romania"                                      | "RO"      | :europe        | true
  russia                   | "Russia"                                       | "RU"      | :europe        | true
  san_marino               | "San Marino"                                   | "SM"      | :europe        | true
  serbia                   | "Serbia"                                       | "RS"      | :europe        | true
  slovakia                 | "Slovakia"                                     | "SK"      | :europe        | true
  slovenia                 | "Slovenia"                                     | "SI"      | :europe        | true
  svalbard_and_jan_mayen   | "Svalbard and Jan Mayen"                       | "SJ"      | :europe        | true
  vatican_city             | "Vatican City"                                 | "VA"      | :europe        | true
  turkey                   | "Türkiye"                                      | "TR"      | :middle_east   | false
  israel                   | "Israel"                                       | "IL"      | :middle_east   | false
  emirates                 | "United Arab Emirates"                         | "AE"      | :middle_east   | false
  bahrain                  | "Bahrain"                                      | "BH"      | :middle_east   | true
  iran                     | "Iran"                                         | "IR"      | :middle_east   | true
  iraq                     | "Iraq"                                         | "IQ"      | :middle_east   | true
  jordan                   | "Jordan"                                       | "JO"      | :middle_east   | true
  kuwait                   | "Kuwait"                                       | "KW"      | :middle_east   | true
  lebanon                  | "Lebanon"                                      | "LB"      | :middle_east   | true
  oman                     | "Oman"                                         | "OM"      | :middle_east   | true
  palestine                | "Palestine"                                    | "PS"      | :middle_east   | true
  qatar                    | "Qatar"                                        | "QA"      | :middle_east   | true
  saudi_arabia             | "Saudi Arabia"                                 | "SA"      | :middle_east   | true
  syria                    | "Syria"                                        | "SY"      | :middle_east   | true
  yemen                    | "Yemen"                                        | "YE"      | :middle_east   | true
  morocco                  | "Morocco"                                      | "MA"      | :africa        | false
  egypt                    | "Egypt"                                        | "EG"      | :africa        | false
  nigeria                  | "Nigeria"                                      | "NG"      | :africa        | false
  kenya                    | "Kenya"                                        | "KE"      | :africa        | false
  south_africa             | "South Africa"                                 | "ZA"      | :africa        | false
  algeria                  | "Algeria"                                      | "DZ"      | :africa        | true
  angola                   | "Angola"                                       | "AO"      | :africa        | true
  benin                    | "Benin"                                        | "BJ"      | :africa        | true
  botswana                 | "Botswana"                                     | "BW"      | :africa        | true
  british_indian_ocean     | "British Indian Ocean Territory"               | "IO"      | :africa        | true
  burkina_faso             | "Burkina Faso"                                 | "BF"      | :africa        | true
  burundi                  | "Burundi"                                      | "BI"      | :africa        | true
  cameroon                 | "Cameroon"                                     | "CM"      | :africa        | true
  cape_verde               | "Cape Verde"                                   | "CV"      | :africa        | true
  central_african_republic | "Central African Republic"                     | "CF"      | :africa        | true
  chad                     | "Chad"                                         | "TD"      | :africa        | true
  comoros                  | "Comoros"                                      | "KM"      | :africa        | true
  cote_d_ivoire            | "Côte d'Ivoire"                                | "CI"      | :africa        | true
  congo_kinshasa           | "Democratic Republic of the Congo"             | "CD"      | :africa        | true
  djibouti                 | "Djibouti"                                     | "DJ"      | :africa        | true
  equatorial_guinea        | "Equatorial Guinea"                            | "GQ"      | :africa        | true
  eritrea                  | "Eritrea"                                      | "ER"      | :africa        | true
  eswatini                 | "Eswatini"                                     | "SZ"      | :africa        | true
  ethiopia                 | "Ethiopia"                                     | "ET"      | :africa        | true
  french_southern          | "French Southern Territories"                  | "TF"      | :africa        | true
  gabon                    | "Gabon"                                        | "GA"      | :africa        | true
  gambia                   | "Gambia"                                       | "GM"      | :africa        | true
  ghana                    | "Ghana"                                        | "GH"      | :africa        | true
  guinea                   | "Guinea"                                       | "GN"      | :africa        | true
  guinea_bissau            | "Guinea-Bissau"                                | "GW"      | :africa        | true
  lesotho                  | "Lesotho"                                      | "LS"      | :africa        | true
  liberia                  | "Liberia"                                      | "LR"      | :africa        | true
  libya                    | "Libya"                                        | "LY"      | :africa        | true
  madagascar               | "Madagascar"                                   | "MG"      | :africa        | true
  malawi                   | "Malawi"                                       | "MW"      | :africa        | true
  mali                     | "Mali"                                         | "ML"      | :africa        | true
  mauritania               | "Mauritania"                                   | "MR"      | :africa        | true
  mauritius                | "Mauritius"                                    | "MU"      | :africa        | true
  mayotte                  | "Mayotte"                                      | "YT"      | :africa        | true
  mozambique               | "Mozambique"                                   | "MZ"      | :africa        | true
  namibia                  | "Namibia"                                      | "NA"      | :africa        | true
  niger                    | "Niger"                                        | "NE"      | :africa        | true
  congo_brazzaville        | "Republic of the Congo"                        | "CG"      | :africa        | true
  reunion                  | "Réunion"                                      | "RE"      | :africa        | true
  rwanda                   | "Rwanda"                                       | "RW"      | :africa        | true
  saint_helena             | "Saint Helena, Ascension and Tristan da Cunha" | "SH"      | :africa        | true
  sao_tome_and_principe    | "São Tomé and Príncipe"                        | "ST"      | :africa        | true
  senegal                  | "Senegal"                                      | "SN"      | :africa        | true
  seychelles               | "Seychelles"                                   | "SC"      | :africa        | true
  sierra_leone             | "Sierra Leone"                                 | "SL"      | :africa        | true
  somalia                  | "Somalia"                                      | "SO"      | :africa        | true
  south_sudan              | "South Sudan"                                  | "SS"      | :africa        | true
  sudan                    | "Sudan"                                        | "SD"      | :africa        | true
  tanzania                 | "Tanzania"                                     | "TZ"      | :africa        | true
  togo                     | "Togo"                                         | "TG"      | :africa        | true
  tunisia                  | "Tunisia"                                      | "TN"      | :africa        | true
  uganda                   | "Uganda"                                       | "UG"      | :africa        | true
  western_sahara           | "Western Sahara"                               | "EH"      | :africa        | true
  zambia                   | "Zambia"                                       | "ZM"      | :africa        | true
  zimbabwe                 | "Zimbabwe"                                     | "ZW"      | :africa        | true
  china                    | "China"                                        | "CN"      | :asia_pacific  | false
  south_korea              | "South Korea"                                  | "KR"      | :asia_pacific  | false
  japan                    | "Japan"                                        | "JP"      | :asia_pacific  | false
  india                    | "India"                                        | "IN"      | :asia_pacific  | false
  singapore                | "Singapore"                                    | "SG"      | :asia_pacific  | false
  indonesia                | "Indonesia"                                    | "ID"      | :asia_pacific  | false
  australia                | "Australia"                                    | "AU"      | :asia_pacific  | false
  new_zealand              | "New Zealand"                                  | "NZ"      | :asia_pacific  | false
  afghanistan              | "Afghanistan"                                  | "AF"      | :asia_pacific  | true
  american_samoa           | "American Samoa"                               | "AS"      | :asia_pacific  | true
  antarctica               | "Antarctica"                                   | "AQ"      | :asia_pacific  | true
  bangladesh               | "Bangladesh"                                   | "BD"      | :asia_pacific  | true
  bhutan                   | "Bhutan"                                       | "BT"      | :asia_pacific  | true
  brunei                   | "Brunei"                                       | "BN"      | :asia_pacific  | true
  cambodia                 | "Cambodia"                                     | "KH"      | :asia_pacific  | true
  christmas_island         | "Christmas Island"                             | "CX"      | :asia_pacific  | true
  cocos_islands            | "Cocos (Keeling) Islands"                      | "CC"      | :asia_pacific  | true
  cook_islands             | "Cook Islands"                                 | "CK"      | :asia_pacific  | true
  fiji                     | "Fiji"                                         | "FJ"      | :asia_pacific  | true
  french_polynesia         | "French Polynesia"                             | "PF"      | :asia_pacific  | true
  guam                     | "Guam"                                         | "GU"      | :asia_pacific  | true
  heard_and_mcdonald       | "Heard Island and McDonald Islands"            | "HM"      | :asia_pacific  | true
  hong_kong                | "Hong Kong"                                    | "HK"      | :asia_pacific  | true
  kazakhstan               | "Kazakhstan"                                   | "KZ"      | :asia_pacific  | true
  kiribati                 | "Kiribati"                                     | "KI"      | :asia_pacific  | true
  kyrgyzstan               | "Kyrgyzstan"                                   | "KG"      | :asia_pacific  | true
  laos                     | "Laos"                                         | "LA"      | :asia_pacific  | true
  macau                    | "Macau"                                        | "MO"      | :asia_pacific  | true
  malaysia                 | "Malaysia"                                     | "MY"      | :asia_pacific  | true
  maldives                 | "Maldives"                                     | "MV"      | :asia_pacific  | true
  marshall_islands         | "Marshall Islands"                             | "MH"      | :asia_pacific  | true
  micronesia               | "Micronesia"                                   | "FM"      | :asia_pacific  | true
  mongolia                 | "Mongolia"                                     | "MN"      | :asia_pacific  | true
  myanmar                  | "Myanmar"                                      | "MM"      | :asia_pacific  | true
  nauru                    | "Nauru"                                        | "NR"      | :asia_pacific  | true
  nepal                    | "Nepal"                                        | "NP"      | :asia_pacific  | true
  new_caledonia            | "New Caledonia"                                | "NC"      | :asia_pacific  | true
  niue                     | "Niue"                                         | "NU"      | :asia_pacific  | true
  norfolk_island           | "Norfolk Island"                               | "NF"      | :asia_pacific  | true
  north_korea              | "North Korea"                                  | "KP"      | :asia_pacific  | true
  northern_marianas        | "Northern Mariana Islands"                     | "MP"      | :asia_pacific  | true
  pakistan                 | "Pakistan"                                     | "PK"      | :asia_pacific  | true
  palau                    | "Palau"                                        | "PW"      | :asia_pacific  | true
  papua_new_guinea         | "Papua New Guinea"                             | "PG"      | :asia_pacific  | true
  philippines              | "Philippines"                                  | "PH"      | :asia_pacific  | true
  pitcairn_islands         | "Pitcairn Islands"                             | "PN"      | :asia_pacific  | true
  samoa                    | "Samoa"                                        | "WS"      | :asia_pacific  | true
  solomon_islands          | "Solomon Islands"                              | "SB"      | :asia_pacific  | true
  sri_lanka                | "Sri Lanka"                                    | "LK"      | :asia_pacific  | true
  taiwan                   | "Taiwan"                                       | "TW"      | :asia_pacific  | true
  tajikistan               | "Tajikistan"                                   | "TJ"      | :asia_pacific  | true
  thailand                 | "Thailand"                                     | "TH"      | :asia_pacific  | true
  timor_leste              | "Timor-Leste"                                  | "TL"      | :asia_pacific  | true
  tokelau                  | "Tokelau"                                      | "TK"      | :asia_pacific  | true
  tonga                    | "Tonga"                                        | "TO"      | :asia_pacific  | true
  turkmenistan             | "Turkmenistan"                                 | "TM"      | :asia_pacific  | true
  tuvalu                   | "Tuvalu"                                       | "TV"      | :asia_pacific  | true
  us_outlying_islands      | "United States Minor Outlying Islands"         | "UM"      | :asia_pacific  | true
  uzbekistan               | "Uzbekistan"                                   | "UZ"      | :asia_pacific  | true
  vanuatu                  | "Vanuatu"                                      | "VU"      | :asia_pacific  | true
  vietnam                  | "Vietnam"                                      | "VN"      | :asia_pacific  | true
  wallis_and_futuna        | "Wallis and Futuna"                            | "WF"      | :asia_pacific  | true
}

// With a table this long, the prover doesn't find this in the middle of another proof.
pub proof fn all_are_listed() {
  claim every territory: Territory { Territory.all.has(territory) }
}

pub fn Region.territories(self) -> List<Territory> {
  claim every territory: Territory { result.has(territory) == (territory.region == self) }

  proof all_are_listed()
  Territory.all.filter(territory => territory.region == self)
}

pub fn Rest.territories(self) -> List<Territory> {
  claim every territory: Territory {
    result.has(territory) == (territory.is_in_rest and territory.region == @region)
  }

  proof all_are_listed()
  Territory.all.filter(territory => territory.is_in_rest and territory.region == @region)
}
