// Where a film may be shown: the whole world, or one country. The countries are ISO 3166's and
// Kosovo, by their everyday names. The first column is saved, so rename a country in the second.
//
// The offset is the furthest behind UTC that any part of it is during the year, so its day is never
// taken to be over too soon. They're for 2027, from IANA's tz database 2026f, apart from islands
// that it leaves out. Changing one also moves the days of screenings that are already on record.
pub table Territory                | label: Str                         | utc_offset: Duration {
  worldwide                        | "Worldwide"                        | -12h
  afghanistan                      | "Afghanistan"                      | 4.5h
  aland_islands                    | "Åland Islands"                    | 2h
  albania                          | "Albania"                          | 1h
  algeria                          | "Algeria"                          | 1h
  american_samoa                   | "American Samoa"                   | -11h
  andorra                          | "Andorra"                          | 1h
  angola                           | "Angola"                           | 1h
  anguilla                         | "Anguilla"                         | -4h
  antarctica                       | "Antarctica"                       | -3h
  antigua_and_barbuda              | "Antigua and Barbuda"              | -4h
  argentina                        | "Argentina"                        | -3h
  armenia                          | "Armenia"                          | 4h
  aruba                            | "Aruba"                            | -4h
  australia                        | "Australia"                        | 8h
  austria                          | "Austria"                          | 1h
  azerbaijan                       | "Azerbaijan"                       | 4h
  bahamas                          | "Bahamas"                          | -5h
  bahrain                          | "Bahrain"                          | 3h
  bangladesh                       | "Bangladesh"                       | 6h
  barbados                         | "Barbados"                         | -4h
  belarus                          | "Belarus"                          | 3h
  belgium                          | "Belgium"                          | 1h
  belize                           | "Belize"                           | -6h
  benin                            | "Benin"                            | 1h
  bermuda                          | "Bermuda"                          | -4h
  bhutan                           | "Bhutan"                           | 6h
  bolivia                          | "Bolivia"                          | -4h
  bosnia_and_herzegovina           | "Bosnia and Herzegovina"           | 1h
  botswana                         | "Botswana"                         | 2h
  bouvet_island                    | "Bouvet Island"                    | 0h
  brazil                           | "Brazil"                           | -5h
  british_virgin_islands           | "British Virgin Islands"           | -4h
  brunei                           | "Brunei"                           | 8h
  bulgaria                         | "Bulgaria"                         | 2h
  burkina_faso                     | "Burkina Faso"                     | 0h
  burundi                          | "Burundi"                          | 2h
  cabo_verde                       | "Cabo Verde"                       | -1h
  cambodia                         | "Cambodia"                         | 7h
  cameroon                         | "Cameroon"                         | 1h
  canada                           | "Canada"                           | -7h
  caribbean_netherlands            | "Caribbean Netherlands"            | -4h
  cayman_islands                   | "Cayman Islands"                   | -5h
  central_african_republic         | "Central African Republic"         | 1h
  chad                             | "Chad"                             | 1h
  chagos_archipelago               | "Chagos Archipelago"               | 6h
  chile                            | "Chile"                            | -6h
  china                            | "China"                            | 6h
  christmas_island                 | "Christmas Island"                 | 7h
  cocos_islands                    | "Cocos Islands"                    | 6.5h
  colombia                         | "Colombia"                         | -5h
  comoros                          | "Comoros"                          | 3h
  cook_islands                     | "Cook Islands"                     | -10h
  costa_rica                       | "Costa Rica"                       | -6h
  cote_divoire                     | "Côte d'Ivoire"                    | 0h
  croatia                          | "Croatia"                          | 1h
  cuba                             | "Cuba"                             | -5h
  curacao                          | "Curaçao"                          | -4h
  cyprus                           | "Cyprus"                           | 2h
  czechia                          | "Czechia"                          | 1h
  denmark                          | "Denmark"                          | 1h
  djibouti                         | "Djibouti"                         | 3h
  dominica                         | "Dominica"                         | -4h
  dominican_republic               | "Dominican Republic"               | -4h
  dr_congo                         | "DR Congo"                         | 1h
  ecuador                          | "Ecuador"                          | -6h
  egypt                            | "Egypt"                            | 2h
  el_salvador                      | "El Salvador"                      | -6h
  equatorial_guinea                | "Equatorial Guinea"                | 1h
  eritrea                          | "Eritrea"                          | 3h
  estonia                          | "Estonia"                          | 2h
  eswatini                         | "Eswatini"                         | 2h
  ethiopia                         | "Ethiopia"                         | 3h
  falkland_islands                 | "Falkland Islands"                 | -3h
  faroe_islands                    | "Faroe Islands"                    | 0h
  fiji                             | "Fiji"                             | 12h
  finland                          | "Finland"                          | 2h
  france                           | "France"                           | 1h
  french_guiana                    | "French Guiana"                    | -3h
  french_polynesia                 | "French Polynesia"                 | -10h
  french_southern_lands            | "French Southern Lands"            | 3h  // the Scattered Islands
  gabon                            | "Gabon"                            | 1h
  gambia                           | "Gambia"                           | 0h
  georgia                          | "Georgia"                          | 4h
  germany                          | "Germany"                          | 1h
  ghana                            | "Ghana"                            | 0h
  gibraltar                        | "Gibraltar"                        | 1h
  greece                           | "Greece"                           | 2h
  greenland                        | "Greenland"                        | -4h
  grenada                          | "Grenada"                          | -4h
  guadeloupe                       | "Guadeloupe"                       | -4h
  guam                             | "Guam"                             | 10h
  guatemala                        | "Guatemala"                        | -6h
  guernsey                         | "Guernsey"                         | 0h
  guinea                           | "Guinea"                           | 0h
  guinea_bissau                    | "Guinea-Bissau"                    | 0h
  guyana                           | "Guyana"                           | -4h
  haiti                            | "Haiti"                            | -5h
  heard_and_mcdonald_islands       | "Heard and McDonald Islands"       | 5h
  honduras                         | "Honduras"                         | -6h
  hong_kong                        | "Hong Kong"                        | 8h
  hungary                          | "Hungary"                          | 1h
  iceland                          | "Iceland"                          | 0h
  india                            | "India"                            | 5.5h
  indonesia                        | "Indonesia"                        | 7h
  iran                             | "Iran"                             | 3.5h
  iraq                             | "Iraq"                             | 3h
  ireland                          | "Ireland"                          | 0h
  isle_of_man                      | "Isle of Man"                      | 0h
  israel                           | "Israel"                           | 2h
  italy                            | "Italy"                            | 1h
  jamaica                          | "Jamaica"                          | -5h
  japan                            | "Japan"                            | 9h
  jersey                           | "Jersey"                           | 0h
  jordan                           | "Jordan"                           | 3h
  kazakhstan                       | "Kazakhstan"                       | 5h
  kenya                            | "Kenya"                            | 3h
  kiribati                         | "Kiribati"                         | 12h
  kosovo                           | "Kosovo"                           | 1h
  kuwait                           | "Kuwait"                           | 3h
  kyrgyzstan                       | "Kyrgyzstan"                       | 6h
  laos                             | "Laos"                             | 7h
  latvia                           | "Latvia"                           | 2h
  lebanon                          | "Lebanon"                          | 2h
  lesotho                          | "Lesotho"                          | 2h
  liberia                          | "Liberia"                          | 0h
  libya                            | "Libya"                            | 2h
  liechtenstein                    | "Liechtenstein"                    | 1h
  lithuania                        | "Lithuania"                        | 2h
  luxembourg                       | "Luxembourg"                       | 1h
  macao                            | "Macao"                            | 8h
  madagascar                       | "Madagascar"                       | 3h
  malawi                           | "Malawi"                           | 2h
  malaysia                         | "Malaysia"                         | 8h
  maldives                         | "Maldives"                         | 5h
  mali                             | "Mali"                             | 0h
  malta                            | "Malta"                            | 1h
  marshall_islands                 | "Marshall Islands"                 | 12h
  martinique                       | "Martinique"                       | -4h
  mauritania                       | "Mauritania"                       | 0h
  mauritius                        | "Mauritius"                        | 4h
  mayotte                          | "Mayotte"                          | 3h
  mexico                           | "Mexico"                           | -8h
  micronesia                       | "Micronesia"                       | 10h
  moldova                          | "Moldova"                          | 2h
  monaco                           | "Monaco"                           | 1h
  mongolia                         | "Mongolia"                         | 7h
  montenegro                       | "Montenegro"                       | 1h
  montserrat                       | "Montserrat"                       | -4h
  morocco                          | "Morocco"                          | 0h
  mozambique                       | "Mozambique"                       | 2h
  myanmar                          | "Myanmar"                          | 6.5h
  namibia                          | "Namibia"                          | 2h
  nauru                            | "Nauru"                            | 12h
  nepal                            | "Nepal"                            | 5.75h
  netherlands                      | "Netherlands"                      | 1h
  new_caledonia                    | "New Caledonia"                    | 11h
  new_zealand                      | "New Zealand"                      | 12h
  nicaragua                        | "Nicaragua"                        | -6h
  niger                            | "Niger"                            | 1h
  nigeria                          | "Nigeria"                          | 1h
  niue                             | "Niue"                             | -11h
  norfolk_island                   | "Norfolk Island"                   | 11h
  north_korea                      | "North Korea"                      | 9h
  north_macedonia                  | "North Macedonia"                  | 1h
  northern_mariana_islands         | "Northern Mariana Islands"         | 10h
  norway                           | "Norway"                           | 1h
  oman                             | "Oman"                             | 4h
  pakistan                         | "Pakistan"                         | 5h
  palau                            | "Palau"                            | 9h
  palestine                        | "Palestine"                        | 2h
  panama                           | "Panama"                           | -5h
  papua_new_guinea                 | "Papua New Guinea"                 | 10h
  paraguay                         | "Paraguay"                         | -3h
  peru                             | "Peru"                             | -5h
  philippines                      | "Philippines"                      | 8h
  pitcairn                         | "Pitcairn"                         | -8h
  poland                           | "Poland"                           | 1h
  portugal                         | "Portugal"                         | -1h
  puerto_rico                      | "Puerto Rico"                      | -4h
  qatar                            | "Qatar"                            | 3h
  republic_of_the_congo            | "Republic of the Congo"            | 1h
  reunion                          | "Réunion"                          | 4h
  romania                          | "Romania"                          | 2h
  russia                           | "Russia"                           | 2h
  rwanda                           | "Rwanda"                           | 2h
  saint_barthelemy                 | "Saint Barthélemy"                 | -4h
  saint_helena                     | "Saint Helena"                     | 0h
  saint_kitts_and_nevis            | "Saint Kitts and Nevis"            | -4h
  saint_lucia                      | "Saint Lucia"                      | -4h
  saint_martin                     | "Saint Martin"                     | -4h
  saint_pierre_and_miquelon        | "Saint Pierre and Miquelon"        | -3h
  saint_vincent_and_the_grenadines | "Saint Vincent and the Grenadines" | -4h
  samoa                            | "Samoa"                            | 13h
  san_marino                       | "San Marino"                       | 1h
  sao_tome_and_principe            | "Sao Tome and Principe"            | 0h
  saudi_arabia                     | "Saudi Arabia"                     | 3h
  senegal                          | "Senegal"                          | 0h
  serbia                           | "Serbia"                           | 1h
  seychelles                       | "Seychelles"                       | 4h
  sierra_leone                     | "Sierra Leone"                     | 0h
  singapore                        | "Singapore"                        | 8h
  sint_maarten                     | "Sint Maarten"                     | -4h
  slovakia                         | "Slovakia"                         | 1h
  slovenia                         | "Slovenia"                         | 1h
  solomon_islands                  | "Solomon Islands"                  | 11h
  somalia                          | "Somalia"                          | 3h
  south_africa                     | "South Africa"                     | 2h
  south_georgia                    | "South Georgia"                    | -2h
  south_korea                      | "South Korea"                      | 9h
  south_sudan                      | "South Sudan"                      | 2h
  spain                            | "Spain"                            | 0h
  sri_lanka                        | "Sri Lanka"                        | 5.5h
  sudan                            | "Sudan"                            | 2h
  suriname                         | "Suriname"                         | -3h
  svalbard_and_jan_mayen           | "Svalbard and Jan Mayen"           | 1h
  sweden                           | "Sweden"                           | 1h
  switzerland                      | "Switzerland"                      | 1h
  syria                            | "Syria"                            | 3h
  taiwan                           | "Taiwan"                           | 8h
  tajikistan                       | "Tajikistan"                       | 5h
  tanzania                         | "Tanzania"                         | 3h
  thailand                         | "Thailand"                         | 7h
  timor_leste                      | "Timor-Leste"                      | 9h
  togo                             | "Togo"                             | 0h
  tokelau                          | "Tokelau"                          | 13h
  tonga                            | "Tonga"                            | 13h
  trinidad_and_tobago              | "Trinidad and Tobago"              | -4h
  tunisia                          | "Tunisia"                          | 1h
  turkiye                          | "Türkiye"                          | 3h
  turkmenistan                     | "Turkmenistan"                     | 5h
  turks_and_caicos_islands         | "Turks and Caicos Islands"         | -5h
  tuvalu                           | "Tuvalu"                           | 12h
  uganda                           | "Uganda"                           | 3h
  ukraine                          | "Ukraine"                          | 2h
  united_arab_emirates             | "United Arab Emirates"             | 4h
  united_kingdom                   | "United Kingdom"                   | 0h
  united_states                    | "United States"                    | -10h
  uruguay                          | "Uruguay"                          | -3h
  us_outlying_islands              | "US Outlying Islands"              | -12h  // Baker and Howland
  us_virgin_islands                | "US Virgin Islands"                | -4h
  uzbekistan                       | "Uzbekistan"                       | 5h
  vanuatu                          | "Vanuatu"                          | 11h
  vatican_city                     | "Vatican City"                     | 1h
  venezuela                        | "Venezuela"                        | -4h
  vietnam                          | "Vietnam"                          | 7h
  wallis_and_futuna                | "Wallis and Futuna"                | 12h
  western_sahara                   | "Western Sahara"                   | 0h
  yemen                            | "Yemen"                            | 3h
  zambia                           | "Zambia"                           | 2h
  zimbabwe                         | "Zimbabwe"                         | 2h
}
