// Where a program may be shown. Each place that isn't named belongs to one of the "Rest of" rows,
// so the whole table is the whole world.
import json { Json }

pub table Region | label: Str {
  north_america  | "North America"
  latin_america  | "Latin America"
  europe         | "Europe"
  middle_east    | "Middle East"
  africa         | "Africa"
  asia_pacific   | "Asia-Pacific"
}

// The column and the row place a territory's tile on the map.
pub table Territory  | label: Str                | code: Str | region: Region | column: Int | row: Int {
  united_states      | "United States"           | "US"      | :north_america | 1           | 2
  canada             | "Canada"                  | "CA"      | :north_america | 1           | 1
  mexico             | "Mexico"                  | "MX"      | :latin_america | 1           | 3
  colombia           | "Colombia"                | "CO"      | :latin_america | 1           | 4
  peru               | "Peru"                    | "PE"      | :latin_america | 1           | 5
  brazil             | "Brazil"                  | "BR"      | :latin_america | 2           | 5
  chile              | "Chile"                   | "CL"      | :latin_america | 1           | 6
  argentina          | "Argentina"               | "AR"      | :latin_america | 2           | 6
  other_americas     | "Rest of the Americas"    | "…"       | :latin_america | 2           | 4
  united_kingdom     | "United Kingdom"          | "UK"      | :europe        | 5           | 2
  ireland            | "Ireland"                 | "IE"      | :europe        | 4           | 2
  france             | "France"                  | "FR"      | :europe        | 5           | 3
  germany            | "Germany"                 | "DE"      | :europe        | 7           | 3
  netherlands        | "Netherlands"             | "NL"      | :europe        | 6           | 2
  belgium            | "Belgium"                 | "BE"      | :europe        | 6           | 3
  switzerland        | "Switzerland"             | "CH"      | :europe        | 6           | 4
  austria            | "Austria"                 | "AT"      | :europe        | 8           | 4
  italy              | "Italy"                   | "IT"      | :europe        | 7           | 4
  spain              | "Spain"                   | "ES"      | :europe        | 5           | 4
  portugal           | "Portugal"                | "PT"      | :europe        | 4           | 4
  greece             | "Greece"                  | "GR"      | :europe        | 9           | 4
  norway             | "Norway"                  | "NO"      | :europe        | 7           | 1
  sweden             | "Sweden"                  | "SE"      | :europe        | 8           | 1
  finland            | "Finland"                 | "FI"      | :europe        | 9           | 1
  denmark            | "Denmark"                 | "DK"      | :europe        | 7           | 2
  poland             | "Poland"                  | "PL"      | :europe        | 8           | 2
  czechia            | "Czechia"                 | "CZ"      | :europe        | 8           | 3
  ukraine            | "Ukraine"                 | "UA"      | :europe        | 9           | 2
  other_europe       | "Rest of Europe"          | "…"       | :europe        | 9           | 3
  turkey             | "Türkiye"                 | "TR"      | :middle_east   | 9           | 5
  israel             | "Israel"                  | "IL"      | :middle_east   | 8           | 5
  emirates           | "United Arab Emirates"    | "AE"      | :middle_east   | 9           | 6
  other_middle_east  | "Rest of the Middle East" | "…"       | :middle_east   | 8           | 6
  morocco            | "Morocco"                 | "MA"      | :africa        | 5           | 5
  egypt              | "Egypt"                   | "EG"      | :africa        | 7           | 5
  nigeria            | "Nigeria"                 | "NG"      | :africa        | 6           | 6
  kenya              | "Kenya"                   | "KE"      | :africa        | 7           | 6
  south_africa       | "South Africa"            | "ZA"      | :africa        | 7           | 7
  other_africa       | "Rest of Africa"          | "…"       | :africa        | 6           | 5
  china              | "China"                   | "CN"      | :asia_pacific  | 11          | 3
  south_korea        | "South Korea"             | "KR"      | :asia_pacific  | 12          | 3
  japan              | "Japan"                   | "JP"      | :asia_pacific  | 13          | 3
  india              | "India"                   | "IN"      | :asia_pacific  | 11          | 4
  singapore          | "Singapore"               | "SG"      | :asia_pacific  | 12          | 5
  indonesia          | "Indonesia"               | "ID"      | :asia_pacific  | 13          | 5
  australia          | "Australia"               | "AU"      | :asia_pacific  | 12          | 7
  new_zealand        | "New Zealand"             | "NZ"      | :asia_pacific  | 13          | 7
  other_asia_pacific | "Rest of Asia-Pacific"    | "…"       | :asia_pacific  | 12          | 4
}

pub Territory is Json

pub fn Region.territories(self) -> List<Territory> {
  claim every territory: Territory { result.has(territory) == (territory.region == self) }

  Territory.all.filter(territory => territory.region == self)
}

// A name that stands for one territory or for several.
pub type Area = world | region(Region) | single(Territory)

pub fn Area.label(self) -> Str {
  match self {
    :world => "Worldwide"
    :region(region) => region.label
    :single(territory) => territory.label
  }
}

// Its label, its code on the map, and any other name that a contract is likely to use.
pub fn Area.names(self) -> List<Text> {
  :single(territory) = self else return [@label()]
  others: List<Text> = match territory {
    :united_states => ["USA", "United States of America"]
    :czechia => ["Czech Republic"]
    :turkey => ["Turkey"]
    :emirates => ["UAE"]
    else => []
  }

  others + [territory.label, territory.code]
}

pub fn Area.has(self, territory: Territory) -> Bool {
  match self {
    :world => true
    :region(region) => territory.region == region
    :single(only) => territory == only
  }
}

pub fn all_areas() -> List<Area> {
  var areas: List<Area> = [:world]
  for region in Region.all { areas.push(:region(region)) }
  for territory in Territory.all.sorted_by(it => it.label) { areas.push(:single(territory)) }
  areas
}

pub fn inside(areas: [Area]) -> List<Territory> {
  claim every territory: Territory {
    result.has(territory) == any area in areas { area.has(territory) }
  }

  Territory.all.filter(territory => areas.any(area => area.has(territory)))
}

// The fewest names that stand for exactly these territories.
pub fn as_areas(chosen: [Territory]) -> List<Area> {
  claim every territory: Territory {
    chosen.has(territory) == any area in result { area.has(territory) }
  }

  claim are_apart(result)

  if Territory.all.all(territory => chosen.has(territory)) { return [:world] }
  var areas = List<Area>()
  for done, region in Region.all {
    invariant every territory: Territory {
      (any area in areas { area.has(territory) })
        == (chosen.has(territory) and Int(territory.region) < done)
    }

    areas.append(areas_within(region, chosen))
  }

  areas
}

fn areas_within(region: Region, chosen: [Territory]) -> List<Area> {
  claim every territory: Territory {
    (any area in result { area.has(territory) })
      == (chosen.has(territory) and territory.region == region)
  }

  claim are_apart(result)

  members = region.territories().filter(territory => chosen.has(territory))
  if members == region.territories() {
    [:region(region)]
  } else {
    members.map(it => Area.single(it))
  }
}

// No territory is in two of the areas.
pub spec fn are_apart(areas: [Area]) -> Bool {
  every territory: Territory {
    every a in areas {
      every b in areas {
        if a.has(territory) and b.has(territory) { a == b }
      }
    }
  }
}

// Names the territories, or else the ones that are left out if that's much shorter.
pub fn describe(chosen: [Territory]) -> Text {
  named = as_areas(chosen)
  left_out = as_areas(Territory.all.filter(territory => not chosen.has(territory)))
  if named.size > left_out.size + 2 { "Worldwide except {labels(left_out)}" } else { labels(named) }
}

fn labels(areas: [Area]) -> Text { areas.map(area => area.label()).join(", ") }
