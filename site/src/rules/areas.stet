// The names that stand for territories, from "Worldwide" down to one country.
import ./territories { Region, Rest, Territory, all_are_listed }

// A license is saved with the countries themselves, so to change this would alter none.
pub const eu_members: List<Territory> = [
  :austria, :belgium, :bulgaria, :croatia, :cyprus, :czechia, :denmark, :estonia, :finland, :france,
  :germany, :greece, :hungary, :ireland, :italy, :latvia, :lithuania, :luxembourg, :malta,
  :netherlands, :poland, :portugal, :romania, :slovakia, :slovenia, :spain, :sweden,
]

pub proof fn the_eu_is_in_europe() {
  claim every territory: Territory {
    if eu_members.has(territory) { territory.region == :europe }
  }
}

pub type Area = world | region(Region) | european_union | rest(Rest) | single(Territory)

pub fn Area.label(self) -> Str {
  match self {
    :world => "Worldwide"
    :region(region) => region.label
    :european_union => "European Union"
    :rest(rest) => rest.label
    :single(territory) => territory.label
  }
}

// Its label, its code, and any other name that a contract is likely to use.
pub fn Area.names(self) -> List<Text> {
  if self == :european_union { return [@label(), "EU"] }
  :single(territory) = self else return [@label()]
  others: List<Text> = match territory {
    :united_states => ["USA", "United States of America"]
    :united_kingdom => ["GB"]
    :czechia => ["Czech Republic"]
    :turkey => ["Turkey"]
    :emirates => ["UAE"]
    :south_korea => ["Korea"]
    :caribbean_netherlands => ["Bonaire, Sint Eustatius and Saba"]
    :russia => ["Russian Federation"]
    :vatican_city => ["Holy See"]
    :cape_verde => ["Cabo Verde"]
    :congo_brazzaville => ["Congo"]
    :congo_kinshasa => ["DR Congo", "DRC"]
    :cote_d_ivoire => ["Ivory Coast"]
    :eswatini => ["Swaziland"]
    :macau => ["Macao"]
    :myanmar => ["Burma"]
    :timor_leste => ["East Timor"]
    :vietnam => ["Viet Nam"]
    else => []
  }

  others + [territory.label, territory.code]
}

pub fn Area.has(self, territory: Territory) -> Bool {
  match self {
    :world => true
    :region(region) => territory.region == region
    :european_union => eu_members.has(territory)
    :rest(rest) => territory.is_in_rest and territory.region == rest.region
    :single(only) => territory == only
  }
}

pub fn Area.takes_in(self, part: Area) -> Bool {
  match part {
    :single(territory) => @has(territory)
    :european_union => self == :world or self == :region(:europe)
    :rest(rest) => self == :world or self == :region(rest.region)
    else => self == :world
  }
}

pub fn all_areas() -> List<Area> {
  var areas: List<Area> = [:world]
  for region in Region.all { areas.push(:region(region)) }
  areas.push(:european_union)
  for rest in Rest.all { areas.push(:rest(rest)) }
  for territory in Territory.all.sorted_by(it => it.label) { areas.push(:single(territory)) }
  areas
}

pub fn inside(areas: [Area]) -> List<Territory> {
  claim every territory: Territory {
    result.has(territory) == any area in areas { area.has(territory) }
  }

  proof all_are_listed()
  Territory.all.filter(territory => areas.any(area => area.has(territory)))
}
