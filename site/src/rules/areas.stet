// The names that stand for territories, from "Worldwide" down to one country.
import ./territories { Region, Rest, Territory, all_are_listed }

// A license is saved with the countries themselves, so to change this would alter none.
const eu_members: List<Territory> = [
  :austria, :belgium, :bulgaria, :croatia, :cyprus, :czechia, :denmark, :estonia, :finland, :france,
  :germany, :greece, :hungary, :ireland, :italy, :latvia, :lithuania, :luxembourg, :malta,
  :netherlands, :poland, :portugal, :romania, :slovakia, :slovenia, :spain, :sweden,
]

proof fn the_eu_is_in_europe() {
  claim every territory: Territory {
    if eu_members.has(territory) { territory.region == :europe }
  }
}

pub type Area = world | region(Region) | european_union | rest(Rest) | single(Territory)

pub fn Area.label(self) -> Str {
  match self {
    :world => "Worldwide"
    :region(region) => region.label
    :european_union => "European Union"
    :rest(rest) => rest.label
    :single(territory) => territory.label
  }
}

// Its label, a country's code, and any other name that a contract is likely to use.
pub fn Area.names(self) -> List<Text> {
  own: List<Text> = if self is :single(it) { [it.label, it.code] } else { [@label()] }
  own + other_names(self)
}

table other_names(area: Area) -> List<Text> {
  :european_union                 => ["EU"]
  :single(:united_states)         => ["USA", "United States of America"]
  :single(:united_kingdom)        => ["GB"]
  :single(:czechia)               => ["Czech Republic"]
  :single(:turkey)                => ["Turkey"]
  :single(:emirates)              => ["UAE"]
  :single(:south_korea)           => ["Korea"]
  :single(:caribbean_netherlands) => ["Bonaire, Sint Eustatius and Saba"]
  :single(:russia)                => ["Russian Federation"]
  :single(:vatican_city)          => ["Holy See"]
  :single(:cape_verde)            => ["Cabo Verde"]
  :single(:congo_brazzaville)     => ["Congo"]
  :single(:congo_kinshasa)        => ["DR Congo", "DRC"]
  :single(:cote_d_ivoire)         => ["Ivory Coast"]
  :single(:eswatini)              => ["Swaziland"]
  :single(:macau)                 => ["Macao"]
  :single(:myanmar)               => ["Burma"]
  :single(:timor_leste)           => ["East Timor"]
  :single(:vietnam)               => ["Viet Nam"]
  else                            => []
}

pub fn Area.has(self, territory: Territory) -> Bool {
  match self {
    :world => true
    :region(region) => territory.region == region
    :european_union => eu_members.has(territory)
    :rest(rest) => territory.is_in_rest and territory.region == rest.region
    :single(only) => territory == only
  }
}

// The region that it's a part of.
pub fn Area.parent(self) -> Region? {
  claim every territory: Territory {
    if result is some(region) and @has(territory) { territory.region == region }
  }

  proof the_eu_is_in_europe()
  match self {
    :world | :region(_) => none
    :european_union => Region.europe
    :rest(rest) => rest.region
    :single(territory) => territory.region
  }
}

pub fn Area.takes_in(self, part: Area) -> Bool {
  match self {
    :world => true
    :region(region) => part.parent() == region
    else => part is :single(territory) and @has(territory)
  }
}

// The areas that have several of one region's territories. Rest of Europe and the European Union
// overlap, so only one can be named, and that's the one that comes first here.
pub const groups: List<Area> = Rest.all.map(it => Area.rest(it)) + [Area.european_union]

pub fn all_areas() -> List<Area> {
  var areas: List<Area> = [:world]
  for region in Region.all { areas.push(:region(region)) }
  areas.push(:european_union)
  for rest in Rest.all { areas.push(:rest(rest)) }
  for territory in Territory.all.sorted_by(it => it.label) { areas.push(:single(territory)) }
  areas
}

pub fn inside(areas: [Area]) -> List<Territory> {
  claim every territory: Territory {
    result.has(territory) == any area in areas { area.has(territory) }
  }

  proof all_are_listed()
  Territory.all.filter(territory => areas.any(area => area.has(territory)))
}
