// How a list of territories is saved. All the countries of a “Rest of” entry are written as its one
// name, as they were before they had names of their own. That also keeps a license short.
import ./territories { Rest, Territory }

pub type SavedPlace = rest(Rest) | single(Territory)

pub SavedPlace is Shown, FromText {
  fn text(self) -> Text {
    match self {
      :rest(rest) => rest.name
      :single(territory) => territory.name
    }
  }

  fn read(text: Str) -> SavedPlace? {
    if Rest.from_name(text) is some(rest) { return :rest(rest) }
    :single(try Territory.from_name(text))
  }
}

// Every save reads and writes every license, so these are worked out once.
const countries = Rest.all.map(rest => rest.territories())

fn SavedPlace.territories(self) -> List<Territory> {
  match self {
    :rest(rest) => countries[Int(rest)]
    :single(territory) => [territory]
  }
}

pub fn unpack(places: [SavedPlace]) -> List<Territory> { places.flat_map(it => it.territories()) }

pub fn pack(list: [Territory]) -> List<SavedPlace> {
  // Even the order is kept, or a form would take a license that's been read back for a changed one.
  claim unpack(result) == list

  var places = List<SavedPlace>(), done = 0
  while done < list.size {
    invariant 0 <= done <= list.size and places.flat_map(it => it.territories()) == list[..done]

    if list[done].is_in_rest
        and Rest.all.first_where(it => list[done..].starts_with(countries[Int(it)])) is some(rest) {
      places.push(:rest(rest))
      done += countries[Int(rest)].size
    } else {
      places.push(:single(list[done]))
      done += 1
    }
  }

  places
}
