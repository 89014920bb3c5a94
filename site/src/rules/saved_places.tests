import json
import ./areas { Area, inside }
import ./drafts { RightsDraft }

test "every name reads back as what it was written for" {
  places = Rest.all.map(it => SavedPlace.rest(it)) + Territory.all.map(it => SavedPlace.single(it))
  expect json.decode<List<SavedPlace>>(json.encode(places)) == places
  expect json.try_decode<SavedPlace>(each(`"atlantis"`, `"europe"`, `""`)) is none
}

test "a “Rest of” name is written only if all its countries are there" (
  areas: List<Area>,
  left_out: Territory?,
) {
  chosen = inside(areas).filter(it => it != left_out)
  for rest in Rest.all {
    expect pack(chosen).has(:rest(rest)) == rest.territories().all(it => chosen.has(it))
  }
}

test "a question that an earlier version left on the desk asks what it did" {
  text = `{"territories":["france","other_europe"],"outlets":["cinema"],"is_perpetual":true}`
  draft = json.decode<RightsDraft>(text)
  expect draft.territories == inside([:single(:france), :rest(:other_europe)])
  expect json.encode(draft) == text
}
