// Finds a short way to write a list of territories, such as "Europe except France".
import ./areas { Area, groups }
import ./territories { Region, Rest, Territory, all_are_listed }

// Whether each territory is in a list, by its place in the table. It saves searching the list.
type Marks = [Bool; Territory.all.size]

fn marks(chosen: [Territory]) -> Marks {
  claim every territory: Territory { result[Int(territory)] == chosen.has(territory) }

  var found = [false; Territory.all.size]
  for territory in chosen { found[Int(territory)] = true }
  found
}

// The fewest names that stand for exactly these territories.
pub fn as_areas(chosen: [Territory]) -> List<Area> {
  claim every territory: Territory {
    chosen.has(territory) == any area in result { area.has(territory) }
  }

  claim are_apart(result)

  proof all_are_listed()
  is_chosen = marks(chosen)
  if Territory.all.all(territory => is_chosen[Int(territory)]) { return [:world] }
  var areas = List<Area>()
  for done, region in Region.all {
    invariant every territory: Territory {
      (any area in areas { area.has(territory) })
        == (chosen.has(territory) and Int(territory.region) < done)
    }

    areas.append(areas_within(region, is_chosen))
  }

  areas
}

fn areas_within(region: Region, is_chosen: Marks) -> List<Area> {
  claim every territory: Territory {
    (any area in result { area.has(territory) })
      == (is_chosen[Int(territory)] and territory.region == region)
  }

  claim are_apart(result)

  in_region = region.territories()
  members = in_region.filter(it => is_chosen[Int(it)])
  if members == in_region { return [:region(region)] }
  group = groups.first_where(
    area => area.parent() == region and in_region.all(it => is_chosen[Int(it)] or not area.has(it))
  ) else return members.map(it => Area.single(it))

  // A “Rest of” entry reads as what's left after the others.
  others = members.filter(it => not group.has(it)).map(it => Area.single(it))
  if group is :rest(_) { others + [group] } else { [group] + others }
}

// No territory is in two of the areas.
pub spec fn are_apart(areas: [Area]) -> Bool {
  every territory: Territory {
    every a in areas {
      every b in areas {
        if a.has(territory) and b.has(territory) { a == b }
      }
    }
  }
}

// Some territories, as the areas that they lie in and the parts of those that are left out.
pub data Naming { named: List<Area>, excepted: List<Area> }

pub fn Naming.of(chosen: [Territory]) -> Naming {
  claim every territory: Territory {
    chosen.has(territory)
      == ((any area in result.named { area.has(territory) })
        and not any area in result.excepted { area.has(territory) })
  }

  claim are_apart(result.named) and are_apart(result.excepted)

  plain = as_areas(chosen)
  if plain.size <= 2 { return Naming { named: plain, excepted: [] } }
  is_chosen = marks(chosen)
  missing = Territory.all.filter(territory => not is_chosen[Int(territory)])
  wholes = nearly_whole(is_chosen, marks(missing))
  left_out = missing.filter(territory => wholes.any(area => area.has(territory)))
  Naming { named: as_areas(left_out + chosen), excepted: as_areas(left_out) }
}

// The areas that it's shorter to name with their exceptions than part by part.
fn nearly_whole(is_chosen: Marks, is_missing: Marks) -> List<Area> {
  var wholes = List<Area>(), names = 0, missing_names = 0
  for region in Region.all {
    (parts, missing) = (areas_within(region, is_chosen), areas_within(region, is_missing))
    var count = parts.size

    // With the “Rest of” entry, those of its countries that are missing are named, and any others
    // that are chosen.
    with_rest =
      1 + Territory.all.count(it => it.region == region and it.is_in_rest != is_chosen[Int(it)])
    if with_rest < count and Rest.all.first_where(it => it.region == region) is some(rest) {
      wholes.push(:rest(rest))
      count = with_rest
    }

    // A handful of countries are clearer by name than as "Africa except Rest of Africa".
    is_handful = count <= 8 and missing.any(it => it is :rest(_))
    if 1 + missing.size < count and not is_handful {
      wholes.push(:region(region))
      count = 1 + missing.size
    }

    names += count
    missing_names += missing.size
  }

  // “Worldwide” is a name too. What's granted is plainer to read than what isn't, so it has to save
  // more than one name: four regions are listed, and five are “Worldwide except” the sixth.
  names_saved = names - (1 + missing_names)
  if names_saved > 1 { [:world] } else { wholes }
}

// Areas that have exceptions come last, so that no other name can be taken for an exception.
pub fn describe(chosen: [Territory]) -> Text {
  Naming { named, excepted } = Naming.of(chosen)
  var whole = List<Area>(), phrases = List<Text>()
  for area in named {
    left_out = excepted.filter(it => area.takes_in(it))
    if left_out.is_empty() {
      whole.push(area)
    } else {
      phrases.push("{area.label()} except {labels(left_out)}")
    }
  }

  if not whole.is_empty() { phrases.insert(0, labels(whole)) }
  phrases.join("; ")
}

fn labels(areas: [Area]) -> Text { areas.map(area => area.label()).join(", ") }
