import ./areas { Area, inside }
import ./fixtures { streaming }
import ./terms { years }

test "terms that meet leave nothing missing" {
  held = [streaming([:japan], years(2020, 2027)), streaming([:japan], years(2028, none))]
  expect streaming([:japan], years(2027, none)).without(held).is_empty()
}

test "one day between two terms is missing" {
  day = years(2028, none).first
  renewal = Term { first: day.with_day(2), last: none }
  held = [streaming([:japan], renewal), streaming([:japan], years(2020, 2027))]
  missing = streaming([:japan], years(2027, 2030)).without(held)
  expect missing == [streaming([:japan], Term { first: day, last: day })]
}

test "no fixed term covers a request in perpetuity" {
  missing = streaming([:japan], years(2027, none)).without([streaming([:japan], years(2000, 2999))])
  expect missing == [streaming([:japan], years(3000, none))]
}

test "one grant's territory doesn't combine with another's outlet" {
  term = years(2027, 2027)
  held = [streaming([:france], term), Rights { territories: [:japan], outlets: [:cinema], term }]
  expect streaming([:japan], term).without(held) == [streaming([:japan], term)]
}

test "what's missing alike is gathered into one block" {
  wanted = Rights {
    territories: [:canada, :france, :japan],
    outlets: [:streaming, :cinema],
    term: years(2027, 2029),
  }

  held = Rights { ..wanted, territories: [:france], term: years(2000, 2028) }
  expect wanted.without([held]) == [
    Rights { ..wanted, territories: [:canada, :japan] },
    Rights { ..held, term: years(2029, 2029) },
  ]
}

type Year = Int where 2027 <= it <= 2030

test "taking one territory of each kind gives the same blocks, in the same order" (
  grants: List<(Area, Area, Year)>,
) {
  held =
    grants.map(((first, second, year)) => streaming(inside([first, second]), years(year, 2030)))
  wanted = streaming(Territory.all, years(2027, none))
  expect wanted.without(held) == wanted.without_in_turn(held)
}
