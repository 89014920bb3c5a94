import ./fixtures { lender, license, program, reel, span, streaming }
import ./records { Second }
import ./spans { Span }
import ./terms { years }

fn in_japan() -> Rights { streaming([:japan], years(2027, 2029)) }

test "a single unlicensed frame in a borrowed passage stops the use" {
  older = program(1, [(reel(7), 100, 200)])
  film = program(2, [(lender(1), 10, 60)])
  licenses = [license(1, 7, span(0, 130), in_japan()), license(2, 7, span(131, 160), in_japan())]
  found = gaps([older], licenses, film, in_japan())

  expect found.map(gap => (gap.shot.frames, gap.shot.reel_frames()))
    == [(span(20, 21), span(130, 131))]
  expect found[0].missing == [in_japan()]
  expect windows([older], licenses, film).is_empty()
}

test "a license for somewhere else doesn't split a gap" {
  elsewhere = license(1, 7, span(20, 30), streaming([:france], years(2000, none)))
  found = gaps([], [elsewhere], program(1, [(reel(7), 0, 50)]), in_japan())
  expect found.map(gap => gap.shot.frames) == [span(0, 50)]
}

test "a window is what the licenses on all the footage have in common" {
  film = program(1, [(reel(7), 0, 10), (reel(8), 0, 10)])
  licenses = [
    license(1, 7, span(0, 10), streaming([:france, :japan], years(2000, none))),
    license(2, 8, span(0, 10), streaming([:japan, :canada], years(1990, 2010))),
    license(3, 8, span(0, 10), streaming([:japan], years(2011, 2015))),
    license(4, 8, span(0, 10), streaming([:japan], years(2020, none))),
  ]

  expect windows([], licenses, film)
    == [streaming([:japan], years(2000, 2015)), streaming([:japan], years(2020, none))]
  expect gaps([], licenses, film, in_japan()).is_empty()
}

// Reel 7 dissolves to reel 8 over frames 10 to 15.
fn dissolve() -> Program {
  var film = program(1, [(reel(7), 0, 10), (reel(8), 0, 5), (reel(8), 5, 20)])
  film.passages[1].second = Second { source: reel(7), from: 10 }
  film
}

fn stretches(found: [Gap]) -> List<(Span, Span)> {
  found.map(gap => (gap.shot.frames, gap.shot.reel_frames()))
}

test "a shot that dissolves in or out is one gap, also when it's borrowed" {
  film = each(dissolve(), program(2, [(lender(1), 0, 30)]))
  expect stretches(gaps([dissolve()], [], film, in_japan()))
    == [(span(0, 15), span(0, 15)), (span(10, 30), span(0, 20))]
}

test "a shot is split at a dissolve's edge if its parts lack different rights" {
  one_year = license(1, 7, span(10, 15), streaming([:japan], years(2027, 2027)))
  expect stretches(gaps([], [one_year], dissolve(), in_japan()))
    == [(span(0, 10), span(0, 10)), (span(10, 30), span(0, 20)), (span(10, 15), span(10, 15))]
}

test "an unidentified shot that dissolves to another is a gap of its own" {
  var film = program(1, [(:unidentified, 0, 10), (:unidentified, 0, 5), (:unidentified, 0, 15)])
  film.passages[1].second = Second { source: :unidentified, from: 0 }
  expect gaps([], [], film, in_japan()).map(it => it.shot.frames) == [span(0, 15), span(10, 30)]
}
