import ./fixtures { license, program, reel, span, streaming }
import ./terms { years }

test "a shot is split wherever a license on its reel begins or ends" {
  granted = streaming([:japan], years(2020, none))
  licenses = [
    license(1, 7, span(104, 120), granted),
    license(2, 7, span(102, 106), granted),
    license(3, 8, span(101, 109), granted),
    license(4, 7, span(90, 100), granted),
  ]
  found = pieces([], licenses, program(1, [(reel(7), 100, 110)]))

  expect found.map(it => it.shot.frames) == [span(0, 2), span(2, 4), span(4, 6), span(6, 10)]
  expect found.map(it => it.held.size) == [0, 1, 2, 1]
  expect found.map(it => licenses_on(licenses, it.shot).size) == [0, 1, 2, 1]
}
