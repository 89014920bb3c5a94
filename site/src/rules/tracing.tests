import ./fixtures { lender, program, reel, span }

test "a passage that's borrowed twice over maps back to exact reel frames" {
  first = program(1, [(reel(7), 100, 110), (reel(8), 50, 70)])
  second = program(2, [(:unidentified, 0, 3), (lender(1), 4, 25)])
  third = program(3, [(reel(9), 0, 2), (lender(2), 1, 12)])
  shots = trace([first, second], third)

  expect shots.map(shot => shot.frames) == [span(0, 2), span(2, 4), span(4, 10), span(10, 13)]
  expect shots[1].reel is none
  expect shots[2].reel == ReelId(7) and shots[2].reel_frames() == span(104, 110)
  expect shots[3].reel == ReelId(8) and shots[3].reel_frames() == span(50, 53)
  expect shots[3].via.map(hop => (Int(hop.program), 10 + hop.offset)) == [(2, 9), (1, 10)]
}

test "the part of a program that isn't logged has no reel" {
  shots = trace([], Program { ..program(1, [(reel(7), 0, 5)]), length: 9 })
  expect shots.size == 2 and shots[1].frames == span(5, 9) and shots[1].reel is none
}

test "footage from a missing lender, from past a lender's end or from a loop has no reel" {
  short = program(1, [(reel(7), 0, 5)])
  looped = program(2, [(lender(2), 0, 10)])
  shots = trace([short, looped], program(3, [(lender(each(1, 2, 99)), 5, 8)]))
  expect shots.size == 1 and shots[0].frames == span(0, 3) and shots[0].reel is none
}
