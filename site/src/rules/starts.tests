import ./fixtures { lender, program, reel, with_reel }

test "a source is compared with the start that it had when it was first seen" {
  var all = with_reel([])
  var seen = with_new_sources(Starts(), all)
  all.reels[0].start = 10
  all.programs.push(records.Program { ..program(1, []), start: 20 })
  seen = with_new_sources(seen, all)
  expect are_current(seen, [lender(1), :unidentified], all)
  expect not are_current(seen, [lender(1), reel(7)], all)

  all.reels[0].start = 0
  expect are_current(seen, [lender(1), reel(7)], all)
}

test "a source whose start wasn't noted isn't current, even if it starts at zero" {
  all = with_reel([program(1, [])])
  expect are_current(of([reel(7)], all), [reel(7)], all)
  expect not are_current(of([reel(7)], all), [reel(7), lender(1)], all)
}
