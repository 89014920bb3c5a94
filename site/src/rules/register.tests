import ./fixtures { lender, license, program, reel, span, streaming, with_reel }
import ./terms { years }

test "lenders are put first, so a long chain of borrowing traces to its reel" {
  var chain = List.filled_by(40, id => program(id, [(lender(id + 1), 1, id + 2)]))
  chain.push(program(40, [(reel(7), 10, 100)]))
  programs = Register.of(with_reel(chain)).records.programs
  shots = tracing.trace(programs, chain[0])

  expect programs == chain.reversed()
  expect shots.size == 1 and shots[0].reel == ReelId(7) and shots[0].reel_frames() == span(50, 51)
}

test "a loop of borrowing is refused" {
  size = each(1, 2, 3)
  ring = List.filled_by(size, id => program(id, [(lender((id + 1) % size), 0, 5)]))
  expect Register.of(with_reel(ring)) fails Fault.borrows_from_itself("Program 0")
}

test "a passage may reach the end of its source, but not a frame further" {
  source = each(reel(7), lender(1))
  whole = program(1, [(reel(7), 0, 100)])
  _ = Register.of(with_reel([whole, program(2, [(source, 90, 100)])]))
  expect Register.of(with_reel([whole, program(2, [(source, 90, 101)])])) fails Fault.past_the_end(
    "Program 2"
  )
}

test "a passage's source has to exist" {
  orphan = program(1, [(each(reel(8), lender(2)), 0, 5)])
  expect Register.of(with_reel([orphan])) fails Fault.missing_link("Program 1")
}

test "a license has to lie on its reel" {
  too_long = license(1, 7, span(0, 101), streaming([:japan], years(2000, none)))
  expect Register.of(Records { ..with_reel([]), licenses: [too_long] }) fails Fault.past_the_end(
    "L-1"
  )
}

test "passages can't outlast their program, and ids can't repeat" {
  film = program(1, [(reel(7), 0, 10)])
  expect Register.of(with_reel([Program { ..film, length: 9 }])) fails Fault.overfull("Program 1")
  expect Register.of(with_reel([film, film])) fails Fault.repeated_id
}
