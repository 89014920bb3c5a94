import ./fixtures { as_saved, lender, license, program, reel, span, streaming, with_reel }
import ./records { OwnerId, Second }
import ./terms { years }

test "lenders are put first, so a long chain of borrowing traces to its reel" {
  var chain = List.filled_by(40, id => program(id, [(lender(id + 1), 1, id + 2)]))
  chain.push(program(40, [(reel(7), 10, 100)]))
  programs = Register.of(with_reel(chain)).records.programs
  shots = tracing.trace(programs, chain[0])

  expect programs == chain.reversed()
  expect shots.size == 1 and shots[0].reel == ReelId(7) and shots[0].reel_frames() == span(50, 51)
}

test "a loop of borrowing is refused" {
  size = each(1, 2, 3)
  ring = List.filled_by(size, id => program(id, [(lender((id + 1) % size), 0, 5)]))
  expect Register.of(with_reel(ring)) fails Fault.borrows_from_itself("Program 0")
}

test "a passage may reach the end of its source, but not a frame further" {
  source = each(reel(7), lender(1))
  whole = program(1, [(reel(7), 0, 100)])
  _ = Register.of(with_reel([whole, program(2, [(source, 90, 100)])]))
  expect Register.of(with_reel([whole, program(2, [(source, 90, 101)])])) fails Fault.past_the_end(
    "Program 2"
  )
}

test "a passage's source has to exist" {
  orphan = program(1, [(each(reel(8), lender(2)), 0, 5)])
  expect Register.of(with_reel([orphan])) fails Fault.missing_link("Program 1")
}

test "a license has to lie on its reel" {
  too_long = license(1, 7, span(0, 101), streaming([:japan], years(2000, none)))
  expect Register.of(Records { ..with_reel([]), licenses: [too_long] }) fails Fault.past_the_end(
    "L-1"
  )
}

test "passages can't outlast their program, and ids can't repeat" {
  film = program(1, [(reel(7), 0, 10)])
  expect Register.of(with_reel([Program { ..film, length: 9 }])) fails Fault.overfull("Program 1")
  expect Register.of(with_reel([film, film])) fails Fault.repeated_id
}

// The page saved this before its claims were tightened, and has to go on reading it.
const saved_text = `{"records":{"owners":[{"id":1,"name":"Owner 1","contact":""}],`
  + `"reels":[{"id":7,"code":"R-7","title":"Reel 7","length":100,"owner":1}],`
  + `"programs":[{"id":1,"title":"Program 1","length":55,"passages":[`
  + `{"id":0,"source":{"reel":7},"frames":{"from":0,"to":50}},`
  + `{"id":1,"source":"unidentified","frames":{"from":0,"to":5}}]},`
  + `{"id":2,"title":"Program 2","length":10,"passages":[`
  + `{"id":0,"source":{"program":1},"frames":{"from":10,"to":20}}]}],`
  + `"licenses":[{"id":2,"reference":"L-2","owner":1,"reel":7,"frames":{"from":0,"to":50},`
  + `"rights":{"territories":["japan"],"outlets":["streaming"],`
  + `"term":{"first":"2000-01-01","last":"2010-12-31"}},"note":""}]}}`

fn saved_records() -> Records {
  programs = [
    program(1, [(reel(7), 0, 50), (:unidentified, 0, 5)]),
    program(2, [(lender(1), 10, 20)]),
  ]
  granted = streaming([:japan], years(2000, 2010))
  Records { ..with_reel(programs), licenses: [license(2, 7, span(0, 50), granted)] }
}

test "a register is saved and read as it always was" {
  expect json.try_decode<Register>(saved_text)?.records == saved_records()
  expect json.encode(Register.of(saved_records())) == saved_text
  expect as_saved(saved_records()) == saved_text
}

type Damage =
  | owner_twice
  | reel_twice
  | program_twice
  | license_twice
  | passage_twice
  | overfull
  | loop_of_one
  | past_lender
  | past_reel
  | license_past_reel
  | no_reel
  | no_lender
  | no_reel_owner
  | no_licensor
  | second_past_reel
  | second_past_lender
  | second_loop
  | no_second_reel
  | late_reel
  | late_program

test "records that are refused as a backup are refused from storage too" {
  var all = saved_records()
  match Damage.all[each(0..Damage.all.size)] {
    :owner_twice => all.owners = all.owners.repeat(2)
    :reel_twice => all.reels = all.reels.repeat(2)
    :program_twice => all.programs = all.programs.repeat(2)
    :license_twice => all.licenses = all.licenses.repeat(2)
    :passage_twice => all.programs[0].passages[1].id = all.programs[0].passages[0].id
    :overfull => all.programs[0].length = 54
    :loop_of_one => all.programs[0].passages[1].source = lender(1)
    :past_lender => all.programs[1].passages[0].frames = span(46, 56)
    :past_reel => all.programs[0].passages[0].frames = span(51, 101)
    :license_past_reel => all.licenses[0].frames = span(0, 101)
    :no_reel => all.programs[0].passages[0].source = reel(8)
    :no_lender => all.programs[1].passages[0].source = lender(8)
    :no_reel_owner => all.reels[0].owner = OwnerId(8)
    :no_licensor => all.licenses[0].owner = OwnerId(8)
    :second_past_reel => all.programs[0].passages[0].second = Second { source: reel(7), from: 51 }
    :second_past_lender => all.programs[1].passages[0].second = Second {
      source: lender(1),
      from: 46,
    }
    :second_loop => all.programs[0].passages[1].second = Second { source: lender(2), from: 0 }
    :no_second_reel => all.programs[0].passages[0].second = Second { source: reel(8), from: 0 }
    :late_reel => all.reels[0].start = timecode.max_frame - 99
    :late_program => all.programs[0].start = timecode.max_frame - 54
  }

  expect Register.of(all) fails _
  expect json.try_decode<Register>(as_saved(all)) is none
}

test "a saved stretch, term or grant that's empty or backward is refused" {
  (good, bad) = each(
    (`"from":10,"to":20`, `"from":20,"to":10`),
    (`"from":10,"to":20`, `"from":10,"to":10`),
    (`"from":10,"to":20`, `"from":-1,"to":9`),
    ("2010-12-31", "1999-12-31"),
    ("2010-12-31", "2010-13-31"),
    ("2010-12-31", ""),
    (`["japan"]`, "[]"),
    (`["streaming"]`, "[]"),
  )
  expect json.try_decode<Register>(saved_text.replace(good, bad)) is none
}
