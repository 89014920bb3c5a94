import ./fixtures { lender, program, reel, with_reel }
import ./logging { Choice }
import ./records { ReelId }

fn start() -> Records { with_reel([program(1, [(reel(7), 0, 50)])]) }

fn fresh() -> Reel {
  Reel { id: ReelId(8), code: "BBC7", title: "BBC7", length: 10, owner: none }
}

fn import_into(all: Records) -> Records {
  choices: List<Choice> = [
    :reel(start().reels[0]),
    :program(start().programs[0]),
    :new_reel(fresh()),
    :unidentified,
  ]
  logged = program(2, [(reel(7), 0, 5), (lender(1), 0, 5), (reel(8), 0, 5)])
  apply_if_current(Register.of(all), :import_program(logged, choices, Map()), none).records
}

test "an import adds its program and its new reels, beside another tab's changes" {
  var all = start()
  all.owners[0].name = "Renamed"
  all.reels.push(Reel { ..fresh(), id: ReelId(9), code: "BBC8" })
  after = import_into(all)
  expect after.owners == all.owners and after.reels == all.reels + [fresh()]
  expect after.programs.size == 2 and after.programs[0] == all.programs[0]
}

test "an import is refused if a source has changed or gone, or a new code has been taken" {
  var all = start()
  match each(0..5) {
    0 => all.reels[0].start = 1
    1 => all.programs[0].start = 1
    2 => all.programs[0].passages[0].source = :unidentified
    3 => all.programs.clear()
    else => all.reels.push(Reel { ..fresh(), id: ReelId(9), code: "bbc7" })
  }

  expect import_into(all) fails Fault.stale
}

test "an import never overwrites a record that has the id of one of its own" {
  var all = start()
  if each(true, false) {
    all.reels.push(Reel { ..fresh(), code: "Other" })
  } else {
    all.programs.push(program(2, []))
  }

  expect import_into(all) fails Fault.repeated_id
}
