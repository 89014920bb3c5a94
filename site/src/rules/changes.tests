import ./fixtures { lender, license, program, reel, span, streaming, with_reel }
import ./records { Second }
import ./terms { years }

// Program 2 borrows the first passage of program 1, and program 3 borrows from program 2.
fn start() -> Register {
  Register.of(with_reel([
    program(1, [(reel(7), 0, 10), (reel(7), 20, 30), (reel(7), 40, 50)]),
    program(2, [(lender(1), 0, 10)]),
    program(3, [(lender(2), 2, 8)]),
  ]))
}

fn edited(step: Edit) -> Records { apply(start(), :edit_program(ProgramId(1), step)).records }

fn removal(id: Int) -> Edit { :remove_passage(PassageId(id), PassageId(9)) }

fn in_points(all: Records) -> List<Int> { all.programs[0].passages.map(it => it.frames.from) }

test "a record that's in use can't be removed" {
  expect apply(start(), :remove_owner(OwnerId(1))) fails Fault.missing_link("Reel 7")
  expect apply(start(), :remove_reel(ReelId(7))) fails Fault.missing_link("Program 1")
  expect apply(start(), :remove_program(ProgramId(2))) fails Fault.missing_link("Program 3")
  expect apply(start(), :remove_program(ProgramId(3))).records.programs.size == 2
}

test "putting a record twice keeps the second" {
  first = license(1, 7, span(0, 10), streaming([:japan], years(2000, none)))
  second = License { ..first, frames: span(5, 20) }
  expect apply(
    apply(start(), :put_license(first, Starts())),
    :put_license(second, Starts()),
  ).records.licenses == [second]
}

test "a new passage lengthens a program, but removing one doesn't shorten it" {
  passage = Passage { id: PassageId(9), source: :unidentified, frames: span(0, 5) }
  expect edited(:put_passage(passage, Starts())).programs[0].length == 35
  expect in_points(edited(removal(1))) == [0, 0, 40] and in_points(edited(removal(2))) == [0, 20]
  expect edited(removal(each(1, 2))).programs[0].length == 30
  expect edited(
    :put_passage(Passage { ..passage, frames: span(0, timecode.max_frame) }, Starts())
  ) fails Fault.too_long
}

test "a passage moves to before another, or to the end" {
  expect in_points(edited(:move_passage(PassageId(0), PassageId(2)))) == [20, 0, 40]
  expect in_points(edited(:move_passage(PassageId(0), none))) == [20, 40, 0]
}

test "a passage or a program that has been deleted can't be moved, or moved to" {
  expect edited(:move_passage(PassageId(0), PassageId(each(0, 9)))) fails Fault.gone
  expect edited(:move_passage(PassageId(9), none)) fails Fault.gone
  expect apply(
    start(),
    :edit_program(ProgramId(9), :move_passage(PassageId(0), none)),
  ) fails Fault.gone
}

test "an edit disturbs just the programs whose footage it changes" {
  before = start().records
  expect disturbed_borrowers(before, edited(removal(1)), ProgramId(1)).is_empty()
  disturbed = disturbed_borrowers(before, edited(removal(0)), ProgramId(1))
  expect disturbed.map(it => it.title) == ["Program 2", "Program 3"]
}

test "unidentified footage that has a second source doesn't close up when it's deleted" {
  second = Second { source: reel(7), from: 0 }
  passage = Passage { id: PassageId(1), source: :unidentified, frames: span(0, 10), second }
  before = apply(start(), :edit_program(ProgramId(1), :put_passage(passage, Starts())))
  expect closed_up(before.records.programs[0], removal(1)).is_empty()
  after = apply(before, :edit_program(ProgramId(1), removal(1))).records
  expect in_points(after) == [0, 0, 40] and after.programs[0].passages[1].second is none
}
