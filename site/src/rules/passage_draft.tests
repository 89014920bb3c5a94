import ./fixtures { lender, program, reel, span, with_reel }

// Reel 7 starts at 00:00:04:00, and program 2 at 00:00:08:00. Each runs for four seconds.
fn archive() -> Records {
  var all = with_reel([program(2, [(reel(7), 0, 100)]), program(1, [(reel(7), 25, 50)])])
  (all.reels[0].start, all.programs[0].start) = (100, 200)
  all
}

fn opened(all: Records) -> PassageDraft { PassageDraft.of(all, ProgramId(1), PassageId(0)) }

fn passage_of(draft: PassageDraft, all: Records) -> Passage? {
  :complete(:edit_program(_, :put_passage(passage, _))) = draft.read(all) else return none
  passage
}

test "a passage that's opened and read back is unchanged, whatever its two sources" {
  var all = archive()
  (source, from) = each((reel(7), 25), (lender(2), 75), (Source.unidentified, 0))
  second = each(
    none,
    some(Second { source: reel(7), from: 75 }),
    some(Second { source: lender(2), from: 1 }),
    some(Second { source: :unidentified, from: 0 }),
  )
  passage = Passage { id: PassageId(0), source, frames: span(from, from + 25), second }
  all.programs[1].passages[0] = passage
  expect passage_of(opened(all), all) == passage
}

test "each source is read against its own start and length" {
  all = archive()
  draft = PassageDraft { ..opened(all), second: lender(2), second_from: "11" }
  expect draft.stretch == StretchDraft { from: "00:00:05:00", to: "00:00:06:00" }
  expect passage_of(draft, all)?.second == Second { source: lender(2), from: 75 }
  expect PassageDraft { ..draft, second_from: "00:00:11:01" }.read(all)
    == :incomplete("The second source ends at 00:00:12:00.")
  expect PassageDraft { ..draft, source: lender(2) }.read(all)
    == :incomplete("The source starts at 00:00:08:00.")
}

test "what's left in a hidden field doesn't count for unidentified footage" {
  all = archive()
  draft = PassageDraft {
    ..opened(all),
    source: :unidentified,
    length: "99595924",
    second: :unidentified,
    second_from: "soon",
  }

  expect passage_of(draft, all) == Passage {
    id: PassageId(0),
    source: :unidentified,
    frames: span(0, timecode.max_frame),
    second: Second { source: :unidentified, from: 0 },
  }
}
