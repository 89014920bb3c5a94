// Makes a version of a program that leaves out its gaps.
import ./changes
import ./clearance { Gap }
import ./coverage { is_licensed }
import ./records { Passage, PassageId, Program, ProgramId }
import ./register { Register, a_loan_has_its_lenders_pictures }
import ./rights { Rights, Showing }
import ./spans { Span }
import ./timecode
import ./tracing { pictures, pictures_in }

spec fn is_in_gap(gaps: [Gap], frame: Int) -> Bool {
  any gap in gaps { gap.shot.frames.from <= frame < gap.shot.frames.to }
}

// The version has each of the original's frames that's in no gap, once and in order, and nothing
// else.
spec fn is_cut_of(version: Program, original: Program, gaps: [Gap]) -> Bool {
  passages = version.passages
  version.length == passages.sum(it => it.frames.to - it.frames.from)
    and (every it in passages {
      it.source == :program(original.id) and it.second is none and it.frames.to <= original.length
    })
    and (every i in 1..passages.size { passages[i - 1].frames.to < passages[i].frames.from })
    and every frame in 0..original.length {
      (any it in passages { it.frames.has(frame) }) != is_in_gap(gaps, frame)
    }
}

// How many frames have to be cleared or cut. One that's in several gaps counts once.
pub fn uncleared_length(program: Program, gaps: [Gap]) -> Int {
  claim result == range_list(0, program.length).count(frame => is_in_gap(gaps, frame))

  kept = Span { from: 0, to: program.length }.without(gaps.map(gap => gap.shot.frames))
  proof spans.tidy_spans_add_up(kept, program.length)
  proof count_same(
    range_list(0, program.length),
    frame => is_in_gap(gaps, frame),
    n => not spans.any_has(kept, n),
  )
  program.length - kept.sum(frames => frames.size())
}

// The cut borrows what's left of the original, which isn't changed. It's none if nothing is left.
pub fn cut(original: Program, gaps: [Gap], id: ProgramId, title: Str) -> Program? {
  claim (result is none) == every frame in 0..original.length { is_in_gap(gaps, frame) }
  claim if result is some(version) { version.id == id and is_cut_of(version, original, gaps) }
  claim if result is some(version) { version.start == original.start }

  kept = Span { from: 0, to: original.length }.without(gaps.map(gap => gap.shot.frames))
  proof spans.tidy_spans_fit(kept, original.length)
  length = try timecode.Length.of(kept.sum(frames => frames.size()))
  prove spans.any_has(kept, kept[0].from) and not is_in_gap(gaps, kept[0].from)
  passages = List.filled_by(kept.size, i => Passage {
    id: PassageId(i),
    source: :program(original.id),
    frames: kept[i],
  })

  Program { id, title, year: original.year, length, passages, start: original.start }
}

// Once it's been added to the register, a cut is cleared for the use that it was made for.
pub proof fn a_cut_is_cleared(
  before: Register,
  original: Program,
  request: Rights,
  version: Program,
  after: Register,
) {
  spec was = before.records
  spec now = after.records
  spec gaps = clearance.gaps(was.programs, was.licenses, original, request)

  require was.programs.has(original)
  require cut(original, gaps, version.id, version.title) == version
  require changes.apply(before, :add_program(version)) returns added and added == after

  claim clearance.gaps(now.programs, now.licenses, version, request).is_empty()

  // The cut goes last, so a frame that it borrows has the pictures that the gaps were worked out
  // from.
  prove now.programs == was.programs + [version]
  prove every kept in 0..original.length {
    pictures_in(now.programs, :program(original.id), kept)
      == pictures(was.programs, original.passages, kept).map(it => it.lent_by(original.id, kept))
  } by {
    a_loan_has_its_lenders_pictures(after, original, kept)
    tracing.later_programs_are_ignored(now.programs, was.programs.size, original.passages, kept)
  }

  // Each of the cut's frames is one of the original's that's in no gap.
  prove every frame in 0..version.length {
    any kept in 0..original.length {
      not is_in_gap(gaps, kept)
        and pictures(now.programs, version.passages, frame)
          == pictures(was.programs, original.passages, kept)
            .map(it => it.lent_by(original.id, kept))
    }
  } by {
    a_passage_has_it(now.programs, version.passages, frame)
  }

  prove now.licenses == was.licenses
  prove every kept in 0..original.length {
    is_in_gap(gaps, kept) or every picture in pictures(was.programs, original.passages, kept) {
      every showing: Showing {
        if request.includes(showing) { is_licensed(was.licenses, picture.origin, showing) }
      }
    }
  }

  prove every frame in 0..version.length {
    every picture in pictures(now.programs, version.passages, frame) {
      every showing: Showing {
        if request.includes(showing) { is_licensed(now.licenses, picture.origin, showing) }
      }
    }
  }
}

proof fn a_passage_has_it(lenders: [Program], passages: [Passage], frame: Int) {
  require 0 <= frame < passages.sum(it => it.frames.to - it.frames.from)
  require every it in passages { it.second is none }
  claim any it in passages {
    any at in it.frames.from..it.frames.to {
      pictures(lenders, passages, frame) == pictures_in(lenders, it.source, at)
    }
  }

  size = passages[0].frames.to - passages[0].frames.from
  if frame >= size { a_passage_has_it(lenders, passages[1..], frame - size) }
}

pub fn unused_title(programs: [Program], original: Program) -> Text {
  var number = 1
  loop {
    title = "{original.title} (cut {number})"
    if not programs.any(it => it.title == title) { return title }
    number += 1
  }
}
