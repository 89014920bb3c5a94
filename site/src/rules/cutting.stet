// Makes a version of a program that leaves out its gaps.
import ./clearance { Gap }
import ./records { Passage, PassageId, Program, ProgramId }
import ./spans { Span }
import ./timecode

// The cut borrows what's left of the original, which isn't changed. It's none if nothing is left.
pub fn cut(original: Program, gaps: [Gap], id: ProgramId, title: Str) -> Program? {
  kept = Span { from: 0, to: original.length }.without(gaps.map(gap => gap.shot.frames))
  length = try timecode.Length.of(kept.sum(frames => frames.size()))
  passages = List.filled_by(kept.size, i => Passage {
    id: PassageId(i),
    source: :program(original.id),
    frames: kept[i],
  })

  Program { id, title, year: original.year, length, passages }
}

pub fn unused_title(programs: [Program], original: Program) -> Text {
  var number = 1
  loop {
    title = "{original.title} (cut {number})"
    if not programs.any(it => it.title == title) { return title }
    number += 1
  }
}
