// Follows a program's frames back to their reels, through any programs that they're borrowed from.
import ./records { Passage, Program, ProgramId, ReelId, Source }
import ./spans { Span }

// One of the pictures in a frame. Its origin is a reel and a frame of it, or none if nobody knows.
// It came through these frames of these lenders, of which the nearest is first.
pub spec data Picture { origin: (ReelId, Int)?, via: [(ProgramId, Int)] = [] }

pub spec fn Picture.lent_by(self, lender: ProgramId, frame: Int) -> Picture {
  Picture { origin: @origin, via: [(lender, frame)] + @via }
}

// This defines what a frame shows. That's one picture, or more where a passage has a second source.
// A lender borrows only from the programs before it in `lenders`, which is how the register orders
// them.
pub spec fn pictures(lenders: [Program], passages: [Passage], frame: Int) -> [Picture] {
  decreases (lenders.size, passages.size)
  claim result.size > 0

  first = passages.first() else return [Picture { origin: none }]
  size = first.frames.to - first.frames.from
  if frame >= size { return pictures(lenders, passages[1..], frame - size) }
  own = pictures_in(lenders, first.source, first.frames.from + frame)
  second = first.second else return own
  own + pictures_in(lenders, second.source, second.from + frame)
}

pub spec fn pictures_in(lenders: [Program], source: Source, frame: Int) -> [Picture] {
  decreases (lenders.size, 0)
  claim result.size > 0

  match source {
    :reel(reel) => [Picture { origin: (reel, frame) }]
    :program(id) if position(lenders, id) is some(at) =>
      pictures(lenders[..at], lenders[at].passages, frame).map(it => it.lent_by(id, frame))
    else => [Picture { origin: none }]
  }
}

pub fn position(programs: [Program], id: ProgramId) -> Size? {
  // `pictures` rests on this, so a slip here would otherwise change what the trace is proved to do.
  claim if result is some(at) { at < programs.size and programs[at].id == id }
  claim every earlier in programs[..result else programs.size] { earlier.id != id }

  programs.find_where(program => program.id == id)
}

// A lender that a shot came through. Adding `offset` to one of the shot's frames gives the
// lender's.
pub data Hop { program: ProgramId, offset: Int }

// An unbroken run of a program's frames, from one reel or from none that's known. Adding `offset`
// to one of them gives the reel's frame. The nearest lender is first in `via`.
pub data Shot { frames: Span, reel: ReelId?, offset: Int, via: List<Hop> = [] }

// These are the source timecodes that the page shows, and that it offers for a new license.
pub fn Shot.reel_frames(self) -> Span {
  claim result.from == @frames.from + @offset and result.to == @frames.to + @offset

  @frames.shifted(@offset)
}

// Where the shot says that one of its frames comes from.
pub spec fn Shot.origin_of(self, frame: Int) -> (ReelId, Int)? { (try @reel, frame + @offset) }

pub spec fn Shot.picture(self, frame: Int) -> Picture {
  Picture { origin: @origin_of(frame), via: @via.map(hop => (hop.program, frame + hop.offset)) }
}

pub spec fn Shot.is_part_of(self, whole: Shot) -> Bool {
  self == Shot { ..whole, frames: @frames }
    and whole.frames.from <= @frames.from < @frames.to <= whole.frames.to
}

// The pictures that these shots say a frame has.
pub spec fn shown(shots: [Shot], frame: Int) -> [Picture] {
  shots.flat_map(shot => if shot.frames.has(frame) { [shot.picture(frame)] } else { [] })
}

// The shot names the right frames of the right lenders and reel, for one of the pictures there.
pub spec fn is_exact(shot: Shot, lenders: [Program], passages: [Passage]) -> Bool {
  every frame in shot.frames.from..shot.frames.to {
    pictures(lenders, passages, frame).has(shot.picture(frame))
  }
}

// Shots overlap where a frame has several pictures. Those of a passage's second source come after
// its own.
pub fn trace(lenders: [Program], program: Program) -> List<Shot> {
  claim every shot in result { 0 <= shot.frames.from < shot.frames.to <= program.length }
  claim every frame in 0..program.length {
    shown(result, frame) == pictures(lenders, program.passages, frame)
  }

  trace_part(lenders, program.passages, Span { from: 0, to: program.length })
}

fn trace_part(lenders: [Program], passages: [Passage], wanted: Span) -> List<Shot> {
  require 0 <= wanted.from
  claim every shot in result {
    wanted.from <= shot.frames.from < shot.frames.to <= wanted.to
  }

  claim every frame in wanted.from..wanted.to {
    shown(result, frame) == pictures(lenders, passages, frame)
  }

  var shots = List<Shot>(), start = 0
  for done, passage in passages {
    invariant every shot in shots {
      wanted.from <= shot.frames.from < shot.frames.to <= min(start, wanted.to)
    }

    invariant every frame in start..wanted.to {
      pictures(lenders, passages, frame) == pictures(lenders, passages[done..], frame - start)
    }

    invariant every frame in wanted.from..min(start, wanted.to) {
      shown(shots, frame) == pictures(lenders, passages, frame)
    }

    end = start + passage.frames.size()
    frames = Span { from: start, to: end }.within(wanted)
    if not frames.is_empty() {
      shots.append(trace_source(lenders, passage.source, frames, passage.frames.from - start))
      if passage.second is some(second) {
        shots.append(trace_source(lenders, second.source, frames, second.from - start))
      }
    }

    start = end
  }

  // Whatever comes after the last passage hasn't been logged, so its source is unknown.
  beyond = Span { from: max(start, wanted.from), to: wanted.to }
  if not beyond.is_empty() { shots.push(Shot { frames: beyond, reel: none, offset: 0 }) }
  shots
}

// Traces frames that are all from one source, where each is found `offset` frames further on.
pub fn trace_source(lenders: [Program], source: Source, frames: Span, offset: Int) -> List<Shot> {
  require not frames.is_empty() and frames.from + offset >= 0
  claim every shot in result {
    frames.from <= shot.frames.from < shot.frames.to <= frames.to
  }

  claim every frame in frames.from..frames.to {
    shown(result, frame) == pictures_in(lenders, source, frame + offset)
  }

  match source {
    :reel(reel) => [Shot { frames, reel, offset }]
    :program(id) if position(lenders, id) is some(at) => {
      lent = trace_part(lenders[..at], lenders[at].passages, frames.shifted(offset))
      borrow(lent, Hop { program: id, offset }, frames)
    }
    else => [Shot { frames, reel: none, offset: 0 }]
  }
}

// The lender's shots for these frames of its borrower.
fn borrow(lent: [Shot], lender: Hop, frames: Span) -> List<Shot> {
  require 0 <= frames.from + lender.offset and frames.to + lender.offset <= Int.max_value()
  claim result.size == lent.size and every i, shot in result {
    shot.frames.from == lent[i].frames.from - lender.offset
      and shot.frames.to == lent[i].frames.to - lender.offset
  }

  claim every frame in frames.from..frames.to {
    at = frame + lender.offset
    shown(result, frame) == shown(lent, at).map(it => it.lent_by(lender.program, at))
  } by {
    a_loan_shows_the_same(lent, result, lender.program, frame, frame + lender.offset)
  }

  lent.map(shot => shot.borrowed(lender))
}

proof fn a_loan_shows_the_same(
  lent: [Shot],
  shots: [Shot],
  lender: ProgramId,
  frame: Int,
  at: Int,
) {
  require shots.size == lent.size
  require every i in 0..lent.size {
    shots[i].frames.has(frame) == lent[i].frames.has(at)
      and shots[i].picture(frame) == lent[i].picture(at).lent_by(lender, at)
  }

  claim shown(shots, frame) == shown(lent, at).map(it => it.lent_by(lender, at))

  if lent.is_empty() { return }
  last = lent.size - 1
  a_loan_shows_the_same(lent[..last], shots[..last], lender, frame, at)
}

// Each shot that has a frame shows one picture there.
pub proof fn each_shot_shows_one(shots: [Shot], frame: Int) {
  claim shown(shots, frame).size == shots.count(it => it.frames.has(frame))
  claim every shot in shots {
    if shot.frames.has(frame) { shown(shots, frame).has(shot.picture(frame)) }
  }

  claim every picture in shown(shots, frame) {
    any shot in shots { shot.frames.has(frame) and shot.picture(frame) == picture }
  }

  if not shots.is_empty() { each_shot_shows_one(shots[..shots.size - 1], frame) }
}

// A lender's shot, as its borrower counts frames.
fn Shot.borrowed(self, lender: Hop) -> Shot {
  claim result.frames.from == @frames.from - lender.offset
  claim result.frames.to == @frames.to - lender.offset
  claim every frame: Int {
    result.picture(frame)
      == @picture(frame + lender.offset).lent_by(lender.program, frame + lender.offset)
  }

  var via: List<Hop> = [lender]
  for hop in @via { via.push(Hop { ..hop, offset: hop.offset + lender.offset }) }
  Shot {
    frames: @frames.shifted(-lender.offset),
    reel: @reel,
    offset: @offset + lender.offset,
    via,
  }
}

// Programs that come after all of these passages' lenders make no difference to them.
pub proof fn later_programs_are_ignored(
  lenders: [Program],
  count: Size,
  passages: [Passage],
  frame: Int,
) {
  require count <= lenders.size
  require every passage in passages {
    every id: ProgramId {
      if passage.draws_on(:program(id)) { position(lenders[..count], id) is not none }
    }
  }

  claim pictures(lenders[..count], passages, frame) == pictures(lenders, passages, frame)

  first = passages.first() else return
  later_programs_are_ignored(
    lenders,
    count,
    passages[1..],
    frame - (first.frames.to - first.frames.from),
  )
}

// The same programs in the same order, though their other details may differ.
pub spec fn have_same_logs(a: [Program], b: [Program]) -> Bool {
  a.size == b.size
    and every i in 0..a.size { a[i].id == b[i].id and a[i].passages == b[i].passages }
}

pub proof fn only_logs_matter(a: [Program], b: [Program], passages: [Passage], frame: Int) {
  decreases (a.size, passages.size)
  require have_same_logs(a, b)
  claim pictures(a, passages, frame) == pictures(b, passages, frame)

  first = passages.first() else return
  only_logs_matter(a, b, passages[1..], frame - (first.frames.to - first.frames.from))
  only_logs_matter_in(a, b, first.source, first.frames.from + frame)

  // The same goes for a second source.
  if first.second is some(it) { only_logs_matter_in(a, b, it.source, it.from + frame) }
}

proof fn only_logs_matter_in(a: [Program], b: [Program], source: Source, frame: Int) {
  decreases (a.size, 0)
  require have_same_logs(a, b)
  claim pictures_in(a, source, frame) == pictures_in(b, source, frame)

  :program(id) = source else return
  at = position(a, id) else return
  only_logs_matter(a[..at], b[..at], a[at].passages, frame)
}
