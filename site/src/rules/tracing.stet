// Follows a program's frames back to their reels, through any programs that they're borrowed from.
import ./records { Passage, Program, ProgramId, ReelId, Source }
import ./spans { Span }

// This defines where a frame comes from: a reel and a frame of it, or none if nobody knows. A
// lender borrows only from the programs before it in `lenders`, which is how the register orders
// them.
pub spec fn origin(lenders: [Program], passages: [Passage], frame: Int) -> (ReelId, Int)? {
  decreases (lenders.size, passages.size)

  first = try passages.first()
  size = first.frames.to - first.frames.from
  if frame >= size { return origin(lenders, passages[1..], frame - size) }
  origin_in(lenders, first.source, first.frames.from + frame)
}

pub spec fn origin_in(lenders: [Program], source: Source, frame: Int) -> (ReelId, Int)? {
  decreases (lenders.size, 0)

  match source {
    :unidentified => none
    :reel(reel) => (reel, frame)
    :program(id) => {
      at = try position(lenders, id)
      origin(lenders[..at], lenders[at].passages, frame)
    }
  }
}

// This defines the lenders that a frame comes through, and its frame in each. The nearest is at
// depth 0, and past the last there's none.
pub spec fn lender_at(
  lenders: [Program],
  passages: [Passage],
  frame: Int,
  depth: Size,
) -> (ProgramId, Int)? {
  decreases (lenders.size, passages.size)

  first = try passages.first()
  size = first.frames.to - first.frames.from
  if frame >= size {
    return lender_at(lenders, passages[1..], frame - size, depth)
  }

  lender_in(lenders, first.source, first.frames.from + frame, depth)
}

pub spec fn lender_in(
  lenders: [Program],
  source: Source,
  frame: Int,
  depth: Size,
) -> (ProgramId, Int)? {
  decreases (lenders.size, 0)

  :program(id) = source else return none
  at = try position(lenders, id)
  if depth == 0 { return (id, frame) }
  lender_at(lenders[..at], lenders[at].passages, frame, depth - 1)
}

pub fn position(programs: [Program], id: ProgramId) -> Size? {
  // `origin` rests on this, so a slip here would otherwise change what the trace is proved to do.
  claim if result is some(at) { at < programs.size and programs[at].id == id }
  claim every earlier in programs[..result else programs.size] { earlier.id != id }

  programs.find_where(program => program.id == id)
}

// A lender that a shot came through. Adding `offset` to one of the shot's frames gives the
// lender's.
pub data Hop { program: ProgramId, offset: Int }

// An unbroken run of a program's frames, from one reel or from none that's known. Adding `offset`
// to one of them gives the reel's frame. The nearest lender is first in `via`.
pub data Shot { frames: Span, reel: ReelId?, offset: Int, via: List<Hop> = [] }

// These are the source timecodes that the page shows, and that it offers for a new license.
pub fn Shot.reel_frames(self) -> Span {
  claim result.from == @frames.from + @offset and result.to == @frames.to + @offset

  @frames.shifted(@offset)
}

// Where the shot says that one of its frames comes from.
pub spec fn Shot.origin_of(self, frame: Int) -> (ReelId, Int)? { (try @reel, frame + @offset) }

pub spec fn is_exact(shot: Shot, lenders: [Program], passages: [Passage]) -> Bool {
  every frame in shot.frames.from..shot.frames.to {
    shot.origin_of(frame) == origin(lenders, passages, frame)
  }
}

pub spec fn Shot.lender_of(self, frame: Int, depth: Size) -> (ProgramId, Int)? {
  hop = try @via.get(depth)
  (hop.program, frame + hop.offset)
}

pub spec fn has_true_lenders(shot: Shot, lenders: [Program], passages: [Passage]) -> Bool {
  every frame in shot.frames.from..shot.frames.to {
    every depth: Size {
      shot.lender_of(frame, depth) == lender_at(lenders, passages, frame, depth)
    }
  }
}

// The shots run from `from` to `to`, and each begins just where the one before it ends.
pub spec fn fill(shots: [Shot], from: Int, to: Int) -> Bool {
  if shots.is_empty() { return to <= from }
  shots[0].frames.from == from
    and shots[shots.size - 1].frames.to == to
    and (every i in 1..shots.size { shots[i - 1].frames.to == shots[i].frames.from })
    and (every shot in shots { from <= shot.frames.from < shot.frames.to <= to })
}

pub fn trace(lenders: [Program], program: Program) -> List<Shot> {
  claim fill(result, 0, program.length)
  claim every frame in 0..program.length {
    any shot in result { shot.frames.has(frame) }
  }

  claim every shot in result { is_exact(shot, lenders, program.passages) }
  claim every shot in result { has_true_lenders(shot, lenders, program.passages) }

  trace_part(lenders, program.passages, Span { from: 0, to: program.length })
}

fn trace_part(lenders: [Program], passages: [Passage], wanted: Span) -> List<Shot> {
  require 0 <= wanted.from
  claim fill(result, wanted.from, wanted.to)
  claim every shot in result { is_exact(shot, lenders, passages) }
  claim every shot in result { has_true_lenders(shot, lenders, passages) }

  var shots = List<Shot>(), start = 0
  for done, passage in passages {
    invariant start >= 0 and fill(shots, wanted.from, min(start, wanted.to))
    invariant every frame in start..wanted.to {
      origin(lenders, passages, frame) == origin(lenders, passages[done..], frame - start)
    }

    invariant every frame in start..wanted.to {
      every depth: Size {
        lender_at(lenders, passages, frame, depth)
          == lender_at(lenders, passages[done..], frame - start, depth)
      }
    }

    invariant every shot in shots { has_true_lenders(shot, lenders, passages) }

    end = start + passage.frames.size()
    frames = Span { from: start, to: end }.within(wanted)
    if not frames.is_empty() {
      shots.append(trace_source(lenders, passage.source, frames, passage.frames.from - start))
    }

    start = end
  }

  // Whatever comes after the last passage hasn't been logged, so its source is unknown.
  beyond = Span { from: max(start, wanted.from), to: wanted.to }
  if not beyond.is_empty() { shots.push(Shot { frames: beyond, reel: none, offset: 0 }) }
  shots
}

// Traces frames that are all from one source, where each is found `offset` frames further on.
fn trace_source(lenders: [Program], source: Source, frames: Span, offset: Int) -> List<Shot> {
  require not frames.is_empty() and frames.from + offset >= 0
  claim fill(result, frames.from, frames.to)
  claim every shot in result {
    every frame in shot.frames.from..shot.frames.to {
      shot.origin_of(frame) == origin_in(lenders, source, frame + offset)
    }
  }

  claim every shot in result {
    every frame in shot.frames.from..shot.frames.to {
      every depth: Size {
        shot.lender_of(frame, depth) == lender_in(lenders, source, frame + offset, depth)
      }
    }
  }

  match source {
    :reel(reel) => [Shot { frames, reel, offset }]
    :program(id) if position(lenders, id) is some(at) => {
      lent = trace_part(lenders[..at], lenders[at].passages, frames.shifted(offset))
      lent.map(shot => shot.borrowed(Hop { program: id, offset }))
    }
    else => [Shot { frames, reel: none, offset: 0 }]
  }
}

// A lender's shot, as its borrower counts frames.
fn Shot.borrowed(self, lender: Hop) -> Shot {
  claim result.via.size == @via.size + 1 and result.via[0] == lender
  claim every depth in 1..result.via.size {
    result.via[depth].program == @via[depth - 1].program
      and result.via[depth].offset == @via[depth - 1].offset + lender.offset
  }

  var via: List<Hop> = [lender]
  for hop in @via { via.push(Hop { ..hop, offset: hop.offset + lender.offset }) }
  Shot {
    frames: @frames.shifted(-lender.offset),
    reel: @reel,
    offset: @offset + lender.offset,
    via,
  }
}

// Programs that come after all of these passages' lenders make no difference to them.
pub proof fn later_programs_are_ignored(
  lenders: [Program],
  count: Size,
  passages: [Passage],
  frame: Int,
) {
  require count <= lenders.size
  require every passage in passages {
    if passage.source is :program(id) { position(lenders[..count], id) is not none }
  }

  claim origin(lenders[..count], passages, frame) == origin(lenders, passages, frame)

  first = passages.first() else return
  later_programs_are_ignored(
    lenders,
    count,
    passages[1..],
    frame - (first.frames.to - first.frames.from),
  )
}
