// Answers the clerk's two questions: what stands in the way of this use, and what uses are open?
import ./coverage { Piece, is_licensed }
import ./outlets { Outlet }
import ./records { License, Program }
import ./rights { Rights, Showing, any_includes }
import ./terms
import ./territories { Territory }
import ./tracing { Shot, is_exact, pictures }

// A stretch of one source that has to be cleared or cut, and the part of the request that it has no
// license for. Gaps overlap where several of a frame's pictures lack something.
pub data Gap { shot: Shot, missing: List<Rights> }

// Every picture in every frame of the program is licensed for this showing.
pub spec fn may_show(
  lenders: [Program],
  licenses: [License],
  program: Program,
  showing: Showing,
) -> Bool {
  every frame in 0..program.length {
    every picture in pictures(lenders, program.passages, frame) {
      is_licensed(licenses, picture.origin, showing)
    }
  }
}

pub fn gaps(
  lenders: [Program],
  licenses: [License],
  program: Program,
  request: Rights,
) -> List<Gap> {
  // A use is cleared just when every frame is licensed for every showing that's asked for.
  claim result.is_empty() == every showing: Showing {
    if request.includes(showing) { may_show(lenders, licenses, program, showing) }
  }

  // No picture that lacks a license is left out, and no frame is cut needlessly.
  claim are_all_listed(result, lenders, licenses, program, request)
  claim every frame in 0..program.length {
    (any gap in result { gap.shot.frames.has(frame) })
      == any picture in pictures(lenders, program.passages, frame) {
        any showing: Showing {
          request.includes(showing) and not is_licensed(licenses, picture.origin, showing)
        }
      }
  }

  claim every gap in result { gap.is_true(lenders, licenses, program, request) }
  claim every i in 1..result.size { result[i - 1].shot.frames.from <= result[i].shot.frames.from }
  claim every frame in 0..program.length {
    result.count(it => it.shot.frames.has(frame)) <= pictures(lenders, program.passages, frame).size
  }

  claim are_unbroken(result)

  // Whatever is asked, a frame goes out only if each of its pictures is from a known reel, which
  // has a license on it.
  claim every frame in 0..program.length {
    (any gap in result { gap.shot.frames.has(frame) })
      or every picture in pictures(lenders, program.passages, frame) {
        picture.origin is some((reel, at)) and any license in licenses {
          license.reel == reel and license.frames.from <= at < license.frames.to
        }
      }
  }

  found = find_gaps(lenders, licenses, program, request)

  // These steps name a showing that was asked for, and one that each gap lacks.
  prove request.includes(request.first_showing())
  prove every gap in found { any_includes(gap.missing, gap.missing[0].first_showing()) }
  prove if found.first() is some(gap) {
    showing = gap.missing[0].first_showing()
    request.includes(showing)
      and not is_licensed(licenses, gap.shot.picture(gap.shot.frames.from).origin, showing)
  }

  found
}

// The prover doesn't see through this loop from `gaps`, and knows only what's claimed here. So
// these five claims are what the loop has to establish. `gaps` repeats them for its own callers,
// and derives its other three from them.
fn find_gaps(
  lenders: [Program],
  licenses: [License],
  program: Program,
  request: Rights,
) -> List<Gap> {
  claim every gap in result { gap.is_true(lenders, licenses, program, request) }
  claim are_all_listed(result, lenders, licenses, program, request)
  claim every i in 1..result.size { result[i - 1].shot.frames.from <= result[i].shot.frames.from }
  claim are_unbroken(result)
  claim every frame in 0..program.length {
    result.count(it => it.shot.frames.has(frame)) <= pictures(lenders, program.passages, frame).size
  }

  pieces = coverage.pieces(lenders, licenses, program).sorted_by(it => it.shot.frames.from)
  var found = List<Gap>()

  // So many of the first gaps ended before this piece, and needn't be looked at again.
  var ended: Size = 0
  for done, piece in pieces {
    invariant every gap in found { gap.is_true(lenders, licenses, program, request) }
    invariant every earlier in pieces[..done] {
      is_cleared(earlier, request) or is_listed(earlier.shot, found)
    }

    invariant every frame in 0..program.length {
      found.count(it => it.shot.frames.has(frame))
        <= pieces[..done].count(it => it.shot.frames.has(frame))
    }

    invariant every i in 1..found.size {
      found[i - 1].shot.frames.from <= found[i].shot.frames.from
    }

    invariant are_unbroken(found) and ended <= found.size
    invariant if done < pieces.size {
      every at, gap in found {
        gap.shot.frames.from <= pieces[done].shot.frames.from
          and (at >= ended or gap.shot.frames.to < pieces[done].shot.frames.from)
      }
    }

    while ended < found.size and found[ended].shot.frames.to < piece.shot.frames.from { ended += 1 }
    missing = request.without(piece.held)
    if not missing.is_empty() { add(edit found, ended, Gap { shot: piece.shot, missing }) }
  }

  found
}

// The gap names the right frames of the right lenders and reel, and exactly what each of them
// lacks.
pub spec fn Gap.is_true(
  self,
  lenders: [Program],
  licenses: [License],
  program: Program,
  request: Rights,
) -> Bool {
  0 <= @shot.frames.from < @shot.frames.to <= program.length
    and is_exact(@shot, lenders, program.passages)
    and @missing.size > 0
    and every frame in @shot.frames.from..@shot.frames.to {
      every showing: Showing {
        any_includes(@missing, showing)
          == (request.includes(showing)
            and not is_licensed(licenses, @shot.origin_of(frame), showing))
      }
    }
}

// Each picture that lacks something is named by a gap, even if its frame is in another already.
pub spec fn are_all_listed(
  found: [Gap],
  lenders: [Program],
  licenses: [License],
  program: Program,
  request: Rights,
) -> Bool {
  every frame in 0..program.length {
    every picture in pictures(lenders, program.passages, frame) {
      every showing: Showing {
        if request.includes(showing) and not is_licensed(licenses, picture.origin, showing) {
          any gap in found {
            gap.shot.frames.has(frame) and gap.shot.picture(frame) == picture
          }
        }
      }
    }
  }
}

// No gap takes up the same footage where another leaves off, and lacks the same.
pub spec fn are_unbroken(found: [Gap]) -> Bool {
  every a in found {
    every b in found {
      a.shot.frames.to != b.shot.frames.from
        or a.missing != b.missing
        or a.shot != Shot { ..b.shot, frames: a.shot.frames }
    }
  }
}

spec fn is_cleared(piece: Piece, request: Rights) -> Bool {
  every showing: Showing {
    if request.includes(showing) { any_includes(piece.held, showing) }
  }
}

spec fn is_listed(shot: Shot, found: [Gap]) -> Bool {
  any gap in found { shot.is_part_of(gap.shot) }
}

// Neither a license that has no bearing on the request, nor a dissolve's edge, should break one gap
// into several. At a dissolve, the other picture's gaps may have come between the two parts.
fn add(edit found: List<Gap>, ended: Size, take gap: Gap) {
  spec new = old gap.shot

  proved require ended <= found.size and not gap.shot.frames.is_empty()
  proved require every at, it in found {
    it.shot.frames.from <= gap.shot.frames.from
      and not it.shot.frames.is_empty()
      and (at >= ended or it.shot.frames.to < gap.shot.frames.from)
  }

  claim is_listed(new, found)
  claim every shot: Shot {
    if is_listed(shot, old found) { is_listed(shot, found) }
  }

  claim if are_unbroken(old found) { are_unbroken(found) }
  claim every frame: Int {
    found.count(it => it.shot.frames.has(frame))
      <= (old found).count(it => it.shot.frames.has(frame)) + Int(new.frames.has(frame))
  }

  if found[ended..].find_last_where(it => it.runs_into(gap)) is some(at) {
    found[ended + at].shot.frames.to = gap.shot.frames.to
  } else {
    found.push(gap)
  }
}

fn Gap.runs_into(self, next: Gap) -> Bool {
  @shot.frames.to == next.shot.frames.from
    and @shot.reel == next.shot.reel
    and @shot.offset == next.shot.offset
    and @shot.via == next.shot.via
    and @missing == next.missing
}

// Where, how and when the whole program may be shown.
pub fn windows(lenders: [Program], licenses: [License], program: Program) -> List<Rights> {
  claim every showing: Showing {
    any_includes(result, showing) == may_show(lenders, licenses, program, showing)
  }

  everything = all_rights()
  pieces = coverage.pieces(lenders, licenses, program)
  var barred = List<Rights>()
  for done, piece in pieces {
    invariant every showing: Showing {
      any_includes(barred, showing)
        == (everything.includes(showing)
          and any earlier in pieces[..done] { not any_includes(earlier.held, showing) })
    }

    barred.append(everything.without(piece.held))
  }

  prove every showing: Showing {
    may_show(lenders, licenses, program, showing)
      == every piece in pieces { any_includes(piece.held, showing) }
  } by {
    pieces_decide(lenders, licenses, program, pieces, showing)
  }

  everything.without(barred)
}

// To look at each piece is as good as to look at each frame.
proof fn pieces_decide(
  lenders: [Program],
  licenses: [License],
  program: Program,
  pieces: [Piece],
  showing: Showing,
) {
  require every frame in 0..program.length {
    every picture in pictures(lenders, program.passages, frame) {
      any piece in pieces {
        piece.shot.frames.has(frame) and piece.shot.picture(frame) == picture
      }
    }
  }

  require every piece in pieces {
    0 <= piece.shot.frames.from < piece.shot.frames.to <= program.length
  }

  require every piece in pieces {
    is_exact(piece.shot, lenders, program.passages) and piece.agrees_with(licenses)
  }

  claim may_show(lenders, licenses, program, showing)
    == every piece in pieces { any_includes(piece.held, showing) }
}

fn all_rights() -> Rights {
  claim every showing: Showing { result.includes(showing) == terms.all_time.has(showing.day) }

  proof territories.all_are_listed()
  Rights { territories: Territory.all, outlets: Outlet.all, term: terms.from_days(terms.all_time) }
}
