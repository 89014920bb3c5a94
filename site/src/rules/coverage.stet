// Lays the licenses over a program's frames.
import ./records { License, Program, ReelId }
import ./rights { Rights, Showing, any_includes }
import ./spans { Span }
import ./tracing { Shot, is_exact, pictures }

// This defines when a picture may be shown: its source is known, and one license covers that very
// frame of that reel, for the showing's territory, outlet and day all at once.
pub spec fn is_licensed(licenses: [License], source: (ReelId, Int)?, showing: Showing) -> Bool {
  (reel, frame) = source else return false
  any license in licenses {
    license.reel == reel
      and license.frames.from <= frame < license.frames.to
      and license.rights.includes(showing)
  }
}

// A part of a shot in which no license begins or ends, so the same rights are held in every frame.
pub data Piece { shot: Shot, held: List<Rights> }

pub spec fn Piece.agrees_with(self, licenses: [License]) -> Bool {
  every frame in @shot.frames.from..@shot.frames.to {
    every showing: Showing {
      any_includes(@held, showing) == is_licensed(licenses, @shot.origin_of(frame), showing)
    }
  }
}

pub fn pieces(lenders: [Program], licenses: [License], program: Program) -> List<Piece> {
  claim every piece in result {
    0 <= piece.shot.frames.from < piece.shot.frames.to <= program.length
  }

  claim every piece in result {
    is_exact(piece.shot, lenders, program.passages) and piece.agrees_with(licenses)
  }

  // Each picture of each frame is in one piece.
  claim every frame in 0..program.length {
    every picture in pictures(lenders, program.passages, frame) {
      any piece in result {
        piece.shot.frames.has(frame) and piece.shot.picture(frame) == picture
      }
    }
  }

  claim every frame in 0..program.length {
    result.count(it => it.shot.frames.has(frame)) == pictures(lenders, program.passages, frame).size
  }

  shots = tracing.trace(lenders, program)
  prove every frame in 0..program.length {
    all = pictures(lenders, program.passages, frame)
    all.size == shots.count(it => it.frames.has(frame))
      and (every shot in shots { not shot.frames.has(frame) or all.has(shot.picture(frame)) })
      and every picture in all {
        any shot in shots { shot.frames.has(frame) and shot.picture(frame) == picture }
      }
  } by {
    tracing.each_shot_shows_one(shots, frame)
  }

  var found = List<Piece>()
  for done, shot in shots {
    invariant every earlier in shots[..done] {
      every frame in earlier.frames.from..earlier.frames.to {
        any piece in found {
          piece.shot.frames.has(frame) and piece.shot.is_part_of(earlier)
        }
      }
    }

    invariant every frame in 0..program.length {
      found.count(it => it.shot.frames.has(frame))
        == shots[..done].count(it => it.frames.has(frame))
    }

    found.append(pieces_of(licenses, shot))
  }

  found
}

fn pieces_of(licenses: [License], shot: Shot) -> List<Piece> {
  claim every piece in result { piece.shot.is_part_of(shot) and piece.agrees_with(licenses) }

  // Each of the shot's frames is in just one piece, and no other frame is in any.
  claim every frame: Int {
    result.count(it => it.shot.frames.has(frame)) == Int(shot.frames.has(frame))
  }

  var found = List<Piece>(), next = shot.frames.from
  while next < shot.frames.to {
    // Each frame so far is in just one piece.
    invariant every frame: Int {
      found.count(it => it.shot.frames.has(frame)) == Int(shot.frames.from <= frame < next)
    }

    piece = piece_from(licenses, shot, next)
    next = piece.shot.frames.to
    found.push(piece)
  }

  found
}

fn piece_from(licenses: [License], shot: Shot, from: Int) -> Piece {
  require shot.frames.has(from)
  claim result.shot.reel == shot.reel and result.shot.offset == shot.offset
  claim result.shot.via == shot.via
  claim result.shot.frames.from == from and from < result.shot.frames.to <= shot.frames.to
  claim result.agrees_with(licenses)

  var held = List<Rights>(), to = shot.frames.to
  for done, license in licenses {
    // `to` only comes down, so each license so far covers all of the piece or none of it.
    invariant every frame in from..to {
      every showing: Showing {
        any_includes(held, showing) == is_licensed(licenses[..done], shot.origin_of(frame), showing)
      }
    }

    if license.reel != shot.reel { continue }
    covered = license.frames.shifted(-shot.offset)
    if covered.has(from) {
      held.push(license.rights)
      to = min(to, covered.to)
    } else if covered.from > from {
      to = min(to, covered.from)
    }
  }

  Piece { shot: Shot { ..shot, frames: Span { from, to } }, held }
}

// The licenses that cover any of the shot's frames, whatever they grant.
pub fn licenses_on(licenses: [License], shot: Shot) -> List<License> {
  licenses.filter(it => it.reel == shot.reel and it.frames.overlaps(shot.reel_frames()))
}
