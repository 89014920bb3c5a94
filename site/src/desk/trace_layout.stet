// Where things go in the trace diagram. Positions across it run from 0 to 100.
import ../rules/records { ProgramId, Records, Reel }
import ../rules/spans { Span }
import ../rules/tracing { Shot }

// The reels in the order that they first appear.
pub fn reels_used(all: Records, shots: [Shot]) -> List<Reel> {
  var used = List<Reel>()
  for shot in shots {
    if all.reel(shot.reel) is some(reel) and not used.has(reel) { used.push(reel) }
  }

  used
}

// A run of the program's frames that came through one lender.
pub data Loan { lender: ProgramId, frames: Span }

// At depth 0 these are the program's own borrowed passages, at 1 its lenders', and so on.
pub fn loans(shots: [Shot], depth: Int) -> List<Loan> {
  var found = List<Loan>()
  for i, shot in shots {
    hop = shot.via.get(depth) else continue
    if i > 0 and shots[i - 1].via.starts_with(shot.via[..depth + 1]) {
      edit frames = found[found.size - 1].frames
      frames = Span { from: min(frames.from, shot.frames.from), to: max(frames.to, shot.frames.to) }
    } else {
      found.push(Loan { lender: hop.program, frames: shot.frames })
    }
  }

  found
}

// A row for each span, counted from 0, so that those that overlap are in different rows.
pub fn rows(spans: [Span]) -> List<Int> {
  var found = List<Int>(), ends = List<Int>()
  for span in spans {
    row = ends.find_where(end => end <= span.from) else ends.size
    if row == ends.size { ends.push(span.to) } else { ends[row] = span.to }
    found.push(row)
  }

  found
}

// Each reel has an equal share of the width, and fills the middle nine tenths of that.
pub fn reel_x(reels: [Reel], index: Size, frame: Int) -> F64 {
  along = 0.05 + 0.9 * F64(frame) / F64(reels[index].length)
  (F64(index) + along) * 100.0 / F64(reels.size)
}

// How wide a label that's centered on one of these places may be, if the others' are too. They're
// in order, and a place that's repeated has one label.
pub fn room_around(places: [F64], place: F64) -> F64 {
  before = places.get(places.partition_point(it => it < place) - 1).map(it => place - it) else 100.0
  after = places.get(places.partition_point(it => it <= place)).map(it => it - place) else 100.0
  min(before, after)
}

// An SVG path from a place at the top to one at the bottom.
pub fn thread(top: F64, bottom: F64) -> Text {
  (a, b) = (top.to_fixed(2), bottom.to_fixed(2))
  "M{a} 0 C{a} 50 {b} 50 {b} 100"
}

// The same for a band, whose ends each have a left and a right.
pub fn ribbon(top: (F64, F64), bottom: (F64, F64)) -> Text {
  (a, b) = (top.1.to_fixed(2), bottom.1.to_fixed(2))
  "{thread(top.0, bottom.0)} H{b} C{b} 50 {a} 50 {a} 0 Z"
}
