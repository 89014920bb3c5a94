// A typed timecode is counted from its source's start, which another tab may change at any time. So
// `are_current` is asked twice, and neither check can stand in for the other.
//
// 1. RecordDialog asks of the starts that it first saw, which catches a change *before* Save is
//    pressed. The form would by then be reading its timecodes against the new start, so the second
//    check would find nothing wrong.
// 2. `apply_if_current` asks of the starts that the form was read against, which come with its
//    Change. That catches a change that the tab learns of only *after* Save is pressed: one that's
//    made while a question is open, or that it hadn't yet heard of.
import ./records { Records, Source }
import ./timecode { Frame }

// The start that each of some sources had, at some moment.
pub type Starts = Map<Source, Frame>

pub fn of(sources: [Source], all: Records) -> Starts {
  Map.of(sources, it => (it, all.start_of(it)))
}

// Adds the sources that haven't been seen before. The others keep the start that they first had.
pub fn with_new_sources(take seen: Starts, all: Records) -> Starts {
  seen[:unidentified] = all.start_of(:unidentified)
  for reel in all.reels { _ = seen.get_or_insert(:reel(reel.id), reel.start) }
  for program in all.programs { _ = seen.get_or_insert(:program(program.id), program.start) }
  seen
}

// A source that's missing from `seen` isn't current, so a form can't skip the check by omitting it.
pub fn are_current(seen: Starts, sources: [Source], all: Records) -> Bool {
  sources.all(it => seen.get(it) == all.start_of(it))
}
