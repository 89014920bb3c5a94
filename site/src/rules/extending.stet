// Extends reels to take in the shots of an edit list that fall outside them.
import ./edit_list { EditList }
import ./logging { Choice, Choices }
import ./records { Reel }
import ./spans { Span }
import ./timecode { Stretch }

// Each reel as the clerk saw it, and the timecodes that it's to have.
pub type Extensions = Map<Reel, Stretch>

pub fn offered(list: EditList, choices: Choices) -> Extensions {
  var ranges = Extensions()
  for clip in list.clips {
    some(:reel(reel)) = choices.get(clip.name) else continue
    range: Span = ranges.get(reel) else reel.range()
    wider = Span { from: min(range.from, clip.source.from), to: max(range.to, clip.source.to) }
    if clip.is_usable() and wider != range { ranges[reel] = wider }
  }

  ranges
}

fn extend_reel(reel: Reel, extensions: Extensions) -> Reel {
  range = extensions.get(reel) else return reel
  Reel { ..reel, start: range.from, length: range.size() }
}

// What the names stand for once the reels have been extended.
pub fn extend_choices(choices: Choices, extensions: Extensions) -> Choices {
  var extended = choices
  for name, choice in choices {
    if choice is :reel(it) { extended[name] = Choice.reel(extend_reel(it, extensions)) }
  }

  extended
}
