// Extends reels to take in the shots of an edit list that fall outside them.
import ./edit_list { EditList }
import ./logging { Choice, Choices }
import ./records { License, Passage, Program, Records, Reel, ReelId, Second, Source }
import ./spans { Span }
import ./timecode { Stretch }

// Each reel as the clerk saw it, and the timecodes that it's to have.
pub type Extensions = Map<Reel, Stretch>

pub fn offered(list: EditList, choices: Choices) -> Extensions {
  var ranges = Extensions()
  for clip in list.clips {
    some(:reel(reel)) = choices.get(clip.name) else continue
    range: Span = ranges.get(reel) else reel.range()
    wider = Span { from: min(range.from, clip.source.from), to: max(range.to, clip.source.to) }
    if clip.is_usable() and wider != range { ranges[reel] = wider }
  }

  ranges
}

pub fn among(extensions: Extensions, chosen: Set<ReelId>) -> Extensions {
  extensions.filter((reel, _) => chosen.has(reel.id))
}

fn extend_reel(reel: Reel, extensions: Extensions) -> Reel {
  range = extensions.get(reel) else return reel
  Reel { ..reel, start: range.from, length: range.size() }
}

// What the names stand for once the reels have been extended.
pub fn extend_choices(choices: Choices, extensions: Extensions) -> Choices {
  var extended = choices
  for name, choice in choices {
    if choice is :reel(it) { extended[name] = Choice.reel(extend_reel(it, extensions)) }
  }

  extended
}

// Records count a reel's frames from its first. So if a reel is to begin earlier, all that's on it
// has to be counted afresh, to stay on the same footage.
pub fn extend_records(all: Records, extensions: Extensions) -> Records {
  Records {
    owners: all.owners,
    reels: all.reels.map(it => extend_reel(it, extensions)),
    programs: all.programs.map(it => Program {
      ..it,
      passages: it.passages.map(passage => recounted(passage, all, extensions)),
    }),
    licenses: all.licenses.map(it => License {
      ..it,
      frames: it.frames.shifted(added_before(all, extensions, :reel(it.reel))),
    }),
  }
}

fn recounted(passage: Passage, all: Records, extensions: Extensions) -> Passage {
  Passage {
    ..passage,
    frames: passage.frames.shifted(added_before(all, extensions, passage.source)),
    second: passage.second.map(it => Second {
      ..it,
      from: it.from + added_before(all, extensions, it.source),
    }),
  }
}

// How many frames a source gains at its beginning.
fn added_before(all: Records, extensions: Extensions, source: Source) -> Int {
  :reel(id) = source else return 0
  reel = all.reel(id) else return 0
  reel.start - extend_reel(reel, extensions).start
}
