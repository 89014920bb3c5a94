// Extends reels to take in the shots of an edit list that fall outside them.
import ./changes
import ./clearance { may_show }
import ./coverage { is_licensed }
import ./edit_list { Clip, EditList }
import ./logging { Choice, Choices }
import ./records { License, Passage, Program, ProgramId, Records, Reel, ReelId, Second, Source }
import ./register { Register, are_in_order }
import ./rights { Showing }
import ./spans { Span }
import ./staleness
import ./timecode { Stretch, max_frame }
import ./tracing { Picture, pictures, pictures_in, position }

// Each reel as the clerk saw it, and the timecodes that it's to have.
pub type Extensions = Map<Reel, Stretch>

// This defines the shots that a reel is extended for.
pub spec fn is_for(clip: Clip, choices: Choices, reel: Reel) -> Bool {
  choices.get(clip.name) == Choice.reel(reel)
    and not clip.has_speed_change
    and clip.source.to - clip.source.from == clip.record.to - clip.record.from
    and clip.source.to <= max_frame
}

// The timecodes take in the reel's own and those of its shots, and each end is one of theirs.
pub spec fn just_fits(from: Int, to: Int, reel: Reel, clips: [Clip], choices: Choices) -> Bool {
  end = reel.start + reel.length
  from <= reel.start
    and end <= to
    and (every it in clips {
      if is_for(it, choices, reel) { from <= it.source.from and it.source.to <= to }
    })
    and (from == reel.start
      or any it in clips { is_for(it, choices, reel) and it.source.from == from })
    and (to == end or any it in clips { is_for(it, choices, reel) and it.source.to == to })
}

spec fn are_needed(ranges: Extensions, clips: [Clip], choices: Choices) -> Bool {
  every reel: Reel {
    if ranges.get(reel) is some(it) {
      just_fits(it.from, it.to, reel, clips, choices) and it.to - it.from > reel.length
    } else {
      just_fits(reel.start, reel.start + reel.length, reel, clips, choices)
    }
  }
}

pub fn offered(list: EditList, choices: Choices) -> Extensions {
  // A reel is offered just when it has to grow.
  claim are_needed(result, list.clips, choices)

  var ranges = Extensions()
  for done, clip in list.clips {
    invariant are_needed(ranges, list.clips[..done], choices)

    some(:reel(reel)) = choices.get(clip.name) else continue
    range: Span = ranges.get(reel) else reel.range()
    wider = Span { from: min(range.from, clip.source.from), to: max(range.to, clip.source.to) }
    if clip.is_usable() and wider != range { ranges[reel] = wider }
  }

  ranges
}

pub fn among(extensions: Extensions, chosen: Set<ReelId>) -> Extensions {
  claim every reel: Reel {
    result.get(reel) == if chosen.has(reel.id) { extensions.get(reel) } else { none }
  }

  extensions.filter((reel, _) => chosen.has(reel.id))
}

// Its start and length are the extension's, if there is one, and all else is as it was.
pub spec fn is_extended(was: Reel, now: Reel, extensions: Extensions) -> Bool {
  range = extensions.get(was) else return now == was
  now == Reel { ..was, start: now.start, length: now.length }
    and now.start == range.from
    and now.start + now.length == range.to
}

fn extend_reel(reel: Reel, extensions: Extensions) -> Reel {
  claim is_extended(reel, result, extensions)

  range = extensions.get(reel) else return reel
  Reel { ..reel, start: range.from, length: range.size() }
}

// What the names stand for once the reels have been extended.
pub fn extend_choices(choices: Choices, extensions: Extensions) -> Choices {
  claim every name: Text {
    if choices.get(name) is some(:reel(was)) {
      result.get(name) is some(:reel(now)) and is_extended(was, now, extensions)
    } else {
      result.get(name) == choices.get(name)
    }
  }

  var extended = choices
  for name, choice in choices {
    invariant every other: Text {
      if not _rest.has(other) and choices.get(other) is some(:reel(was)) {
        extended.get(other) is some(:reel(now)) and is_extended(was, now, extensions)
      } else {
        extended.get(other) == choices.get(other)
      }
    }

    if choice is :reel(it) { extended[name] = Choice.reel(extend_reel(it, extensions)) }
  }

  extended
}

// Records count a reel's frames from its first. So if a reel is to begin earlier, all that's on it
// has to be counted afresh, to stay on the same footage.
pub fn extend_records(all: Records, extensions: Extensions) -> Records {
  claim if extensions.is_empty() { result == all }
  claim result.owners == all.owners and result.reels.size == all.reels.size
  claim every at, it in all.reels { is_extended(it, result.reels[at], extensions) }
  claim keep_licenses(all, result) and keep_logs(all, result, all.programs, result.programs)

  Records {
    owners: all.owners,
    reels: all.reels.map(it => extend_reel(it, extensions)),
    programs: all.programs.map(it => Program {
      ..it,
      passages: it.passages.map(passage => recounted(passage, all, extensions)),
    }),
    licenses: all.licenses.map(it => License {
      ..it,
      frames: it.frames.shifted(added_before(all, extensions, :reel(it.reel))),
    }),
  }
}

fn recounted(passage: Passage, all: Records, extensions: Extensions) -> Passage {
  Passage {
    ..passage,
    frames: passage.frames.shifted(added_before(all, extensions, passage.source)),
    second: passage.second.map(it => Second {
      ..it,
      from: it.from + added_before(all, extensions, it.source),
    }),
  }
}

// How many frames a source gains at its beginning.
fn added_before(all: Records, extensions: Extensions, source: Source) -> Int {
  :reel(id) = source else return 0
  reel = all.reel(id) else return 0
  reel.start - extend_reel(reel, extensions).start
}

// The two numbers name the same timecode of the source, before and after.
spec fn are_level(was: Records, now: Records, source: Source, before: Int, after: Int) -> Bool {
  if source is :reel(_) {
    was.start_of(source) + before == now.start_of(source) + after
  } else {
    before == after
  }
}

// Each license is as it was, by its reel's timecodes.
pub spec fn keep_licenses(was: Records, now: Records) -> Bool {
  now.licenses.size == was.licenses.size and every at, a in was.licenses {
    b = now.licenses[at]
    b == License { ..a, frames: b.frames }
      and are_level(was, now, :reel(a.reel), a.frames.from, b.frames.from)
      and are_level(was, now, :reel(a.reel), a.frames.to, b.frames.to)
  }
}

// So is each program.
pub spec fn keep_logs(was: Records, now: Records, a: [Program], b: [Program]) -> Bool {
  b.size == a.size and every at in 0..a.size {
    b[at] == Program { ..a[at], passages: b[at].passages }
      and keep_passages(was, now, a[at].passages, b[at].passages)
  }
}

spec fn keep_passages(was: Records, now: Records, a: [Passage], b: [Passage]) -> Bool {
  b.size == a.size and every at in 0..a.size { keep_passage(was, now, a[at], b[at]) }
}

spec fn keep_passage(was: Records, now: Records, a: Passage, b: Passage) -> Bool {
  b.id == a.id
    and b.source == a.source
    and are_level(was, now, a.source, a.frames.from, b.frames.from)
    and are_level(was, now, a.source, a.frames.to, b.frames.to)
    and if a.second is some(it) {
      b.second is some(other)
        and other.source == it.source
        and are_level(was, now, it.source, it.from, other.from)
    } else {
      b.second is none
    }
}

// The programs borrow just as they did, so a new one can go after them all.
pub proof fn order_is_kept(before: Register, now: Records, program: Program) {
  require keep_logs(before.records, now, before.records.programs, now.programs)
  claim if (every it in now.programs { it.id != program.id })
      and (every it in program.passages { not it.draws_on(:program(program.id)) }) {
    are_in_order(now.programs + [program])
  }

  prove every at, it in now.programs {
    every passage in it.passages {
      every id: ProgramId {
        if passage.draws_on(:program(id)) {
          any earlier in 0..at { now.programs[earlier].id == id }
        }
      }
    }
  }
}

// An import extends only the reels that the clerk chose, and each just enough.
pub proof fn an_import_extends_just_enough(
  before: Register,
  list: EditList,
  choices: Choices,
  chosen: Set<ReelId>,
  id: ProgramId,
  title: Str,
  after: Register,
) {
  spec change = changes.import_of(list, choices, chosen, id, title)
  spec extensions = among(offered(list, choices), chosen)
  spec logged_with = extend_choices(choices, extensions)

  require staleness.apply_if_current(before, change, none) returns changed and changed == after

  claim every was in before.records.reels {
    any now in after.records.reels {
      now == Reel { ..was, start: now.start, length: now.length }
        and if chosen.has(was.id) {
          just_fits(now.start, now.start + now.length, was, list.clips, choices)
        } else {
          now == was
        }
    }
  }

  // The program was logged against the reels as they now are, so its frames are counted rightly.
  claim after.records.programs.has(logging.program(list, logged_with, id, title))
  claim every name: Text {
    if logged_with.get(name) is some(:reel(it)) | some(:new_reel(it)) {
      after.records.reels.has(it)
    }
  }

  prove every _, choice in choices {
    if choice is :reel(it) { before.records.reels.has(it) }
  }
}

// The same pictures, by their reels' timecodes.
spec fn look_alike(was: Records, now: Records, a: [Picture], b: [Picture]) -> Bool {
  b.size == a.size and every at in 0..a.size {
    b[at].via == a[at].via
      and if a[at].origin is some((reel, before)) {
        b[at].origin is some((other, after))
          and other == reel
          and are_level(was, now, :reel(reel), before, after)
      } else {
        b[at].origin is none
      }
  }
}

// Extending reels never changes which footage a program has, or where, when and how it may be
// shown.
pub proof fn no_answer_changes(
  was: Records,
  extensions: Extensions,
  now: Records,
  at: Size,
  showing: Showing,
) {
  require extend_records(was, extensions) returns _ and extend_records(was, extensions) == now
  require at < was.programs.size

  claim every frame: Int {
    look_alike(
      was,
      now,
      pictures(was.programs, was.programs[at].passages, frame),
      pictures(now.programs, now.programs[at].passages, frame),
    )
  }

  claim may_show(now.programs, now.licenses, now.programs[at], showing)
    == may_show(was.programs, was.licenses, was.programs[at], showing)

  (a, b) = (was.programs[at].passages, now.programs[at].passages)
  prove every frame: Int {
    look_alike(was, now, pictures(was.programs, a, frame), pictures(now.programs, b, frame))
  } by {
    footage_stays(was, now, was.programs, now.programs, a, b, frame)
  }

  prove every frame: Int {
    (every it in pictures(was.programs, a, frame) { is_licensed(was.licenses, it.origin, showing) })
      == every it in pictures(now.programs, b, frame) {
        is_licensed(now.licenses, it.origin, showing)
      }
  }
}

proof fn footage_stays(
  was: Records,
  now: Records,
  lenders: [Program],
  recounted_lenders: [Program],
  a: [Passage],
  b: [Passage],
  frame: Int,
) {
  decreases (lenders.size, a.size)
  require keep_logs(was, now, lenders, recounted_lenders) and keep_passages(was, now, a, b)
  claim look_alike(was, now, pictures(lenders, a, frame), pictures(recounted_lenders, b, frame))

  first = a.first() else return
  size = first.frames.to - first.frames.from
  if frame >= size {
    footage_stays(was, now, lenders, recounted_lenders, a[1..], b[1..], frame - size)
    return
  }

  footage_stays_in(
    was,
    now,
    lenders,
    recounted_lenders,
    first.source,
    first.frames.from + frame,
    b[0].frames.from + frame,
  )
  if first.second is some(it) and b[0].second is some(other) {
    footage_stays_in(
      was,
      now,
      lenders,
      recounted_lenders,
      it.source,
      it.from + frame,
      other.from + frame,
    )
  }
}

proof fn footage_stays_in(
  was: Records,
  now: Records,
  a: [Program],
  b: [Program],
  source: Source,
  before: Int,
  after: Int,
) {
  decreases (a.size, 0)
  require keep_logs(was, now, a, b) and are_level(was, now, source, before, after)
  claim look_alike(was, now, pictures_in(a, source, before), pictures_in(b, source, after))

  :program(id) = source else return
  at = position(a, id) else return
  footage_stays(was, now, a[..at], b[..at], a[at].passages, b[at].passages, before)
}
