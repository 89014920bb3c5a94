// Turns an edit list into a program, given what each of its names stands for.
import ./edit_list { Clip, EditList, Segment }
import ./records { Passage, PassageId, Program, ProgramId, Records, Reel, ReelId, Second, Source }
import ./spans { Span }
import ./timecode { frames_per_second, max_frame }
import ./tracing { Picture, pictures, pictures_in }

// What a name stands for. It holds the record as the clerk saw it when she chose.
pub type Choice = reel(Reel) | program(Program) | new_reel(Reel) | unidentified

// A name that has no choice here is unidentified.
pub type Choices = Map<Text, Choice>

pub fn Choice.source(self) -> Source {
  match self {
    :reel(it) | :new_reel(it) => :reel(it.id)
    :program(it) => :program(it.id)
    :unidentified => :unidentified
  }
}

// The timecodes that the source has.
pub fn Choice.extent(self) -> Span? {
  match self {
    :reel(it) | :new_reel(it) => it.range()
    :program(it) => Span { from: it.start, to: it.start + it.length }
    :unidentified => none
  }
}

pub fn first_choices(all: Records, list: EditList) -> Choices {
  Map.of(list.names, name => match all.reels_coded(name) {
    [only] => (name, Choice.reel(only))
    else => (name, Choice.unidentified)
  })
}

// The same choice among the records as they are now, if it can still be made.
pub fn Choice.brought_up_to(self, all: Records) -> Choice {
  match self {
    :reel(it) if all.reel(it.id) is some(now) => :reel(now)
    :program(it) if all.program(it.id) is some(now) => :program(now)
    :new_reel(it) if all.reels_coded(it.code).is_empty() => self
    else => :unidentified
  }
}

pub fn new_reels(choices: [Choice]) -> List<Reel> {
  claim every reel: Reel { result.has(reel) == choices.has(:new_reel(reel)) }

  choices.filter_map(choice => if choice is :new_reel(reel) { reel } else { none })
}

// A shot that stays unidentified uses none of the reel. If all of them do, the reel still needs a
// length, and takes it from where the list says that they are.
pub fn new_reel(list: EditList, name: Str, id: ReelId) -> Reel {
  named = list.clips.filter(it => it.name == name)
  usable = named.filter(it => it.is_usable())
  used = (if usable.is_empty() { named } else { usable }).map(it => it.source)
  first = used.map(it => it.from).min() else panic("the list has no such name")
  end = used.map(it => min(max(it.to, it.from + 1), max_frame)).max() else panic("it has a first")
  start = first - first % (3600 * frames_per_second)
  Reel { id, code: name, title: name, length: end - start, owner: none, start }
}

// Why some frames are unidentified.
pub type Doubt = no_picture | speed_change | unequal_lengths | no_source | outside_source

type Finding = found(source: Source, from: Int) | doubted(Doubt)

// Finds a clip's first frame in its source, counted as the records count it.
fn locate(clip: Clip, choices: Choices) -> Finding {
  if clip.has_speed_change { return :doubted(:speed_change) }
  if clip.source.size() != clip.record.size() { return :doubted(:unequal_lengths) }
  choice = choices.get(clip.name) else return :doubted(:no_source)
  extent = choice.extent() else return :doubted(:no_source)
  if clip.source.from < extent.from or clip.source.to > extent.to {
    return :doubted(:outside_source)
  }

  :found(choice.source(), clip.source.from - extent.from)
}

// This defines what a clip shows at a timecode of the program: the frame of its source that has the
// list's timecode for it, or nothing known if there's any doubt of that.
pub spec fn given_by(clip: Clip, choices: Choices, lenders: [Program], at: Int) -> [Picture] {
  unknown = [Picture { origin: none }]
  (source, start, length): (Source, Int, Int) = match choices.get(clip.name) {
    some(:reel(it)) | some(:new_reel(it)) => (:reel(it.id), it.start, it.length)
    some(:program(it)) => (:program(it.id), it.start, it.length)
    else => return unknown
  }

  if clip.has_speed_change
      or clip.source.to - clip.source.from != clip.record.to - clip.record.from
      or not (start <= clip.source.from and clip.source.to <= start + length) {
    return unknown
  }

  pictures_in(lenders, source, clip.source.from + (at - clip.record.from) - start)
}

// The pictures of all the clips that show at a timecode, with the incoming one's first.
pub spec fn given_at(list: EditList, choices: Choices, lenders: [Program], at: Int) -> [Picture] {
  given_by_all(list.clips.filter(clip => clip.record.has(at)), choices, lenders, at)
}

spec fn given_by_all(showing: [Clip], choices: Choices, lenders: [Program], at: Int) -> [Picture] {
  if showing.is_empty() { return [Picture { origin: none }] }
  showing.reversed().flat_map(clip => given_by(clip, choices, lenders, at))
}

pub fn program(list: EditList, choices: Choices, id: ProgramId, title: Str) -> Program {
  claim result.start == list.record.from and result.start + result.length == list.record.to

  // Every frame traces to exactly what the list gives it, whatever the lenders are cut from.
  claim every lenders: List<Program> {
    every frame in 0..result.length {
      pictures(lenders, result.passages, frame)
        == given_at(list, choices, lenders, result.start + frame)
    }
  }

  passages =
    List.filled_by(list.segments.size, i => passage_for(list.segments[i], choices, PassageId(i)))
  prove every lenders: List<Program> {
    every frame in 0..list.record.size() {
      pictures(lenders, passages, frame)
        == given_at(list, choices, lenders, list.record.from + frame)
    }
  } by {
    passages_play_in_turn(list, choices, lenders, passages, 0, list.record.from + frame)
  }

  Program { id, title, length: list.record.size(), passages, start: list.record.from }
}

// The passage is as long as the segment, and has the pictures of its clips.
spec fn plays(passage: Passage, segment: Segment, choices: Choices) -> Bool {
  passage.frames.to - passage.frames.from == segment.record.to - segment.record.from
    and every lenders: List<Program> {
      every at in segment.record.from..segment.record.to {
        pictures(lenders, [passage], at - segment.record.from)
          == given_by_all(segment.clips, choices, lenders, at)
      }
    }
}

proof fn passages_play_in_turn(
  list: EditList,
  choices: Choices,
  lenders: List<Program>,
  passages: [Passage],
  first: Size,
  at: Int,
) {
  decreases passages.size - first
  require first < passages.size and passages.size == list.segments.size
  require every i, passage in passages { plays(passage, list.segments[i], choices) }
  require list.segments[first].record.from <= at < list.record.to
  claim pictures(lenders, passages[first..], at - list.segments[first].record.from)
    == given_at(list, choices, lenders, at)

  segment = list.segments[first]
  if at >= segment.record.to {
    passages_play_in_turn(list, choices, lenders, passages, first + 1, at)
  }
}

fn passage_for(segment: Segment, choices: Choices, id: PassageId) -> Passage {
  claim if segment.clips.size <= 2 { plays(result, segment, choices) }

  (source, from) = match segment.clips.last() {
    some(clip) => footage_at(clip, choices, segment.record.from)
    none => (Source.unidentified, 0)
  }

  var passage = Passage { id, source, frames: Span { from, to: from + segment.record.size() } }
  if segment.clips is [outgoing, _] {
    (other, at) = footage_at(outgoing, choices, segment.record.from)
    passage.second = Second { source: other, from: at }
  }

  passage
}

fn footage_at(clip: Clip, choices: Choices, at: Int) -> (Source, Int) {
  :found(source, from) = locate(clip, choices) else return (:unidentified, 0)
  (source, from + (at - clip.record.from))
}

// An unidentified stretch, by the list's record timecodes. Time with no picture has no clip.
pub data Unknown { record: Span, doubt: Doubt, clip: Clip? }

pub fn unknowns(list: EditList, choices: Choices) -> List<Unknown> {
  var found = List<Unknown>()
  for clip in list.clips {
    if locate(clip, choices) is :doubted(doubt) {
      found.push(Unknown { record: clip.record, doubt, clip })
    }
  }

  for it in list.segments {
    if it.clips.is_empty() {
      found.push(Unknown { record: it.record, doubt: :no_picture, clip: none })
    }
  }

  found.sorted_by(it => it.record.from)
}
