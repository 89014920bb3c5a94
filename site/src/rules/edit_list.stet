// An edit list's pictures, laid out along the program. Every frame here is a timecode in the list.
import unicode
import ./events { Entry, Event, Refusal }
import ./spans { Span }
import ./timecode { Stretch, max_frame }

// The shot on one line of the list. An outgoing shot takes in the frames by which it runs on.
pub data Clip {
  line: Int,
  name: Text,
  source: Span,
  record: Span,
  has_speed_change: Bool,
  outgoing_line: Int? = none,  // The shot that this one dissolves or wipes from.
}

// It would be identified if its source had its timecodes, and a source could have them.
pub fn Clip.is_usable(self) -> Bool {
  not @has_speed_change and @source.size() == @record.size() and @source.to <= max_frame
}

// A run of frames in which no clip begins or ends.
pub data Segment { record: Span, clips: List<Clip> }

// Each name is spelled as it first appears, whatever its case later on.
pub type EditList {
  pub readonly title: Text,
  pub readonly record: Stretch,
  pub readonly names: List<Text>,
  pub readonly clips: List<Clip>,
  pub readonly segments: List<Segment>,
}
  claim are_laid_out(@segments, @clips, @record)

// The segments run through `record` with nothing between them, and each has just the clips that
// show in it. No more than two do.
pub spec fn are_laid_out(segments: [Segment], clips: [Clip], record: Span) -> Bool {
  (if segments.is_empty() {
    record.from == record.to
  } else {
    segments[0].record.from == record.from and segments[segments.size - 1].record.to == record.to
  })
    and (every i in 1..segments.size { segments[i - 1].record.to == segments[i].record.from })
    and every it in segments {
      record.from <= it.record.from < it.record.to <= record.to
        and it.clips.size <= 2
        and every frame in it.record.from..it.record.to {
          it.clips == clips.filter(clip => clip.record.has(frame))
        }
    }
}

pub fn read(file: [u8]) -> EditList {
  (title, listed) = events.read(file)
  var clips = listed.flat_map(event => clips_of(event)), spellings = Map<Text, Text>()
  if clips.is_empty() { fail Refusal.no_picture }
  for edit clip in clips {
    clip.name = copy spellings.get_or_insert(unicode.name_key(clip.name), copy clip.name)
  }

  var record = copy clips[0].record
  for event in listed {
    for it in event.entries {
      record = Span { from: min(record.from, it.record.from), to: max(record.to, it.record.to) }
    }
  }

  EditList { title, record, names: spellings.values(), segments: lay_out(clips, record), clips }
}

fn clips_of(event: Event) -> List<Clip> {
  var clips = List<Clip>()
  for entry in event.entries {
    if not entry.is_picture { continue }
    Entry { line, source, record, .. } = entry
    var clip = Clip {
      line,
      name: event.name_of(entry),
      source,
      record,
      has_speed_change: event.has_speed_change(),
    }

    if entry.transition is some(count) {
      if count > record.size() { fail Refusal.at(line, :long_transition) }
      if clips.size != 1 or clips[0].record.to < record.from { fail Refusal.at(line, :unreadable) }
      edit outgoing = clips[0]
      if outgoing.record.to > record.from { fail Refusal.at(line, :overlaps(outgoing.line)) }
      outgoing.source.to += count
      outgoing.record.to += count
      clip.outgoing_line = outgoing.line
    }

    clips.push(clip)
  }

  clips.filter(it => not it.record.is_empty())
}

fn lay_out(clips: [Clip], record: Stretch) -> List<Segment> {
  claim if succeeds { are_laid_out(result, clips, record) }

  var segments = List<Segment>(), next = record.from
  while next < record.to {
    segment = segment_from(clips, Span { from: next, to: record.to })
    match segment.clips {
      [outgoing, incoming] if incoming.outgoing_line == outgoing.line => {}
      [earlier, .., later] => fail Refusal.at(later.line, :overlaps(earlier.line))
      else => {}
    }

    next = segment.record.to
    segments.push(segment)
  }

  segments
}

// The first segment of what's left.
fn segment_from(clips: [Clip], left: Span) -> Segment {
  require not left.is_empty()
  claim result.record.from == left.from and left.from < result.record.to <= left.to
  claim every frame in result.record.from..result.record.to {
    result.clips == clips.filter(clip => clip.record.has(frame))
  }

  var showing = List<Clip>(), to = left.to
  for clip in clips {
    if clip.record.has(left.from) {
      showing.push(clip)
      to = min(to, clip.record.to)
    } else if clip.record.from > left.from {
      to = min(to, clip.record.from)
    }
  }

  Segment { record: Span { from: left.from, to }, clips: showing }
}
