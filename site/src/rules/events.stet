// The events of a CMX 3600 edit list, as they're written.
import unicode
import ./spans { Span }
import ./timecode { Frame, frames_per_second }

pub type Flaw =
  | unreadable
  | stray_timecodes
  | stray_speed_change
  | drop_frame
  | frame_over_24
  | key
  | long_transition
  | overlaps(other_line: Int)

// Why a whole list is refused. Lines are counted from 1.
pub type Refusal = at(line: Int, flaw: Flaw) | no_picture

// One numbered line. `transition` is the length of the dissolve or wipe that it comes in by.
pub data Entry {
  line: Int,
  name: Text,
  is_picture: Bool,
  transition: Int?,
  source: Span,
  record: Span,
}

// A FROM CLIP NAME comment, or for an incoming shot a TO CLIP NAME.
data ClipName { line: Int, is_incoming: Bool, name: Text }

// An M2 line, and the reel that it names.
data SpeedChange { line: Int, name: Text }

// Lines that have the same number and follow each other, with the notes that are under them.
pub data Event {
  number: Int,
  entries: List<Entry> = [],
  clip_names: List<ClipName> = [],
  speed_changes: List<SpeedChange> = [],
}

pub fn Event.has_speed_change(self) -> Bool { not @speed_changes.is_empty() }

fn Event.has_reel(self, name: Str) -> Bool {
  @entries.any(it => unicode.name_key(it.name) == unicode.name_key(name))
}

// If an event has several comments of a kind, each is for the lines above it.
pub fn Event.name_of(self, entry: Entry) -> Text {
  if not entry.name.equals_no_case_ascii("AX") { return entry.name }
  given = @clip_names.filter(it => it.is_incoming == (entry.transition is not none))
  (given.first_where(it => it.line > entry.line) else given.last())?.name else entry.name
}

// Returns the list's title, which may be empty, and its events.
pub fn read(text: Str) -> (Text, List<Event>) {
  // No event is lost without a word.
  claim if succeeds {
    every index, it in lines_of(text) {
      if looks_like_event(it) and after_label(it, "TITLE:") is none {
        has_line(result.1, index + 1)
      }
    }
  }

  var title = "", events = List<Event>()
  lines = lines_of(text)
  for index, content in lines {
    invariant every done, it in lines[..index] {
      if looks_like_event(it) and after_label(it, "TITLE:") is none { has_line(events, done + 1) }
    }

    (line, words) = (index + 1, content.words().list())
    first = words.first() else ""
    if not first.is_empty() and first[0].is_digit() {
      number = first.parse_digits(10) else fail Refusal.at(line, :unreadable)
      if events.last()?.number != number { events.push(Event { number }) }
      events[events.size - 1].entries.push(read_entry(line, words[1..]))
    } else if title.is_empty() and after_label(content, "TITLE:") is some(given) {
      title = given
    } else if looks_like_event(content) {
      fail Refusal.at(line, :stray_timecodes)
    } else if first.equals_no_case_ascii("M2") {
      if events.is_empty() { fail Refusal.at(line, :unreadable) }
      events[events.size - 1].speed_changes.push(SpeedChange { line, name: words.get(1) else "" })

      // Its timecode isn't used, but may show that the list has another frame rate.
      if words is [_, _, _, time] and time[0].is_digit() { _ = read_timecode(line, time) }
    } else if after_label(content, "FCM") is some(mode) {
      if is_drop_frame(mode) { fail Refusal.at(line, :drop_frame) }
    } else if not events.is_empty() and read_clip_name(line, content) is some(comment) {
      events[events.size - 1].clip_names.push(comment)
    }
  }

  // This waits for the end, since an M2 line may stand between two lines of its event.
  for event in events {
    stray = event.speed_changes.first_where(it => not event.has_reel(it.name)) else continue
    fail Refusal.at(stray.line, :stray_speed_change)
  }

  (title, events)
}

spec fn has_line(events: [Event], line: Int) -> Bool {
  any event in events {
    any entry in event.entries { entry.line == line }
  }
}

// Text that's been through an email may have no-break spaces.
fn lines_of(text: Str) -> List<Text> {
  text.replace("\u{a0}", " ").replace("\r\n", "\n").replace("\r", "\n").lines().map(it => it.trim())
}

fn looks_like_event(line: Str) -> Bool { not line.starts_with("*") and has_four_timecodes(line) }

// This goes by their shape alone, so that it finds them whatever stands between them. Each has
// three colons or semicolons, with a digit on either side.
fn has_four_timecodes(line: Str) -> Bool {
  runs = unicode.split_where(line.replace(";", ":"), it => it != ':' and not it.is_digit())
  runs.sum(run => (run.split(':').list().count(it => not it.is_empty()) - 1) / 3) >= 4
}

fn after_label(text: Str, label: Str) -> Text? {
  if not text.upper_ascii().starts_with(label) { return none }
  text[label.size..].trim()
}

fn is_drop_frame(mode: Str) -> Bool {
  mode.upper_ascii().contains("DROP") and not mode.upper_ascii().contains("NON")
}

fn read_clip_name(line: Int, content: Str) -> ClipName? {
  comment = (content.strip_prefix("*") else content).trim()
  incoming = after_label(comment, "TO CLIP NAME:")
  name = try (incoming else after_label(comment, "FROM CLIP NAME:"))
  if name.is_empty() { return none }
  ClipName { line, is_incoming: incoming is not none, name }
}

// `words` are those after the event's number.
fn read_entry(line: Int, words: [Str]) -> Entry {
  [name, track, written, ..] = words else fail Refusal.at(line, :unreadable)
  kind = written.upper_ascii()
  if kind == "K" or kind == "KB" or kind == "KO" { fail Refusal.at(line, :key) }

  // A wipe has its pattern's number, as in W001.
  is_wipe = kind.starts_with("W") and kind.bytes[1..].all(it => it.is_digit())
  transition: Int? = match words.size {
    7 if kind == "C" => none
    8 if (kind == "D" or is_wipe) and words[3].parse_digits(10) is some(count) => count
    else => fail Refusal.at(line, :unreadable)
  }

  times = words[words.size - 4..]
  source = Span { from: read_timecode(line, times[0]), to: read_timecode(line, times[1]) }
  record = Span { from: read_timecode(line, times[2]), to: read_timecode(line, times[3]) }
  if record.to < record.from { fail Refusal.at(line, :unreadable) }
  is_picture = track.upper_ascii().has('V') or track.upper_ascii().has('B')
  Entry { line, name, is_picture, transition, source, record }
}

// Unlike the clerk, a list has to give all four parts. A semicolon marks drop-frame.
fn read_timecode(line: Int, text: Str) -> Frame {
  [_, _, _, frames] = text.replace(";", ":").split(':').list().map(it => it.parse_digits(10))
    else fail Refusal.at(line, :unreadable)
  if text.has(';') { fail Refusal.at(line, :drop_frame) }
  if frames is some(count) and count >= frames_per_second { fail Refusal.at(line, :frame_over_24) }
  timecode.parse(text) else fail Refusal.at(line, :unreadable)
}
