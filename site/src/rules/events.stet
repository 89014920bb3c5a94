// The events of a CMX 3600 edit list, as they're written.
import unicode
import ./list_file { lines_of }
import ./spans { Span }
import ./timecode { Frame, frames_per_second }

pub type Flaw =
  | unreadable
  | stray_timecodes
  | stray_speed_change
  | drop_frame
  | frame_over_24
  | key
  | long_transition
  | overlaps(other_line: Int)

// Why a whole list is refused. Lines are counted from 1.
pub type Refusal = at(line: Int, flaw: Flaw) | no_picture

// One numbered line. `transition` is the length of the dissolve or wipe that it comes in by.
pub data Entry {
  line: Int,
  name: Text,
  is_picture: Bool,
  transition: Int?,
  source: Span,
  record: Span,
}

// A FROM CLIP NAME comment, or for an incoming shot a TO CLIP NAME.
data ClipName { line: Int, is_incoming: Bool, name: Text }

// An M2 line, and the reel that it names.
data SpeedChange { line: Int, name: Text }

// Lines that have the same number and follow each other, with the notes that are under them.
pub data Event {
  number: Int,
  entries: List<Entry> = [],
  clip_names: List<ClipName> = [],
  speed_changes: List<SpeedChange> = [],
}

pub fn Event.has_speed_change(self) -> Bool { not @speed_changes.is_empty() }

fn Event.has_reel(self, name: Str) -> Bool {
  @entries.any(it => unicode.name_key(it.name) == unicode.name_key(name))
}

// If an event has several comments of a kind, each is for the lines above it.
pub fn Event.name_of(self, entry: Entry) -> Text {
  if not entry.name.equals_no_case_ascii("AX") { return entry.name }
  given = @clip_names.filter(it => it.is_incoming == (entry.transition is not none))
  (given.first_where(it => it.line > entry.line) else given.last())?.name else entry.name
}

// Returns the list's title, which may be empty, and its events.
pub fn read(file: [u8]) -> (Text, List<Event>) {
  // No event is lost without a word.
  claim if succeeds {
    every index, it in lines_of(file) {
      if looks_like_event(it) and after_label(it, "TITLE:") is none {
        has_line(result.1, index + 1)
      }
    }
  }

  var title = "", events = List<Event>()
  lines = lines_of(file)
  for index, content in lines {
    invariant every done, it in lines[..index] {
      if looks_like_event(it) and after_label(it, "TITLE:") is none { has_line(events, done + 1) }
    }

    (line, words) = (index + 1, content.words().list())
    match kind_of(content, words.first() else "", has_title: not title.is_empty()) {
      :entry => add_entry(edit events, line, words)
      :title(given) => title = given
      :stray_timecodes => fail Refusal.at(line, :stray_timecodes)
      :speed_change => add_speed_change(edit events, line, words)
      :frame_mode(mode) => if is_drop_frame(mode) { fail Refusal.at(line, :drop_frame) }
      :note => add_clip_name(edit events, line, content)
    }
  }

  // This waits for the end, since an M2 line may stand between two lines of its event.
  for event in events { check_speed_changes(event) }
  (title, events)
}

spec fn has_line(events: [Event], line: Int) -> Bool {
  any event in events {
    any entry in event.entries { entry.line == line }
  }
}

type Kind = entry | title(Text) | stray_timecodes | speed_change | frame_mode(Text) | note

// A line may fit several kinds, and is of the first, so this order decides which lines refuse a
// list. An entry and the list's title come before the stray timecodes, since they may have four.
// The others come after, so that no event can hide behind "M2", "FCM", a clip name or a second
// title.
fn kind_of(content: Str, first_word: Str, has_title: Bool) -> Kind {
  if not first_word.is_empty() and first_word[0].is_digit() { return :entry }
  if not has_title and after_label(content, "TITLE:") is some(title) { return :title(title) }
  if looks_like_event(content) { return :stray_timecodes }
  if first_word.equals_no_case_ascii("M2") { return :speed_change }
  if after_label(content, "FCM") is some(mode) { return :frame_mode(mode) }
  :note
}

fn looks_like_event(line: Str) -> Bool { not line.starts_with("*") and has_four_timecodes(line) }

// This goes by their shape alone, so that it finds them whatever stands between them. Each has
// three colons or semicolons, with a digit on either side.
fn has_four_timecodes(line: Str) -> Bool {
  runs = unicode.split_where(line.replace(";", ":"), it => it != ':' and not it.is_digit())
  runs.sum(run => (run.split(':').list().count(it => not it.is_empty()) - 1) / 3) >= 4
}

fn after_label(text: Str, label: Str) -> Text? {
  if not text.upper_ascii().starts_with(label) { return none }
  text[label.size..].trim()
}

fn is_drop_frame(mode: Str) -> Bool {
  mode.upper_ascii().contains("DROP") and not mode.upper_ascii().contains("NON")
}

fn add_entry(edit events: List<Event>, line: Int, words: [Str]) {
  number = words[0].parse_digits(10) else fail Refusal.at(line, :unreadable)
  if events.last()?.number != number { events.push(Event { number }) }
  events[events.size - 1].entries.push(read_entry(line, words[1..]))
}

fn add_speed_change(edit events: List<Event>, line: Int, words: [Str]) {
  if events.is_empty() { fail Refusal.at(line, :unreadable) }
  events[events.size - 1].speed_changes.push(SpeedChange { line, name: words.get(1) else "" })

  // Its timecode isn't used, but may show that the list has another frame rate.
  if words is [_, _, _, time] and time[0].is_digit() { _ = read_timecode(line, time) }
}

fn check_speed_changes(event: Event) {
  stray = event.speed_changes.first_where(it => not event.has_reel(it.name)) else return
  fail Refusal.at(stray.line, :stray_speed_change)
}

// A note is skipped unless it's a clip name under an event.
fn add_clip_name(edit events: List<Event>, line: Int, content: Str) {
  if not events.is_empty() and read_clip_name(line, content) is some(comment) {
    events[events.size - 1].clip_names.push(comment)
  }
}

fn read_clip_name(line: Int, content: Str) -> ClipName? {
  comment = (content.strip_prefix("*") else content).trim()
  incoming = after_label(comment, "TO CLIP NAME:")
  name = try (incoming else after_label(comment, "FROM CLIP NAME:"))
  if name.is_empty() { return none }
  ClipName { line, is_incoming: incoming is not none, name }
}

// `words` are those after the event's number.
fn read_entry(line: Int, words: [Str]) -> Entry {
  [name, track, written, ..] = words else fail Refusal.at(line, :unreadable)
  kind = written.upper_ascii()
  if kind == "K" or kind == "KB" or kind == "KO" { fail Refusal.at(line, :key) }

  // A wipe has its pattern's number, as in W001.
  is_wipe = kind.starts_with("W") and kind.bytes[1..].all(it => it.is_digit())
  transition: Int? = match words.size {
    7 if kind == "C" => none
    8 if (kind == "D" or is_wipe) and words[3].parse_digits(10) is some(count) => count
    else => fail Refusal.at(line, :unreadable)
  }

  times = words[words.size - 4..]
  source = Span { from: read_timecode(line, times[0]), to: read_timecode(line, times[1]) }
  record = Span { from: read_timecode(line, times[2]), to: read_timecode(line, times[3]) }
  if record.to < record.from { fail Refusal.at(line, :unreadable) }
  is_picture = track.upper_ascii().has('V') or track.upper_ascii().has('B')
  Entry { line, name, is_picture, transition, source, record }
}

// Unlike the clerk, a list has to give all four parts. A semicolon marks drop-frame.
fn read_timecode(line: Int, text: Str) -> Frame {
  [_, _, _, frames] = text.replace(";", ":").split(':').list().map(it => it.parse_digits(10))
    else fail Refusal.at(line, :unreadable)
  if text.has(';') { fail Refusal.at(line, :drop_frame) }
  if frames is some(count) and count >= frames_per_second { fail Refusal.at(line, :frame_over_24) }
  timecode.parse(text) else fail Refusal.at(line, :unreadable)
}
