// How the page puts records into words.
import locale
import time { Date }
import unicode
import ./rules/events { Flaw, Refusal }
import ./rules/naming
import ./rules/outlets
import ./rules/records { Program, ProgramId, Records, Reel, Source }
import ./rules/register { Fault }
import ./rules/rights { Rights }
import ./rules/spans { Span }
import ./rules/terms { Term }
import ./rules/timecode { format, format_length, format_span }
import ./rules/tracing { Shot }

pub fn term(it: Term) -> Text {
  first = locale.date(it.first)
  last = it.last else return "from {first} in perpetuity"
  if last == it.first { "on {first}" } else { "{first} – {locale.date(last)}" }
}

pub fn last_day(last: Date?) -> Text { locale.date(last else return "In perpetuity") }

pub fn scope(it: Rights) -> Text {
  "{outlets.describe(it.outlets)} · {naming.describe(it.territories)} · {term(it.term)}"
}

// An import gives a new reel its code as its title.
pub fn reel_name(it: Reel) -> Text {
  if it.title == it.code { it.code } else { "{it.code} {it.title}" }
}

pub fn source(all: Records, it: Source) -> Text {
  match it {
    :reel(id) if all.reel(id) is some(reel) => reel_name(reel)
    :program(id) if all.program(id) is some(program) => program.title
    else => "Unidentified footage"
  }
}

pub fn frames_in(all: Records, it: Source, frames: Span) -> Text {
  format_span(frames, all.start_of(it))
}

// A shot's timecodes on its reel, if that's known.
pub fn reel_frames(all: Records, shot: Shot) -> Text? {
  frames_in(all, :reel(try shot.reel), shot.reel_frames())
}

// A length, and the start too unless that's the usual one.
pub fn extent(length: Int, start: Int) -> Text {
  if start == 0 { format_length(length) } else { "{format_length(length)} from {format(start)}" }
}

// The browser draws a run of spaces as one.
fn look_of(title: Str) -> Text { unicode.name_key(title.words().list().join(" ")) }

// What to call each program in a list to choose from, where two may have the same title.
pub fn program_names(programs: [Program]) -> Map<ProgramId, Text> {
  var counts = Map<Text, Int>()
  for it in programs { counts.get_or_insert(look_of(it.title), 0) += 1 }
  Map.of(programs, it => {
    if counts[look_of(it.title)] == 1 { return (it.id, copy it.title) }
    year = it.year.map(year => "{year}, ") else ""
    (it.id, "{it.title} ({year}{format_length(it.length)})")
  })
}

pub fn reel_of(all: Records, shot: Shot) -> Text {
  if shot.reel is some(id) { source(all, :reel(id)) } else { "No recorded source" }
}

pub fn lenders_of(all: Records, shot: Shot) -> Text {
  shot.via.map(hop => source(all, :program(hop.program))).join(" › ")
}

// What the clerk has to do to get a shot licensed.
pub fn next_step(all: Records, shot: Shot) -> Text {
  reel = all.reel(shot.reel) else return "Find and log its reel first"
  owner = all.owner(reel.owner) else return "Find the reel's owner first"
  if owner.contact.is_empty() { "Ask {owner.name}" } else { "Ask {owner.name} ({owner.contact})" }
}

pub fn refusal(fault: Fault) -> Text {
  match fault {
    :missing_link(name) => "“{name}” would refer to a record that isn't in the register."
    :past_the_end(name) => "“{name}” would run past the end of its source."
    :borrows_from_itself(name) =>
      "“{name}” would be caught in a loop of programs that borrow from each other."
    :overfull(name) => "“{name}” would be shorter than its logged passages."
    :ends_too_late(name) => "“{name}” would end past {format(timecode.max_frame)}."
    :repeated_id => "Two records would have the same id."
    :too_long => "A program has to be under 100 hours long."
    :gone => "That record has been deleted."
    :stale => "That record has been changed in another tab."
    :start_changed =>
      "The source's start has been changed in another tab. Cancel, and open the form again."
    :unreadable => "The saved register can't be read. Restore a backup first."
  }
}

pub fn list_refusal(it: Refusal) -> Text {
  :at(line, flaw) = it else return "The list has no picture."
  "Line {line} {list_flaw(flaw)}."
}

fn list_flaw(it: Flaw) -> Text {
  match it {
    :unreadable => "can't be read as part of an event"
    :stray_timecodes => "has four timecodes, but doesn't begin with an event's number"
    :stray_speed_change => "has a speed change (M2) that names no reel of the event above it"
    :drop_frame => "is drop-frame, and every list is read at 25 frames a second"
    :frame_over_24 => "has a frame number over 24, and every list is read at 25 frames a second"
    :key => "has a key (K), which can't be logged"
    :long_transition => "has a transition that's longer than its incoming shot"
    :overlaps(other) => "has a picture that overlaps an earlier one, on line {other}"
  }
}
