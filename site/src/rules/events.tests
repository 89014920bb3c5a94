import ./fixtures { harbor_lights, harbor_lights_with, span }

const times = "00:00:01:00 00:00:02:00 01:00:00:00 01:00:01:00"

fn names(text: Str) -> List<Text> {
  read(text).1.flat_map(event => event.entries.map(it => event.name_of(it)))
}

test "a list is read with any line ending" {
  (title, events) = read("\u{feff}" + harbor_lights.replace("\n", each("\n", "\r\n", "\r")))
  expect title == "Harbor Lights"
  expect events.map(it => it.entries.map(entry => entry.line)) == [[4], [5], [6], [7, 8], [9]]
  expect events[3].entries[1] == Entry {
    line: 8,
    name: "A-12",
    is_picture: true,
    transition: 25,
    source: span(4500, 4750),
    record: span(900_500, 900_750),
  }
}

test "only a track with V or B is a picture" {
  for track in ["V", "B", "A/V", "AA/V", "A2/V", "v", "A", "A2", "AA", "NONE"] {
    expect read("1 R {track} C {times}").1[0].entries[0].is_picture
      == not ["A", "A2", "AA", "NONE"].has(track)
  }
}

test "AX takes its name from its own event's comment, and an incoming shot never from FROM" {
  dissolve = "1 AX V C {times}\n1 AX V D 010 {times}\n"
  expect names(dissolve + "* TO CLIP NAME: b.mov\n*FROM CLIP NAME:  é 1.mov ")
    == ["é 1.mov", "b.mov"]
  expect names(dissolve + "* FROM CLIP NAME: a.mov") == ["a.mov", "AX"]
  expect names(dissolve + "2 R-1 V C {times}\n* FROM CLIP NAME: a.mov") == ["AX", "AX", "R-1"]
  expect names("1 AX V C {times}\n* FROM CLIP NAME:") == ["AX"]
  expect names(
    "1 AX A C {times}\n* FROM CLIP NAME: a.wav\n1 AX V C {times}\n* FROM CLIP NAME: a.mov"
  ) == ["a.wav", "a.mov"]
}

test "a speed change belongs to the event above it" {
  text = harbor_lights_with("\n002", "\n* A note\nM2   r-101   050.0   00:02:00:00\n002")
  expect read(text).1.map(it => it.has_speed_change()) == [true, false, false, false, false]
}

test "a line that can't be trusted refuses the list" {
  for (was, now, line, flaw) in [
    ("NON-DROP", "DROP", 2, Flaw.drop_frame),
    ("\n005", "\nFCM: DROP FRAME\n005", 9, :drop_frame),
    ("00:02:10:00", "00:02:10;00", 4, :drop_frame),
    ("00:02:10:00", "00:02:10:25", 4, :frame_over_24),
    ("00:00:40:00 10", "00:00:40:29 10", 5, :frame_over_24),
    ("\n002", "\nM2 r-101 050.0 00:02:00:29\n002", 5, :frame_over_24),
    ("\n002", "\nM2\n002", 5, :stray_speed_change),
    ("B   C", "B   K B", 6, :key),
    ("D  025", "K  025", 8, :key),
    ("D  025", "D", 8, :unreadable),
    ("D  025", "D  -25", 8, :unreadable),
    ("D  025", "X  025", 8, :unreadable),
    ("00:02:10:00", "02:10:00", 4, :unreadable),
    ("00:02:10:00", "00:02:60:00", 4, :unreadable),
    ("00:02:10:00", "", 4, :unreadable),
    ("r-101", "r 101", 4, :unreadable),
    ("001", "1st", 4, :unreadable),
    ("00:02:10:00", "00021000", 4, :unreadable),
    ("001", "\u{200b}001", 4, :stray_timecodes),
    ("\n002", "\n> 9 R V C 0:0:1;29 0:0:2;29 1:0:0;00 1:0:1;00\n002", 5, :stray_timecodes),
    ("NON-DROP FRAME", "NON-DROP FRAME 9 R V C {times}", 2, :stray_timecodes),
    ("\n002", "\nTITLE: Again 9 R V C {times}\n002", 5, :stray_timecodes),
    ("10:00:32:00", "10:00:41:00", 9, :unreadable),
    ("\n001", "\nM2 r-101 050.0 00:02:00:00\n001", 4, :unreadable),
  ] {
    expect read(harbor_lights_with(was, now)) fails Refusal.at(line, flaw)
  }
}

test "a title or a comment may have four timecodes, and any other line three" {
  note =
    each("* 9 R V C {times}", "\u{a0} *{times}", "SPLIT: 0:0:0:1 0:0:0:2 0:0:0:3 10:30 12:00:00")
  (title, events) = read("TITLE: {times}\n1 R V C {times}\n{note}")
  expect title == times and events == read("\n1 R V C {times}").1
}

test "the title is the first that isn't empty, and a clip name above every event is skipped" {
  (title, events) = read("TITLE:\n* FROM CLIP NAME: a\nTITLE: {times}\nTITLE: B\n1 AX V C {times}")
  expect title == times and events[0].name_of(events[0].entries[0]) == "AX"
}

test "any text is read or refused" (text: Text, at: u16) {
  cut = Int(at) % harbor_lights.size
  _ = read(harbor_lights[..cut] + text + harbor_lights[cut..]) catch _ { return }
}

type Tape = Int where 0 <= it <= 3

// The last is what AX stands for, which isn't written in an event's own lines.
const tapes: List<Text> = ["Été", "H-0", "H-03", "AX", "clip"]

// An event has one line or two, and may have an M2 line under each.
data Drawn { first: Tape, second: Tape?, is_picture: Bool, speeds: (Speed?, Speed?) }
type Speed = Int where 0 <= it <= 4

test "every speed change goes to an event that has its reel, or the first that doesn't is refused" (
  drawn: List<Drawn>,
  is_upper: Bool,
) {
  var lines = List<Text>(), stray: Int? = none
  for number, it in drawn {
    for (tape, speed) in [(some(it.first), it.speeds.0), (it.second, it.speeds.1)] {
      if tape is some(at) {
        lines.push("{number} {tapes[at]} {if it.is_picture { "V" } else { "A" }} C {times}")
        lines.push("* FROM CLIP NAME: clip")
      }

      named = speed else continue
      name = if is_upper { unicode.upper(tapes[named]) } else { unicode.lower(tapes[named]) }
      lines.push("M2 {name} 050.0 00:00:01:00")
      if stray is none and named != it.first and named != it.second { stray = lines.size }
    }
  }

  if stray is some(line) {
    expect read(lines.join("\n")) fails Refusal.at(line, :stray_speed_change)
  } else {
    expect read(lines.join("\n")).1.map(it => it.has_speed_change())
      == drawn.map(it => it.speeds != (none, none))
  }
}
