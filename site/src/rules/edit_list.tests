import ./fixtures { first_event, harbor_lights, harbor_lights_with, last_event, latin_1 }
import ./timecode { format_span }

fn layout(text: Str) -> List<Text> {
  read(text).segments
    .map(it => "{format_span(it.record, 0)} {it.clips.map(clip => clip.name).join(" + ")}")
}

test "the outgoing shot runs on under a dissolve or a wipe, and sound has no name" {
  text = harbor_lights_with(" D ", each(" D ", " W001 "))
  expect layout(text) == [
    "10:00:00:00 – 10:00:10:00 r-101",
    "10:00:10:00 – 10:00:20:00 H-03",
    "10:00:20:00 – 10:00:21:00 H-03 + A-12",
    "10:00:21:00 – 10:00:30:00 A-12",
    "10:00:30:00 – 10:00:32:00 ",
    "10:00:32:00 – 10:00:40:00 harvest.mov",
  ]
  expect read(text).names == ["r-101", "H-03", "A-12", "harvest.mov"]
  expect format_span(read(text).clips[2].source, 0) == "00:01:02:12 – 00:01:03:12"
}

test "sound before or after the pictures is part of the program" {
  found = layout(harbor_lights_with("10:00:00:00 10:00:40:00", "09:59:58:00 10:00:45:00"))
  expect found.first() == "09:59:58:00 – 10:00:00:00 "
    and found.last() == "10:00:40:00 – 10:00:45:00 "
}

test "names that differ only in case are one" {
  list = read(harbor_lights_with("004  A-12", "004  R-101"))
  expect list.names == ["r-101", "H-03", "harvest.mov"] and list.clips[3].name == "r-101"
}

test "a transition may have no frames, or take all of its incoming shot" {
  expect layout(harbor_lights_with("025", "000"))[2] == "10:00:20:00 – 10:00:30:00 A-12"
  expect layout(harbor_lights_with("025", "250"))[2] == "10:00:20:00 – 10:00:30:00 H-03 + A-12"
}

test "pictures that don't fit together refuse the list" {
  for (was, now, refusal) in [
    ("025", "251", Refusal.at(8, :long_transition)),
    ("10:00:10:00 10:00:20:00", "10:00:09:24 10:00:20:00", :at(6, :overlaps(4))),
    ("10:00:32:00 10:00:40:00", "10:00:20:10 10:00:20:11", :at(9, :overlaps(7))),
    ("10:00:32:00 10:00:40:00", "09:00:00:00 10:00:00:01", :at(9, :overlaps(4))),
    ("10:00:20:00 10:00:20:00", "10:00:20:00 10:00:20:01", :at(8, :overlaps(7))),
    ("10:00:20:00 10:00:20:00", "10:00:19:00 10:00:19:00", :at(8, :unreadable)),
    ("004  A-12", "009  A-12", :at(8, :unreadable)),
    ("004  H-03    V", "004  H-03    A", :at(8, :unreadable)),
  ] {
    expect read(harbor_lights_with(was, now)) fails refusal
  }
}

test "a list with no picture is refused" {
  expect read(
    each(
      "",
      "TITLE: Nothing",
      "001 MUSIC AA C 00:00:00:00 00:00:01:00 01:00:00:00 01:00:01:00",
      "001 R-101 V C 00:00:00:00 00:00:00:00 01:00:00:00 01:00:00:00",
    )
  ) fails Refusal.no_picture
}

// What a mail program or a slip of the hand may put in a line.
table Litter       | text: Str {
  space            | " "
  no_break_space   | "\u{a0}"
  narrow_space     | "\u{202f}"
  zero_width_space | "\u{200b}"
  vertical_tab     | "\u{b}"
  byte_order_mark  | "\u{feff}"
  quote            | ">"
  comma            | ","
  semicolon        | ";"
  letter           | "O"
  speed            | "M2 "
  mode             | "FCM: "
  clip_name        | "FROM CLIP NAME: "
}

test "whatever litters an event's line, the event is read or the list is refused at that line" (
  before: List<Litter>,
  between: Litter,
  is_first: Bool,
  has_mark: Bool,
  has_latin_1: Bool,
) {
  littered = before.map(it => it.text).join("") + last_event.words().list().join(between.text)
  lines = if is_first { "{littered}\n{first_event}" } else { "{first_event}\n{littered}" }
  note = if has_latin_1 { latin_1("\n* Café") } else { [] }
  file = concat([if has_mark { "\u{feff}" } else { "" }, lines, note])
  list = read(file) catch why {
    expect why is :at(line, _) and line == if is_first { 1 } else { 2 }
    expect not (before + [between]).all(
      it => it == :space or (it == :no_break_space and not has_latin_1)
    )
    return
  }

  expect list.clips.map(it => it.name).sorted() == ["N-2207", "R-101"]
}
