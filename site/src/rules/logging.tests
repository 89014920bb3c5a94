// Generated cuts are written out as an edit list, read back, and compared frame by frame.
import ./fixtures { event_line, reel, span, with_reel }
import ./register { Register }
import ./timecode { format }

type Small = Int where 0 <= it <= 5
type Name = on_reel | lent | fresh | unknown
type Oddity = plain | also_plain | sped_up | stretched

// `skip` frames with no picture come first. With `fade`, the shot before runs on under this one.
data Take { name: Name, from: Small, more: Small, skip: Bool, fade: Small?, oddity: Oddity }

const hour = 90_000

// Each source has these eight timecodes, which a take may begin before or end after.
const extent = span(hour + 1, hour + 9)

// A name, and a timecode in its source. It's none for a picture that's unidentified.
type Still = (Name, Int)?

fn stills(name: Name, source: Span, is_odd: Bool) -> List<Still> {
  is_inside = name == :fresh or (extent.from <= source.from and source.to <= extent.to)
  is_known = is_inside and name != :unknown and not is_odd
  List.filled_by(source.size(), i => if is_known { (name, source.from + i) } else { none })
}

// Returns the list, and the pictures in each frame. The events are listed backward if
// `is_reversed`.
fn write_out(takes: [Take], is_reversed: Bool) -> (Text, List<List<Still>>) {
  var events = List<Text>(), film = List<List<Still>>(), before: (Name, Int)? = none
  for number, it in takes {
    if it.skip and number > 0 { film.push([none]) }
    record = span(10 * hour + film.size, 10 * hour + film.size + it.more + 1)
    source = span(hour + it.from, hour + it.from + it.more + 1)
    var text = "", kind = "C", under = List<Still>()
    if before is some((name, out)) and it.fade is some(fade) {
      count = min(fade, record.size())
      text = event_line(number, name.name, "C", span(out, out), span(record.from, record.from))
      kind = "D {count}"
      under = stills(name, span(out, out + count), it.oddity == :sped_up)
    }

    written = span(source.from, source.to + Int(it.oddity == :stretched))
    text += event_line(number, it.name.name, kind, written, record)
    if it.oddity == :sped_up { text += "M2 {it.name.name} 050.0 {format(source.from)}\n" }
    events.push(text)
    for i, still in stills(it.name, source, it.oddity is :sped_up | :stretched) {
      film.push(if i < under.size { [still, under[i]] } else { [still] })
    }

    before = (it.name, source.to)
  }

  if is_reversed { events.reverse() }
  (events.join(""), film)
}

// Reel 7 has those timecodes, and so does a program that's cut from frames 50 to 58 of reel 8.
fn archive() -> Records {
  var all = with_reel([Program { ..fixtures.program(1, [(reel(8), 50, 58)]), start: extent.from }])
  all.reels.push(Reel { ..all.reels[0], id: ReelId(8) })
  all.reels[0] = Reel { ..all.reels[0], code: "ON_REEL", start: extent.from, length: extent.size() }
  all
}

test "each frame traces to what the list gives it, and the others are in the preview" (
  first: Take,
  rest: List<Take>,
  is_reversed: Bool,
) {
  (text, film) = write_out([first] + rest, is_reversed)
  list = edit_list.read(text)
  var all = archive(), choices = first_choices(all, list)
  choices["lent"] = :program(all.programs[0])
  if list.names.has("fresh") {
    all.reels.push(new_reel(list, "fresh", ReelId(9)))
    choices["fresh"] = :new_reel(all.reels[2])
  }

  logged = program(list, choices, ProgramId(2), "Logged")
  all.programs.push(logged)
  expect Register.of(all).records == all
  expect logged.start == 10 * hour and logged.length == film.size

  shots = tracing.trace(all.programs, logged)
  doubted = unknowns(list, choices)
  for at, frame in film {
    traced: List<Still> = shots.filter(it => it.frames.has(at)).map(it => match Int(try it.reel) {
      7 => (Name.on_reel, extent.from + at + it.offset)
      8 => (Name.lent, extent.from + at + it.offset - 50)
      else => (Name.fresh, hour + at + it.offset)
    })

    expect traced == frame
    expect doubted.count(it => it.record.has(10 * hour + at)) == frame.count(it => it is none)
  }
}

fn list_of(sources: [Str]) -> EditList {
  edit_list.read(
    List
      .filled_by(sources.size, i => {
        "{i} r-7 V C {sources[i]} {format(25 * i)} {format(25 * i + 25)}"
      })
      .join("\n")
  )
}

test "a name means a reel only if just one has that code" {
  list = list_of(["00:00:00:00 00:00:01:00"])
  var all = with_reel([])
  expect first_choices(all, list)["r-7"] == :reel(all.reels[0])
  all.reels.push(Reel { ..all.reels[0], id: ReelId(8), code: "r-7" })
  expect first_choices(all, list)["r-7"] == :unidentified
}

test "a new reel runs from the hour before its first frame used to its last" {
  for (sources, timecodes) in [
    (["03:59:59:24 04:00:00:24", "05:00:00:00 05:00:01:00"], "03:00:00:00 – 05:00:01:00"),
    (["04:00:00:00 04:00:01:00", "01:00:00:00 07:00:00:00"], "04:00:00:00 – 04:00:01:00"),
    (["04:00:00:00 04:00:00:00", "04:10:00:00 04:09:00:00"], "04:00:00:00 – 04:10:00:01"),
    (["99:59:59:24 99:59:59:24", "99:59:59:24 99:59:59:24"], "99:00:00:00 – 99:59:59:24"),
  ] {
    made = new_reel(list_of(sources), "r-7", ReelId(1))
    expect timecode.format_span(span(0, made.length), made.start) == timecodes
    expect made.code == "r-7" and made.title == "r-7" and made.owner is none
  }
}

test "an outgoing shot that runs on past its source's end is unidentified" {
  list = edit_list.read("""
    1 R-7 V C     00:00:03:00 00:00:04:00 00:00:00:00 00:00:01:00
    1 R-7 V D 001 00:00:00:00 00:00:01:00 00:00:01:00 00:00:02:00
    """)
  found = unknowns(list, first_choices(with_reel([]), list))
  expect found.map(it => (it.record, it.doubt)) == [(span(0, 26), Doubt.outside_source)]
}
