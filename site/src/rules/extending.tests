import ./changes
import ./fixtures { event_line, span }
import ./model { Archive, Scope }
import ./records { ProgramId }
import ./register { Register }
import ./timecode { format, max_frame }
import ./clearance
import ./staleness
import ./tracing

type Small = Int where 0 <= it <= 12
type Name = tape | same_tape | other_tape | lent | unknown
type Oddity = plain | also_plain | sped_up | stretched

// A shot that runs on does so under one more, which has no source.
data Take { name: Name, from: Small, more: Small, runs_on: Small, oddity: Oddity }

fn tape(id: Int, start: Int) -> Reel {
  Reel { id: ReelId(id), code: "T{id}", title: "Tape {id}", length: 10, owner: none, start }
}

// Every source has ten frames from `start`.
fn choices_from(start: Int) -> Choices {
  Map.of(
    Name.all,
    name => (
      Text(name.name),
      match name {
        :tape | :same_tape => Choice.reel(tape(1, start))
        :other_tape => :reel(tape(2, start))
        :lent => :program(records.Program { id: ProgramId(1), title: "Lender", length: 10, start })
        :unknown => :unidentified
      },
    ),
  )
}

// The takes are counted from the source timecode `base`.
fn list_of(takes: [Take], base: Int) -> EditList {
  var text = ""
  for number, it in takes {
    source = span(base + it.from, base + it.from + it.more + 1)
    record = span(100 * number, 100 * number + source.size() + Int(it.oddity == :stretched))
    text += event_line(number, it.name.name, "C", source, record)
    text += event_line(number, "BL", "D {it.runs_on}", span(0, 20), span(record.to, record.to + 20))
    if it.oddity == :sped_up { text += "M2 {it.name.name} 050.0 {format(source.from)}\n" }
  }

  edit_list.read(text)
}

test "a reel is offered just the frames that it has and that its shots need" (
  first: Take,
  rest: List<Take>,
) {
  // From the later base, a shot may run on past the last timecode.
  base = each(0, max_frame - 25)
  (takes, choices) = ([first] + rest, choices_from(base + 5))
  list = list_of(takes, base)
  usable = takes.filter(
    it => it.oddity is :plain | :also_plain
      and base + it.from + it.more + 1 + it.runs_on <= max_frame
  )

  var expected = Extensions()
  for (id, names) in [(1, [Name.tape, Name.same_tape]), (2, [Name.other_tape, Name.other_tape])] {
    used = usable.filter(it => names.has(it.name))
    frames = (
      List.filled_by(10, i => base + 5 + i)
        + used.flat_map(it => List.filled_by(it.more + 1 + it.runs_on, i => base + it.from + i))
    ).sorted()
    range = span(frames[0], frames[frames.size - 1] + 1)
    if range.size() > 10 { expected[tape(id, base + 5)] = range }
  }

  expect offered(list, choices) == expected

  // Afterward, just those shots and the ones that fit the lender have a source.
  known = usable.filter(it => match it.name {
    :lent => 5 <= it.from and it.from + it.more + 1 + it.runs_on <= 15
    else => it.name != :unknown
  })

  doubted =
    logging.unknowns(list, extend_choices(choices, expected)).count(it => it.clip is not none)
  expect list.clips.size - doubted == known.size
}

test "a reel may be extended to the last timecode, and no further" {
  start = max_frame - 20
  shot = Take { name: :tape, from: 12, more: 6, runs_on: 1, oddity: :plain }
  expect offered(list_of([shot], start), choices_from(start)).values() == [span(start, max_frame)]
  expect offered(list_of([Take { ..shot, runs_on: 2 }], start), choices_from(start)).is_empty()
}

// A program's gaps, by their reels' timecodes.
fn answer(all: Records, program: Program, asked: Scope) -> List<clearance.Gap> {
  var found = clearance.gaps(all.programs, all.licenses, program, asked.rights())
  for edit it in found { it.shot.offset += all.reel(it.shot.reel)?.start else 0 }
  found
}

test "an import extends just the chosen reels, and changes no answer and no license's timecodes" (
  archive: Archive,
  asked: Scope,
  first: Take,
  rest: List<Take>,
  extends_second: Bool,
) {
  var was = archive.build().0.records
  for edit it in was.reels { it.start = 105 }
  var choices = Choices(), chosen = Set.of([ReelId(0)])
  choices["tape"] = :reel(was.reels[0])
  choices["same_tape"] = :reel(was.reels[0])
  choices["other_tape"] = :reel(was.reels[1])
  if extends_second { chosen.add(ReelId(1)) }

  list = list_of([first] + rest, 100)
  change = changes.import_of(list, choices, chosen, ProgramId(9), "New")
  now = staleness.apply_if_current(Register.of(was), change, none).records
  expect now.reels.size == 3 and now.licenses.size == was.licenses.size
  for at, it in was.reels {
    range = offered(list, choices).get(it)
    expect now.reels[at] == match range {
      some(wider) if chosen.has(it.id) => Reel { ..it, start: wider.from, length: wider.size() }
      else => it
    }
  }

  for at, it in was.licenses {
    frames = now.licenses[at].frames
    expect now.licenses[at] == License { ..it, frames }
    expect frames.shifted(now.start_of(:reel(it.reel))) == it.frames.shifted(105)
  }

  for at, it in was.programs {
    expect answer(now, now.programs[at], asked) == answer(was, it, asked)
  }

  // The new program's shots are at the timecodes that the list gives them.
  for shot in tracing.trace(now.programs, now.programs[was.programs.size]) {
    source = shot.reel_frames().shifted(now.reel(shot.reel)?.start else continue)
    expect list.clips.any(
      it => it.record.has(shot.frames.from)
        and source.from == it.source.from + shot.frames.from - it.record.from
    )
  }
}
