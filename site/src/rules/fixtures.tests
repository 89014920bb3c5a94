// Short ways to write records in the rules' tests.
import json
import ./records {
  License, LicenseId, Owner, OwnerId, Passage, PassageId, Program, ProgramId, Records, Reel, ReelId,
  Source,
}
import ./rights { Rights }
import ./spans { Span }
import ./terms { Term }
import ./territories { Territory }
import ./timecode { format }

pub fn span(from: Int, to: Int) -> Span { Span { from, to } }

pub fn reel(id: Int) -> Source { :reel(ReelId(id)) }

pub fn lender(id: Int) -> Source { :program(ProgramId(id)) }

pub fn program(id: Int, cuts: [(Source, Int, Int)]) -> Program {
  var passages = List<Passage>()
  for at, (source, from, to) in cuts {
    passages.push(Passage { id: PassageId(at), source, frames: span(from, to) })
  }

  length = max(cuts.sum(cut => cut.2 - cut.1), 1)
  Program { id: ProgramId(id), title: "Program {id}", length, passages }
}

pub fn streaming(places: List<Territory>, term: Term) -> Rights {
  Rights { territories: places, outlets: [:streaming], term }
}

pub fn license(id: Int, on_reel: Int, frames: Span, granted: Rights) -> License {
  License {
    id: LicenseId(id),
    reference: "L-{id}",
    owner: OwnerId(1),
    reel: ReelId(on_reel),
    frames,
    rights: granted,
  }
}

// The member states, written out apart from the program's own list.
pub fn european_union() -> List<Territory> {
  names = """
    Austria Belgium Bulgaria Croatia Cyprus Czechia Denmark Estonia Finland France Germany Greece
    Hungary Ireland Italy Latvia Lithuania Luxembourg Malta Netherlands Poland Portugal Romania
    Slovakia Slovenia Spain Sweden
    """
  Territory.all.filter(it => names.words().list().has(it.label))
}

expect european_union().size == 27

// These programs, with one owner and reel 7, which has 100 frames.
pub fn with_reel(programs: List<Program>) -> Records {
  Records {
    owners: [Owner { id: OwnerId(1), name: "Owner 1" }],
    reels: [Reel { id: ReelId(7), code: "R-7", title: "Reel 7", length: 100, owner: OwnerId(1) }],
    programs,
    licenses: [],
  }
}

// The text of a saved register that has these records, whether or not they fit each other.
pub fn as_saved(all: Records) -> Text { `{"records":` + json.encode(all) + "}" }

// A picture's line in an edit list. `kind` is "C" for a cut, or else a transition such as "D 025".
pub fn event_line(event: Int, name: Str, kind: Str, source: Span, record: Span) -> Text {
  times = [source.from, source.to, record.from, record.to].map(it => format(it)).join(" ")
  "{event} {name} V {kind} {times}\n"
}

// An edit list with sound, a dissolve, a hole and a clip name, for the sample archive.
pub const harbor_lights = """
  TITLE: Harbor Lights
  FCM: NON-DROP FRAME

  001  r-101   V   C        00:02:00:00 00:02:10:00 10:00:00:00 10:00:10:00
  002  MUSIC   AA  C        00:00:00:00 00:00:40:00 10:00:00:00 10:00:40:00
  003  H-03    B   C        00:00:52:12 00:01:02:12 10:00:10:00 10:00:20:00
  004  H-03    V   C        00:01:02:12 00:01:02:12 10:00:20:00 10:00:20:00
  004  A-12    V   D  025   00:03:00:00 00:03:10:00 10:00:20:00 10:00:30:00
  005  AX      V   C        00:02:25:00 00:02:33:00 10:00:32:00 10:00:40:00
  * FROM CLIP NAME: harvest.mov
  """

// That list, with one part of it written another way.
pub fn harbor_lights_with(was: Str, now: Str) -> Text {
  if harbor_lights.split_text(was).list().size != 2 { panic("“{was}” isn't there just once") }
  harbor_lights.replace(was, now)
}

// Two events for the sample archive, of which only the first is licensed.
pub const first_event = "001  R-101   V  C  00:02:00:00 00:02:10:00 10:00:00:00 10:00:10:00"
pub const last_event = "002  N-2207  V  C  00:05:00:00 00:05:10:00 10:00:10:00 10:00:20:00"

pub fn latin_1(text: Str) -> List<u8> { text.chars.list().map(it => u8(Int(it))) }
