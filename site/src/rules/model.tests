// A model that writes out every frame of a generated archive, and uses none of the rules' code. The
// archives have three reels, two territories, two outlets, perpetuity and time that isn't logged.
import time { Date }
import ./changes
import ./clearance
import ./coverage
import ./cutting
import ./fixtures { lender, license, program, reel, span, with_reel }
import ./outlets { Outlet }
import ./records { Program, ProgramId, Records, Reel, ReelId, Source }
import ./reel_use
import ./register { Register }
import ./rights { Rights }
import ./terms { Term }
import ./territories { Territory }
import ./tracing { Shot }

pub type Few = Int where 0 <= it <= 2
pub type Small = Int where 0 <= it <= 5
pub type Which = both | first | second

pub type Footage = from_reel(Few) | borrowed(Few) | unknown
pub data Splice { footage: Footage, from: Small, more: Small }
pub type Splices = List<Splice> where it.size <= 4
pub data Log { splices: Splices, unlogged: Few }

// Days are counted from 30 December 2027. With no `further`, the term is perpetual.
pub data Scope { places: Which, ways: Which, since: Few, further: Few? }

// With no `frames`, a grant covers its whole reel, and with no `reel`, each of the reels.
pub data Grant { reel: Few?, frames: (Small, Small)?, scope: Scope }
pub type Grants = List<Grant> where it.size <= 10

pub data Archive { logs: [Log; 4], grants: Grants }

// One frame: its reel and its frame there, and the same for each lender that it came through.
pub data Still { source: (Int, Int)?, lenders: List<(Int, Int)> = [] }

data Use { place: Int, way: Int, day: Int }

const reel_length = 12
const places: List<Territory> = [:japan, :iceland]
const ways: List<Outlet> = [:streaming, :cinema]

// These are the days on and around every term, and one that only perpetuity reaches.
const days: List<Int> = [-1, 0, 1, 2, 3, 4, 5, 2_000_000]
const uses = days.flat_map(day => List.filled_by(4, i => Use { place: i / 2, way: i % 2, day }))

fn date(day: Int) -> Date {
  Date { year: 2027, month: 12, day: 30 }.plus_days(day) else panic("the day is off the calendar")
}

table indexes(which: Which) -> List<Int> {
  :both   => [0, 1]
  :first  => [0]
  :second => [1]
}

fn Scope.has(self, it: Use) -> Bool {
  indexes(@places).has(it.place)
    and indexes(@ways).has(it.way)
    and it.day >= @since
    and not (@further is some(further) and it.day > @since + further)
}

pub fn Scope.rights(self) -> Rights {
  Rights {
    territories: indexes(@places).map(i => places[i]),
    outlets: indexes(@ways).map(i => ways[i]),
    term: Term { first: date(@since), last: @further.map(it => date(@since + it)) },
  }
}

fn Archive.grants_on(self, still: Still) -> List<Grant> {
  (can, frame) = still.source else return []
  @grants.filter(it => {
    (from, more) = it.frames else return (it.reel else can) == can
    (it.reel else can) == can and from <= frame <= from + more
  })
}

fn Archive.allows(self, still: Still, use: Use) -> Bool {
  @grants_on(still).any(it => it.scope.has(use))
}

pub fn Archive.clears(self, still: Still, asked: Scope) -> Bool {
  uses.all(use => not asked.has(use) or @allows(still, use))
}

// Returns the register, and the frames of each program in the order of their ids.
pub fn Archive.build(self) -> (Register, List<List<Still>>) {
  var programs = List<Program>(), films = List<List<Still>>()
  for id, log in @logs {
    var cuts = List<(Source, Int, Int)>(), film = List<Still>()
    for splice in log.splices { cuts.push(add_splice(edit film, films, splice)) }
    if cuts.is_empty() {
      cuts.push(add_splice(edit film, films, Splice { footage: :borrowed(0), from: 0, more: 5 }))
    }

    film.grow_by(log.unlogged, Still { source: none })
    programs.push(Program { ..program(id, cuts), length: film.size })
    films.push(film)
  }

  var all = with_reel(programs.reversed())
  all.reels = List.filled_by(3, id => Reel { ..all.reels[0], id: ReelId(id), length: reel_length })
  for grant in @grants {
    frames =
      grant.frames.map(((from, more)) => span(from, from + more + 1)) else span(0, reel_length)
    for can in 0..3 {
      if (grant.reel else can) == can {
        all.licenses.push(license(all.licenses.size, can, frames, grant.scope.rights()))
      }
    }
  }

  (Register.of(all), films)
}

fn add_splice(
  edit film: List<Still>,
  earlier: [List<Still>],
  splice: Splice,
) -> (Source, Int, Int) {
  var from: Int = splice.from, to = splice.from + splice.more + 1
  match splice.footage {
    :borrowed(back) if back < earlier.size => {
      id = earlier.size - 1 - back
      from %= earlier[id].size
      to = min(from + splice.more + 1, earlier[id].size)
      for frame in from..to {
        var still = copy earlier[id][frame]
        still.lenders.insert(0, (id, frame))
        film.push(still)
      }

      (lender(id), from, to)
    }
    :from_reel(can) | :borrowed(can) => {
      for frame in from..to { film.push(Still { source: (Int(can), frame) }) }
      (reel(can), from, to)
    }
    :unknown => {
      film.grow_by(to - from, Still { source: none })
      (:unidentified, from, to)
    }
  }
}

fn stills_of(shot: Shot) -> List<Still> {
  List.filled_by(shot.frames.size(), i => Still {
    source: shot.reel.map(it => (Int(it), shot.reel_frames().from + i)),
    lenders: shot.via.map(hop => (Int(hop.program), shot.frames.from + i + hop.offset)),
  })
}

fn uses_in(blocks: [Rights]) -> List<Use> {
  uses.filter(
    use => blocks.any(
      it => it.territories.has(places[use.place])
        and it.outlets.has(ways[use.way])
        and it.term.first <= date(use.day) <= (it.term.last else date(use.day))
    )
  )
}

test "each frame has the model's source, lenders and licenses" (archive: Archive) {
  (built, films) = archive.build()
  all = built.records
  for it in all.programs {
    (film, shots) = (films[Int(it.id)], tracing.trace(all.programs, it))
    expect shots.flat_map(stills_of) == film
    for shot in shots {
      is_bare = stills_of(shot).all(still => archive.grants_on(still).is_empty())
      expect coverage.licenses_on(all.licenses, shot).is_empty() == is_bare
    }

    for id, can in all.reels {
      used = reel_use.frames_used(all, can, it)
      expect used.flat_map(part => List.filled_by(part.size(), i => (Int(id), part.from + i)))
        == film.filter_map(still => still.source).filter(source => source.0 == id)
    }
  }

  for id, can in all.reels {
    for frame in 0..reel_length {
      expect reel_use.unlicensed(all, can).any(it => it.has(frame))
        == archive.grants_on(Still { source: (Int(id), frame) }).is_empty()
    }
  }
}

test "each frame lacks what the model says, and the windows are the model's" (
  archive: Archive,
  asked: Scope,
) {
  (built, films) = archive.build()
  all = built.records
  for it in all.programs {
    film = films[Int(it.id)]
    gaps = clearance.gaps(all.programs, all.licenses, it, asked.rights())
    expect gaps.flat_map(gap => stills_of(gap.shot))
      == film.filter(still => not archive.clears(still, asked))
    for frame, still in film {
      missing = gaps.filter(gap => gap.shot.frames.has(frame)).flat_map(gap => gap.missing)
      expect uses_in(missing)
        == uses.filter(use => asked.has(use) and not archive.allows(still, use))
    }

    expect uses_in(clearance.windows(all.programs, all.licenses, it))
      == uses.filter(use => film.all(still => archive.allows(still, use)))
  }
}

test "the register accepts each cut, which plays the frames that the model clears" (
  archive: Archive,
  asked: Scope,
) {
  (built, films) = archive.build()
  all = built.records
  for it in all.programs {
    kept = films[Int(it.id)].filter(still => archive.clears(still, asked))
    gaps = clearance.gaps(all.programs, all.licenses, it, asked.rights())
    made = cutting.cut(it, gaps, ProgramId(9), "Cut")
    expect (made is none) == kept.is_empty()
    version = made else continue
    after = changes.apply(built, :add_program(version)).records
    played = tracing.trace(after.programs, version).flat_map(stills_of)
    expect played.map(still => still.source) == kept.map(still => still.source)
    expect clearance.gaps(after.programs, after.licenses, version, asked.rights()).is_empty()
  }
}
