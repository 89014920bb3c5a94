// A model that writes out every frame of a generated archive, and uses none of the rules' code. The
// archives have three reels, two territories, two outlets, perpetuity, second sources and time that
// isn't logged.
import time { Date }
import ./changes
import ./clearance
import ./coverage
import ./cutting
import ./fixtures { lender, license, program, reel, span, with_reel }
import ./outlets { Outlet }
import ./records { Program, ProgramId, Records, Reel, ReelId, Second, Source }
import ./reel_use
import ./register { Register }
import ./rights { Rights }
import ./terms { Term }
import ./territories { Territory }
import ./tracing { Shot }

pub type Few = Int where 0 <= it <= 2
pub type Small = Int where 0 <= it <= 5
pub type Which = both | first | second

pub type Footage = from_reel(Few) | borrowed(Few) | unknown
pub data Splice { footage: Footage, from: Small, more: Small, second: (Footage, Small)? = none }
pub type Splices = List<Splice> where it.size <= 4
pub data Log { splices: Splices, unlogged: Few }

// Days are counted from 30 December 2027. With no `further`, the term is perpetual.
pub data Scope { places: Which, ways: Which, since: Few, further: Few? }

// With no `frames`, a grant covers its whole reel, and with no `reel`, each of the reels.
pub data Grant { reel: Few?, frames: (Small, Small)?, scope: Scope }
pub type Grants = List<Grant> where it.size <= 10

pub data Archive { logs: [Log; 4], grants: Grants }

// One picture: its reel and its frame there, and the same for each lender that it came through.
pub data Still { source: (Int, Int)?, lenders: List<(Int, Int)> = [] }

// The pictures in each frame of a program.
pub type Film = List<List<Still>>

data Use { place: Int, way: Int, day: Int }

const reel_length = 12
const places: List<Territory> = [:japan, :iceland]
const ways: List<Outlet> = [:streaming, :cinema]

// These are the days on and around every term, and one that only perpetuity reaches.
const days: List<Int> = [-1, 0, 1, 2, 3, 4, 5, 2_000_000]
const uses = days.flat_map(day => List.filled_by(4, i => Use { place: i / 2, way: i % 2, day }))

fn date(day: Int) -> Date {
  Date { year: 2027, month: 12, day: 30 }.plus_days(day) else panic("the day is off the calendar")
}

table indexes(which: Which) -> List<Int> {
  :both   => [0, 1]
  :first  => [0]
  :second => [1]
}

fn Scope.has(self, it: Use) -> Bool {
  indexes(@places).has(it.place)
    and indexes(@ways).has(it.way)
    and it.day >= @since
    and not (@further is some(further) and it.day > @since + further)
}

pub fn Scope.rights(self) -> Rights {
  Rights {
    territories: indexes(@places).map(i => places[i]),
    outlets: indexes(@ways).map(i => ways[i]),
    term: Term { first: date(@since), last: @further.map(it => date(@since + it)) },
  }
}

fn Archive.grants_on(self, still: Still) -> List<Grant> {
  (can, frame) = still.source else return []
  @grants.filter(it => {
    (from, more) = it.frames else return (it.reel else can) == can
    (it.reel else can) == can and from <= frame <= from + more
  })
}

fn Archive.allows(self, still: Still, use: Use) -> Bool {
  @grants_on(still).any(it => it.scope.has(use))
}

fn Archive.lacks(self, still: Still, asked: Scope) -> List<Use> {
  uses.filter(use => asked.has(use) and not @allows(still, use))
}

pub fn Archive.clears(self, frame: [Still], asked: Scope) -> Bool {
  frame.all(still => @lacks(still, asked).is_empty())
}

// Returns the register, and the frames of each program in the order of their ids.
pub fn Archive.build(self) -> (Register, List<Film>) {
  var programs = List<Program>(), films = List<Film>()
  for id, log in @logs {
    var cuts = List<(Source, Int, Int)>(), seconds = List<Second?>(), film: Film = []
    var splices: List<Splice> = log.splices
    if splices.is_empty() {
      splices.push(Splice { footage: :borrowed(0), from: 0, more: 5 })
    }

    for splice in splices {
      (source, from, own) = footage_from(films, splice.footage, splice.from)
      var size = min(splice.more + 1, own.size)
      if splice.second is some((footage, at)) {
        (other, other_from, under) = footage_from(films, footage, at)
        size = min(size, under.size)
        seconds.push(Second { source: other, from: other_from })
        for i in 0..size { film.push(own[i] + under[i]) }
      } else {
        seconds.push(none)
        film.extend(own[..size])
      }

      cuts.push((source, from, from + size))
    }

    film.grow_by(log.unlogged, [Still { source: none }])
    var logged = Program { ..program(id, cuts), length: film.size }
    for at, second in seconds { logged.passages[at].second = second }
    programs.push(logged)
    films.push(film)
  }

  var all = with_reel(programs.reversed())
  all.reels = List.filled_by(3, id => Reel { ..all.reels[0], id: ReelId(id), length: reel_length })
  for grant in @grants {
    frames =
      grant.frames.map(((from, more)) => span(from, from + more + 1)) else span(0, reel_length)
    for can in 0..3 {
      if (grant.reel else can) == can {
        all.licenses.push(license(all.licenses.size, can, frames, grant.scope.rights()))
      }
    }
  }

  (Register.of(all), films)
}

// Returns a source, a frame of it, and all that it shows from there on.
fn footage_from(earlier: [Film], footage: Footage, wanted: Small) -> (Source, Int, Film) {
  match footage {
    :borrowed(back) if back < earlier.size => {
      id = earlier.size - 1 - back
      from = wanted % earlier[id].size
      (
        lender(id),
        from,
        List.filled_by(earlier[id].size - from, i => earlier[id][from + i].map(still => Still {
          ..still,
          lenders: [(Int(id), from + i)] + still.lenders,
        })),
      )
    }
    :from_reel(can) | :borrowed(can) =>
      (reel(can), wanted, List.filled_by(6, i => [Still { source: (Int(can), wanted + i) }]))
    :unknown => (:unidentified, wanted, List.filled(6, [Still { source: none }]))
  }
}

fn stills_of(shot: Shot) -> List<Still> {
  List.filled_by(shot.frames.size(), i => Still {
    source: shot.reel.map(it => (Int(it), shot.reel_frames().from + i)),
    lenders: shot.via.map(hop => (Int(hop.program), shot.frames.from + i + hop.offset)),
  })
}

fn film_of(shots: [Shot]) -> Film {
  var film = List.filled(shots.map(shot => shot.frames.to).max() else 0, List<Still>())
  for shot in shots {
    for i, still in stills_of(shot) { film[shot.frames.from + i].push(still) }
  }

  film
}

fn uses_in(blocks: [Rights]) -> List<Use> {
  uses.filter(
    use => blocks.any(
      it => it.territories.has(places[use.place])
        and it.outlets.has(ways[use.way])
        and it.term.first <= date(use.day) <= (it.term.last else date(use.day))
    )
  )
}

test "each frame has the model's source, lenders and licenses" (archive: Archive) {
  (built, films) = archive.build()
  all = built.records
  for it in all.programs {
    (film, shots) = (films[Int(it.id)], tracing.trace(all.programs, it))
    expect film_of(shots) == film
    for shot in shots {
      is_bare = stills_of(shot).all(still => archive.grants_on(still).is_empty())
      expect coverage.licenses_on(all.licenses, shot).is_empty() == is_bare
    }

    for id, can in all.reels {
      used = reel_use.frames_used(all, can, it)
      frames = used.flat_map(part => List.filled_by(part.size(), i => (Int(id), part.from + i)))
      sources = film.flat_map(frame => frame.filter_map(still => still.source))
      expect frames.sorted() == sources.filter(source => source.0 == id).sorted()
    }
  }

  for id, can in all.reels {
    for frame in 0..reel_length {
      expect reel_use.unlicensed(all, can).any(it => it.has(frame))
        == archive.grants_on(Still { source: (Int(id), frame) }).is_empty()
    }
  }
}

test "each frame lacks what the model says, and the windows are the model's" (
  archive: Archive,
  asked: Scope,
) {
  (built, films) = archive.build()
  all = built.records
  for it in all.programs {
    film = films[Int(it.id)]
    gaps = clearance.gaps(all.programs, all.licenses, it, asked.rights())
    expect gaps == gaps.sorted_by(gap => gap.shot.frames.from)
    expect gaps.all(gap => 0 <= gap.shot.frames.from < gap.shot.frames.to <= film.size)
    expect cutting.uncleared_length(it, gaps)
      == film.count(frame => not archive.clears(frame, asked))
    for at, frame in film {
      listed = gaps
        .filter(gap => gap.shot.frames.has(at))
        .map(gap => (stills_of(gap.shot)[at - gap.shot.frames.from], uses_in(gap.missing)))
      lacking =
        frame.map(still => (still, archive.lacks(still, asked))).filter(row => row.1.size > 0)
      expect listed.size == lacking.size
      for row in lacking {
        expect listed.count(other => other == row) == lacking.count(other => other == row)
      }
    }

    // No gap takes up where another leaves off, if they lack the same.
    for gap in gaps {
      last = stills_of(gap.shot)[gap.shot.frames.size() - 1]
      next = Still {
        source: last.source.map(((can, frame)) => (can, frame + 1)),
        lenders: last.lenders.map(((id, frame)) => (id, frame + 1)),
      }

      expect not gaps.any(
        other => other.shot.frames.from == gap.shot.frames.to
          and stills_of(other.shot)[0] == next
          and uses_in(other.missing) == uses_in(gap.missing)
      )
    }

    expect uses_in(clearance.windows(all.programs, all.licenses, it))
      == uses.filter(use => film.all(frame => frame.all(still => archive.allows(still, use))))
  }
}

test "the register accepts each cut, which plays the frames that the model clears" (
  archive: Archive,
  asked: Scope,
) {
  (built, films) = archive.build()
  all = built.records
  for it in all.programs {
    kept = films[Int(it.id)].filter(frame => archive.clears(frame, asked))
    gaps = clearance.gaps(all.programs, all.licenses, it, asked.rights())
    made = cutting.cut(it, gaps, ProgramId(9), "Cut")
    expect (made is none) == kept.is_empty()
    version = made else continue
    after = changes.apply(built, :add_program(version)).records
    played = film_of(tracing.trace(after.programs, version))
    expect played.map(frame => frame.map(still => still.source))
      == kept.map(frame => frame.map(still => still.source))
    expect clearance.gaps(after.programs, after.licenses, version, asked.rights()).is_empty()
  }
}
