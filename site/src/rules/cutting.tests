// Generated archives are cut, and compared with a model that writes out every frame. It's a smaller
// model than the one in model.tests, but checks things that the other doesn't:
//
// - that a cut's frames come through the right frames of each lender, and not just from the right
//   frames of the reel;
// - a cut's recorded length, and that it's cleared even before it's added to the register;
// - any number of passages and licenses, where the other draws at most four and ten.
import ./fixtures { lender, license, program, reel, span, streaming, with_reel }
import ./records { License, Records, Source }
import ./terms { years }
import ./territories { Territory }

type Small = Int where 0 <= it <= 7
type Few = Int where 0 <= it <= 2

// Each splice adds a passage to one of three programs.
data Splice { into: Few, source: Small, from: Small, more: Small }
data Grant { from: Small, more: Small, since: Few, further: Few, place: Few }

const places: List<List<Territory>> = [[:japan, :france], [:japan], [:france]]

// Returns the programs, and for each of them the reel frame behind each of its frames.
fn build(splices: [Splice]) -> (List<Program>, List<List<Int?>>) {
  var programs = List<Program>(), films = List<List<Int?>>()
  for id in 0..3 {
    var cuts: List<(Source, Int, Int)> = [(reel(7), id, id + 1)], film: List<Int?> = [id]
    for it in splices.filter(splice => splice.into == id) {
      if it.source < id {
        lent = films[it.source]
        from = it.from % lent.size
        to = min(from + it.more + 1, lent.size)
        cuts.push((lender(it.source), from, to))
        film.extend(lent[from..to])
      } else {
        is_known = it.source < 7
        cuts.push((if is_known { reel(7) } else { :unidentified }, it.from, it.from + it.more + 1))
        for frame in it.from..=it.from + it.more {
          film.push(if is_known { frame } else { none })
        }
      }
    }

    programs.push(program(id, cuts))
    films.push(film)
  }

  (programs, films)
}

fn as_license(id: Int, it: Grant) -> License {
  term = years(2020 + it.since, 2020 + it.since + it.further)
  license(id, 7, span(it.from, it.from + it.more + 1), streaming(places[it.place], term))
}

fn is_cleared(grants: [Grant], source: Int?) -> Bool {
  frame = source else return false
  on_frame = grants.filter(it => it.from <= frame <= it.from + it.more)
  places[0].all(
    place => [1, 2].all(
      year => on_frame.any(
        it => places[it.place].has(place) and it.since <= year <= it.since + it.further
      )
    )
  )
}

test "a cut has just the frames that the model clears, and is itself cleared" (
  splices: List<Splice>,
  grants: List<Grant>,
) {
  (programs, films) = build(splices)
  licenses = List.filled_by(grants.size, i => as_license(i, grants[i]))
  all = Register.of(Records { ..with_reel(programs.reversed()), licenses }).records
  request = streaming(places[0], years(2021, 2022))
  gaps = clearance.gaps(all.programs, licenses, programs[2], request)
  kept = films[2].filter(source => is_cleared(grants, source))
  expect gaps.sum(gap => gap.shot.frames.size()) == films[2].size - kept.size

  made = cut(programs[2], gaps, ProgramId(9), "Cut")
  expect (made is none) == kept.is_empty()
  version = made else return
  expect version.length == kept.size
  expect clearance.gaps(all.programs, licenses, version, request).is_empty()
  for shot in tracing.trace(all.programs, version) {
    for frame in shot.frames.from..shot.frames.to {
      expect kept[frame] == frame + shot.offset
      for hop in shot.via {
        expect films[Int(hop.program)][frame + hop.offset] == kept[frame]
      }
    }
  }
}
