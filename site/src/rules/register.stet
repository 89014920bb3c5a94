// A register is a set of records that fit each other.
import json { Json }
import ./records { License, Passage, Program, ProgramId, Records, ReelId, Source }
import ./timecode { max_frame }
import ./tracing { pictures, pictures_in, position }

// A fault names the record that doesn't fit.
pub type Fault =
  | missing_link(name: Text)
  | past_the_end(name: Text)
  | borrows_from_itself(name: Text)
  | overfull(name: Text)
  | ends_too_late(name: Text)
  | repeated_id
  | too_long
  | gone
  | stale
  | start_changed
  | unreadable

// A register that's read from the browser's storage doesn't go through `Register.of`, and is tested
// only against these claims. So they have to say all that it checks.
pub type Register { pub readonly records: Records }
  claim are_distinct(@records.owners.map(it => Int(it.id)))
  claim are_distinct(@records.reels.map(it => Int(it.id)))
  claim are_distinct(@records.programs.map(it => Int(it.id)))
  claim are_distinct(@records.licenses.map(it => Int(it.id)))
  claim every program in @records.programs { are_distinct(program.passages.map(it => Int(it.id))) }
  // Footage that's logged past a program's end would never be looked at.
  claim every program in @records.programs {
    program.passages.sum(it => it.frames.to - it.frames.from) <= program.length
  }
  claim every license in @records.licenses {
    @records.owner(license.owner) is not none
      and is_on_reel(@records, license.reel, license.frames.to)
  }
  claim every reel in @records.reels {
    reel.owner is none or @records.owner(reel.owner) is not none
  }
  // Every frame has a timecode, and so does the out point after the last.
  claim every reel in @records.reels { reel.start + reel.length <= max_frame }
  claim every program in @records.programs { program.start + program.length <= max_frame }
  // A program only borrows from those before it, so none can borrow from itself, even through
  // others.
  claim every at, program in @records.programs {
    every passage in program.passages { is_in_source(@records, @records.programs[..at], passage) }
  }

pub Register is Json

// A reader can run this, but not std's generic `all_distinct`.
spec fn are_distinct(ids: [Int]) -> Bool {
  every later in 0..ids.size {
    every earlier in 0..later { ids[earlier] != ids[later] }
  }
}

fn is_on_reel(all: Records, id: ReelId, end: Int) -> Bool {
  all.reel(id) is some(reel) and end <= reel.length
}

fn is_in_source(all: Records, lenders: [Program], passage: Passage) -> Bool {
  reaches(all, lenders, passage.source, passage.frames.to)
    and (passage.second is none
      or (passage.second is some(it)
        and reaches(all, lenders, it.source, it.from + passage.frames.size())))
}

fn reaches(all: Records, lenders: [Program], source: Source, end: Int) -> Bool {
  match source {
    :reel(id) => is_on_reel(all, id, end)
    :program(id) => position(lenders, id) is some(at) and end <= lenders[at].length
    :unidentified => true
  }
}

// The same records, though the programs may be in another order.
pub spec fn are_same(a: Records, b: Records) -> Bool {
  a.owners == b.owners
    and a.reels == b.reels
    and a.licenses == b.licenses
    and is_permutation(a.programs, b.programs)
}

pub fn Register.of(take all: Records) -> Register {
  // No record is lost, added or altered.
  claim if succeeds { are_same(result.records, old all) }

  // Nor is any moved, if lenders already come first, as they do in a register's own records.
  claim if succeeds and are_in_order((old all).programs) { result.records == old all }

  // Whatever could be a register is accepted. So a check can't be added here without its claim on
  // Register.
  claim every valid: Register {
    if are_same(valid.records, old all) { succeeds }
  }

  check_ids(all)
  check_ends(all)
  all.programs = lenders_first(all.programs)
  for reel in all.reels {
    if reel.owner is not none and all.owner(reel.owner) is none {
      fail Fault.missing_link(reel.title)
    }
  }

  for license in all.licenses { check_license(all, license) }
  prove every valid: Register {
    if are_same(valid.records, old all) { have_sources(all) }
  } by {
    permutation_transitive(valid.records.programs, (old all).programs, all.programs)
    any_order_will_do(valid, all)
  }

  for at, program in all.programs { check_program(all, all.programs[..at], program) }
  Register { records: all }
}

// In a register, a borrowed frame has just the pictures of that frame of its lender. So the order
// that `pictures` relies on never hides a source.
pub proof fn a_loan_has_its_lenders_pictures(register: Register, lender: Program, frame: Int) {
  spec programs = register.records.programs

  require programs.has(lender)

  claim pictures_in(programs, :program(lender.id), frame)
    == pictures(programs, lender.passages, frame).map(it => it.lent_by(lender.id, frame))

  at = position(programs, lender.id) else return
  tracing.later_programs_are_ignored(programs, at, lender.passages, frame)
}

fn check_ids(all: Records) {
  claim succeeds
    == (all.owners.all_distinct(it => it.id)
      and all.reels.all_distinct(it => it.id)
      and all.programs.all_distinct(it => it.id)
      and all.licenses.all_distinct(it => it.id)
      and every program in all.programs { program.passages.all_distinct(it => it.id) })

  check_distinct(all.owners.map(it => Int(it.id)))
  check_distinct(all.reels.map(it => Int(it.id)))
  check_distinct(all.programs.map(it => Int(it.id)))
  check_distinct(all.licenses.map(it => Int(it.id)))
  for program in all.programs { check_distinct(program.passages.map(it => Int(it.id))) }
}

fn check_distinct(ids: [Int]) {
  if Set.of(ids).size < ids.size { fail Fault.repeated_id }
}

fn check_ends(all: Records) {
  claim succeeds
    == ((every reel in all.reels { reel.start + reel.length <= max_frame })
      and every program in all.programs { program.start + program.length <= max_frame })

  for it in all.reels {
    if it.start + it.length > max_frame { fail Fault.ends_too_late(it.title) }
  }

  for it in all.programs {
    if it.start + it.length > max_frame { fail Fault.ends_too_late(it.title) }
  }
}

fn check_license(all: Records, license: License) {
  reel = all.reel(license.reel) else fail Fault.missing_link(license.reference)
  if all.owner(license.owner) is none { fail Fault.missing_link(license.reference) }
  if license.frames.to > reel.length { fail Fault.past_the_end(license.reference) }
}

fn check_program(all: Records, lenders: [Program], program: Program) {
  claim succeeds
    == (program.passages.sum(it => it.frames.to - it.frames.from) <= program.length
      and every passage in program.passages { is_in_source(all, lenders, passage) })

  if program.logged_length() > program.length { fail Fault.overfull(program.title) }
  for passage in program.passages {
    check_source(all, lenders, passage.source, passage.frames.to, program.title)
    if passage.second is some(it) {
      check_source(all, lenders, it.source, it.from + passage.frames.size(), program.title)
    }
  }
}

fn check_source(all: Records, lenders: [Program], source: Source, end: Int, title: Str) {
  claim succeeds == reaches(all, lenders, source, end)

  length = match source {
    :reel(id) => all.reel(id)?.length
    :program(id) => position(lenders, id).map(at => lenders[at].length)
    :unidentified => return
  }

  if end > (length else fail Fault.missing_link(title)) { fail Fault.past_the_end(title) }
}

// Puts each program after all those that it borrows from, which is impossible if they form a loop.
fn lenders_first(programs: [Program]) -> List<Program> {
  proved require programs.all_distinct(it => it.id)
  claim if succeeds { is_permutation(result, programs) and are_in_order(result) }
  claim if are_in_order(programs) { succeeds and result == programs }
  claim every order: List<Program> {
    if is_permutation(order, programs) and are_in_order(order) { succeeds }
  }

  var ordered = List<Program>(), waiting = Set.of(programs.map(it => it.id))
  while programs.first_where(it => waiting.has(it.id)) is some(first) {
    invariant are_placed(ordered, programs, waiting)
    invariant are_in_order(ordered)
    invariant every it in ordered { not waiting.has(it.id) and not borrows_from_any(it, waiting) }
    invariant every id in waiting {
      any it in programs { it.id == id }
    }

    invariant if are_in_order(programs) {
      ordered == programs or (ordered.is_empty() and every it in programs { waiting.has(it.id) })
    }

    placed = ordered.size
    for done, program in programs {
      invariant are_placed(ordered, programs, waiting)
      invariant are_in_order(ordered)
      invariant every it in ordered { not waiting.has(it.id) and not borrows_from_any(it, waiting) }
      invariant every id in waiting {
        any it in programs { it.id == id }
      }

      invariant if are_in_order(programs) {
        ordered == programs[..done]
          and every at, it in programs { waiting.has(it.id) == (at >= done) }
      }

      invariant ordered.size >= placed
      invariant if ordered.size == placed {
        waiting.has(first.id) and every it in programs[..done] {
          not waiting.has(it.id) or borrows_from_any(it, waiting)
        }
      }

      if waiting.has(program.id) and not borrows_from_any(program, waiting) {
        ordered.push(program)
        _ = waiting.swap_remove(program.id)
      }
    }

    if ordered.size == placed {
      prove every order: List<Program> {
        if is_permutation(order, programs) { not are_in_order(order) }
      } by {
        stuck_means_loop(order, waiting)
      }

      fail Fault.borrows_from_itself(first.title)
    }
  }

  ordered
}

// No program borrows from itself, or from one that comes after it.
pub spec fn are_in_order(programs: [Program]) -> Bool {
  every at, program in programs {
    every later in at..programs.size {
      every passage in program.passages { not passage.draws_on(:program(programs[later].id)) }
    }
  }
}

spec fn have_sources(all: Records) -> Bool {
  every at, program in all.programs {
    every passage in program.passages { is_in_source(all, all.programs[..at], passage) }
  }
}

// If the passages fit their sources in one order that puts lenders first, they do in any other.
proof fn any_order_will_do(valid: Register, all: Records) {
  require are_same(valid.records, all) and are_in_order(all.programs)
  require all.programs.all_distinct(it => it.id)
  claim have_sources(all)

  prove every program in valid.records.programs {
    every passage in program.passages {
      if passage.source is :program(id) {
        any lender in all.programs { lender.id == id and passage.frames.to <= lender.length }
      }
    }
  }

  prove every program in valid.records.programs {
    every passage in program.passages {
      if passage.second is some(it) and it.source is :program(id) {
        any lender in all.programs {
          lender.id == id and it.from + passage.frames.size() <= lender.length
        }
      }
    }
  }
}

proof fn stuck_means_loop(order: [Program], waiting: Set<ProgramId>) {
  require any it in order { waiting.has(it.id) }
  require every id in waiting {
    any it in order { it.id == id }
  }

  require every it in order { not waiting.has(it.id) or borrows_from_any(it, waiting) }
  claim not are_in_order(order)

  // The first that's waiting borrows from one that's waiting too, which can't come before it.
  prove order.first_where(it => waiting.has(it.id)) is some(first)
    and borrows_from_any(first, waiting)
}

// `ordered` has each of the programs that's no longer waiting, and no other.
spec fn are_placed(ordered: [Program], programs: [Program], waiting: Set<ProgramId>) -> Bool {
  every program: Program {
    ordered.count_of(program)
      == if waiting.has(program.id) { 0 } else { programs.count_of(program) }
  }
}

fn borrows_from_any(program: Program, ids: Set<ProgramId>) -> Bool {
  program.passages.any(
    passage => (passage.source is :program(id) and ids.has(id))
      or (passage.second?.source is some(:program(other)) and ids.has(other))
  )
}
