// The changes that the clerk can make to the register.
import ./edit_list { EditList }
import ./extending { Extensions }
import ./logging { Choice, Choices }
import ./records {
  License, LicenseId, Owner, OwnerId, Passage, PassageId, Program, ProgramId, Records, Reel, ReelId,
}
import ./register { Fault, Register }
import ./spans { Span }
import ./starts { Starts }
import ./timecode { Frame, Length }
import ./tracing { have_same_logs, pictures }

// Putting a record replaces the one that has its id, or else adds it. A license or a passage comes
// with the starts that its typed timecodes were counted from, for the second check in starts.stet.
pub type Change =
  | put_owner(Owner)
  | put_reel(Reel)
  | put_license(License, Starts)
  | add_program(Program)
  // Extends these reels, and then adds a program that was logged with these choices, and the new
  // reels among them.
  | import_program(Program, List<Choice>, Extensions)
  | edit_program(ProgramId, Edit)
  | remove_owner(OwnerId)
  | remove_reel(ReelId)
  | remove_license(LicenseId)
  | remove_program(ProgramId)
  | replace_all(Records)

pub type Edit =
  | describe(title: Text, year: Int?, length: Length, start: Frame)
  | put_passage(Passage, Starts)
  | move_passage(id: PassageId, before: PassageId?)
  // `filler` is the id for the unidentified footage that may take its place.
  | remove_passage(id: PassageId, filler: PassageId)

// What an edit does to a program, and all that it leaves alone.
pub spec fn Edit.turns(self, was: Program, now: Program) -> Bool {
  match self {
    :describe(title, year, length, start) => now == Program { ..was, title, year, length, start }
    :put_passage(passage, _) => {
      is_new = every it in was.passages { it.id != passage.id }
      now == Program { ..was, passages: now.passages, length: now.length }
        and now.length == max(was.length, now.passages.sum(it => it.frames.to - it.frames.from))
        and if is_new {
          now.passages == was.passages + [passage]
        } else {
          now.passages == was.passages.map(it => if it.id == passage.id { passage } else { it })
        }
    }
    :move_passage(id, before) => now == Program { ..was, passages: now.passages }
      and any from, passage in was.passages {
        passage.id == id and any to, moved in now.passages {
          moved == passage
            and now.passages.get(to + 1)?.id == before
            and now.passages.without(to) == was.passages.without(from)
        }
      }
    :remove_passage(id, filler) => now == Program { ..was, passages: now.passages }
      and any at, passage in was.passages {
        passage.id == id
          and if passage.is_blank() or at == was.passages.size - 1 {
            now.passages == was.passages.without(at)
          } else {
            now.passages.get(at) is some(blank)
              and blank.id == filler
              and blank.is_blank()
              and blank.frames.size() == passage.frames.size()
              and now.passages.without(at) == was.passages.without(at)
          }
      }
  }
}

// The passage at this position is still there, and starts on the same frame of the program.
spec fn stays_put(was: Program, now: Program, at: Size) -> Bool {
  at < was.passages.size
    and at < now.passages.size
    and now.passages[at] == was.passages[at]
    and now.passages[..at].sum(it => it.frames.to - it.frames.from)
      == was.passages[..at].sum(it => it.frames.to - it.frames.from)
}

// `chosen` has the reels that the clerk chose to extend.
pub fn import_of(
  list: EditList,
  choices: Choices,
  chosen: Set<ReelId>,
  id: ProgramId,
  title: Str,
) -> Change {
  extensions = extending.among(extending.offered(list, choices), chosen)
  program = logging.program(list, extending.extend_choices(choices, extensions), id, title)
  :import_program(program, choices.values(), extensions)
}

// Makes the change to a copy and checks all of that, so no kind of change can skip a check.
pub fn apply(before: Register, change: Change) -> Register {
  // Each of these says exactly which records there are afterward, so nothing else is touched.
  spec was = match change {
    :replace_all(others) => others
    :import_program(_, _, extensions) => extending.extend_records(before.records, extensions)
    else => before.records
  }

  claim if succeeds {
    every it: Owner {
      result.records.owners.has(it) == match change {
        :put_owner(owner) if owner.id == it.id => it == owner
        :remove_owner(id) if id == it.id => false
        else => was.owners.has(it)
      }
    }
  }

  claim if succeeds {
    every it: Reel {
      result.records.reels.has(it) == match change {
        :put_reel(reel) if reel.id == it.id => it == reel
        :remove_reel(id) if id == it.id => false
        :import_program(_, choices, _) => was.reels.has(it) or choices.has(:new_reel(it))
        else => was.reels.has(it)
      }
    }
  }

  claim if succeeds {
    every it: License {
      result.records.licenses.has(it) == match change {
        :put_license(license, _) if license.id == it.id => it == license
        :remove_license(id) if id == it.id => false
        else => was.licenses.has(it)
      }
    }
  }

  claim if succeeds {
    every it: Program {
      match change {
        :add_program(program) | :import_program(program, _, _) if program.id == it.id =>
          result.records.programs.has(it) == (it == program) and not was.programs.has(it)
        :remove_program(id) if id == it.id => not result.records.programs.has(it)
        :edit_program(id, _) if id == it.id => true
        else => result.records.programs.has(it) == was.programs.has(it)
      }
    }
  }

  claim if succeeds and change is :add_program(program) | :import_program(program, _, _) {
    result.records.programs == was.programs + [program]
  }

  claim if succeeds and change is :edit_program(id, step) {
    was.program(id) is some(original)
      and result.records.program(id) is some(edited)
      and step.turns(original, edited)
  }

  // Apart from extending a reel, these are the two changes that can give a record another start.
  claim if succeeds and change is :put_reel(_) | :edit_program(_, :describe(_, _, _, _)) {
    result.records.licenses == was.licenses
      and have_same_logs(was.programs, result.records.programs)
  }

  // A license that fits is always recorded, and one that's wrong can always be withdrawn.
  claim if change is :put_license(license, _) {
    succeeds
      == (was.owner(license.owner) is not none
        and was.reel(license.reel) is some(reel)
        and license.frames.to <= reel.length)
  }

  claim if change is :remove_license(_) { succeeds }

  var all = copy before.records
  match change {
    :put_owner(owner) => put(edit all.owners, owner, it => it.id == owner.id)
    :put_reel(reel) => put(edit all.reels, reel, it => it.id == reel.id)
    :put_license(license, _) => put(edit all.licenses, license, it => it.id == license.id)
    :add_program(program) => all.programs.push(program)
    :import_program(program, choices, extensions) => {
      all = extending.extend_records(before.records, extensions)
      proof extending.order_is_kept(before, all, program)
      all.reels.append(logging.new_reels(choices))
      all.programs.push(program)
    }
    :edit_program(id, step) => {
      at = tracing.position(all.programs, id) else fail Fault.gone
      edit_program(edit all.programs[at], step)
    }
    :remove_owner(id) => all.owners.retain(it => it.id != id)
    :remove_reel(id) => all.reels.retain(it => it.id != id)
    :remove_license(id) => all.licenses.retain(it => it.id != id)
    :remove_program(id) => all.programs.retain(it => it.id != id)
    :replace_all(others) => all = others
  }

  Register.of(all)
}

// Changing a start never changes which footage is used or licensed.
pub proof fn a_start_moves_nothing(before: Register, change: Change, after: Register, frame: Int) {
  spec was = before.records
  spec now = after.records

  require change is :put_reel(_) | :edit_program(_, :describe(_, _, _, _))
  require apply(before, change) returns changed and changed == after

  claim now.licenses == was.licenses and now.programs.size == was.programs.size
  claim every at, it in was.programs {
    now.programs[at].id == it.id
      and pictures(now.programs, now.programs[at].passages, frame)
        == pictures(was.programs, it.passages, frame)
  } by {
    tracing.only_logs_matter(was.programs, now.programs, it.passages, frame)
  }
}

fn put<T: Copy + Owned>(edit items: List<T>, item: T, is_same: fn(T) -> Bool) {
  if items.find_where(is_same) is some(at) { items[at] = item } else { items.push(item) }
}

// A program grows to fit its passages, but only the clerk can shorten it. So removing a passage
// leaves footage that's unidentified or time that isn't logged, and neither is cleared.
fn edit_program(edit program: Program, step: Edit) {
  claim step is :describe(_, _, _, _) or program.length >= old program.length
  claim if succeeds and (old program).passages.all_distinct(it => it.id) {
    step.turns(old program, program)
  }

  // The film hasn't been recut just because the source of a passage is in doubt.
  claim if step is :remove_passage(id, _)
      and (old program).passages.all_distinct(it => it.id)
      and (every it in (old program).passages { it.id != id or not it.is_blank() }) {
    every at, it in (old program).passages { it.id == id or stays_put(old program, program, at) }
  }

  match step {
    :describe(title, year, length, start) => program = Program {
      ..program,
      title,
      year,
      length,
      start,
    }
    :put_passage(passage, _) => {
      put(edit program.passages, passage, it => it.id == passage.id)
      program.length =
        Length.of(max(program.length, program.logged_length())) else fail Fault.too_long
    }
    :move_passage(id, before) => {
      from = program.passages.find_where(it => it.id == id) else fail Fault.gone
      passage = program.passages.remove(from)
      if before is none { return program.passages.push(passage) }
      to = program.passages.find_where(it => it.id == before) else fail Fault.gone
      program.passages.insert(to, passage)
    }
    :remove_passage(id, filler) => {
      at = program.passages.find_where(it => it.id == id) else fail Fault.gone
      passage = program.passages.remove(at)
      if not passage.is_blank() and at < program.passages.size {
        frames = Span { from: 0, to: passage.frames.size() }
        program.passages.insert(at, Passage { id: filler, source: :unidentified, frames })
      }
    }
  }
}

// The passages that an edit would move up by deleting what's before them.
pub fn closed_up(program: Program, step: Edit) -> List<Passage> {
  // Every other passage stays where it is.
  claim if step is :remove_passage(id, _) and program.passages.all_distinct(it => it.id) {
    every now: Program {
      if step.turns(program, now) {
        every at, it in program.passages {
          it.id == id or result.has(it) or stays_put(program, now, at)
        }
      }
    }
  }

  :remove_passage(id, _) = step else return []
  at = program.passages.find_where(it => it.id == id and it.is_blank()) else return []
  program.passages[at + 1..]
}

// A borrowed passage is a span of its lender's frames, so editing the lender can put other footage
// in it. This finds the programs that an edit would do that to.
pub fn disturbed_borrowers(before: Records, after: Records, edited: ProgramId) -> List<Program> {
  // Every frame of any other program has the pictures that it did.
  claim every program in after.programs {
    program.id == edited or result.has(program) or every frame in 0..program.length {
      pictures(before.programs, program.passages, frame)
        == pictures(after.programs, program.passages, frame)
    }
  }

  after.programs.filter(
    program => program.id != edited
      and tracing.trace(before.programs, program) != tracing.trace(after.programs, program)
  )
}
