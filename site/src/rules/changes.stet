// The changes that the clerk can make to the register.
import ./records {
  License, LicenseId, Owner, OwnerId, Passage, PassageId, Program, ProgramId, Records, Reel, ReelId,
}
import ./register { Fault, Register }
import ./timecode { Length }
import ./tracing

// Putting a record replaces the one that has its id, or else adds it.
pub type Change =
  | put_owner(Owner)
  | put_reel(Reel)
  | put_license(License)
  | add_program(Program)
  | edit_program(ProgramId, Edit)
  | remove_owner(OwnerId)
  | remove_reel(ReelId)
  | remove_license(LicenseId)
  | remove_program(ProgramId)
  | replace_all(Records)

pub type Edit =
  | describe(title: Text, year: Int?, length: Length)
  | put_passage(Passage)
  | move_passage(id: PassageId, before: PassageId?)
  | remove_passage(PassageId)

// Makes the change to a copy and checks all of that, so no kind of change can skip a check.
pub fn apply(before: Register, change: Change) -> Register {
  var all = copy before.records
  match change {
    :put_owner(owner) => put(edit all.owners, owner, it => it.id == owner.id)
    :put_reel(reel) => put(edit all.reels, reel, it => it.id == reel.id)
    :put_license(license) => put(edit all.licenses, license, it => it.id == license.id)
    :add_program(program) => all.programs.push(program)
    :edit_program(id, step) => {
      at = tracing.position(all.programs, id) else fail Fault.gone
      edit_program(edit all.programs[at], step)
    }
    :remove_owner(id) => all.owners.retain(it => it.id != id)
    :remove_reel(id) => all.reels.retain(it => it.id != id)
    :remove_license(id) => all.licenses.retain(it => it.id != id)
    :remove_program(id) => all.programs.retain(it => it.id != id)
    :replace_all(others) => all = others
  }

  Register.of(all)
}

fn put<T: Copy + Owned>(edit items: List<T>, item: T, is_same: fn(T) -> Bool) {
  if items.find_where(is_same) is some(at) { items[at] = item } else { items.push(item) }
}

// A program grows to fit its passages, but only the clerk can shorten it. So removing a passage
// that isn't cleared leaves time that isn't logged, and that isn't cleared either.
fn edit_program(edit program: Program, step: Edit) {
  claim step is :describe(_, _, _) or program.length >= old program.length

  match step {
    :describe(title, year, length) => program = Program { ..program, title, year, length }
    :put_passage(passage) => {
      put(edit program.passages, passage, it => it.id == passage.id)
      program.length =
        Length.of(max(program.length, program.logged_length())) else fail Fault.too_long
    }
    :move_passage(id, before) => {
      from = program.passages.find_where(it => it.id == id) else fail Fault.gone
      passage = program.passages.remove(from)
      to = program.passages.find_where(it => it.id == before) else program.passages.size
      program.passages.insert(to, passage)
    }
    :remove_passage(id) => program.passages.retain(it => it.id != id)
  }
}

// A borrowed passage is a span of its lender's frames, so editing the lender can put other footage
// in it. This finds the programs that an edit would do that to.
pub fn disturbed_borrowers(before: Records, after: Records, edited: ProgramId) -> List<Program> {
  after.programs.filter(
    program => program.id != edited
      and tracing.trace(before.programs, program) != tracing.trace(after.programs, program)
  )
}
