// The clerk makes a change from what she saw, which another tab may have changed since. So every
// change goes through `apply_if_current`, which refuses it unless three things are as they were:
//
// - the record that it would overwrite or delete;
// - the reels and lenders that were chosen for an import;
// - the starts that its timecodes were counted from, as starts.stet explains.
import ./changes { Change }
import ./extending
import ./records { License, Owner, Passage, Program, Records, Reel, Source }
import ./register { Fault, Register }
import ./starts

pub type Record = owner(Owner) | reel(Reel) | program(Program) | passage(Passage) | license(License)

// The record that a change would overwrite or delete, as it stands in `all`.
pub fn subject(all: Records, change: Change) -> Record? {
  match change {
    :put_owner(Owner { id, .. }) | :remove_owner(id) => :owner(try all.owner(id))
    :put_reel(Reel { id, .. }) | :remove_reel(id) => :reel(try all.reel(id))
    :put_license(License { id, .. }, _) | :remove_license(id) => :license(try all.license(id))
    :add_program(Program { id, .. }) | :remove_program(id) => :program(try all.program(id))
    :edit_program(within, step) => {
      program = try all.program(within)
      match step {
        :describe(_, _, _, _) => :program(program)
        :put_passage(Passage { id, .. }, _) | :remove_passage(id, _) =>
          :passage(try program.passages.first_where(it => it.id == id))
        :move_passage(_, _) => none
      }
    }
    :import_program(_, _, _) | :replace_all(_) => none
  }
}

spec fn holds(all: Records, record: Record) -> Bool {
  match record {
    :owner(it) => all.owners.has(it)
    :reel(it) => all.reels.has(it)
    :program(it) => all.programs.has(it)
    :passage(it) => any program in all.programs { program.passages.has(it) }
    :license(it) => all.licenses.has(it)
  }
}

// `seen` is the change's subject as the clerk saw it, or none if she saw none.
pub fn apply_if_current(before: Register, change: Change, seen: Record?) -> Register {
  spec was = before.records

  // A record that's been changed or deleted since she saw it is never saved over, or brought back.
  claim if succeeds and seen is some(record) { holds(was, record) }

  // Nothing is overwritten or deleted but what she saw, unless the whole register is replaced. An
  // import first extends reels, which it names as she saw them.
  spec kept = if change is :import_program(_, _, extensions) {
    extending.extend_records(was, extensions)
  } else {
    was
  }

  claim if succeeds and change is not :replace_all(_) {
    (every it in kept.owners { result.records.owners.has(it) or seen == :owner(it) })
      and (every it in kept.reels { result.records.reels.has(it) or seen == :reel(it) })
      and (every it in kept.licenses { result.records.licenses.has(it) or seen == :license(it) })
  }

  claim if succeeds and change is not :replace_all(_) {
    every it in kept.programs {
      seen == :program(it)
        or (result.records.program(it.id) is some(now)
          and (now.title, now.year, now.start) == (it.title, it.year, it.start)
          and now.length >= it.length
          and every passage in it.passages {
            now.passages.has(passage) or seen == :passage(passage)
          })
    }
  }

  // An import's sources are just as she saw them, and the codes of its new reels are free.
  claim if succeeds and change is :import_program(_, choices, _) {
    every choice in choices {
      match choice {
        :reel(it) => was.reels.has(it)
        :program(it) => was.programs.has(it)
        :new_reel(it) => was.reels_coded(it.code).is_empty()
        :unidentified => true
      }
    }
  }

  // A passage is saved only in sources that start where they did when its timecodes were read.
  claim if succeeds and change is :edit_program(id, :put_passage(passage, read_with)) {
    result.records.program(id) is some(program)
      and program.passages.has(passage)
      and read_with.get(passage.source) == result.records.start_of(passage.source)
      and if passage.second is some(it) {
        read_with.get(it.source) == result.records.start_of(it.source)
      }
  }

  // Otherwise it's the change as it would have been.
  claim if subject(was, change) == seen
      and are_choices_current(was, change)
      and are_starts_current(was, change)
      and changes.apply(before, change) returns after {
    succeeds and result == after
  }

  if subject(before.records, change) != seen { fail Fault.stale }
  if not are_choices_current(before.records, change) { fail Fault.stale }
  after = changes.apply(before, change)

  // This comes last, so that a source that's been deleted isn't said to have another start.
  if not are_starts_current(before.records, change) { fail Fault.start_changed }

  // Saving a passage changes no source's start, so the starts that were checked still hold.
  prove if change is :edit_program(_, :put_passage(_, _)) {
    every source: Source { after.records.start_of(source) == was.start_of(source) }
  }

  // An edit keeps every passage of its program but the one that it names.
  prove if change is :edit_program(id, _) and was.program(id) is some(original) {
    after.records.program(id) is some(now)
      and every it in original.passages { now.passages.has(it) or seen == :passage(it) }
  }

  after
}

fn are_choices_current(all: Records, change: Change) -> Bool {
  :import_program(_, choices, _) = change else return true
  choices.all(it => it.brought_up_to(all) == it)
}

fn are_starts_current(all: Records, change: Change) -> Bool {
  match change {
    :put_license(it, seen) => starts.are_current(seen, [:reel(it.reel)], all)
    :edit_program(_, :put_passage(it, seen)) => starts.are_current(seen, it.sources(), all)
    else => true
  }
}
