// The register, as it's saved in this browser. Every change to it goes through this file.
import storage
import extra/undo
import ./rules/changes { Change }
import ./rules/records { Records }
import ./rules/register { Register }
import ./sample

var history = undo.History<Register>.new(max_steps: 50)

// Undoing past another tab's change would erase that tab's work.
live store = storage.slot(
  "register",
  sample.archive(),
  area: :unsent,
  shows_notice: false,
  on.outside_change: @history.clear(),
)

pub live records = @store.value.records
pub live has_save_failed = @store.has_failed
pub live is_unreadable = @store.is_unreadable
pub live is_untouched_sample = @store.found is none
pub live can_undo = @history.can_undo()
pub live can_redo = @history.can_redo()

// Ids are random, so that neither another tab nor an undo can give the same one out again.
pub fn new_id() -> Int { Random.below(1 << 48) }

pub fn preview(change: Change) -> Records { changes.apply(@store.value, change).records }

pub fn apply(change: Change) {
  before = @store.change(saved => {
    after = changes.apply(saved, change)
    replace(edit saved, after)
  })

  if before.records != @store.value.records { @history.record(before) }
}

pub fn undo_change() {
  var current = copy @store.value
  if @history.undo(edit current) { @store.set(current) }
}

pub fn redo_change() {
  var current = copy @store.value
  if @history.redo(edit current) { @store.set(current) }
}
