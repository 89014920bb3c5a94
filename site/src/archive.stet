// The register, as it's saved in this browser. Every change to it goes through this file.
import json
import storage
import extra/undo
import ./rules/changes { Change }
import ./rules/records { Records }
import ./rules/register { Fault, Register }
import ./rules/staleness { Record }
import ./sample

const storage_key = "register"

var history = undo.History<Register>.new(max_steps: 50)

// Undoing past another tab's change would erase that tab's work.
live store = storage.slot(
  storage_key,
  sample.archive(),
  area: :unsent,
  shows_notice: false,
  on.outside_change: @history.clear(),
)

pub live records = @store.value.records
pub live has_save_failed = @store.has_failed
pub live is_unreadable = @store.is_unreadable
pub live is_untouched_sample = @store.found is none
pub live can_undo = @history.can_undo() and not @is_unreadable
pub live can_redo = @history.can_redo() and not @is_unreadable

// Ids are random, so that neither another tab nor an undo can give the same one out again.
pub fn new_id() -> Int { Random.below(1 << 48) }

// Takes in what another tab has saved, even if this one hasn't heard of it yet.
pub fn read_again() { @store.read_again() }

pub fn preview(change: Change, seen: Record? = none) -> Records {
  staleness.apply_if_current(@store.value, change, seen).records
}

// What the browser has, whether or not it can be read.
pub fn saved_text() -> Text? { Storage.get(:unsent, storage_key) }

// A change to a record that's already there is refused unless `seen` is that record as it stands.
pub fn apply(change: Change, seen: Record? = none) {
  // What can't be read may be the only copy of the clerk's work, so an edit mustn't replace it.
  @store.read_again()
  if @is_unreadable and change is not :replace_all(_) { fail Fault.unreadable }

  before = @store.change(saved => {
    after = staleness.apply_if_current(saved, change, seen)
    replace(edit saved, after)
  })

  if before.records != @store.value.records {
    @history.record(before)
  } else if @is_unreadable {
    // A slot doesn't save the value that it already has, even over text that it can't read.
    _ = Storage.set(:unsent, storage_key, json.encode(before))
  }
}

// Another tab may have saved without this one hearing yet, so these two read again first.
pub fn undo_change() {
  @store.read_again()
  var current = copy @store.value
  if @can_undo and @history.undo(edit current) { go_to(current) }
}

pub fn redo_change() {
  @store.read_again()
  var current = copy @store.value
  if @can_redo and @history.redo(edit current) { go_to(current) }
}

// After a failed save, `set` would overwrite what another tab has saved since, and `change` won't.
fn go_to(version: Register) { @store.change(saved => saved = copy version) }
