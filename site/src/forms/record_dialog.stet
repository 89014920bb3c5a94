// The dialog in which any record is added, changed or deleted.
import widgets/dialog { AlertDialog }
import widgets/toasts
import ../archive
import ../rules/changes { Change }
import ../rules/reading { Reading }
import ../rules/records { Source }
import ../rules/staleness
import ../rules/starts { Starts }
import ../wording
import ./agreement

// A click outside doesn't close the dialog, since that would lose what has been typed. `sources`
// are those that the form's timecodes are in, and that are still in the register.
pub view RecordDialog(
  noun: Str,
  entry: Reading<Change>,
  removal: Change,
  sources: List<Source> = [],
  children: view(),
  on.close,
) {
  var problem: Text? = none
  var seen = staleness.subject(archive.records, removal)
  var seen_starts = starts.with_new_sources(Starts(), archive.records)
  live title = if @seen is none { "New {noun}" } else { "Edit {noun}" }

  // This is the first check in rules/starts.stet. `entry` is read against the starts as they are
  // now, so nothing later could tell that its timecodes were typed for others.
  live has_start_changed = not starts.are_current(@seen_starts, sources, archive.records)

  live overtaken: Text? = match staleness.subject(archive.records, removal) {
    // The form's own save changes the record too, just before the form closes.
    _ if attempt.running => none
    none if @seen is not none =>
      "This {noun} has been deleted in another tab, so it can't be saved or deleted here."
    // Extending a reel recounts the records on it, but what the clerk sees change is its start.
    _ if @has_start_changed => wording.refusal(:start_changed)
    now if now == @seen => none
    _ => "This {noun} has been changed in another tab, so it can't be saved or deleted here. Cancel, and open it again."
  }

  // Another tab may add a source while the form is open.
  task note_starts {
    restart on archive.records

    @seen_starts = starts.with_new_sources(@seen_starts, archive.records)
  }

  task forget_problem {
    restart on entry

    @problem = none
  }

  action attempt(change: Change, verb: Text) {
    skip if running

    original = copy @seen
    if not await agreement.is_agreed(change, original) { return }
    archive.apply(change, original) catch fault {
      @problem = match fault {
        :missing_link(name) if change == removal =>
          "This {noun} can't be deleted while “{name}” refers to it."
        else => wording.refusal(fault)
      }

      return
    }

    if not archive.has_save_failed { toasts.show("{verb} the {noun}.") }
    await on.close()
  }

  fn save() {
    if @has_start_changed { return }
    match entry {
      :complete(change) => attempt(change, "Saved")
      :incomplete(advice) => @problem = advice
    }
  }

  <AlertDialog aria-label={@title} on.close={on.close()}>
    <form on.submit={save()}>
      <h2>{@title}</h2>
      children()
      if (@overtaken else @problem) is some(message) {
        <p class="alert danger problem" role="alert">{message}</p>
      }
      <footer>
        if @seen is not none {
          <button type="button" class="ghost danger delete" on.click={attempt(removal, "Deleted")}>
            "Delete"
          </button>
        }
        <button type="button" on.click={on.close()}>"Cancel"</button>
        <button class="primary">"Save"</button>
      </footer>
    </form>
  </AlertDialog>
}
