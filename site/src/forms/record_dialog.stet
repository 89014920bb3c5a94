// The dialog in which any record is added, changed or deleted.
import widgets/dialog { AlertDialog }
import widgets/toasts
import ../archive
import ../rules/changes { Change }
import ../rules/reading { Reading }
import ../wording
import ./borrowers

// A click outside doesn't close the dialog, since that would lose what has been typed.
pub view RecordDialog(
  noun: Str,
  entry: Reading<Change>,
  is_new: Bool,
  removal: Change,
  children: view(),
  on.close,
) {
  var problem: Text? = none
  live title = if is_new { "New {noun}" } else { "Edit {noun}" }

  task forget_problem {
    restart on entry

    @problem = none
  }

  action attempt(change: Change, verb: Text) {
    skip if running

    if not await borrowers.is_agreed(change) { return }
    archive.apply(change) catch fault {
      @problem = match fault {
        :missing_link(name) if change == removal =>
          "This {noun} can't be deleted while “{name}” refers to it."
        else => wording.refusal(fault)
      }

      return
    }

    if not archive.has_save_failed { toasts.show("{verb} the {noun}.") }
    await on.close()
  }

  fn save() {
    match entry {
      :complete(change) => attempt(change, "Saved")
      :incomplete(advice) => @problem = advice
    }
  }

  <AlertDialog aria-label={@title} on.close={on.close()}>
    <form on.submit={save()}>
      <h2>{@title}</h2>
      children()
      if @problem is some(message) { <p class="alert danger problem" role="alert">{message}</p> }
      <footer>
        if not is_new {
          <button type="button" class="ghost danger delete" on.click={attempt(removal, "Deleted")}>
            "Delete"
          </button>
        }
        <button type="button" on.click={on.close()}>"Cancel"</button>
        <button class="primary">"Save"</button>
      </footer>
    </form>
  </AlertDialog>
}
