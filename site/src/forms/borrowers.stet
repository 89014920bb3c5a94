// Asks before an edit to one program changes what other programs are traced to.
import widgets/dialog
import ../archive
import ../rules/changes { Change }
import ../rules/staleness { Record }

pub fn is_agreed(change: Change, seen: Record? = none) -> Bool {
  :edit_program(id, _) = change else return true

  // A change that the register refuses disturbs nobody.
  after = archive.preview(change, seen) catch _ { return true }
  titles = changes.disturbed_borrowers(archive.records, after, id).map(it => "“{it.title}”")
  if titles.is_empty() { return true }
  await dialog.confirm(
    "Change the borrowed footage too?",
    detail: "Passages in {titles.join(" and ")} will trace to different source frames. That's right if you're correcting the log. For a new cut, add a new program instead.",
    accept: "Correct the log",
    decline: "Leave it",
  )
}
