// Asks before an edit to one program changes what other programs are traced to.
import widgets/dialog
import ../archive
import ../rules/changes { Change }
import ../rules/records { Program, ProgramId }
import ../rules/staleness { Record }

pub fn is_agreed(change: Change, seen: Record? = none) -> Bool {
  :edit_program(id, _) = change else return true
  var agreed = List<ProgramId>()

  // Another tab may add a borrower while the question is open, so each yes is checked afresh.
  loop {
    archive.read_again()

    // A change that the register refuses disturbs nobody.
    after = archive.preview(change, seen) catch _ { return true }
    disturbed = changes.disturbed_borrowers(archive.records, after, id)
    if disturbed.all(it => agreed.has(it.id)) { return true }
    if not await may_disturb(disturbed) { return false }
    agreed = disturbed.map(it => it.id)
  }
}

fn may_disturb(borrowers: [Program]) -> Bool {
  titles = borrowers.map(it => "“{it.title}”")
  await dialog.confirm(
    "Change the borrowed footage too?",
    detail: "Passages in {titles.join(" and ")} will trace to different source frames. That's right if you're correcting the log. For a new cut, add a new program instead.",
    accept: "Correct the log",
    decline: "Leave it",
  )
}
