// Asks before a deletion moves other passages, or an edit to one program changes what others are
// traced to.
import widgets/dialog
import ../archive
import ../rules/changes { Change }
import ../rules/records { PassageId, Program, ProgramId }
import ../rules/staleness { Record }

pub fn is_agreed(change: Change, seen: Record? = none) -> Bool {
  :edit_program(id, step) = change else return true
  var agreed_passages = List<PassageId>(), agreed_borrowers = List<ProgramId>()

  // Another tab may add a passage or a borrower while a question is open, so each yes is checked
  // afresh.
  loop {
    archive.read_again()

    // A change that the register refuses disturbs nobody.
    after = archive.preview(change, seen) catch _ { return true }
    moved = archive.records.program(id).map(it => changes.closed_up(it, step)) else []
    disturbed = changes.disturbed_borrowers(archive.records, after, id)
    if not moved.all(it => agreed_passages.has(it.id)) {
      if not await may_close_up(moved.size) { return false }
      agreed_passages = moved.map(it => it.id)
    } else if not disturbed.all(it => agreed_borrowers.has(it.id)) {
      if not await may_disturb(disturbed) { return false }
      agreed_borrowers = disturbed.map(it => it.id)
    } else {
      return true
    }
  }
}

fn may_close_up(count: Int) -> Bool {
  await dialog.confirm(
    "Close up the gap?",
    detail: "{count.with_noun("later passage")} will move up, and time at the end will be left unlogged. That's right only if this footage isn't in the film.",
    accept: "Close it up",
    decline: "Leave it",
  )
}

fn may_disturb(borrowers: [Program]) -> Bool {
  titles = borrowers.map(it => "“{it.title}”")
  await dialog.confirm(
    "Change the borrowed footage too?",
    detail: "Passages in {titles.join(" and ")} will trace to different source frames. That's right if you're correcting the log. For a new cut, add a new program instead.",
    accept: "Correct the log",
    decline: "Leave it",
  )
}
