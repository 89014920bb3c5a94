// A register of an archive's footage and licenses, which works out where, when and how each program
// may be shown.
import calls { CallError }
import ./archive
import ./desk/desk
import ./forms/agreement
import ./layout { Layout }
import ./rules/changes
import ./rules/staleness
import ./screens/import_page
import ./screens/licenses
import ./screens/owners
import ./screens/program_page
import ./screens/programs
import ./screens/reel_page
import ./screens/reels

// No screen edits a program without first seeing whether that would close up its passages or
// disturb its borrowers.
claim before archive.apply(change, seen) {
  if change is :edit_program(_, _) { agreement.is_agreed(change, seen) returned true }
}

// Nor does any get around the check that its record is still as the clerk saw it.
claim never uses changes.apply except [staleness.apply_if_current]

view NotFound(error: CallError) at else in Layout {
  <title>"Not found"</title>
  <div class="empty"><h1>{error.message}</h1><a href="/">"Go to the clearance desk"</a></div>
}
