// A register of an archive's footage and licenses, which works out where, when and how each program
// may be shown.
import calls { CallError }
import ./archive
import ./desk/desk
import ./forms/borrowers
import ./layout { Layout }
import ./screens/licenses
import ./screens/owners
import ./screens/program_page
import ./screens/programs
import ./screens/reel_page
import ./screens/reels

// No screen edits a program without first seeing whether that would disturb its borrowers.
claim before archive.apply(change) {
  if change is :edit_program(_, _) { borrowers.is_agreed(change) returned true }
}

view NotFound(error: CallError) at else in Layout {
  <title>"Not found"</title>
  <div class="empty"><h1>{error.message}</h1><a href="/">"Go to the clearance desk"</a></div>
}
