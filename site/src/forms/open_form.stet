// The form that's open. It's drawn apart from the screens, since a screen goes when another tab
// deletes its record, and would take what had been typed with it.
import router
import ../archive
import ../rules/license_draft { LicenseDraft }
import ../rules/records { OwnerId, PassageId, ProgramId, ReelId }
import ./license_form { LicenseForm }
import ./owner_form { OwnerForm }
import ./passage_form { PassageForm }
import ./program_form { ProgramForm }
import ./reel_form { ReelForm }

pub type Form =
  | owner(OwnerId)
  | reel(ReelId)
  | new_program(ProgramId)
  | program(ProgramId)
  | passage(ProgramId, PassageId)
  | license(LicenseDraft)

var current: Form? = none

pub fn show(form: Form) { @current = form }

fn finish_adding(id: ProgramId) {
  @current = none
  if archive.records.program(id) is not none { router.push("/programs/{Int(id)}") }
}

pub view OpenForm() {
  task close_on_leaving {
    restart on router.url

    @current = none
  }

  form = @current else return

  match form {
    :owner(id) => <OwnerForm id={id} on.close={@current = none}/>
    :reel(id) => <ReelForm id={id} on.close={@current = none}/>
    :new_program(id) => <ProgramForm id={id} on.close={finish_adding(id)}/>
    :program(id) => <ProgramForm id={id} on.close={@current = none}/>
    :passage(within, id) => <PassageForm within={within} id={id} on.close={@current = none}/>
    :license(draft) => <LicenseForm initial={draft} on.close={@current = none}/>
  }
}
