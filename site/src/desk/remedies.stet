// What the clerk can do about the gaps: license them, cut them, or send the list to someone.
import browser
import icons { Icon }
import widgets/toasts
import ../archive
import ../forms/open_form
import ../rules/clearance { Gap }
import ../rules/cutting
import ../rules/drafts { RightsDraft, StretchDraft }
import ../rules/license_draft { LicenseDraft }
import ../rules/records { LicenseId, Program, ProgramId }
import ../rules/rights { Rights }
import ../wording
import ./cut_list
import ./gap_table { GapTable }

pub view Remedies(program: Program, request: Rights, gaps: List<Gap>, on.made: ProgramId) {
  live is_all_gap = cutting.uncleared_length(program, gaps) == program.length

  fn start_license(gap: Gap) {
    reel = archive.records.reel(gap.shot.reel) else return

    // One license can't state several terms, so then it starts from the whole request.
    needed = if gap.missing.size == 1 { gap.missing[0] } else { request }
    open_form.show(:license(LicenseDraft {
      ..LicenseDraft.on_reel(LicenseId(archive.new_id()), reel),
      stretch: StretchDraft.of(gap.shot.reel_frames(), reel.start),
      granted: RightsDraft.of(needed),
    }))
  }

  fn make_cut() {
    title = cutting.unused_title(archive.records.programs, program)
    version = cutting.cut(program, gaps, ProgramId(archive.new_id()), title) else return
    archive.apply(:add_program(version)) catch fault {
      return toasts.show(wording.refusal(fault), kind: :error)
    }

    toasts.show("Added “{title}”. The original is unchanged.")
    on.made(version.id)
  }

  fn download() {
    Files.download(
      File([cut_list.as_csv(archive.records, program, gaps)], "{program.title} - clear or cut.csv")
    )
  }

  <section class="stack">
    <header class="section-head">
      <hgroup>
        <h2>"Clear or cut"</h2>
        <p>
          "Hours, minutes, seconds and frames. An out point is the first frame that's left out."
        </p>
      </hgroup>
      <button class="ghost" on.click={download()}>
        <Icon name={icons.download}/>"Download list"
      </button>
      <button class="primary" disabled={@is_all_gap} on.click={make_cut()}>
        <Icon name={icons.scissors}/>"Make a cleared cut"
      </button>
    </header>
    <GapTable start={program.start} gaps={gaps} on.license={start_license(value)}/>
  </section>
}
