import ../archive
import ../parts/owner_select { OwnerSelect }
import ../parts/rights_fields { RightsFields }
import ../parts/timecode_fields { StretchFields }
import ../rules/drafts { StretchDraft }
import ../rules/license_draft { LicenseDraft }
import ../rules/records { Reel }
import ../rules/spans { Span }
import ../wording
import ./record_dialog { RecordDialog }

pub view LicenseForm(initial: LicenseDraft, on.close) {
  var draft = initial
  live reels = archive.records.reels.sorted_by(it => it.code[..])
  live reel = @reels.first_where(it => Int(it.id) == @draft.reel)

  fn cover(whole: Reel) {
    @draft.stretch = StretchDraft.of(Span { from: 0, to: whole.length }, whole.start)
  }

  <RecordDialog
    noun="license"
    entry={@draft.read(archive.records)}
    removal={:remove_license(initial.id)}
    sources={if @reel is some(it) { [:reel(it.id)] } else { [] }}
    on.close={on.close()}
  >
    <div class="halves">
      <div class="stack">
        <div class="pair">
          <label>"Reference" <input value={edit @draft.reference}/></label>
          <OwnerSelect label="Granted by" blank="Choose an owner" owner={edit @draft.owner}/>
        </div>
        <div class="field-and-button">
          <label>
            "Reel"
            <select value={edit @draft.reel}>
              <option value="">"Choose a reel"</option>
              for choice in @reels {
                <option value="{Int(choice.id)}">{wording.reel_name(choice)}</option>
              }
            </select>
          </label>
          <button type="button" disabled={@reel is none} on.click={cover(@reel else return)}>
            "Cover all of it"
          </button>
        </div>
        <StretchFields draft={edit @draft.stretch}/>
        <label>
          "Note"
          <input
            placeholder="A credit line, a fee or where the contract is filed"
            value={edit @draft.note}
          />
        </label>
      </div>
      <div class="stack"><RightsFields draft={edit @draft.granted}/></div>
    </div>
  </RecordDialog>
}
