import ../archive
import ../parts/owner_select { OwnerSelect }
import ../parts/reading { Reading }
import ../parts/rights_fields { RightsDraft, RightsFields }
import ../parts/timecode_fields { StretchDraft, StretchFields }
import ../rules/changes { Change }
import ../rules/records { License, LicenseId, OwnerId, Reel }
import ../rules/spans { Span }
import ./record_dialog { RecordDialog }

pub data LicenseDraft {
  id: LicenseId,
  reference: Text = "",
  owner: Int? = none,
  reel: Int? = none,
  stretch: StretchDraft = StretchDraft {},
  granted: RightsDraft = RightsDraft {},
  note: Text = "",
}

pub fn LicenseDraft.blank() -> LicenseDraft { LicenseDraft { id: LicenseId(archive.new_id()) } }

pub fn LicenseDraft.on_reel(reel: Reel) -> LicenseDraft {
  LicenseDraft { ..LicenseDraft.blank(), owner: reel.owner.map(it => Int(it)), reel: Int(reel.id) }
}

pub fn LicenseDraft.of(license: License) -> LicenseDraft {
  LicenseDraft {
    id: license.id,
    reference: license.reference,
    owner: Int(license.owner),
    reel: Int(license.reel),
    stretch: StretchDraft.of(license.frames),
    granted: RightsDraft.of(license.rights),
    note: license.note,
  }
}

fn LicenseDraft.read(self, chosen_reel: Reel?) -> Reading<Change> {
  if @reference.is_blank() {
    return :incomplete("Give the license a reference, such as its contract number.")
  }

  owner = @owner else return :incomplete("Choose who granted it.")
  reel = chosen_reel else return :incomplete("Choose the reel that it covers.")
  frames = match @stretch.read(reel.length) {
    :complete(frames) => frames
    :incomplete(advice) => return :incomplete(advice)
  }

  rights = match @granted.read() {
    :complete(rights) => rights
    :incomplete(advice) => return :incomplete(advice)
  }

  (reference, note) = (@reference.trim(), @note.trim())
  license = License {
    id: @id,
    reference,
    owner: OwnerId(owner),
    reel: reel.id,
    frames,
    rights,
    note,
  }

  :complete(:put_license(license))
}

pub view LicenseForm(start: LicenseDraft, on.close) {
  var draft = start
  live reels = archive.records.reels.sorted_by(it => it.code[..])
  live reel = @reels.first_where(it => Int(it.id) == @draft.reel)

  <RecordDialog
    noun="license"
    entry={@draft.read(@reel)}
    is_new={archive.records.license(start.id) is none}
    removal={:remove_license(start.id)}
    on.close={on.close()}
  >
    <div class="halves">
      <div class="stack">
        <div class="pair">
          <label>"Reference" <input value={edit @draft.reference}/></label>
          <OwnerSelect label="Granted by" blank="Choose an owner" owner={edit @draft.owner}/>
        </div>
        <div class="field-and-button">
          <label>
            "Reel"
            <select value={edit @draft.reel}>
              <option value="">"Choose a reel"</option>
              for choice in @reels {
                <option value="{Int(choice.id)}">"{choice.code} {choice.title}"</option>
              }
            </select>
          </label>
          <button
            type="button"
            disabled={@reel is none}
            on.click={@draft.stretch =
              StretchDraft.of(Span { from: 0, to: @reel?.length else return })}
          >
            "Cover all of it"
          </button>
        </div>
        <StretchFields draft={edit @draft.stretch}/>
        <label>
          "Note"
          <input
            placeholder="A credit line, a fee or where the contract is filed"
            value={edit @draft.note}
          />
        </label>
      </div>
      <div class="stack"><RightsFields draft={edit @draft.granted}/></div>
    </div>
  </RecordDialog>
}
