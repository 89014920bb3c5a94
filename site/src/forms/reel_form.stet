import ../archive
import ../parts/owner_select { OwnerSelect }
import ../parts/timecode_fields { TimecodeField }
import ../rules/records { ReelId }
import ../rules/reel_draft { ReelDraft }
import ./record_dialog { RecordDialog }

// Edits the reel that has this id, or adds one if none has.
pub view ReelForm(id: ReelId, on.close) {
  var draft = ReelDraft.of(archive.records, id)

  <RecordDialog
    noun="reel"
    entry={@draft.read(archive.records)}
    removal={:remove_reel(id)}
    on.close={on.close()}
  >
    <label>"Code" <input placeholder="As on its can" value={edit @draft.code}/></label>
    <label>"Title" <input value={edit @draft.title}/></label>
    <div class="pair">
      <TimecodeField label="Start" text={edit @draft.start}/>
      <TimecodeField label="Length" text={edit @draft.length}/>
    </div>
    <OwnerSelect label="Owned by" blank="Unknown" owner={edit @draft.owner}/>
  </RecordDialog>
}
