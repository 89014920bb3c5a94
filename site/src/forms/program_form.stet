import ../archive
import ../parts/timecode_fields { TimecodeField }
import ../rules/program_draft { ProgramDraft }
import ../rules/records { ProgramId }
import ./record_dialog { RecordDialog }

// Edits the program that has this id, or adds one if none has.
pub view ProgramForm(id: ProgramId, on.close) {
  var draft = ProgramDraft.of(archive.records, id)

  <RecordDialog
    noun="program"
    entry={@draft.read(archive.records)}
    removal={:remove_program(id)}
    on.close={on.close()}
  >
    <label>"Program title" <input value={edit @draft.title}/></label>
    <label>"Year made" <input inputmode="numeric" value={edit @draft.year}/></label>
    <div class="pair">
      <TimecodeField label="Start" text={edit @draft.start}/>
      <TimecodeField label="Length" text={edit @draft.length}/>
    </div>
  </RecordDialog>
}
