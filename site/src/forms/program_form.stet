import ../archive
import ../parts/timecode_fields { TimecodeField }
import ../rules/changes { Change }
import ../rules/drafts { read_length }
import ../rules/reading { Reading }
import ../rules/records { Program, ProgramId }
import ../rules/timecode
import ./record_dialog { RecordDialog }

// Edits the program that has this id, or adds one if none has.
pub view ProgramForm(id: ProgramId, on.close) {
  live saved = archive.records.program(id)
  var title: Text = @saved?.title else ""
  var year_text = @saved?.year.map(year => "{year}") else ""
  var length_text = @saved.map(program => timecode.format(program.length)) else ""
  var start_text = timecode.format(@saved?.start else 0)

  fn entry() -> Reading<Change> {
    if @title.is_blank() { return :incomplete("Give the program a title.") }
    year = @year_text.trim().to_int()
    if not @year_text.is_blank() and year is not some(1000..=9999) {
      return :incomplete("Enter the year in four digits, or leave it blank.")
    }

    length =
      read_length(@length_text) else return :incomplete("Enter the running time as a timecode.")
    start = timecode.parse(@start_text) else return :incomplete("Enter the start as a timecode.")
    if @saved is none {
      return :complete(:add_program(Program { id, title: @title.trim(), year, length, start }))
    }

    :complete(:edit_program(id, :describe(@title.trim(), year, length, start)))
  }

  <RecordDialog noun="program" entry={entry()} removal={:remove_program(id)} on.close={on.close()}>
    <label>"Program title" <input value={edit @title}/></label>
    <label>"Year made" <input inputmode="numeric" value={edit @year_text}/></label>
    <div class="pair">
      <TimecodeField label="Start" text={edit @start_text}/>
      <TimecodeField label="Length" text={edit @length_text}/>
    </div>
  </RecordDialog>
}
