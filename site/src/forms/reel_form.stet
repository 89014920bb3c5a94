import unicode
import ../archive
import ../parts/owner_select { OwnerSelect }
import ../parts/timecode_fields { TimecodeField }
import ../rules/changes { Change }
import ../rules/drafts { read_length }
import ../rules/reading { Reading }
import ../rules/records { OwnerId, Reel, ReelId }
import ../rules/timecode
import ./record_dialog { RecordDialog }

// Edits the reel that has this id, or adds one if none has.
pub view ReelForm(id: ReelId, on.close) {
  live saved = archive.records.reel(id)
  var code: Text = @saved?.code else ""
  var title: Text = @saved?.title else ""
  var length_text = @saved.map(reel => timecode.format(reel.length)) else ""
  var start_text = timecode.format(@saved?.start else 0)
  var owner = @saved?.owner.map(it => Int(it))

  fn entry() -> Reading<Change> {
    if @code.is_blank() { return :incomplete("Give the reel a code.") }
    spelling = unicode.name_key(@code)
    if archive.records.reels.any(it => it.id != id and unicode.name_key(it.code) == spelling) {
      return :incomplete("Another reel already has that code.")
    }

    if @title.is_blank() { return :incomplete("Give the reel a title.") }
    length =
      read_length(@length_text) else return :incomplete("Enter the reel's length as a timecode.")
    start = timecode.parse(@start_text) else return :incomplete("Enter the start as a timecode.")
    :complete(:put_reel(Reel {
      id,
      code: @code.trim(),
      title: @title.trim(),
      length,
      owner: @owner.map(it => OwnerId(it)),
      start,
    }))
  }

  <RecordDialog noun="reel" entry={entry()} removal={:remove_reel(id)} on.close={on.close()}>
    <label>"Code" <input placeholder="As on its can" value={edit @code}/></label>
    <label>"Title" <input value={edit @title}/></label>
    <div class="pair">
      <TimecodeField label="Start" text={edit @start_text}/>
      <TimecodeField label="Length" text={edit @length_text}/>
    </div>
    <OwnerSelect label="Owned by" blank="Unknown" owner={edit @owner}/>
  </RecordDialog>
}
