import ../archive
import ../rules/changes { Change }
import ../rules/reading { Reading }
import ../rules/records { Owner, OwnerId }
import ./record_dialog { RecordDialog }

// Edits the owner that has this id, or adds one if none has.
pub view OwnerForm(id: OwnerId, on.close) {
  live saved = archive.records.owner(id)
  var name: Text = @saved?.name else ""
  var contact: Text = @saved?.contact else ""

  fn entry() -> Reading<Change> {
    if @name.is_blank() { return :incomplete("Give the owner a name.") }
    :complete(:put_owner(Owner { id, name: @name.trim(), contact: @contact.trim() }))
  }

  <RecordDialog noun="owner" entry={entry()} removal={:remove_owner(id)} on.close={on.close()}>
    <label>"Name" <input value={edit @name}/></label>
    <label>
      "Contact"
      <input placeholder="An email address, a phone number or a person" value={edit @contact}/>
    </label>
  </RecordDialog>
}
