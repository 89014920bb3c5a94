import ../archive
import ../rules/owner_draft { OwnerDraft }
import ../rules/records { OwnerId }
import ./record_dialog { RecordDialog }

// Edits the owner that has this id, or adds one if none has.
pub view OwnerForm(id: OwnerId, on.close) {
  var draft = OwnerDraft.of(archive.records, id)

  <RecordDialog
    noun="owner"
    entry={@draft.read()}
    removal={:remove_owner(id)}
    on.close={on.close()}
  >
    <label>"Name" <input value={edit @draft.name}/></label>
    <label>
      "Contact"
      <input
        placeholder="An email address, a phone number or a person"
        value={edit @draft.contact}
      />
    </label>
  </RecordDialog>
}
