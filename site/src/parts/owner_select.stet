import ../archive

pub view OwnerSelect(label: Str, blank: Str, edit owner: Int?) {
  <label>
    {label}
    <select value={edit @owner}>
      <option value="">{blank}</option>
      for choice in archive.records.owners.sorted_by(it => it.name[..]) {
        <option value="{Int(choice.id)}">{choice.name}</option>
      }
    </select>
    if archive.records.owners.is_empty() {
      <small>"There are none yet. Add them under Owners."</small>
    }
  </label>
}
