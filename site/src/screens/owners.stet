// The list of owners.
import fields
import extra/data_table { DataTable, actions_column, column }
import ../archive
import ../forms/open_form
import ../layout { Layout }
import ../parts/buttons { AddButton, EditButton }
import ../rules/records { Owner, OwnerId, Records }

data Row { id: Int, name: Text, contact: Text, reels: Int, licenses: Int }
Row is fields.Fields

fn row_for(all: Records, owner: Owner) -> Row {
  Row {
    id: Int(owner.id),
    name: owner.name,
    contact: owner.contact,
    reels: all.reels.count(it => it.owner == owner.id),
    licenses: all.licenses.count(it => it.owner == owner.id),
  }
}

view Owners() at "/owners" in Layout {
  live rows = archive.records.owners.map(owner => row_for(archive.records, owner))
  live columns = [
    column("name", "Owner", cell_class: "wrap"),
    column("contact", "How to reach them", cell_class: "wrap"),
    column("reels", "Reels owned"),
    column("licenses", "Licenses granted"),
    actions_column("Actions"),
  ]
  live table = data_table.table(@rows, row => "{row.id}", @columns, default_sort: "name")

  <title>"Owners"</title>
  <header>
    <hgroup><h1>"Owners"</h1><p>"The people and companies who can license footage."</p></hgroup>
    <AddButton on.click={open_form.show(:owner(OwnerId(archive.new_id())))}>"Add owner"</AddButton>
  </header>
  <DataTable table={@table} label="All owners" empty="There are no owners yet.">
    view cell(row, field) {
      match field {
        "actions" => <EditButton
          subject={row.name}
          on.click={open_form.show(:owner(OwnerId(row.id)))}
        />
        else => "{@table.cell_text(row, field)}"
      }
    }
  </DataTable>
}
