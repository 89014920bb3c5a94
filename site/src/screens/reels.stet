// The list of source reels.
import fields
import extra/data_table { DataTable, column }
import ../archive
import ../forms/open_form
import ../layout { Layout }
import ../parts/buttons { AddButton }
import ../rules/records { Records, Reel, ReelId }
import ../rules/reel_use
import ../rules/timecode
import ../wording

data Row { id: Int, name: Text, owner: Text, length: Text, unlicensed: Int }
Row is fields.Fields

fn row_for(all: Records, reel: Reel) -> Row {
  Row {
    id: Int(reel.id),
    name: wording.reel_name(reel),
    owner: all.owner(reel.owner)?.name else "Unknown",
    length: timecode.format(reel.length),
    unlicensed: reel_use.unlicensed(all, reel).sum(span => span.size()),
  }
}

view Reels() at "/reels" in Layout {
  live rows = archive.records.reels.map(reel => row_for(archive.records, reel))
  live columns = [
    column("name", "Reel", cell_class: "wrap"),
    column("owner", "Owner", filter: true, cell_class: "wrap"),
    column("length", "Running time", cell_class: "timecode"),
    column("unlicensed", "Never licensed", searchable: false),
  ]
  live table = data_table.table(@rows, row => "{row.id}", @columns, default_sort: "name")

  <title>"Reels"</title>
  <header>
    <hgroup>
      <h1>"Reels"</h1><p>"The source footage. Every license is for frames of a reel."</p>
    </hgroup>
    <AddButton on.click={open_form.show(:reel(ReelId(archive.new_id())))}>"Add reel"</AddButton>
  </header>
  <DataTable table={@table} label="All reels" empty="There are no reels yet.">
    view cell(row, field) {
      match field {
        "name" => <a class="row-link" href="/reels/{row.id}">{row.name}</a>
        "unlicensed" => <span class={if row.unlicensed > 0 { "danger" } else { "muted" }}>
          {timecode.format_length(row.unlicensed)}
        </span>
        else => "{@table.cell_text(row, field)}"
      }
    }
  </DataTable>
}
