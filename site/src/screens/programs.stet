// The list of programs.
import fields
import extra/data_table { DataTable, column }
import ../archive
import ../forms/open_form
import ../layout { Layout }
import ../parts/buttons { AddButton }
import ../rules/records { Program, ProgramId, Records }
import ../rules/timecode
import ../rules/tracing

data Row { id: Int, title: Text, year: Text, length: Text, reels: Int, lenders: Text }
Row is fields.Fields

fn row_for(all: Records, program: Program) -> Row {
  Row {
    id: Int(program.id),
    title: program.title,
    year: program.year.map(year => "{year}") else "",
    length: timecode.format(program.length),
    reels: Set.of(tracing.trace(all.programs, program).filter_map(shot => shot.reel)).size,
    lenders: all.programs
      .filter(it => program.draws_on(:program(it.id)))
      .map(it => it.title)
      .join(", "),
  }
}

view Programs() at "/programs" in Layout {
  live rows = archive.records.programs.map(program => row_for(archive.records, program))
  live columns = [
    column("title", "Title", cell_class: "wrap"),
    column("year", "Year"),
    column("length", "Running time", cell_class: "timecode"),
    column("reels", "Source reels"),
    column("lenders", "Borrows from", cell_class: "wrap"),
  ]
  live table = data_table.table(@rows, row => "{row.id}", @columns, default_sort: "title")

  <title>"Programs"</title>
  <header>
    <hgroup>
      <h1>"Programs"</h1><p>"Finished films, and the footage that each is cut from."</p>
    </hgroup>
    <a class="button" href="/programs/import">"Import an edit list"</a>
    <AddButton on.click={open_form.show(:new_program(ProgramId(archive.new_id())))}>
      "Add program"
    </AddButton>
  </header>
  <DataTable table={@table} label="Programs" empty="There are no programs yet.">
    view cell(row, field) {
      match field {
        "title" => <a class="row-link" href="/programs/{row.id}">{row.title}</a>
        else => "{@table.cell_text(row, field)}"
      }
    }
  </DataTable>
}
