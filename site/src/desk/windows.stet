// Every use that the whole program is already licensed for.
import fields
import locale
import time { Date }
import extra/data_table { Footer, Query, Table, column }
import ../archive
import ../rules/areas { Area }
import ../rules/clearance
import ../rules/naming
import ../rules/outlets
import ../rules/records { Program }
import ../rules/rights { Rights }
import ../wording
import ./calendar { Calendar }
import ./world_map { WorldMap }

pub view Windows(program: Program, request: Rights, on.pick: Area) {
  live windows = clearance.windows(archive.records.programs, archive.records.licenses, program)

  <section class="stack">
    <header class="section-head">
      <hgroup>
        <h2>"Permitted windows"</h2>
        <p>"Where, when and how the whole program may be shown, uncut."</p>
      </hgroup>
    </header>
    if @windows.is_empty() {
      <p class="alert">
        "There are none. No use at all is licensed for every frame of this program."
      </p>
    } else {
      <div class="columns charts">
        <div class="stack">
          <hgroup>
            <h3>"Where"</h3><p>"For your outlets and term. Pick a tile to ask about it."</p>
          </hgroup>
          <WorldMap request={request} windows={@windows} on.pick={on.pick(value)}/>
        </div>
        <div class="stack">
          <hgroup>
            <h3>"When and how"</h3><p>"In all your territories at once. Your term is outlined."</p>
          </hgroup>
          <Calendar request={request} windows={@windows}/>
        </div>
      </div>
      <WindowTable windows={@windows}/>
    }
  </section>
}

data Row { how: Text, places: Text, opens: Date, closes: Date? }
Row is fields.Fields

view WindowTable(windows: List<Rights>) {
  // The pages are long, so that a printout has the whole list.
  var query = Query { page_size: 500 }
  live rows = windows.map(it => Row {
    how: outlets.describe(it.outlets),
    places: naming.describe(it.territories),
    opens: it.term.first,
    closes: it.term.last,
  })

  live columns = [
    column("how", "Outlets", cell_class: "wrap"),
    column("places", "Territories", cell_class: "wrap"),
    column("opens", "From"),
    column("closes", "Through"),
  ]
  live table = data_table.table(
    @rows,
    row => "{row.how} {row.places} {row.opens}",
    @columns,
    @query,
    default_sort: "opens",
    on.query: @query = value,
  )

  <Table table={@table} label="All permitted windows">
    view cell(row, field) {
      match field {
        "opens" => "{locale.date(row.opens)}"
        "closes" => "{wording.last_day(row.closes)}"
        else => "{@table.cell_text(row, field)}"
      }
    }
  </Table>
  if @table.page_count > 1 { <Footer table={@table}/> }
}
