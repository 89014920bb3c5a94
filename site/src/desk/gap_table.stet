// The exact stretches that must be cleared or cut.
import fields
import extra/data_table { Footer, Query, Table, actions_column, column }
import ../archive
import ../rules/clearance { Gap }
import ../rules/coverage
import ../rules/timecode { format_length, format_span }
import ../rules/tracing { Shot }
import ../wording

data Row { number: Int, length: Int }
Row is fields.Fields

pub view GapTable(start: Int, gaps: List<Gap>, on.license: Gap) {
  // The pages are long, so that a printout has the whole list.
  var query = Query { page_size: 500 }
  live rows =
    List.filled_by(gaps.size, i => Row { number: i + 1, length: gaps[i].shot.frames.size() })
  live columns = [
    column("number", "#", sortable: false),
    column("stretch", "In the program", cell_class: "wrap", has_data: false),
    column("source", "Source", cell_class: "wrap", has_data: false),
    column("missing", "Not licensed for", cell_class: "wrap", has_data: false),
    actions_column("Actions", width: 104),
  ]
  live table =
    data_table.table(@rows, row => "{row.number}", @columns, @query, on.query: @query = value)

  <Table table={@table} class="in-pane" label="Stretches to clear or cut">
    view cell(row, field) {
      gap = gaps.get(row.number - 1) else return
      match field {
        "number" => <span class="gap-number">"{row.number}"</span>
        "stretch" => <div class="lines">
          <span class="timecode">{format_span(gap.shot.frames, start)}</span>
          <small>{format_length(row.length)}</small>
        </div>
        "source" => <SourceCell shot={gap.shot}/>
        "actions" => if gap.shot.reel is not none {
          <button
            class="small"
            aria-label="License stretch {row.number}"
            on.click={on.license(gap)}
          >
            "License…"
          </button>
        }
        else => <MissingCell gap={gap}/>
      }
    }
  </Table>
  if @table.page_count > 1 { <Footer table={@table}/> }
}

view SourceCell(shot: Shot) {
  <div class="lines">
    <span>{wording.reel_of(archive.records, shot)}</span>
    if wording.reel_frames(archive.records, shot) is some(frames) {
      <small class="timecode">{frames}</small>
    }
    if not shot.via.is_empty() {
      <small>"via {wording.lenders_of(archive.records, shot)}"</small>
    }
  </div>
}

view MissingCell(gap: Gap) {
  <div class="lines">
    if coverage.licenses_on(archive.records.licenses, gap.shot).is_empty() {
      <span>"Anything: no license is recorded"</span>
    } else {
      for i, missing in gap.missing key i { <span>{wording.scope(missing)}</span> }
    }
    <small>{wording.next_step(archive.records, gap.shot)}</small>
  </div>
}
