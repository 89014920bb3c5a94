// A table of licenses, each of which can be opened and changed.
import fields
import locale
import time { Date }
import extra/data_table { DataTable, actions_column, column }
import ../archive
import ../clock
import ../forms/open_form
import ../rules/license_draft { LicenseDraft }
import ../rules/naming
import ../rules/outlets
import ../rules/records { License, LicenseId, Records }
import ../rules/terms { Term }
import ../wording
import ./buttons { EditButton }

table Status | label: Str           | tone: Literal {
  in_force   | "In force"           | "success"
  ending     | "Ends within a year" | "warning"
  upcoming   | "Not yet begun"      | "muted"
  expired    | "Expired"            | "danger"
}

fn status_of(term: Term, today: Date) -> Status {
  if today < term.first { return :upcoming }
  last = term.last else return :in_force
  if last < today {
    :expired
  } else if time.days_between(today, last) <= 365 {
    :ending
  } else {
    :in_force
  }
}

data Row {
  id: Int,
  reference: Text,
  owner: Text,
  note: Text,
  reel: Text,
  frames: Text,
  how: Text,
  places: Text,
  first: Date,
  last: Date?,
  status: Status,
}

Row is fields.Fields

fn row_for(all: Records, license: License, today: Date) -> Row {
  term = license.rights.term
  Row {
    id: Int(license.id),
    reference: license.reference,
    owner: all.owner(license.owner)?.name else "",
    note: license.note,
    reel: wording.source(all, :reel(license.reel)),
    frames: wording.frames_in(all, :reel(license.reel), license.frames),
    how: outlets.describe(license.rights.outlets),
    places: naming.describe(license.rights.territories),
    first: term.first,
    last: term.last,
    status: status_of(term, today),
  }
}

pub view LicenseTable(licenses: List<License>) {
  live rows = licenses.map(license => row_for(archive.records, license, clock.today))
  live columns = [
    column("reference", "License", cell_class: "wrap", also_shows: ["owner", "note"]),
    column("reel", "Footage", cell_class: "wrap"),
    column("how", "Grants", cell_class: "wrap", also_shows: ["places"]),
    column("last", "Through"),
    column("status", "Status", options: Status.all.map(it => data_table.FilterOption {
      value: it.name,
      label: it.label,
    })),
    actions_column("Actions"),
  ]
  live table = data_table.table(@rows, row => "{row.id}", @columns, default_sort: "last")

  fn open(id: Int) {
    license = archive.records.license(LicenseId(id)) else return
    open_form.show(:license(LicenseDraft.of(archive.records, license)))
  }

  <DataTable table={@table} label="Recorded licenses" empty="No license is recorded.">
    view cell(row, field) {
      if field == "actions" {
        <EditButton subject={row.reference} on.click={open(row.id)}/>
      } else {
        <Cell row={row} field={field}/>
      }
    }
  </DataTable>
}

view Cell(row: Row, field: Str) {
  <div class="lines">
    match field {
      "reference" => {
        <strong>{row.reference}</strong>
        <small>{row.owner}</small>
        if not row.note.is_empty() { <small><em>{row.note}</em></small> }
      }
      "reel" => {
        <span>{row.reel}</span>
        <small class="timecode">{row.frames}</small>
      }
      "how" => {
        <span>{row.how}</span>
        <small>{row.places}</small>
      }
      "last" => {
        <span>{wording.last_day(row.last)}</span>
        <small>"from {locale.date(row.first)}"</small>
      }
      else => <span class="status {row.status.tone}">{row.status.label}</span>
    }
  </div>
}

test "a license is in force from its first day through its last" {
  term = terms.years(2020, 2029)
  expect status_of(term, Date { year: 2019, month: 12, day: 31 }) == :upcoming
  expect status_of(term, Date { year: 2020, month: 1, day: 1 }) == :in_force
  expect status_of(term, Date { year: 2028, month: 12, day: 30 }) == :in_force
  expect status_of(term, Date { year: each(2028, 2029), month: 12, day: 31 }) == :ending
  expect status_of(term, Date { year: 2030, month: 1, day: 1 }) == :expired
}
