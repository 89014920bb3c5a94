// What an edit list would be logged as, with a source to choose for each of its names.
import fields
import router
import extra/data_table { DataTable, Footer, Table, column }
import widgets/toasts
import ../archive
import ../parts/source_offers { offers_for, option_value, source_of }
import ../rules/changes
import ../rules/edit_list { EditList }
import ../rules/extending
import ../rules/logging { Choice, Choices, Doubt, Unknown }
import ../rules/records { ProgramId, ReelId }
import ../rules/timecode { format, format_length, format_span }
import ../wording
import ./extension_offers { ExtensionOffers }

pub view ImportPreview(list: EditList) {
  var title = list.title
  var choices = logging.first_choices(archive.records, list)
  var to_extend = Set<ReelId>()
  var problem: Text? = none
  live offered = extending.offered(list, @choices)
  live extended = extending.extend_choices(@choices, extending.among(@offered, @to_extend))

  fn refuse(reason: Str) { @problem = reason }

  fn save() {
    if @title.is_blank() { return refuse("Give the program a title.") }
    id = ProgramId(archive.new_id())
    archive.apply(changes.import_of(list, @choices, @to_extend, id, @title.trim())) catch fault {
      return refuse(if fault == :stale { catch_up() } else { wording.refusal(fault) })
    }

    if not archive.has_save_failed { toasts.show("Imported “{@title.trim()}”.") }
    router.push("/programs/{Int(id)}")
  }

  // Brings the choices up to date, so that the preview shows what another try would import.
  fn catch_up() -> Text {
    var changed = List<Text>()
    for name in list.names {
      now = @choices[name].brought_up_to(archive.records)
      if now != @choices[name] { changed.push("“{name}”") }
      @choices[name] = now
    }

    "Nothing was imported, because the source for {changed.join(" and ")} has been changed in another tab. Check the preview, which is now up to date, and import again."
  }

  <form class="summary" on.submit={save()}>
    <label>"Program title" <input value={edit @title}/></label>
    <dl class="stats">
      <div><dt>"Start"</dt><dd class="timecode">{format(list.record.from)}</dd></div>
      <div><dt>"Running time"</dt><dd>{format_length(list.record.size())}</dd></div>
    </dl>
    <button class="primary">"Import"</button>
  </form>
  if @problem is some(message) { <p class="alert danger problem" role="alert">{message}</p> }
  <Names list={list} choices={edit @choices}/>
  <ExtensionOffers offered={@offered} chosen={edit @to_extend}/>
  <Unknowns unknowns={logging.unknowns(list, @extended)}/>
}

data NameRow { name: Text, used: Int }
NameRow is fields.Fields

const new_reel_value = "new"

view Names(list: EditList, edit choices: Choices) {
  live offers = offers_for(archive.records, none)
  live free = Set.of(list.names.filter(it => archive.records.reels_coded(it).is_empty()))
  live unmatched = list.names.filter(it => @free.has(it) and @choices[it] == :unidentified)
  live rows = list.names.map(name => NameRow {
    name,
    used: list.clips.filter(it => it.name == name).sum(it => it.record.size()),
  })

  live columns = [
    column("name", "Name in the list", cell_class: "wrap"),
    column("used", "Time used", searchable: false),
    column("source", "Source", cell_class: "wrap", has_data: false),
  ]
  live table = data_table.table(@rows, row => row.name, @columns)

  fn choose(name: Str, picked: Str) {
    @choices[name] = match source_of(@offers, picked) {
      some(:reel(id)) if archive.records.reel(id) is some(reel) => :reel(reel)
      some(:program(id)) if archive.records.program(id) is some(lender) => :program(lender)
      _ if picked == new_reel_value =>
        :new_reel(logging.new_reel(list, name, ReelId(archive.new_id())))
      else => :unidentified
    }
  }

  <section>
    <header>
      <hgroup><h2>"Sources"</h2><p>"What each name in the list stands for."</p></hgroup>
      <button
        disabled={@unmatched.is_empty()}
        on.click={for name in copy @unmatched { choose(name, new_reel_value) }}
      >
        "Make all unmatched names new reels"
      </button>
    </header>
    <DataTable table={@table} label="Names in the list">
      view cell(row, field) {
        choice = @choices[row.name]
        match field {
          "name" => "{row.name}"
          "used" => "{format_length(row.used)}"
          else => <div class="lines">
            <select
              aria-label="Source for {row.name}"
              value={value_of(choice)}
              on.change={choose(row.name, value)}
            >
              if @free.has(row.name) or choice is :new_reel(_) {
                <option value={new_reel_value}>"A new reel"</option>
              }
              for it in @offers key option_value(it.source) {
                <option value={option_value(it.source)}>{it.label}</option>
              }
            </select>
            if choice.extent() is some(extent) {
              <small>"It runs " <span class="timecode">{format_span(extent, 0)}</span></small>
            }
          </div>
        }
      }
    </DataTable>
  </section>
}

fn value_of(choice: Choice) -> Text {
  if choice is :new_reel(_) { new_reel_value } else { option_value(choice.source()) }
}

table reason(doubt: Doubt) -> Str {
  :no_picture      => "There's no picture."
  :speed_change    => "Its event has a speed change (M2)."
  :unequal_lengths => "Its source and record lengths differ."
  :no_source       => "Its name has no source."
  :outside_source  => "It falls outside its source."
}

data UnknownRow { stretch: Text, shot: Text, reason: Text }
UnknownRow is fields.Fields

view Unknowns(unknowns: List<Unknown>) {
  live rows = unknowns.map(it => UnknownRow {
    stretch: format_span(it.record, 0),
    shot: it.clip.map(clip => "{clip.name}, line {clip.line}") else "",
    reason: reason(it.doubt),
  })

  live columns = [
    column("stretch", "In the program", cell_class: "timecode"),
    column("shot", "Shot", cell_class: "wrap"),
    column("reason", "Reason", cell_class: "wrap"),
  ]
  live table = data_table.table(@rows, row => "{row.stretch} {row.shot}", @columns)

  <section>
    <hgroup><h2>"Unidentified stretches"</h2><p>"These will count as uncleared."</p></hgroup>
    <Table table={@table} label="Unidentified stretches" empty="There are none."/>
    if @table.page_count > 1 { <Footer table={@table}/> }
  </section>
}
