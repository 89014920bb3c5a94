// The reels that an edit list's shots fall outside, each of which the clerk may choose to extend.
import fields
import extra/data_table { Footer, Table, column }
import ../rules/extending { Extensions }
import ../rules/records { ReelId }
import ../rules/timecode { format_span }
import ../wording

data Row { position: Int, id: Int, name: Text, old_range: Text, new_range: Text }
Row is fields.Fields

pub view ExtensionOffers(offered: Extensions, edit chosen: Set<ReelId>) {
  live ids = Set.of(offered.map((reel, _) => reel.id))
  live rows = List.filled_by(offered.size, position => {
    reel = offered.key_at(position)
    Row {
      position,
      id: Int(reel.id),
      name: wording.reel_name(reel),
      old_range: format_span(reel.range(), 0),
      new_range: format_span(offered.value_at(position), 0),
    }
  })

  live columns = [
    column("name", "Extend", cell_class: "wrap"),
    column("old_range", "Old range", cell_class: "timecode"),
    column("new_range", "New range", cell_class: "timecode"),
  ]

  // An id may be repeated, if another tab changed a reel between two names' choices of it.
  live table = data_table.table(@rows, row => "{row.position}", @columns)

  // A choice that's out of sight couldn't be taken back.
  task forget_lapsed_choices {
    restart on @ids

    @chosen.retain_all(@ids)
  }

  fn choose(id: ReelId, is_chosen: Bool) {
    if is_chosen { @chosen.add(id) } else { @chosen.swap_remove(id) }
  }

  if offered.is_empty() { return }
  <section>
    <header>
      <hgroup>
        <h2>"Reels to extend"</h2>
        <p>
          "Some shots fall outside these. Those that you tick are extended when you import, and the added footage has no license."
        </p>
      </hgroup>
      <button class="ghost" disabled={@chosen.is_empty()} on.click={@chosen.clear()}>
        "Extend none"
      </button>
      <button disabled={@chosen == @ids} on.click={@chosen = @ids}>"Extend all"</button>
    </header>
    <Table table={@table} label="Reels to extend">
      view cell(row, field) {
        if field == "name" {
          <label>
            <input
              type="checkbox"
              aria-label="Extend {row.name}"
              checked={@chosen.has(ReelId(row.id))}
              on.change={choose(ReelId(row.id), checked)}
            />
            {row.name}
          </label>
        } else {
          "{@table.cell_text(row, field)}"
        }
      }
    </Table>
    if @table.page_count > 1 { <Footer table={@table}/> }
  </section>
}
