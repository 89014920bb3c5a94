import ../archive
import ../parts/source_offers { Offer, offers_for, option_value, source_of }
import ../parts/timecode_fields { StretchFields, TimecodeField }
import ../rules/passage_draft { PassageDraft }
import ../rules/records { PassageId, Program, ProgramId, Source }
import ../rules/timecode { format_length }
import ./record_dialog { RecordDialog }

fn shift_warning(program: Program, id: PassageId, length: Int) -> Text? {
  at = try program.passages.find_where(it => it.id == id)
  later = program.passages.size - at - 1
  shift = length - program.passages[at].frames.size()
  if later == 0 or shift == 0 { return none }
  way = if shift > 0 { "later" } else { "earlier" }
  "This moves the {later.with_noun("passage")} after it {format_length(shift.abs())} {way}."
}

// Edits the passage that has this id, or adds one at the end if none has.
pub view PassageForm(within: ProgramId, id: PassageId, on.close) {
  var draft = PassageDraft.of(archive.records, within, id)
  var filler = PassageId(archive.new_id())
  live offers = offers_for(archive.records, within)
  live sources = @draft.sources(archive.records)
  live program = archive.records.program(within)
  live saved = archive.records.passage(within, id)
  live room = @program.map(it => it.length - it.logged_length() + (@saved?.frames.size() else 0))

  <RecordDialog
    noun="passage"
    entry={@draft.read(archive.records)}
    removal={:edit_program(within, :remove_passage(id, @filler))}
    sources={@sources}
    on.close={on.close()}
  >
    <SourceSelect
      label="Source"
      blank="Choose a reel or a program"
      offers={@offers}
      picked={edit @draft.source}
    />
    if @draft.source is some(:unidentified) {
      <TimecodeField label="Length" text={edit @draft.length}/>
    } else {
      <StretchFields draft={edit @draft.stretch}/>
      <small>
        "These are timecodes in the source. The out point is the first frame that's left out."
      </small>
    }
    <SourceSelect label="Second source" blank="None" offers={@offers} picked={edit @draft.second}/>
    if @draft.second is some(second) and second != :unidentified and @sources.has(second) {
      <TimecodeField label="Second in point" text={edit @draft.second_from}/>
    }
    <small>"A second source shows for the whole passage too, as in a dissolve or a wipe."</small>
    if @draft.read_own(archive.records) is :complete(passage) {
      length = passage.frames.size()
      if @room is some(room) and length > room {
        <p class="alert">"This makes the program {format_length(length - room)} longer."</p>
      }
      if @program is some(program) and shift_warning(program, id, length) is some(warning) {
        <p class="alert warning" role="status">{warning}</p>
      }
    }
  </RecordDialog>
}

view SourceSelect(label: Str, blank: Str, offers: List<Offer>, edit picked: Source?) {
  <label>
    {label}
    <select
      value={@picked.map(it => option_value(it)) else ""}
      on.change={@picked = source_of(offers, value)}
    >
      <option value="">{blank}</option>
      for it in offers key option_value(it.source) {
        <option value={option_value(it.source)}>{it.label}</option>
      }
    </select>
  </label>
}
