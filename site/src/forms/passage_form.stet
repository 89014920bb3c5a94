import ../archive
import ../parts/source_offers { Offer, offers_for, option_value }
import ../parts/timecode_fields { StretchFields, TimecodeField }
import ../rules/changes { Change }
import ../rules/drafts { StretchDraft, read_length, read_second }
import ../rules/reading { Reading }
import ../rules/records { Passage, PassageId, Program, ProgramId, Second }
import ../rules/spans { Span }
import ../rules/starts
import ../rules/timecode { Stretch, format, format_length }
import ./record_dialog { RecordDialog }

fn shift_warning(program: Program, id: PassageId, length: Int) -> Text? {
  at = try program.passages.find_where(it => it.id == id)
  later = program.passages.size - at - 1
  shift = length - program.passages[at].frames.size()
  if later == 0 or shift == 0 { return none }
  way = if shift > 0 { "later" } else { "earlier" }
  "This moves the {later.with_noun("passage")} after it {format_length(shift.abs())} {way}."
}

// Edits the passage that has this id, or adds one at the end if none has.
pub view PassageForm(within: ProgramId, id: PassageId, on.close) {
  live program = archive.records.program(within)
  live saved = @program?.passages.first_where(it => it.id == id)
  var picked = @saved.map(it => option_value(it.source)) else ""
  var stretch = @saved.map(it => StretchDraft.of(it.frames, archive.records.start_of(it.source)))
    else StretchDraft {}
  var length_text = @saved.map(it => format(it.frames.size())) else ""
  var second_picked = @saved?.second.map(it => option_value(it.source)) else ""
  var second_text =
    @saved?.second.map(it => format(archive.records.start_of(it.source) + it.from)) else ""
  var filler = PassageId(archive.new_id())
  live choices = offers_for(archive.records, within)
  live choice = @choices.first_where(it => option_value(it.source) == @picked)
  live second_choice = @choices.first_where(it => option_value(it.source) == @second_picked)
  live room = @program.map(it => it.length - it.logged_length() + (@saved?.frames.size() else 0))

  // Footage with no source has no in or out point, only a length.
  fn read_frames(chosen: Offer) -> Reading<Stretch> {
    if chosen.source is not :unidentified { return @stretch.read(chosen.start, chosen.length) }
    to = read_length(@length_text) else return :incomplete("Enter its length as a timecode.")
    :complete(Span { from: 0, to })
  }

  fn entry() -> Reading<Change> {
    chosen = @choice else return :incomplete("Choose where the passage comes from.")
    var passage = match read_frames(chosen) {
      :complete(frames) => Passage { id, source: chosen.source, frames }
      :incomplete(advice) => return :incomplete(advice)
    }

    if not @second_picked.is_empty() {
      other = @second_choice else return :incomplete("Choose the second source again, or “None”.")
      text = if other.source == :unidentified { "0" } else { @second_text }
      match read_second(text, passage.frames.size(), other.start, other.length) {
        :complete(from) => passage.second = Second { source: other.source, from }
        :incomplete(advice) => return :incomplete(advice)
      }
    }

    :complete(
      :edit_program(within, :put_passage(passage, starts.of(passage.sources(), archive.records)))
    )
  }

  <RecordDialog
    noun="passage"
    entry={entry()}
    removal={:edit_program(within, :remove_passage(id, @filler))}
    sources={[@choice, @second_choice].filter_map(it => it?.source)}
    on.close={on.close()}
  >
    <SourceSelect
      label="Source"
      blank="Choose a reel or a program"
      choices={@choices}
      picked={edit @picked}
    />
    if @choice?.source is some(:unidentified) {
      <TimecodeField label="Length" text={edit @length_text}/>
    } else {
      <StretchFields draft={edit @stretch}/>
      <small>
        "These are timecodes in the source. The out point is the first frame that's left out."
      </small>
    }
    <SourceSelect
      label="Second source"
      blank="None"
      choices={@choices}
      picked={edit @second_picked}
    />
    if @second_choice is some(other) and other.source != :unidentified {
      <TimecodeField label="Second in point" text={edit @second_text}/>
    }
    <small>"A second source shows for the whole passage too, as in a dissolve or a wipe."</small>
    if @choice is some(chosen) and read_frames(chosen) is :complete(frames) {
      if @room is some(room) and frames.size() > room {
        <p class="alert">"This makes the program {format_length(frames.size() - room)} longer."</p>
      }
      if @program is some(program) and shift_warning(program, id, frames.size()) is some(warning) {
        <p class="alert warning" role="status">{warning}</p>
      }
    }
  </RecordDialog>
}

view SourceSelect(label: Str, blank: Str, choices: List<Offer>, edit picked: Text) {
  <label>
    {label}
    <select value={edit @picked}>
      <option value="">{blank}</option>
      for it in choices key option_value(it.source) {
        <option value={option_value(it.source)}>{it.label}</option>
      }
    </select>
  </label>
}
