// Fields for a timecode, and for a stretch between two.
import ../rules/spans { Span }
import ../rules/timecode { Length, Stretch, format, format_length, parse }
import ./reading { Reading }

// The hint shows how the text is read, so that 1:04:10 isn't mistaken for a minute and some frames.
pub view TimecodeField(label: Str, edit text: Text) {
  <label>
    {label}
    <input
      class="timecode"
      aria-label={label}
      placeholder="00:00:00:00"
      autocomplete="off"
      value={edit @text}
    />
    <small>
      {parse(@text).map(frame => format_length(frame)) else "Such as 4:10 or 00:04:10:12"}
    </small>
  </label>
}

pub fn read_length(text: Str) -> Length? { Length.of(try parse(text)) }

pub data StretchDraft { from: Text = "", to: Text = "" }

pub fn StretchDraft.of(frames: Span) -> StretchDraft {
  StretchDraft { from: format(frames.from), to: format(frames.to) }
}

pub fn StretchDraft.read(self, source_length: Int) -> Reading<Stretch> {
  from = parse(@from) else return :incomplete("Enter the in point as a timecode.")
  to = parse(@to) else return :incomplete("Enter the out point as a timecode.")
  if to <= from {
    return :incomplete("The out point has to come after the in point.")
  }

  if to > source_length {
    return :incomplete("The source ends at {format(source_length)}.")
  }

  :complete(Span { from, to })
}

pub view StretchFields(edit draft: StretchDraft) {
  <div class="pair">
    <TimecodeField label="In point" text={edit @draft.from}/>
    <TimecodeField label="Out point" text={edit @draft.to}/>
  </div>
}
