// Fields for a timecode, and for a stretch between two.
import ../rules/drafts { StretchDraft }
import ../rules/timecode { format_length, parse }

// The hint shows how the text is read, so that 1:04:10 isn't mistaken for a minute and some frames.
pub view TimecodeField(label: Str, edit text: Text) {
  <label>
    {label}
    <input
      class="timecode"
      aria-label={label}
      placeholder="00:00:00:00"
      autocomplete="off"
      value={edit @text}
    />
    <small>
      {parse(@text).map(frame => format_length(frame)) else "Such as 4:10 or 00:04:10:12"}
    </small>
  </label>
}

pub view StretchFields(edit draft: StretchDraft) {
  <div class="pair">
    <TimecodeField label="In point" text={edit @draft.from}/>
    <TimecodeField label="Out point" text={edit @draft.to}/>
  </div>
}
