// What's in a passage's form, and the change that it amounts to.
import ./changes { Change }
import ./drafts { StretchDraft, read_length }
import ./reading { Reading }
import ./records { Passage, PassageId, ProgramId, Records, Second, Source }
import ./register { Register }
import ./spans { Span }
import ./staleness { Record, apply_if_current }
import ./starts
import ./timecode { Frame, Length, Stretch, format, frame_named, parse }

// Unidentified footage has no timecodes. So as the source it has `length` in place of `stretch`,
// and as the second source it has no `second_from`.
pub data PassageDraft {
  within: ProgramId,
  id: PassageId,
  source: Source? = none,
  stretch: StretchDraft = StretchDraft {},
  length: Text = "",
  second: Source? = none,
  second_from: Text = "",
}

// It's blank if the program has no passage with this id.
pub fn PassageDraft.of(all: Records, within: ProgramId, id: PassageId) -> PassageDraft {
  passage = all.passage(within, id) else return PassageDraft { within, id }
  PassageDraft {
    within,
    id,
    source: passage.source,
    stretch: StretchDraft.of(passage.frames, all.start_of(passage.source)),
    length: format(passage.frames.size()),
    second: passage.second?.source,
    second_from: passage.second.map(it => format(all.start_of(it.source) + it.from)) else "",
  }
}

// The chosen sources that are still in the register. Another tab may have deleted one.
pub fn PassageDraft.sources(self, all: Records) -> List<Source> {
  [@source, @second].filter_map(it => it).filter(it => all.length_of(it) is not none)
}

// The passage has the sources that were chosen, at the timecodes that were typed.
pub spec fn PassageDraft.means(self, passage: Passage, all: Records) -> Bool {
  passage.id == @id
    and passage.source == @source
    and passage.second?.source == @second
    and (if passage.source == :unidentified {
      frame_named(@length) == passage.frames.to - passage.frames.from
    } else {
      @stretch.means(passage.frames, all.start_of(passage.source))
    })
    and if passage.second is some(it) and it.source != :unidentified {
      frame_named(@second_from) == all.start_of(it.source) + it.from
    }
}

pub fn PassageDraft.read(self, all: Records) -> Reading<Change> {
  claim if result is :complete(change) {
    change is :edit_program(within, :put_passage(it, read_with))
      and within == @within
      and @means(it, all)
      and starts.are_current(read_with, it.sources(), all)
  }

  var passage = match @read_own(all) {
    :complete(passage) => passage
    :incomplete(advice) => return :incomplete(advice)
  }

  if @second is some(source) {
    match read_second(@second_from, source, passage.frames.size(), all) {
      :complete(from) => passage.second = Second { source, from }
      :incomplete(advice) => return :incomplete(advice)
    }
  }

  :complete(:edit_program(@within, :put_passage(passage, starts.of(passage.sources(), all))))
}

// The passage without its second source, which is enough for the form to warn of its length.
pub fn PassageDraft.read_own(self, all: Records) -> Reading<Passage> {
  unchosen = "Choose where the passage comes from."
  source = @source else return :incomplete(unchosen)
  source_length = all.length_of(source) else return :incomplete(unchosen)
  if source == :unidentified {
    to = read_length(@length) else return :incomplete("Enter its length as a timecode.")
    return :complete(Passage { id: @id, source, frames: Span { from: 0, to } })
  }

  match @stretch.read(all.start_of(source), source_length) {
    :complete(frames) => :complete(Passage { id: @id, source, frames })
    :incomplete(advice) => :incomplete(advice)
  }
}

fn read_second(text: Str, source: Source, size: Length, all: Records) -> Reading<Frame> {
  // The form asks for no in point, since it makes no difference where such footage begins.
  if source == :unidentified { return :complete(0) }
  source_length =
    all.length_of(source) else return :incomplete("Choose the second source again, or “None”.")
  read_in_point(text, size, all.start_of(source), source_length)
}

// Reads the in point of a second source, which has to last as long as its passage.
fn read_in_point(text: Str, size: Length, start: Frame, source_length: Int) -> Reading<Frame> {
  claim if result is :complete(from) { frame_named(text) == start + from }
  claim (result is :complete(_))
    == (frame_named(text) is some(first)
      and start <= first
      and first + size <= start + source_length)

  from = parse(text) else return :incomplete("Enter the second in point as a timecode.")
  if from < start {
    return :incomplete("The second source starts at {format(start)}.")
  }

  if from - start + size > source_length {
    return :incomplete("The second source ends at {format(start + source_length)}.")
  }

  :complete(from - start)
}

// A passage is saved at the timecodes that were typed, whatever has happened to the register since
// its form was read.
pub proof fn a_passage_is_saved_as_typed(
  draft: PassageDraft,
  read_from: Records,
  change: Change,
  before: Register,
  seen: Record?,
  after: Register,
) {
  require draft.read(read_from) == :complete(change)
  require apply_if_current(before, change, seen) returns changed and changed == after

  claim after.records.program(draft.within) is some(program)
    and any it in program.passages { draft.means(it, after.records) }
}
