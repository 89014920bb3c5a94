// A draft is what the clerk has entered so far, and reading it gives what that amounts to. These
// are the parts that forms share. Each form's own draft is in a file such as license_draft.stet.
import json { Json }
import time { Date }
import ./outlets { Outlet }
import ./reading { Reading }
import ./rights { Rights, Showing }
import ./saved_places { SavedPlace, pack, unpack }
import ./spans { Span }
import ./terms { Term }
import ./territories { Territory }
import ./timecode { Frame, Length, Stretch, format, frame_named, parse }

// Rights that are still being filled in. Perpetuity has to be ticked, so that a last day that's
// been forgotten or half typed never means forever.
pub data RightsDraft {
  territories: List<Territory> = [],
  unpicked: Text = "",  // What's typed in the territory field, and isn't yet among the territories.
  outlets: List<Outlet> = [],
  first: Date? = none,
  last: Date? = none,
  is_perpetual: Bool = false,
}

pub data SavedDraft is Json {
  territories: List<SavedPlace> = [],
  outlets: List<Outlet> = [],
  first: Date? = none,
  last: Date? = none,
  is_perpetual: Bool = false,
}

pub RightsDraft is StandIn {
  fn stand_in(self) -> SavedDraft {
    RightsDraft { outlets, first, last, is_perpetual, .. } = self
    SavedDraft { territories: pack(@territories), outlets, first, last, is_perpetual }
  }

  fn from_stand_in(take saved: SavedDraft) -> RightsDraft? {
    SavedDraft { outlets, first, last, is_perpetual, .. } = saved
    RightsDraft { territories: unpack(saved.territories), outlets, first, last, is_perpetual }
  }
}

pub fn RightsDraft.of(it: Rights) -> RightsDraft {
  claim result.read() == :complete(it)

  Term { first, last } = it.term
  RightsDraft {
    territories: it.territories,
    outlets: it.outlets,
    first,
    last,
    is_perpetual: last is none,
  }
}

// The rights cover each territory, outlet and date that was entered, and no other.
pub spec fn RightsDraft.means(self, rights: Rights) -> Bool {
  first = @first else return false
  every territory: Territory {
    every outlet: Outlet {
      every date: Date {
        rights.includes(Showing { territory, outlet, day: date.day_number() })
          == (@territories.has(territory)
            and @outlets.has(outlet)
            and first <= date
            and (@is_perpetual or (@last is some(last) and date <= last)))
      }
    }
  }
}

pub fn RightsDraft.read(self) -> Reading<Rights> {
  claim if result is :complete(rights) {
    @means(rights) and (rights.term.last is none) == @is_perpetual
  }

  // Nothing that's been entered is passed over.
  claim (result is :complete(_))
    == (@outlets.size > 0
      and @unpicked.is_blank()
      and @territories.size > 0
      and @first is some(from)
      and (@is_perpetual or (@last is some(to) and from <= to)))

  if @outlets.is_empty() { return :incomplete("Choose at least one outlet.") }
  if not @unpicked.is_blank() {
    return :incomplete("Pick “{@unpicked.trim()}” from the list of territories, or erase it.")
  }

  if @territories.is_empty() { return :incomplete("Choose at least one territory.") }
  first = @first else return :incomplete("Enter the first day.")
  var term = Term { first, last: none }
  if not @is_perpetual {
    last = @last else return :incomplete("Enter the last day, or tick “In perpetuity”.")
    if last < first {
      return :incomplete("The last day can't be before the first.")
    }

    term = Term { first, last }
  }

  :complete(Rights { territories: @territories, outlets: @outlets, term })
}

pub fn toggle<T: Equal + Copy + Owned>(edit chosen: List<T>, item: T) {
  claim every it: T { chosen.has(it) == ((old chosen).has(it) != (it == item)) }

  if chosen.has(item) { chosen.retain(other => other != item) } else { chosen.push(item) }
}

pub fn read_length(text: Str) -> Length? {
  claim if result is some(length) {
    frame_named(text) == Int(length)
  } else {
    frame_named(text) is none | some(0)
  }

  Length.of(try parse(text))
}

pub data StretchDraft { from: Text = "", to: Text = "" }

// In these three, `start` is the start of the source that the stretch is in.
pub fn StretchDraft.of(frames: Span, start: Frame) -> StretchDraft {
  claim if 0 <= frames.from < frames.to <= timecode.max_frame - start {
    result.means(frames, start)
  }

  StretchDraft { from: format(start + frames.from), to: format(start + frames.to) }
}

pub spec fn StretchDraft.means(self, frames: Span, start: Frame) -> Bool {
  frame_named(@from) == start + frames.from and frame_named(@to) == start + frames.to
}

pub fn StretchDraft.read(self, start: Frame, source_length: Int) -> Reading<Stretch> {
  claim if result is :complete(frames) { @means(frames, start) }
  claim (result is :complete(_))
    == (frame_named(@from) is some(first)
      and frame_named(@to) is some(end)
      and start <= first < end <= start + source_length)

  from = parse(@from) else return :incomplete("Enter the in point as a timecode.")
  to = parse(@to) else return :incomplete("Enter the out point as a timecode.")
  if to <= from {
    return :incomplete("The out point has to come after the in point.")
  }

  if from < start { return :incomplete("The source starts at {format(start)}.") }
  if to - start > source_length {
    return :incomplete("The source ends at {format(start + source_length)}.")
  }

  :complete(Span { from: from - start, to: to - start })
}
