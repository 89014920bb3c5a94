// What the clerk has entered in a form so far, and what that amounts to.
import json { Json }
import time { Date }
import ./changes { Change }
import ./outlets { Outlet }
import ./reading { Reading }
import ./records { License, LicenseId, OwnerId, Records, Reel, ReelId }
import ./register { Register }
import ./rights { Rights, Showing }
import ./saved_places { SavedPlace, pack, unpack }
import ./spans { Span }
import ./staleness { Record, apply_if_current }
import ./starts
import ./terms { Term }
import ./territories { Territory }
import ./timecode { Frame, Length, Stretch, format, frame_named, parse }

// Rights that are still being filled in. Perpetuity has to be ticked, so that a last day that's
// been forgotten or half typed never means forever.
pub data RightsDraft {
  territories: List<Territory> = [],
  unpicked: Text = "",  // What's typed in the territory field, and isn't yet among the territories.
  outlets: List<Outlet> = [],
  first: Date? = none,
  last: Date? = none,
  is_perpetual: Bool = false,
}

pub data SavedDraft is Json {
  territories: List<SavedPlace> = [],
  outlets: List<Outlet> = [],
  first: Date? = none,
  last: Date? = none,
  is_perpetual: Bool = false,
}

pub RightsDraft is StandIn {
  fn stand_in(self) -> SavedDraft {
    RightsDraft { outlets, first, last, is_perpetual, .. } = self
    SavedDraft { territories: pack(@territories), outlets, first, last, is_perpetual }
  }

  fn from_stand_in(take saved: SavedDraft) -> RightsDraft? {
    SavedDraft { outlets, first, last, is_perpetual, .. } = saved
    RightsDraft { territories: unpack(saved.territories), outlets, first, last, is_perpetual }
  }
}

pub fn RightsDraft.of(it: Rights) -> RightsDraft {
  claim result.read() == :complete(it)

  Term { first, last } = it.term
  RightsDraft {
    territories: it.territories,
    outlets: it.outlets,
    first,
    last,
    is_perpetual: last is none,
  }
}

// The rights cover each territory, outlet and date that was entered, and no other.
pub spec fn RightsDraft.means(self, rights: Rights) -> Bool {
  first = @first else return false
  every territory: Territory {
    every outlet: Outlet {
      every date: Date {
        rights.includes(Showing { territory, outlet, day: date.day_number() })
          == (@territories.has(territory)
            and @outlets.has(outlet)
            and first <= date
            and (@is_perpetual or (@last is some(last) and date <= last)))
      }
    }
  }
}

pub fn RightsDraft.read(self) -> Reading<Rights> {
  claim if result is :complete(rights) {
    @means(rights) and (rights.term.last is none) == @is_perpetual
  }

  // Nothing that's been entered is passed over.
  claim (result is :complete(_))
    == (@outlets.size > 0
      and @unpicked.is_blank()
      and @territories.size > 0
      and @first is some(from)
      and (@is_perpetual or (@last is some(to) and from <= to)))

  if @outlets.is_empty() { return :incomplete("Choose at least one outlet.") }
  if not @unpicked.is_blank() {
    return :incomplete("Pick “{@unpicked.trim()}” from the list of territories, or erase it.")
  }

  if @territories.is_empty() { return :incomplete("Choose at least one territory.") }
  first = @first else return :incomplete("Enter the first day.")
  var term = Term { first, last: none }
  if not @is_perpetual {
    last = @last else return :incomplete("Enter the last day, or tick “In perpetuity”.")
    if last < first {
      return :incomplete("The last day can't be before the first.")
    }

    term = Term { first, last }
  }

  :complete(Rights { territories: @territories, outlets: @outlets, term })
}

pub fn toggle<T: Equal + Copy + Owned>(edit chosen: List<T>, item: T) {
  claim every it: T { chosen.has(it) == ((old chosen).has(it) != (it == item)) }

  if chosen.has(item) { chosen.retain(other => other != item) } else { chosen.push(item) }
}

pub fn read_length(text: Str) -> Length? {
  claim if result is some(length) {
    frame_named(text) == Int(length)
  } else {
    frame_named(text) is none | some(0)
  }

  Length.of(try parse(text))
}

pub data StretchDraft { from: Text = "", to: Text = "" }

// In these three, `start` is the start of the source that the stretch is in.
pub fn StretchDraft.of(frames: Span, start: Frame) -> StretchDraft {
  claim if 0 <= frames.from < frames.to <= timecode.max_frame - start {
    result.means(frames, start)
  }

  StretchDraft { from: format(start + frames.from), to: format(start + frames.to) }
}

pub spec fn StretchDraft.means(self, frames: Span, start: Frame) -> Bool {
  frame_named(@from) == start + frames.from and frame_named(@to) == start + frames.to
}

pub fn StretchDraft.read(self, start: Frame, source_length: Int) -> Reading<Stretch> {
  claim if result is :complete(frames) { @means(frames, start) }
  claim (result is :complete(_))
    == (frame_named(@from) is some(first)
      and frame_named(@to) is some(end)
      and start <= first < end <= start + source_length)

  from = parse(@from) else return :incomplete("Enter the in point as a timecode.")
  to = parse(@to) else return :incomplete("Enter the out point as a timecode.")
  if to <= from {
    return :incomplete("The out point has to come after the in point.")
  }

  if from < start { return :incomplete("The source starts at {format(start)}.") }
  if to - start > source_length {
    return :incomplete("The source ends at {format(start + source_length)}.")
  }

  :complete(Span { from: from - start, to: to - start })
}

pub data LicenseDraft {
  id: LicenseId,
  reference: Text = "",
  owner: Int? = none,
  reel: Int? = none,
  stretch: StretchDraft = StretchDraft {},
  granted: RightsDraft = RightsDraft {},
  note: Text = "",
}

pub fn LicenseDraft.on_reel(id: LicenseId, reel: Reel) -> LicenseDraft {
  LicenseDraft { id, owner: reel.owner.map(it => Int(it)), reel: Int(reel.id) }
}

pub fn LicenseDraft.of(all: Records, license: License) -> LicenseDraft {
  LicenseDraft {
    id: license.id,
    reference: license.reference,
    owner: Int(license.owner),
    reel: Int(license.reel),
    stretch: StretchDraft.of(license.frames, all.start_of(:reel(license.reel))),
    granted: RightsDraft.of(license.rights),
    note: license.note,
  }
}

pub fn LicenseDraft.read(self, all: Records) -> Reading<Change> {
  claim if result is :complete(change) {
    change is :put_license(it, read_with)
      and it.id == @id
      and Int(it.owner) == @owner
      and Int(it.reel) == @reel
      and all.reel(it.reel) is some(reel)
      and read_with.get(:reel(it.reel)) == reel.start
      and @stretch.means(it.frames, reel.start)
      and @granted.means(it.rights)
  }

  if @reference.is_blank() {
    return :incomplete("Give the license a reference, such as its contract number.")
  }

  owner = @owner else return :incomplete("Choose who granted it.")
  reel =
    all.reel(@reel.map(it => ReelId(it))) else return :incomplete("Choose the reel that it covers.")
  frames = match @stretch.read(reel.start, reel.length) {
    :complete(frames) => frames
    :incomplete(advice) => return :incomplete(advice)
  }

  rights = match @granted.read() {
    :complete(rights) => rights
    :incomplete(advice) => return :incomplete(advice)
  }

  (reference, note) = (@reference.trim(), @note.trim())
  license = License {
    id: @id,
    reference,
    owner: OwnerId(owner),
    reel: reel.id,
    frames,
    rights,
    note,
  }

  :complete(:put_license(license, starts.of([:reel(reel.id)], all)))
}

// A license that's opened and saved again grants just what it did.
pub proof fn license_reads_back(all: Records, license: License) {
  require all.reel(license.reel) is some(reel)
    and license.frames.to <= reel.length <= timecode.max_frame - reel.start
  require not license.reference.is_blank()
  claim LicenseDraft.of(all, license).read(all) is :complete(:put_license(saved, _))
    and saved == License { ..license, reference: saved.reference, note: saved.note }
}

// A license is saved at the timecodes that were typed, whatever has happened to the register since
// its form was read.
pub proof fn a_license_is_saved_as_typed(
  draft: LicenseDraft,
  read_from: Records,
  change: Change,
  before: Register,
  seen: Record?,
  after: Register,
) {
  require draft.read(read_from) == :complete(change)
  require apply_if_current(before, change, seen) returns changed and changed == after

  claim after.records.license(draft.id) is some(it)
    and Int(it.reel) == draft.reel
    and draft.stretch.means(it.frames, after.records.start_of(:reel(it.reel)))
}
