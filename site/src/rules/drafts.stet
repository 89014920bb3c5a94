// What the clerk has entered in a form so far, and what that amounts to.
import json { Json }
import time { Date }
import ./changes { Change }
import ./outlets { Outlet }
import ./reading { Reading }
import ./records { License, LicenseId, OwnerId, Records, Reel, ReelId }
import ./rights { Rights }
import ./spans { Span }
import ./terms { Term }
import ./territories { Territory }
import ./timecode { Length, Stretch, format, parse }

// Rights that are still being filled in. Perpetuity has to be ticked, so that a last day that's
// been forgotten or half typed never means forever.
pub data RightsDraft is Json {
  territories: List<Territory> = [],
  outlets: List<Outlet> = [],
  first: Date? = none,
  last: Date? = none,
  is_perpetual: Bool = false,
}

pub fn RightsDraft.of(it: Rights) -> RightsDraft {
  Term { first, last } = it.term
  RightsDraft {
    territories: it.territories,
    outlets: it.outlets,
    first,
    last,
    is_perpetual: last is none,
  }
}

pub fn RightsDraft.read(self) -> Reading<Rights> {
  if @outlets.is_empty() { return :incomplete("Choose at least one outlet.") }
  if @territories.is_empty() { return :incomplete("Choose at least one territory.") }
  first = @first else return :incomplete("Enter the first day.")
  var term = Term { first, last: none }
  if not @is_perpetual {
    last = @last else return :incomplete("Enter the last day, or tick “In perpetuity”.")
    if last < first {
      return :incomplete("The last day can't be before the first.")
    }

    term = Term { first, last }
  }

  :complete(Rights { territories: @territories, outlets: @outlets, term })
}

pub fn toggle<T: Equal + Copy + Owned>(edit chosen: List<T>, item: T) {
  if chosen.has(item) { chosen.retain(other => other != item) } else { chosen.push(item) }
}

pub fn read_length(text: Str) -> Length? { Length.of(try parse(text)) }

pub data StretchDraft { from: Text = "", to: Text = "" }

pub fn StretchDraft.of(frames: Span) -> StretchDraft {
  StretchDraft { from: format(frames.from), to: format(frames.to) }
}

pub fn StretchDraft.read(self, source_length: Int) -> Reading<Stretch> {
  from = parse(@from) else return :incomplete("Enter the in point as a timecode.")
  to = parse(@to) else return :incomplete("Enter the out point as a timecode.")
  if to <= from {
    return :incomplete("The out point has to come after the in point.")
  }

  if to > source_length {
    return :incomplete("The source ends at {format(source_length)}.")
  }

  :complete(Span { from, to })
}

pub data LicenseDraft {
  id: LicenseId,
  reference: Text = "",
  owner: Int? = none,
  reel: Int? = none,
  stretch: StretchDraft = StretchDraft {},
  granted: RightsDraft = RightsDraft {},
  note: Text = "",
}

pub fn LicenseDraft.on_reel(id: LicenseId, reel: Reel) -> LicenseDraft {
  LicenseDraft { id, owner: reel.owner.map(it => Int(it)), reel: Int(reel.id) }
}

pub fn LicenseDraft.of(license: License) -> LicenseDraft {
  LicenseDraft {
    id: license.id,
    reference: license.reference,
    owner: Int(license.owner),
    reel: Int(license.reel),
    stretch: StretchDraft.of(license.frames),
    granted: RightsDraft.of(license.rights),
    note: license.note,
  }
}

pub fn LicenseDraft.read(self, all: Records) -> Reading<Change> {
  if @reference.is_blank() {
    return :incomplete("Give the license a reference, such as its contract number.")
  }

  owner = @owner else return :incomplete("Choose who granted it.")
  reel =
    all.reel(@reel.map(it => ReelId(it))) else return :incomplete("Choose the reel that it covers.")
  frames = match @stretch.read(reel.length) {
    :complete(frames) => frames
    :incomplete(advice) => return :incomplete(advice)
  }

  rights = match @granted.read() {
    :complete(rights) => rights
    :incomplete(advice) => return :incomplete(advice)
  }

  (reference, note) = (@reference.trim(), @note.trim())
  license = License {
    id: @id,
    reference,
    owner: OwnerId(owner),
    reel: reel.id,
    frames,
    rights,
    note,
  }

  :complete(:put_license(license))
}
