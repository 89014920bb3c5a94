// What's in a license's form, and the change that it amounts to.
import ./changes { Change }
import ./drafts { RightsDraft, StretchDraft }
import ./reading { Reading }
import ./records { License, LicenseId, OwnerId, Records, Reel, ReelId }
import ./register { Register }
import ./staleness { Record, apply_if_current }
import ./starts
import ./timecode

pub data LicenseDraft {
  id: LicenseId,
  reference: Text = "",
  owner: Int? = none,
  reel: Int? = none,
  stretch: StretchDraft = StretchDraft {},
  granted: RightsDraft = RightsDraft {},
  note: Text = "",
}

pub fn LicenseDraft.on_reel(id: LicenseId, reel: Reel) -> LicenseDraft {
  LicenseDraft { id, owner: reel.owner.map(it => Int(it)), reel: Int(reel.id) }
}

pub fn LicenseDraft.of(all: Records, license: License) -> LicenseDraft {
  LicenseDraft {
    id: license.id,
    reference: license.reference,
    owner: Int(license.owner),
    reel: Int(license.reel),
    stretch: StretchDraft.of(license.frames, all.start_of(:reel(license.reel))),
    granted: RightsDraft.of(license.rights),
    note: license.note,
  }
}

pub fn LicenseDraft.read(self, all: Records) -> Reading<Change> {
  claim if result is :complete(change) {
    change is :put_license(it, read_with)
      and it.id == @id
      and Int(it.owner) == @owner
      and Int(it.reel) == @reel
      and all.reel(it.reel) is some(reel)
      and read_with.get(:reel(it.reel)) == reel.start
      and @stretch.means(it.frames, reel.start)
      and @granted.means(it.rights)
  }

  if @reference.is_blank() {
    return :incomplete("Give the license a reference, such as its contract number.")
  }

  owner = @owner else return :incomplete("Choose who granted it.")
  reel =
    all.reel(@reel.map(it => ReelId(it))) else return :incomplete("Choose the reel that it covers.")
  frames = match @stretch.read(reel.start, reel.length) {
    :complete(frames) => frames
    :incomplete(advice) => return :incomplete(advice)
  }

  rights = match @granted.read() {
    :complete(rights) => rights
    :incomplete(advice) => return :incomplete(advice)
  }

  (reference, note) = (@reference.trim(), @note.trim())
  license = License {
    id: @id,
    reference,
    owner: OwnerId(owner),
    reel: reel.id,
    frames,
    rights,
    note,
  }

  :complete(:put_license(license, starts.of([:reel(reel.id)], all)))
}

// A license that's opened and saved again grants just what it did.
pub proof fn license_reads_back(all: Records, license: License) {
  require all.reel(license.reel) is some(reel)
    and license.frames.to <= reel.length <= timecode.max_frame - reel.start
  require not license.reference.is_blank()
  claim LicenseDraft.of(all, license).read(all) is :complete(:put_license(saved, _))
    and saved == License { ..license, reference: saved.reference, note: saved.note }
}

// A license is saved at the timecodes that were typed, whatever has happened to the register since
// its form was read.
pub proof fn a_license_is_saved_as_typed(
  draft: LicenseDraft,
  read_from: Records,
  change: Change,
  before: Register,
  seen: Record?,
  after: Register,
) {
  require draft.read(read_from) == :complete(change)
  require apply_if_current(before, change, seen) returns changed and changed == after

  claim after.records.license(draft.id) is some(it)
    and Int(it.reel) == draft.reel
    and draft.stretch.means(it.frames, after.records.start_of(:reel(it.reel)))
}
