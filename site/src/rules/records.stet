// The records that the clerk maintains.
import json { Json }
import unicode
import ./rights { Rights }
import ./spans { Span }
import ./timecode { Frame, Length, Stretch }

pub type OwnerId = distinct Int
pub type ReelId = distinct Int
pub type ProgramId = distinct Int
pub type PassageId = distinct Int
pub type LicenseId = distinct Int

pub data Owner is Json { key id: OwnerId, name: Text, contact: Text = "" }

// A reel's owner is whom to ask for a license. Knowing the owner doesn't clear anything.
//
// Every record counts a reel's or a program's frames from 0. Its start is just the timecode that
// people call that frame by, so changing it moves nothing.
pub data Reel {
  key id: ReelId,
  code: Text,
  title: Text,
  length: Length,
  owner: OwnerId?,
  start: Frame = 0,
}

pub Reel is Json { omits_defaults = true }

// The timecodes that it has.
pub fn Reel.range(self) -> Span { Span { from: @start, to: @start + @length } }

pub type Source = reel(ReelId) | program(ProgramId) | unidentified

// A picture that shows at the same time as its passage's own, as in a dissolve. It begins at this
// frame of its source, and is as long as the passage.
pub data Second is Json { source: Source, from: Frame }

// The frames are counted in the source, and not in the program that the passage is in.
pub data Passage is Json {
  key id: PassageId,
  source: Source,
  frames: Stretch,
  second: Second? = none,
}

pub fn Passage.sources(self) -> List<Source> {
  if @second is some(it) { [@source, it.source] } else { [@source] }
}

pub fn Passage.draws_on(self, source: Source) -> Bool {
  @source == source or @second?.source == source
}

// Nothing is recorded about it but its length.
pub fn Passage.is_blank(self) -> Bool {
  // The claims on deleting a passage rest on this.
  claim result == (self == Passage { id: @id, source: :unidentified, frames: @frames })

  @source == :unidentified and @second is none
}

// A program's passages play one after another from its start. Its length is recorded apart from
// them, so that a program that's only half logged can't pass for a short one that's cleared.
pub data Program {
  key id: ProgramId,
  title: Text,
  year: Int? = none,
  length: Length,
  passages: List<Passage> = [],
  start: Frame = 0,
}

pub Program is Json { omits_defaults = true }

pub fn Program.logged_length(self) -> Int {
  claim result == @passages.sum(it => it.frames.to - it.frames.from)

  @passages.sum(passage => passage.frames.size())
}

pub fn Program.draws_on(self, source: Source) -> Bool {
  @passages.any(passage => passage.draws_on(source))
}

// A license grants rights in one stretch of one reel.
pub data License is Json {
  key id: LicenseId,
  reference: Text,
  owner: OwnerId,
  reel: ReelId,
  frames: Stretch,
  rights: Rights,
  note: Text = "",
}

// All the records together, before anything has checked that they fit each other.
pub data Records is Json {
  owners: List<Owner>,
  reels: List<Reel>,
  programs: List<Program>,
  licenses: List<License>,
}

pub fn Records.empty() -> Records {
  Records { owners: [], reels: [], programs: [], licenses: [] }
}

// Other claims call these four, so each says what it finds without relying on its own code.
pub fn Records.owner(self, id: OwnerId?) -> read Owner? {
  claim if result is some(found) { found.id == id and @owners.has(found) }
  claim (result is none) == every owner in @owners { owner.id != id }

  @owners.first_where(it => it.id == id)
}

pub fn Records.reel(self, id: ReelId?) -> read Reel? {
  claim if result is some(found) { found.id == id and @reels.has(found) }
  claim (result is none) == every reel in @reels { reel.id != id }

  @reels.first_where(it => it.id == id)
}

pub fn Records.program(self, id: ProgramId?) -> read Program? {
  claim if result is some(found) { found.id == id and @programs.has(found) }
  claim (result is none) == every program in @programs { program.id != id }

  @programs.first_where(it => it.id == id)
}

pub fn Records.license(self, id: LicenseId) -> read License? {
  claim if result is some(found) { found.id == id and @licenses.has(found) }
  claim (result is none) == every license in @licenses { license.id != id }

  @licenses.first_where(it => it.id == id)
}

// Codes that differ only in case are the same code.
pub fn Records.reels_coded(self, code: Str) -> List<Reel> {
  spelling = unicode.name_key(code)
  @reels.filter(it => unicode.name_key(it.code) == spelling)
}

pub fn Records.passage(self, within: ProgramId, id: PassageId) -> read Passage? {
  (try @program(within)).passages.first_where(it => it.id == id)
}

// The timecode of a source's first frame. Footage with no source is counted from zero.
pub fn Records.start_of(self, source: Source) -> Frame {
  match source {
    :reel(id) if @reel(id) is some(reel) => reel.start
    :program(id) if @program(id) is some(program) => program.start
    else => 0
  }
}

// It's none for a source that isn't in the register. Footage with no source may be of any length.
pub fn Records.length_of(self, source: Source) -> Length? {
  match source {
    :reel(id) => @reel(id)?.length
    :program(id) => @program(id)?.length
    :unidentified => timecode.max_frame
  }
}
