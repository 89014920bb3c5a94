// The records that the clerk maintains.
import json { Json }
import ./rights { Rights }
import ./timecode { Length, Stretch }

pub type OwnerId = distinct Int
pub type ReelId = distinct Int
pub type ProgramId = distinct Int
pub type PassageId = distinct Int
pub type LicenseId = distinct Int

pub data Owner is Json { key id: OwnerId, name: Text, contact: Text = "" }

// A reel's owner is whom to ask for a license. Knowing the owner doesn't clear anything.
pub data Reel is Json { key id: ReelId, code: Text, title: Text, length: Length, owner: OwnerId? }

pub type Source = reel(ReelId) | program(ProgramId) | unidentified

// The frames are counted in the source, and not in the program that the passage is in.
pub data Passage is Json { key id: PassageId, source: Source, frames: Stretch }

// A program's passages play one after another from its start. Its length is recorded apart from
// them, so that a program that's only half logged can't pass for a short one that's cleared.
pub data Program is Json {
  key id: ProgramId,
  title: Text,
  year: Int? = none,
  length: Length,
  passages: List<Passage> = [],
}

pub fn Program.logged_length(self) -> Int { @passages.sum(passage => passage.frames.size()) }

pub fn Program.draws_on(self, source: Source) -> Bool {
  @passages.any(passage => passage.source == source)
}

// A license grants rights in one stretch of one reel.
pub data License is Json {
  key id: LicenseId,
  reference: Text,
  owner: OwnerId,
  reel: ReelId,
  frames: Stretch,
  rights: Rights,
  note: Text = "",
}
