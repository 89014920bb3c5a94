// What's in a reel's form, and the change that it amounts to.
import ./changes { Change }
import ./drafts { read_length }
import ./reading { Reading }
import ./records { OwnerId, Records, Reel, ReelId }
import ./timecode { format, parse }

pub data ReelDraft {
  id: ReelId,
  code: Text = "",
  title: Text = "",
  start: Text,
  length: Text = "",
  owner: Int? = none,
}

// If no reel has this id, it's blank but for the usual start.
pub fn ReelDraft.of(all: Records, id: ReelId) -> ReelDraft {
  reel = all.reel(id) else return ReelDraft { id, start: format(0) }
  ReelDraft {
    id,
    code: reel.code,
    title: reel.title,
    start: format(reel.start),
    length: format(reel.length),
    owner: reel.owner.map(it => Int(it)),
  }
}

pub fn ReelDraft.read(self, all: Records) -> Reading<Change> {
  if @code.is_blank() { return :incomplete("Give the reel a code.") }
  if all.reels_coded(@code).any(it => it.id != @id) {
    return :incomplete("Another reel already has that code.")
  }

  if @title.is_blank() { return :incomplete("Give the reel a title.") }
  length = read_length(@length) else return :incomplete("Enter the reel's length as a timecode.")
  start = parse(@start) else return :incomplete("Enter the start as a timecode.")
  :complete(:put_reel(Reel {
    id: @id,
    code: @code.trim(),
    title: @title.trim(),
    length,
    owner: @owner.map(it => OwnerId(it)),
    start,
  }))
}
