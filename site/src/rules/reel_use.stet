// The register as it looks from one reel.
import ./records { License, Program, Records, Reel }
import ./spans { Span }
import ./tracing

pub fn licenses_of(all: Records, reel: Reel) -> List<License> {
  all.licenses.filter(license => license.reel == reel.id)
}

// The frames that have no license at all, not even one that has expired.
pub fn unlicensed(all: Records, reel: Reel) -> List<Span> {
  Span { from: 0, to: reel.length }.without(licenses_of(all, reel).map(license => license.frames))
}

// The reel's frames that a program shows, whether it took them from the reel or borrowed them.
pub fn frames_used(all: Records, reel: Reel, program: Program) -> List<Span> {
  shots = tracing.trace(all.programs, program).filter(shot => shot.reel == reel.id)
  shots.map(shot => shot.reel_frames())
}
