// Frames, and the ways that people write them.
import ./spans { Span }

pub const frames_per_second = 25

// A timecode has two digits for its hours, so this is 99:59:59:24.
pub const max_frame = 100 * 3600 * frames_per_second - 1

pub type Frame = Int where 0 <= it <= max_frame
pub type Length = Int where 1 <= it <= max_frame

// At least one frame of footage. As in an edit list, `to` is the first frame that's left out.
pub type Stretch = Span where 0 <= it.from < it.to <= max_frame

// Writes a frame as hours, minutes, seconds and frames, as in 00:04:10:12.
pub fn format(frame: Int) -> Text {
  seconds = frame / frames_per_second
  parts = [seconds / 3600, seconds / 60 % 60, seconds % 60, frame % frames_per_second]
  parts.map(part => part.zero_pad(2)).join(":")
}

pub fn format_span(frames: Span) -> Text { "{format(frames.from)} – {format(frames.to)}" }

// Writes a length exactly, as in "1 min 12 s 5 fr". Rounding could turn a gap into "0 s".
pub fn format_length(frames: Int) -> Text {
  if frames == 0 { return "0 s" }
  seconds = frames / frames_per_second
  parts = [
    (seconds / 3600, "h"),
    (seconds / 60 % 60, "min"),
    (seconds % 60, "s"),
    (frames % frames_per_second, "fr"),
  ]
  parts.filter(part => part.0 > 0).map(((count, unit)) => "{count} {unit}").join(" ")
}

// Reads a whole timecode, or a time as a clock shows it: 1:04:10, 4:10 or just 10 seconds.
pub fn parse(text: Str) -> Frame? {
  var parts = List<Frame>()
  for part in text.trim().split(':') { parts.push(try Frame.of(try part.parse_digits(10))) }

  match parts {
    [seconds] => frame_at(0, 0, seconds, 0)
    [minutes, seconds] if seconds < 60 => frame_at(0, minutes, seconds, 0)
    [hours, minutes, seconds] if minutes < 60 and seconds < 60 =>
      frame_at(hours, minutes, seconds, 0)
    [hours, minutes, seconds, frames]
      if minutes < 60 and seconds < 60 and frames < frames_per_second =>
        frame_at(hours, minutes, seconds, frames)
    else => none
  }
}

fn frame_at(hours: Int, minutes: Int, seconds: Int, frames: Int) -> Frame? {
  Frame.of((hours * 3600 + minutes * 60 + seconds) * frames_per_second + frames)
}
