// Frames, and the ways that people write them.
import ./spans { Span }

pub const frames_per_second = 25

// A timecode has two digits for its hours, so this is 99:59:59:24.
pub const max_frame = 100 * 3600 * frames_per_second - 1

pub type Frame = Int where 0 <= it <= max_frame
pub type Length = Int where 1 <= it <= max_frame

// At least one frame of footage. As in an edit list, `to` is the first frame that's left out.
pub type Stretch = Span where 0 <= it.from < it.to <= max_frame

// Writes a frame as hours, minutes, seconds and frames, as in 00:04:10:12.
pub fn format(frame: Int) -> Text {
  claim if 0 <= frame <= max_frame { frame_named(result) == frame }

  seconds = frame / frames_per_second
  parts = [seconds / 3600, seconds / 60 % 60, seconds % 60, frame % frames_per_second]
  proof fields_read_back(parts)
  parts.map(part => part.zero_pad(2)).join(":")
}

proof fn fields_read_back(parts: [Int; 4]) {
  spec text = parts.map(part => zero_padded(part, 2)).join(":")
  spec fields = text.trim().parts(':')
  claim if every part in parts { part >= 0 } {
    fields.size == 4 and every i in 0..4 { fields[i].parse_digits(10) == parts[i] }
  }

  if any part in parts { part < 0 } { return }
  a = zero_padded(parts[0], 2)
  b = zero_padded(parts[1], 2)
  c = zero_padded(parts[2], 2)
  d = zero_padded(parts[3], 2)
  number_reads_back(parts[0], 2)
  number_reads_back(parts[1], 2)
  number_reads_back(parts[2], 2)
  number_reads_back(parts[3], 2)
  prove text == a + [':'] + b + [':'] + c + [':'] + d
  prove text.trim() == text
  parts_join(a, ':', b)
  parts_join(a + [':'] + b, ':', c)

  // No field has a colon in it, so the text splits just where it was joined.
  parts_join(a + [':'] + b + [':'] + c, ':', d)
  prove fields == [a, b, c, d]
}

// Writes frames of a reel or a program that has this start.
pub fn format_span(frames: Span, start: Int) -> Text {
  "{format(start + frames.from)} – {format(start + frames.to)}"
}

// Writes a length exactly, as in "1 min 12 s 5 fr". Rounding could turn a gap into "0 s".
pub fn format_length(frames: Int) -> Text {
  if frames == 0 { return "0 s" }
  seconds = frames / frames_per_second
  parts = [
    (seconds / 3600, "h"),
    (seconds / 60 % 60, "min"),
    (seconds % 60, "s"),
    (frames % frames_per_second, "fr"),
  ]
  parts.filter(part => part.0 > 0).map(((count, unit)) => "{count} {unit}").join(" ")
}

// This defines the frame that some text names. It has up to three numbers as on a clock, of which
// the last counts seconds and only the first may reach 60. A fourth counts frames. Eight digits
// alone are all four, and otherwise a number alone has no more than two.
pub spec fn frame_named(text: [u8]) -> Int? {
  fields = text.trim().parts(':')
  if fields.size > 4 or any field in fields { field.parse_digits(10) is none } { return none }
  var numbers = fields.map(field => field.parse_digits(10) else 0)
  if fields.size == 1 and fields[0].size > 2 {
    if fields[0].size != 8 { return none }
    all = numbers[0]
    numbers = [all / 1_000_000, all / 10_000 % 100, all / 100 % 100, all % 100]
  }

  last = min(numbers.size, 3) - 1
  frames = numbers.get(3) else 0
  if frames >= 25 or any i in 1..=last { numbers[i] >= 60 } { return none }
  seconds =
    numbers[last] + 60 * (numbers.get(last - 1) else 0) + 3600 * (numbers.get(last - 2) else 0)
  if seconds < 100 * 3600 { 25 * seconds + frames } else { none }
}

// No timecode has a larger number in it, so the sums below can't overflow.
type Digits = Int where 0 <= it <= 99_999_999

// Reads a whole timecode, with its colons or as eight digits, or a time as a clock shows it:
// 1:04:10, 4:10 or just 10 seconds.
pub fn parse(text: Str) -> Frame? {
  claim result == frame_named(text)

  typed = text.trim()
  var parts = List<Digits>()
  spec fields = text.bytes.trim().parts(':')
  for part in typed.split(':') {
    invariant parts.size <= fields.size and _rest.remaining() == fields[parts.size..]
    invariant every i, number in parts { fields[i].parse_digits(10) == Int(number) }

    parts.push(try Digits.of(try part.parse_digits(10)))
  }

  if parts is [all] and typed.size == 8 {
    parts = [all / 1_000_000, all / 10_000 % 100, all / 100 % 100, all % 100]
  }

  match parts {
    [seconds] if typed.size <= 2 => frame_at(0, 0, seconds, 0)
    [minutes, seconds] if seconds < 60 => frame_at(0, minutes, seconds, 0)
    [hours, minutes, seconds] if minutes < 60 and seconds < 60 =>
      frame_at(hours, minutes, seconds, 0)
    [hours, minutes, seconds, frames]
      if minutes < 60 and seconds < 60 and frames < frames_per_second =>
        frame_at(hours, minutes, seconds, frames)
    else => none
  }
}

fn frame_at(hours: Int, minutes: Int, seconds: Int, frames: Int) -> Frame? {
  Frame.of((hours * 3600 + minutes * 60 + seconds) * frames_per_second + frames)
}
