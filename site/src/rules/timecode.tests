expect format(0) == "00:00:00:00"
expect format(96_262) == "01:04:10:12"
expect format(max_frame) == "99:59:59:24"

expect format_length(0) == "0 s"
expect format_length(1) == "1 fr"
expect format_length(1805) == "1 min 12 s 5 fr"
expect format_length(90_025) == "1 h 1 s"

expect parse("10") == 250
expect parse(" 4:10 ") == 6250
expect parse("64:10") == 96_250
expect parse("1:04:10") == 96_250

test "a timecode reads back as its frame" (frame: Frame) { expect parse(format(frame)) == frame }

type Pair = Int where 0 <= it <= 99

test "eight digits alone mean what they would with colons" (pairs: [Pair; 4], frame: Frame) {
  written = pairs.map(it => it.zero_pad(2))
  expect parse(written.join("")) == parse(written.join(":"))
  expect parse(format(frame).replace(":", "")) == frame
}

test "other digits alone are seconds if there are one or two, and else are refused" (
  seconds: Pair,
) {
  for width in 1..=24 {
    if width == 8 { continue }
    typed = seconds.zero_pad(width)
    expect parse(" {typed} ") == if typed.size <= 2 { some(25 * seconds) } else { none }
  }
}

test "what isn't a timecode is refused" {
  expect parse(each("", "4:", "-1", "1.5", "4:60", "0:60:00", "0:0:0:25", "1:2:3:4:5")) is none
  expect parse(each("100:00:00", "99999999999999999999")) is none
}

test "each field stops at its limit" {
  expect parse("99:59:59:24") == max_frame and parse("99595924") == max_frame
  expect parse(each("0:0:60", "0:0:60:0", "0:60:0:0", "359999", "360000", "6000:00", "1: 2", "+1"))
    is none
}

test "the words for a length add up to it" (frames: Length) {
  var total = 0
  for pair in format_length(frames).words().list().chunks(2) {
    unit = match pair[1] {
      "h" => 90_000
      "min" => 1500
      "s" => 25
      else => 1
    }

    total += unit * (pair[0].to_int() else panic("a unit has no number"))
  }

  expect total == frames
}
