expect format(0) == "00:00:00:00"
expect format(96_262) == "01:04:10:12"
expect format(max_frame) == "99:59:59:24"

expect format_length(0) == "0 s"
expect format_length(1) == "1 fr"
expect format_length(1805) == "1 min 12 s 5 fr"
expect format_length(90_025) == "1 h 1 s"

expect parse("10") == 250
expect parse(" 4:10 ") == 6250
expect parse("64:10") == 96_250
expect parse("1:04:10") == 96_250

test "a timecode reads back as its frame" (frame: Frame) { expect parse(format(frame)) == frame }

test "what isn't a timecode is refused" {
  expect parse(each("", "4:", "-1", "1.5", "4:60", "0:60:00", "0:0:0:25", "1:2:3:4:5")) is none
  expect parse(each("100:00:00", "99999999999999999999")) is none
}
