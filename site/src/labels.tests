// Labels on timelines that are crowded.
import test_tabs { BrowserTab, css, open_tab, role, wait }
import ./helpers { store_records }
import ./rules/fixtures { license, program, reel, span, streaming, with_reel }
import ./rules/records { Reel, ReelId }
import ./rules/terms { years }
import ./rules/territories { Territory }

with test_tabs

// One program, whose passages each have a length in seconds and are cleared or not. They come from
// the ten-minute reels 7, which is licensed, and 8.
fn open_with(address: Str, width: Int, passages: [(Int, Bool)]) -> BrowserTab {
  cuts =
    passages.map(((seconds, is_cleared)) => (reel(if is_cleared { 7 } else { 8 }), 0, seconds * 25))
  var all = with_reel([program(1, cuts)])
  all.reels[0].length = 15_000
  all.reels.push(Reel { ..all.reels[0], id: ReelId(8), code: "R-8" })
  all.licenses.push(license(1, 7, span(0, 15_000), streaming(Territory.all, years(2000, none))))
  tab = open_tab(address)
  tab.resize(width, 800)
  store_records(tab, all)
  tab
}

const numbers = ".diagram .gap-number"

fn are_numbers_apart(tab: BrowserTab) -> Bool {
  if tab.texts(css(numbers)).is_empty() { return true }
  boxes = tab.bounding_boxes(css(numbers))
  List.filled_by(boxes.size - 1, i => boxes[i].x + boxes[i].width <= boxes[i + 1].x).all(it => it)
}

test "104 stretches in 50 minutes are all listed, and their numbers don't pile up" {
  set_time_limit(120s)
  tab = open_with("/", 1280, List.filled_by(300, i => (10, i % 2 == 1 or i >= 208)))
  expect tab.count(css("td .gap-number")) == 104 and tab.count(css(".strip .gap")) == 104
  expect are_numbers_apart(tab)
}

test "a ten-second bar shows no part of a timecode, and resting on it gives them" {
  set_time_limit(120s)
  tab = open_with("/reels/7", 1280, [(10, true)])
  expect tab.texts(css(".licensed .timecode")) == ["00:00:00:00 – 00:10:00:00"]
  expect tab.texts(css(".used .timecode")).is_empty()
  tab.hover(css(".used .bar"))
  wait(1s)
  expect tab.texts(role(:tooltip)) == ["00:00:00:00 – 00:00:10:00"]
}

test "at any width, no two numbers overlap, and one that has room is drawn" {
  set_time_limit(120s)

  // The stretches get further and further apart, and have two digits or three where they come
  // clear.
  crowd = List.filled(each(20, 200), [(1, false), (1, true)]).flat_map(it => it)
  spread = List.filled_by(14, i => [(1, false), (6 * i + 1, true)]).flat_map(it => it)
  tab = open_with("/", each(360, 800, 1280), crowd + spread + [(300, true), (1, false)])
  expect are_numbers_apart(tab) and not tab.overflows_horizontally(css("html"))
  expect tab.texts(css(numbers)).last() == "{crowd.size / 2 + 15}"
}

test "at any width, a bar shows all of its timecodes or none of them" {
  set_time_limit(120s)
  tab = open_with("/reels/7", each(360, 800, 1280), List.filled_by(60, i => (10 * i + 10, true)))
  shown = tab.bounding_boxes(css(".used .timecode"))
  expect shown.size < 60 and shown.all(it => it.width == shown[shown.size - 1].width)
  expect not tab.overflows_horizontally(css(".licensed .timecode"))
}

test "the diagram shows all of a reel's code or none of it" {
  set_time_limit(120s)
  tab = open_with("/", 1280, List.filled_by(40, i => (i + 1, true)))
  bars = tab.bounding_boxes(css(".strip .shot"))
  labels = tab.bounding_boxes(css(".strip .shot span"))
  widest = labels[39]
  expect widest.y < bars[39].y + bars[39].height
  for i, it in labels {
    is_whole = it.width == widest.width and it.width <= bars[i].width
    expect is_whole or it.y >= bars[i].y + bars[i].height
  }
}

test "after a late start, a ruler's times keep apart and on the screen" {
  set_time_limit(120s)
  var all = with_reel([program(1, [(reel(7), 0, 100)])])
  start = each(900_000, 900_005, 900_020)
  (all.reels[0].start, all.programs[0].start) = (start, start)
  tab = open_tab("/")
  store_records(tab, all)
  for (address, width) in [("/", 360), ("/", 520), ("/reels/7", 360), ("/reels/7", 800)] {
    tab.resize(width, 800)
    tab.visit(address)
    boxes = tab.bounding_boxes(css(".ruler span"))
    expect boxes.size >= 2 and not tab.overflows_horizontally(css("html"))
    for i in 1..boxes.size {
      expect boxes[i - 1].x + boxes[i - 1].width + 4.0 <= boxes[i].x
    }
  }
}
