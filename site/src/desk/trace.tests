import test_tabs { css }
import ../helpers { bar_place, finding, open_desk, store_records }
import ../rules/records { ProgramId, Second }
import ../sample

with test_tabs

test "the playhead starts on the first gap, and names its frame in each lender and on the reel" {
  tab = open_desk()
  expect tab.texts(css(".lineage li")) == [
    "The Herring Years 00:05:00:00",
    "Silver Harvest 00:02:30:00",
    "Coastal News No. 212 00:02:00:00",
    "C-58 The great storm 00:00:30:00",
  ]
  expect tab.texts(css(".frame-licenses"))
    == ["This frame isn't cleared. Its licenses: CTV-77 CTV-203 CTV-240"]
}

test "the frame before a gap is cleared, under another license" {
  tab = open_desk()
  tab.click("Go to stretch 2")
  expect tab.texts(css(".lineage strong")) == ["00:06:42:12", "00:04:12:12", "00:01:02:12"]
  expect tab.texts(css(".frame-licenses"))
    == ["This frame isn't cleared. Its licenses: HAL-2 HAL-3"]
  tab.type("Playhead", "10061")
  expect tab.texts(css(".lineage strong")) == ["00:06:42:11", "00:04:12:11", "00:01:02:11"]
  expect tab.texts(css(".frame-licenses")) == ["This frame is cleared. Its licenses: HAL-1 HAL-3"]
}

test "the diagram draws each gap, loan and ribbon in its place" {
  tab = open_desk()
  expect tab.texts(css(".strip .shot"))
    == ["R-101", "R-114", "N-2207", "C-58", "H-03", "A-12", "R-114", "A-12"]
  expect bar_place(tab, css(".diagram .ruler span", text: "8:00")) == [66.67]
  expect tab.texts(css(".loan")) == ["Silver Harvest", "Coastal News No. 212"]
  expect bar_place(tab, css(".loan", text: "Coastal News No. 212")) == [37.5, 12.5]
  expect bar_place(tab, css(".gap:has(+ .room [aria-label='Go to stretch 1'])")) == [41.67, 8.33]
  expect bar_place(tab, css(".room", text: "1"))[0] == 45.83

  // The storm is the fourth of six reels, and 0:30 is a tenth of the way along it.
  expect tab.attribute(css(".thread"), "d") == "M41.67 0 C41.67 50 52.33 50 52.33 100"
  expect tab.attribute(css(".is-gap.tone-3"), "d")
    == "M41.67 0 C41.67 50 52.33 50 52.33 100 H55.33 C55.33 50 50.00 50 50.00 0 Z"
}

test "the playhead starts over for another program" {
  tab = open_desk()
  tab.type("Playhead", "17999")
  tab.type("Program", "A Century of the Coast")
  expect tab.texts(css(".lineage strong"))[0] == "00:01:30:00"
  tab.click("Go to stretch 2")
  expect tab.texts(css(".lineage li"))[1] == "No recorded source unknown"
  expect tab.is_visible("It has no license.")
}

test "the playhead steps from shot to shot" {
  tab = open_desk()
  tab.click("Next shot")
  expect tab.texts(css(".lineage strong")) == ["00:06:00:00", "00:03:30:00", "00:00:20:00"]
  for _ in 0..4 { tab.click("Previous shot") }
  expect tab.texts(css(".lineage strong")) == ["00:00:00:00", "00:02:00:00"]
  expect tab.is_disabled("Previous shot")
  tab.type("Playhead", "17999")
  expect tab.is_disabled("Next shot")
}

test "the playhead follows a drag along the film" {
  tab = open_desk()
  width = tab.bounding_box(css(".strip")).width
  tab.point_at(css(".strip"), width * 0.1, 30.0)
  tab.pointer_down()
  tab.point_at(css(".strip"), width * 0.75, 30.0)
  tab.pointer_up()

  // A pixel is about 20 frames.
  expect tab.value("Playhead").to_int() is some(13_460..=13_540)
}

// The Herring Years borrows Silver Harvest from 4:30 to 7:00, and here has Voices of the Quay over
// it.
test "a frame with two pictures traces to both, and each loan has a lane" {
  var all = sample.archive().records
  all.programs[2].passages[2].second = Second { source: :program(ProgramId(4)), from: 3750 }
  all.programs.swap(2, 3)
  tab = open_desk()
  store_records(tab, all)
  expect finding(tab) == "1 min 17 s 13 fr of 12 min must be cleared or cut, in 2 stretches."
  expect tab.is_visible("This frame has 2 pictures, and isn't cleared.")
  expect tab.texts(css(".lineage li:last-child"))
    == ["C-58 The great storm 00:00:30:00", "R-114 Interviews on the quay 00:07:00:00"]
  expect tab.texts(css(".frame-licenses .status"))
    == ["This picture isn't cleared.", "This picture is cleared."]
  expect tab.count(css(".thread")) == 2 and tab.count(css(".strip .is-under")) == 2
  expect tab.texts(css(".lenders .lane"))
    == ["Silver Harvest", "Voices of the Quay", "Coastal News No. 212"]
  expect bar_place(tab, css(".loan", text: "Voices of the Quay")) == [37.5, 20.83]

  // Both sources have a cut at 6:00, which is one stop.
  tab.click("Next shot")
  expect tab.is_visible("This frame has 2 pictures, and is cleared.")
  tab.click("Next shot")
  expect tab.texts(css(".lineage strong")) == ["00:07:00:00", "00:03:00:00"]
}
