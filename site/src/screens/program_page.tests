import test_tabs { css, open_tab }
import ../helpers { finding, problem }

with test_tabs

test "a borrowed passage is listed with the reel frames behind it" {
  tab = open_tab("/programs")
  tab.click(css("a", text: "The Herring Years"))
  expect tab.is_visible("1974 · 12 min · Lends to A Century of the Coast")
  passages = tab.texts(css(".passage"))
  expect passages.size == 6
  expect passages[1]
    == "00:02:00:00 – 00:04:30:00 2 min 30 s R-114 Interviews on the quay 00:01:00:00 – 00:03:30:00"
  expect tab.texts(css(".sources .lines")) == [
    "N-2207 The fleet sails 00:02:30:00 – 00:03:00:00 via Silver Harvest › Coastal News No. 212",
    "C-58 The great storm 00:00:30:00 – 00:01:30:00 via Silver Harvest › Coastal News No. 212",
    "H-03 Halvorsen home movies 00:00:20:00 – 00:01:20:00 via Silver Harvest",
  ]
}

test "a new program is uncleared until its passages are logged" {
  tab = open_tab("/programs")
  tab.click("Add program")
  tab.type("Program title", "Nets")
  tab.type("Year made", "74")
  tab.type("Length", "1:30")
  tab.click("Save")
  expect problem(tab) == "Enter the year in four digits, or leave it blank."
  tab.type("Year made", "")
  tab.click("Save")
  expect tab.is_visible(
    "The last 1 min 30 s (00:00:00:00 – 00:01:30:00) isn't logged, so it counts as uncleared."
  )
  tab.click("Check its rights")
  expect finding(tab) == "1 min 30 s of 1 min 30 s must be cleared or cut, in 1 stretch."
}

test "a program needs a title, a running time and a start, and keeps them when it's saved again" {
  tab = open_tab("/programs/2")
  tab.click("Edit details")
  tab.click("Save")
  expect tab.is_visible("Saved the program.") and tab.is_disabled("Undo")
  tab.click("Edit details")
  for (field, advice) in [
    ("Start", "Enter the start as a timecode."),
    ("Length", "Enter the running time as a timecode."),
    ("Program title", "Give the program a title."),
  ] {
    tab.type(field, "")
    tab.click("Save")
    expect problem(tab) == advice
  }
}

test "a lender can't be deleted, or made shorter than its passages" {
  tab = open_tab("/programs/2")
  tab.click("Edit details")
  tab.click("Delete")
  expect problem(tab) == "This program can't be deleted while “The Herring Years” refers to it."
  tab.type("Length", "5:59")
  tab.click("Save")
  expect problem(tab) == "“Silver Harvest” would be shorter than its logged passages."
}
