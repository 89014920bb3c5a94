import test_tabs { css }
import ../helpers { download_list, finding, open_desk, stretches }

with test_tabs

test "licensing each gap as it's offered clears the use, and no more than that" {
  set_time_limit(120s)
  tab = open_desk()
  tab.click("License stretch 2")
  expect tab.value("In point") == "00:01:02:12" and tab.value("Out point") == "00:01:20:00"
  expect tab.count(css("dialog .chip")) == 1
  tab.type("Reference", "HAL-4")
  tab.click("Save")
  expect finding(tab) == "1 min of 12 min must be cleared or cut, in 1 stretch."
  tab.click("License stretch 1")
  expect tab.value(css("dialog .term label:first-child input")) == "2029-01-01"
  tab.type("Reference", "CTV-300")
  tab.click("Save")
  expect tab.texts(css(".stamp")) == ["Cleared"]
  tab.type("Last day", "2031-01-01")
  expect tab.texts(css(".stamp")) == ["Not cleared"]
}

test "a cleared cut is a new program, and Undo goes back to the original" {
  tab = open_desk()
  tab.click("Make a cleared cut")
  expect tab.texts(css(".verdict h2")) == ["The Herring Years (cut 1) 1974"]
  expect finding(tab) == "Every frame of its 10 min 42 s 12 fr is licensed for this use."
  tab.click("Undo")
  expect finding(tab) == "1 min 17 s 13 fr of 12 min must be cleared or cut, in 2 stretches."
}

test "a second cut gets a title of its own" {
  tab = open_desk()
  tab.click("Make a cleared cut")
  tab.type("Program", "The Herring Years")
  tab.click("Make a cleared cut")
  expect tab.texts(css(".verdict h2")) == ["The Herring Years (cut 2) 1974"]
}

test "no cut is offered if nothing would be left" {
  tab = open_desk()
  tab.type("First day", "1900-01-01")
  expect tab.is_disabled("Make a cleared cut")
}

test "the downloaded list has each gap's frames" {
  tab = open_desk()
  lines = download_list(tab).lines()
  expect lines.size == 3
  expect lines[2].starts_with(
    "00:06:42:12,00:07:00:00,438,H-03 Halvorsen home movies,00:01:02:12,00:01:20:00,Silver Harvest,Streaming · United States ·"
  )
}

test "a reel's licenses still count once its owner is unknown, and the next step is to find one" {
  set_time_limit(120s)
  tab = open_desk()
  tab.visit("/reels/4")
  tab.click("Edit details")
  tab.type("Owned by", "Unknown")
  tab.click("Save")
  tab.click("Clearance")
  expect finding(tab) == "1 min 17 s 13 fr of 12 min must be cleared or cut, in 2 stretches."
  expect stretches(tab)[1].ends_with("Find the reel's owner first")
  lines = download_list(tab).lines()
  expect lines[2].ends_with(",Find the reel's owner first")
  expect lines[0]
    == "Program in,Program out,Frames,Reel,Reel in,Reel out,Borrowed through,Not licensed for,Next step"
}

test "a license starts from the whole request if its stretch lacks several terms" {
  set_time_limit(120s)
  tab = open_desk()
  tab.type("Last day", "2033-12-31")
  expect stretches(tab)[1].contains(
    "| Streaming · United States · Jan 1, 2027 – Dec 31, 2033"
      + " Streaming · Australia · Jan 1, 2033 – Dec 31, 2033 Ask"
  )
  tab.click("License stretch 2")
  expect tab.value("In point") == "00:01:02:12" and tab.value("Out point") == "00:01:20:00"
  expect tab.texts(css("dialog .chip")) == ["United States ×", "Australia ×"]
  expect [1, 2].map(it => tab.value(css("dialog .term label:nth-child({it}) input")))
    == ["2027-01-01", "2033-12-31"]
}
