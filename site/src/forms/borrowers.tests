import test_tabs { css, open_tab }

with test_tabs

test "the question is asked again if another tab adds a borrower while it's open" {
  set_time_limit(120s)
  (first, second) = (open_tab("/programs/2"), open_tab("/programs/4"))
  first.click("Edit passage 3")
  first.type("In point", "0:21")
  first.click("Save")
  second.click("Add passage")
  second.type("Source", "Borrow from Silver Harvest")
  second.type("In point", "4:00")
  second.type("Out point", "4:10")
  second.click("Save")
  first.click("Correct the log")
  expect first.has_text(css("dialog.confirm"), "“Voices of the Quay”")
  first.click("Leave it")
  expect second.texts(css(".sources .timecode")) == ["00:00:50:00 – 00:01:00:00"]
}
