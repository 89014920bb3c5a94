import test_tabs { css, open_tab }

with test_tabs

test "a form outlasts the screen of a record that another tab deletes" {
  (first, second) = (open_tab("/programs/4"), open_tab("/programs/4"))
  first.click("Edit details")
  first.type("Program title", "Quay")
  second.click("Edit details")
  second.click("Delete")
  expect first.value("Program title") == "Quay"
}

test "going back to another screen closes a form for good" {
  tab = open_tab("/reels")
  tab.click("Owners")
  tab.click("Add owner")
  expect tab.count(css("dialog")) == 1
  tab.back()
  expect tab.count(css("dialog")) == 0
  tab.forward()
  expect tab.count(css("dialog")) == 0
}
