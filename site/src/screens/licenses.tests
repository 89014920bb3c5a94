import test_tabs { css, open_tab }
import ../helpers { add_territory, chips, finding, open_desk, problem, rows, stretches }

with test_tabs

const listing = "Recorded licenses"

test "licenses are listed with the soonest to end first" {
  listed = rows(open_tab("/licenses"), listing)
  expect listed.size == 12
  expect listed[0]
    == "SKY-19 Skyline Aerial Surveys | A-12 The coast from the air 00:00:00:00 – 00:07:00:00"
      + " | All outlets Worldwide | Dec 31, 2027 from Jan 1, 2005 | Ends within a year"
  expect listed[11].ends_with("In perpetuity from Jan 1, 1974 | In force")
}

test "a license is saved only once every part of it makes sense" {
  tab = open_tab("/licenses")
  tab.click("Add license")
  tab.type("Reference", "NEW-1")
  tab.type("Granted by", "Coastal Television")
  tab.click("Save")
  expect problem(tab) == "Choose the reel that it covers."
  tab.type("Reel", "C-58 The great storm")
  tab.type("In point", "1:00")
  for (text, advice) in [
    ("soon", "Enter the out point as a timecode."),
    ("1:00", "The out point has to come after the in point."),
    ("00:05:00:01", "The source ends at 00:05:00:00."),
    ("5:00", "Choose at least one outlet."),
  ] {
    tab.type("Out point", text)
    tab.click("Save")
    expect problem(tab) == advice
  }

  tab.click(css("label", text: "Cinema"))
  add_territory(tab, "Africa")
  tab.type("First day", "2001-02-03")
  tab.click("Save")
  expect problem(tab) == "Enter the last day, or tick “In perpetuity”."
  tab.type("Last day", "2004-05-06")
  tab.type("Note", "Box 9")
  tab.click("Save")
  expect rows(tab, listing)[0]
    == "NEW-1 Coastal Television Box 9 | C-58 The great storm 00:01:00:00 – 00:05:00:00"
      + " | Cinema Africa | May 6, 2004 from Feb 3, 2001 | Expired"
}

test "an empty license is asked for its reference, its owner and its in point in turn" {
  tab = open_tab("/licenses")
  tab.click("Add license")
  tab.click("Save")
  expect problem(tab) == "Give the license a reference, such as its contract number."
  tab.type("Reference", "NEW-1")
  tab.click("Save")
  expect problem(tab) == "Choose who granted it."
  tab.type("Granted by", "Coastal Television")
  tab.type("Reel", "C-58 The great storm")
  tab.type("Out point", "1:00")
  tab.click("Save")
  expect problem(tab) == "Enter the in point as a timecode."
}

test "a license that's opened and saved is unchanged" {
  tab = open_tab("/licenses")
  tab.click(each("Edit HAL-1", "Edit HAL-2"))
  tab.click("Save")
  expect tab.is_visible("Saved the license.") and tab.is_disabled("Undo")
}

test "renewing or deleting a license changes the desk's answer" {
  set_time_limit(120s)
  tab = open_desk()
  tab.click("Licenses")
  tab.click("Edit CTV-203")
  tab.type("Last day", "2030-12-31")
  tab.click("Save")
  tab.click("Edit HAL-1")
  tab.click("Cover all of it")
  tab.click("Save")
  tab.click("Clearance")
  expect finding(tab) == "Every frame of its 12 min is licensed for this use."

  tab.click("Licenses")
  tab.click("Edit SKY-31")
  tab.click("Delete")
  tab.click("Clearance")
  expect finding(tab) == "3 min of 12 min must be cleared or cut, in 2 stretches."
}

test "a license that's deleted in another tab takes the stamp away" {
  (desk, other) = (open_desk(), open_tab("/licenses"))
  desk.type("Program", "Voices of the Quay")
  expect desk.texts(css(".stamp")) == ["Cleared"]
  other.click("Edit SKY-31")
  other.click("Delete")
  expect desk.texts(css(".stamp")) == ["Not cleared"]
  expect finding(desk) == "1 min of 6 min must be cleared or cut, in 1 stretch."
}

test "a license isn't saved without an exception that's been typed" {
  set_time_limit(120s)
  tab = open_tab("/licenses")
  tab.click("Edit SKY-31")
  typed = each("Except France", "Except Scotland")
  tab.type("Add a territory", typed)
  if typed == "Except France" { tab.click("Save") } else { tab.press("enter") }
  expect problem(tab) == "Pick “{typed}” from the list of territories, or erase it."
}

test "a note doesn't bring back a term that another tab has shortened" {
  set_time_limit(120s)
  (first, second) = (open_tab("/licenses"), open_tab("/licenses"))
  for tab in [first, second] { tab.click("Edit SKY-31") }
  second.type("Last day", "2028-12-31")
  second.click("Save")
  first.type("Note", "Box 9")
  first.click("Save")
  expect problem(first).starts_with("This license has been changed in another tab")
  expect first.value("Note") == "Box 9"

  desk = open_desk()
  desk.type("Program", "Voices of the Quay")
  expect desk.texts(css(".stamp")) == ["Not cleared"]
  [stretch] = stretches(desk) else panic("there isn't just one stretch")
  expect stretch.starts_with("1 | 00:04:00:00 – 00:05:00:00")
  expect stretch.contains("Streaming · United States, Australia · Jan 1, 2029 – Dec 31, 2030")
}

test "a note doesn't bring back a license that another tab has deleted" {
  set_time_limit(120s)
  (first, second) = (open_tab("/licenses"), open_tab("/licenses"))
  for tab in [first, second] { tab.click("Edit SKY-31") }
  second.click("Delete")
  first.type("Note", "Box 9")
  first.click("Save")
  expect rows(second, listing).size == 11
  expect problem(first).starts_with("This license has been deleted in another tab")
  expect first.value("Note") == "Box 9"
}

test "a license is saved though another tab has changed a different one" {
  set_time_limit(120s)
  (first, second) = (open_tab("/licenses"), open_tab("/licenses"))
  first.click("Edit SKY-31")
  second.click("Edit HAL-1")
  for (tab, note) in [(second, "Box 4"), (first, "Box 9")] {
    tab.type("Note", note)
    tab.click("Save")
  }

  expect second.is_visible("Box 4") and second.is_visible("Box 9")
}

test "Enter in the empty territory field adds nothing, and “Niger” adds Niger and not Nigeria" {
  set_time_limit(120s)
  tab = open_tab("/licenses")
  tab.click("Edit CTV-77")
  tab.click("Add a territory")
  tab.press("enter")
  expect chips(tab) == ["Europe"]
  tab.type("Add a territory", "Niger")
  tab.press("enter")
  expect chips(tab) == ["Europe", "Niger"]
}
