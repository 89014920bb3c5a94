import test_tabs { css, open_tab }
import ../helpers { add_owner, problem, rows }

with test_tabs

test "each owner is listed with their reels and licenses" {
  listed = rows(open_tab("/owners"), "All owners")
  expect listed.size == 5
  expect listed[0] == "Coastal Television | rights@coastal.example | 1 | 3"
  expect listed[3] == "North Sound Film Archive | In house | 2 | 2"
}

test "an owner is added, kept after a reload, changed and deleted" {
  tab = open_tab("/owners")
  add_owner(tab, "  ")
  expect problem(tab) == "Give the owner a name."
  tab.type("Name", " Aurora Films ")
  expect problem(tab) == ""
  tab.click("Save")
  tab.reload()
  tab.click("Edit Aurora Films")
  tab.type("Contact", "Ann")
  tab.click("Save")
  expect rows(tab, "All owners")[0] == "Aurora Films | Ann | 0 | 0"
  tab.click("Edit Aurora Films")
  tab.click("Delete")
  expect rows(tab, "All owners").size == 5
}

test "an owner who's in use can't be deleted, and Cancel changes nothing" {
  tab = open_tab("/owners")
  tab.click("Edit Coastal Television")
  tab.click("Delete")
  expect problem(tab) == "This owner can't be deleted while “The great storm” refers to it."
  tab.type("Name", "Someone else")
  tab.click("Cancel")
  expect tab.is_visible("Coastal Television") and tab.is_disabled("Undo")
}

test "a change is undone and redone" {
  tab = open_tab("/owners")
  add_owner(tab, "Aurora Films")
  tab.click("Undo")
  expect not tab.is_visible("Aurora Films") and tab.is_disabled("Undo")
  tab.click("Redo")
  expect tab.is_visible("Aurora Films") and tab.is_disabled("Redo")
}

test "two tabs with forms open at once keep each other's work" {
  (first, second) = (open_tab("/owners"), open_tab("/owners"))
  first.click("Add owner")
  first.type("Name", "Aurora Films")
  add_owner(second, "Borealis")
  first.click("Save")
  expect rows(first, "All owners").size == 7 and rows(second, "All owners").size == 7
  expect second.is_disabled("Undo")
  first.click("Undo")
  expect second.is_visible("Borealis") and not second.is_visible("Aurora Films")
}

test "if two tabs edit the same record, the later save is refused until its form is opened again" {
  (first, second) = (open_tab("/owners"), open_tab("/owners"))
  first.click("Edit Coastal Television")
  second.click("Edit Coastal Television")
  first.type("Contact", "Ann")
  second.type("Contact", "Bo")
  second.click("Save")
  first.click("Save")
  expect rows(second, "All owners")[0] == "Coastal Television | Bo | 1 | 3"
  first.click("Cancel")
  first.click("Edit Coastal Television")
  first.type("Contact", "Ann")
  first.click("Save")
  expect rows(first, "All owners")[0] == "Coastal Television | Ann | 1 | 3"
  expect rows(second, "All owners") == rows(first, "All owners")
}

test "a change that can't be saved is reported" {
  tab = open_tab("/owners")
  tab.set_storage_full(true)
  add_owner(tab, "Aurora Films")
  expect tab.has_text(css(".alert"), "couldn't save")
  expect tab.is_visible("Aurora Films") and not tab.is_visible("Saved the owner.")
  tab.set_storage_full(false)
  add_owner(tab, "Borealis")
  expect tab.is_visible("Saved the owner.")
  tab.reload()
  expect tab.is_visible("Aurora Films") and tab.is_visible("Borealis")
}
