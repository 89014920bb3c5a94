import json
import test_tabs { BrowserTab, css, open_tab }
import ./helpers { add_owner, problem, store_text, stored_text }

with test_tabs

// The clerk's register, with one date that's been spoiled.
fn damaged() -> Text {
  json.encode(sample.archive()).replace("Coastal", "Our own").replace("2037-12", "2037-13")
}

test "a register that can't be read isn't replaced by an edit to the sample" {
  tab = open_tab("/owners")
  store_text(tab, damaged())
  tab.reload()
  add_owner(tab, "Aurora Films")
  expect stored_text(tab).contains("Our own")
  expect problem(tab) == "The saved register can't be read. Restore a backup first."
}

test "Undo doesn't erase a save that this tab hasn't heard of yet" {
  tab = open_tab("/owners")
  add_owner(tab, "Aurora Films")
  store_text(tab, stored_text(tab).replace("Coastal", "Borealis"), is_heard: false)
  tab.click("Undo")
  expect stored_text(tab).contains("Borealis")
}

type Write = form | cut | undo | redo
type Lapse = heard | unheard | failed_to_save

test "nothing but an agreed replacement saves over what was stored from outside" {
  set_time_limit(120s)
  (write, lapse) = (Write.all[each(0..Write.all.size)], Lapse.all[each(0..Lapse.all.size)])
  tab = open_tab("/owners")
  add_owner(tab, "Aurora Films")
  tab.set_storage_full(lapse == :failed_to_save)
  add_owner(tab, "Borealis")
  if write == :redo { tab.click("Undo") }
  tab.set_storage_full(false)
  if write == :cut { tab.click("Clearance") }

  outside = each(damaged(), damaged().replace("2037-13", "2037-12"))
  store_text(tab, outside, is_heard: lapse != :unheard)
  match write {
    :form => add_owner(tab, "Cassiopeia")
    :cut => tab.click("Make a cleared cut")
    :undo => if tab.is_enabled("Undo") { tab.click("Undo") }
    :redo => if tab.is_enabled("Redo") { tab.click("Redo") }
  }

  expect stored_text(tab).contains("Our own")
}

test "a register that can't be read can be replaced, and then edited again" {
  tab = open_tab("/owners")
  store_text(tab, damaged())
  tab.click("Backups")
  tab.click(each("Start an empty register", "Load the sample archive"))
  tab.click("Replace")
  expect tab.count(css(".alert")) == 0
  add_owner(tab, "Aurora Films")
  tab.reload()
  expect tab.is_visible("Aurora Films")
}

test "a change that couldn't be saved can still be undone and redone" {
  tab = open_tab("/owners")
  tab.set_storage_full(true)
  for name in ["Aurora Films", "Borealis"] { add_owner(tab, name) }
  tab.click("Undo")
  expect tab.is_visible("Aurora Films") and not tab.is_visible("Borealis")
  tab.click("Undo")
  expect not tab.is_visible("Aurora Films")
  tab.set_storage_full(false)
  for _ in 0..2 { tab.click("Redo") }
  tab.reload()
  expect tab.is_visible("Aurora Films") and tab.is_visible("Borealis")
}

test "a register that can't be read can be downloaded, and the sample can't pass for it" {
  tab = open_tab("/owners")
  store_text(tab, damaged())
  tab.click("Download what was saved")
  expect tab.downloads().map(it => it.text()) == [damaged()]
  tab.click("Backups")
  expect tab.is_disabled("Download a backup")
  tab.click("Start an empty register")
  expect tab.has_text(css("dialog.confirm"), "Undo can't bring it back")
}

test "a replacement doesn't promise more of Undo than it can do" {
  (first, second) = (open_tab("/owners"), open_tab("/owners"))
  first.click("Backups")
  first.click("Start an empty register")
  expect first.has_text(css("dialog.confirm"), "or another tab makes a change")
  first.click("Replace")
  add_owner(second, "Borealis")
  expect first.is_disabled("Undo")
}

fn is_warning_in_sight(tab: BrowserTab) -> Bool {
  (warning, bar) =
    (tab.bounding_box(css(".alert.danger")), tab.bounding_box(css(".shell > header")))
  warning.y >= max(bar.y + bar.height, 0.0) and warning.y + warning.height <= 700.0
}

test "a license that couldn't be saved is noticed far down the desk, and before a reload" {
  set_time_limit(120s)
  tab = open_tab("/")
  tab.resize(1280, 700)
  tab.set_storage_full(true)
  tab.click("License stretch 2")
  tab.type("Reference", "HAL-4")
  tab.click("Save")
  expect is_warning_in_sight(tab)
  tab.reload()
  expect tab.browser_messages() == ["Leave site?"]
}

test "unsaved work is in sight at the foot of any screen, and only leaving the page asks about it" {
  set_time_limit(120s)
  tab = open_tab("/owners")
  tab.resize(each(360, 1280), 700)
  tab.set_storage_full(true)
  add_owner(tab, "Aurora Films")
  for screen in ["Clearance", "Programs", "Reels", "Licenses", "Owners"] {
    tab.click(css("nav a", text: screen))
    expect tab.texts(css("nav a[aria-current]")) == [screen]
    tab.scroll_by(css("html"), 0.0, 5000.0)
    expect is_warning_in_sight(tab)
  }

  tab.back()
  expect tab.texts(css("nav a[aria-current]")) == ["Licenses"]
  tab.forward()
  tab.set_storage_full(false)
  add_owner(tab, "Borealis")
  tab.reload()
  expect tab.browser_messages().is_empty() and tab.is_visible("Aurora Films")
}
