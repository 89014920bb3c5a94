import test_tabs { BrowserTab, css, open_tab, role }
import ../helpers { chips }

with test_tabs

// Ways to come to have nothing typed in the territory field, without having moved to an entry.
type Approach = click | blank | erased | picked | picked_by_arrows | moved_then_erased | reopened

fn take_approach(tab: BrowserTab, approach: Approach) {
  field = "Add a territory"
  tab.click(field)
  match approach {
    :click => {}
    :blank => tab.type(field, "  ")
    :erased => for key in ["j", "backspace"] { tab.press(key) }
    :picked => for key in ["j", "p", "enter"] { tab.press(key) }
    :picked_by_arrows => for key in ["down", "down", "enter"] { tab.press(key) }
    :moved_then_erased => for key in ["j", "down", "backspace"] { tab.press(key) }
    :reopened => for key in ["down", "escape"] { tab.press(key) }
  }

  if tab.count(role(:option, "Worldwide")) == 0 { tab.click(field) }
}

test "with nothing typed, Enter changes no territory however the list was opened" {
  set_time_limit(120s)
  tab = open_tab(each("/", "/licenses"))
  if tab.is_visible("Edit CTV-77") { tab.click("Edit CTV-77") }
  take_approach(tab, Approach.all[each(0..Approach.all.size)])
  before = chips(tab)
  expect not before.has("Worldwide") and tab.is_visible(role(:option, "Worldwide"))
  tab.press("enter")
  expect chips(tab) == before

  // With the list closed, Enter saves a form, as it does from any other field.
  tab.press("enter")
  if tab.is_visible("Saved the license.") { tab.click("Edit CTV-77") }
  expect chips(tab) == before
}

test "with nothing typed, Enter adds the entry that the arrows have moved to" {
  set_time_limit(120s)
  tab = open_tab("/licenses")
  tab.click("Edit CTV-77")
  tab.click("Add a territory")
  for key in ["down", "down", "enter"] { tab.press(key) }
  expect chips(tab) == ["North America", "Europe"]
}
