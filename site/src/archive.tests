import json
import test_tabs { BrowserTab, css, open_tab }
import ./helpers { add_owner, problem }

with test_tabs

fn saved_text(tab: BrowserTab) -> Text { tab.stored(:unsent, "register") else "" }

// The clerk's register, with one date that's been spoiled.
fn damaged() -> Text {
  json.encode(sample.archive()).replace("Coastal", "Our own").replace("2037-12", "2037-13")
}

test "a register that can't be read isn't replaced by an edit to the sample" {
  tab = open_tab("/owners")
  tab.store(:unsent, "register", damaged())
  tab.reload()
  add_owner(tab, "Aurora Films")
  expect saved_text(tab).contains("Our own")
  expect problem(tab) == "The saved register can't be read. Restore a backup first."
}

test "Undo doesn't erase work that was saved while this tab was asleep" {
  tab = open_tab("/owners")
  add_owner(tab, "Aurora Films")
  tab.hide()
  tab.store(:unsent, "register", saved_text(tab).replace("Coastal", "Borealis"), is_heard: false)
  tab.show()
  tab.click("Undo")
  expect saved_text(tab).contains("Borealis")
}
