import test_tabs { css, open_tab }
import ./helpers { restore_from, rows }

with test_tabs

test "a backup brings back a register that was emptied" {
  tab = open_tab("/licenses")
  before = rows(tab, "Recorded licenses")
  tab.click("Backups")
  tab.click("Download a backup")
  backup = tab.downloads()[0].text()
  tab.click("Backups")
  tab.click("Start an empty register")
  tab.click("Replace")
  for (screen, words) in [
    ("Clearance", "There's nothing to clear yet"),
    ("Programs", "There are no programs yet."),
    ("Reels", "There are no reels yet."),
    ("Owners", "There are no owners yet."),
    ("Licenses", "No license is recorded."),
  ] {
    tab.click(css("nav a", text: screen))
    expect tab.is_visible(words)
  }

  restore_from(tab, backup)
  tab.click("Replace")
  expect rows(tab, "Recorded licenses") == before
}

test "nothing is replaced unless the clerk agrees" {
  tab = open_tab("/owners")
  tab.click("Backups")
  tab.click("Start an empty register")
  tab.click("Cancel")
  expect rows(tab, "All owners").size == 5
}

test "a file that isn't a backup changes nothing" {
  tab = open_tab("/owners")
  restore_from(tab, each("", `{}`, "owner,name"))
  expect tab.is_visible("Nothing was changed. That file isn't a backup of a register.")
}

test "a backup whose records don't fit each other changes nothing" {
  tab = open_tab("/owners")
  restore_from(tab, json.encode(Records { ..sample.archive().records, reels: [] }))
  expect tab.is_visible(
    "Nothing was changed. “DEED-1” would refer to a record that isn't in the register."
  )
}

test "a backup with a misspelled field is refused, and not read as a license in perpetuity" {
  tab = open_tab("/licenses")
  restore_from(tab, json.encode(sample.archive().records).replace(`"last":"2028`, `"Last":"2028`))
  expect tab.is_visible("Nothing was changed. That file isn't a backup of a register.")
}
