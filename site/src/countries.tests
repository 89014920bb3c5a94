// Countries that have no tile of their own, from the license form to the desk's answer.
import json
import test_tabs { BrowserTab, css, open_tab }
import ./helpers {
  add_territory, chips, finding, open_desk, restore_from, rows, store_text, stored_text, stretches,
}
import ./rules/register { Register }
import ./rules/territories { Territory }

with test_tabs

// The sample, as the page wrote it when each “Rest of” entry was one territory. SKY-31 has only
// Rest of Europe.
const old_backup: [u8] = embed "old_backup.json"

fn amend(reference: Str, pick: Str) {
  tab = open_tab("/licenses")
  tab.click("Edit {reference}")
  add_territory(tab, pick)
  tab.click("Save")
}

// Asks about just this place, and returns the stretches to clear or cut.
fn stretches_in(desk: BrowserTab, place: Str) -> List<Text> {
  for chip in chips(desk) { desk.click("Remove: {chip}") }
  add_territory(desk, place)
  found = stretches(desk)
  expect desk.texts(css(".stamp")) == [if found.is_empty() { "Cleared" } else { "Not cleared" }]
  found
}

test "a license for Iceland clears Iceland, and no more of the rest of Europe" {
  set_time_limit(120s)
  amend("HAL-2", "Iceland")
  desk = open_desk()
  expect stretches_in(desk, "Iceland").is_empty()
  for (place, lacking) in [
    ("Hungary", "Hungary"),
    ("Rest of Europe", "Rest of Europe except Iceland"),
  ] {
    [stretch] = stretches_in(desk, place) else panic("there isn't just one stretch")
    expect stretch.starts_with("1 | 00:06:42:12 – 00:07:00:00")
    expect stretch.contains("| Streaming · {lacking} · ")
  }

  expect desk.texts(css(".tile.is-cleared")) == ["UK", "IE", "DE", "NL", "NO", "SE", "DK"]
  summary = "Rest of Europe varies. Iceland: cleared. The others: not cleared."
  expect desk.texts(css(".rest-note")) == [summary]
  expect desk.attribute(css(".tile.is-partly[aria-pressed=true]"), "aria-label") == summary
}

test "a license for the world except Russia lacks only Russia" {
  set_time_limit(120s)
  amend("SKY-31", "Except Russia")
  desk = open_desk()
  desk.type("Program", "Voices of the Quay")
  expect stretches_in(desk, "Hungary").is_empty()
  [stretch] = stretches_in(desk, "Worldwide") else panic("there isn't just one stretch")
  expect stretch.starts_with("1 | 00:04:00:00 – 00:05:00:00")
  expect stretch.contains("| Streaming · Russia · Jan 1, 2028 – Dec 31, 2030 Ask")

  summary = "Rest of Europe varies. Russia: only Jan 1, 2027 – Dec 31, 2027. The others: cleared."
  expect desk.texts(css(".rest-note")) == [summary] and desk.count(css(".tile.is-cleared")) == 47
  desk.click(css(".tile.is-partly"))
  expect chips(desk) == ["Rest of Europe"] and desk.texts(css(".stamp")) == ["Not cleared"]
}

test "an old backup or saved register grants what it did" {
  set_time_limit(120s)
  desk = open_desk()
  if each(true, false) {
    restore_from(desk, old_backup.utf8_lossy())
    desk.click("Replace")
  } else {
    store_text(desk, `{"records":` + old_backup.utf8_lossy() + "}")
  }

  desk.type("Program", "Voices of the Quay")
  for place in ["Iceland", "Kosovo"] { expect stretches_in(desk, place).is_empty() }
  for place in ["France", "Niger"] { expect stretches_in(desk, place).size == 1 }
  desk.click("Licenses")
  listed = rows(desk, "Recorded licenses")
  for (reference, places) in [
    ("DEED-1", "Worldwide"),
    ("CTV-77", "Europe"),
    ("SKY-31", "Rest of Europe"),
  ] {
    expect listed.any(it => it.starts_with(reference) and it.contains("| All outlets {places} |"))
  }
}

test "the desk and the license form both say which countries are in each “Rest of”" {
  set_time_limit(120s)
  tab = open_tab(each("/", "/licenses"))
  if tab.is_visible("Edit CTV-77") { tab.click("Edit CTV-77") }
  tab.click("What's in each “Rest of”?")
  expect tab.texts(css("dt"))[2] == "Rest of the Middle East"
  expect tab.texts(css("dd"))[2]
    == "Bahrain, Iran, Iraq, Jordan, Kuwait, Lebanon, Oman, Palestine, Qatar, Saudi Arabia, Syria, Yemen"

  // The last of them can be scrolled into sight.
  tab.scroll_by(css("dt", text: "Rest of the Americas"), 0.0, 5000.0)
  (last, panel) = (tab.bounding_boxes(css("dd"))[4], tab.bounding_box(css(".rest-guide")))
  expect last.y + last.height <= panel.y + panel.height
  tab.press("escape")
  expect tab.texts(css("dd")).is_empty() and tab.is_visible("Add a territory")
}

test "the dates stay in reach under many chips" {
  set_time_limit(120s)
  desk = open_desk()
  desk.resize(1280, 800)
  for it in Territory.all.filter(it => it.is_in_rest and Int(it) % 10 == 0) {
    add_territory(desk, it.label)
  }

  expect chips(desk).size > 20
  desk.scroll_by(css("html"), 0.0, -5000.0)
  desk.scroll_by(css("html"), 0.0, 500.0)
  expect desk.bounding_box("In perpetuity").y < 780.0
}

test "an exception has a chip of its own, and removing that puts the place back" {
  set_time_limit(120s)
  desk = open_desk()
  for pick in ["Worldwide", "Except Russia"] { add_territory(desk, pick) }
  expect chips(desk) == ["Worldwide", "Except Russia"]
  add_territory(desk, "Except Europe")
  expect chips(desk) == ["Worldwide", "Except Europe"]
  desk.click("Remove: Except Europe")
  expect chips(desk) == ["Worldwide"]
  add_territory(desk, "Except Russia")
  desk.click("Remove: Worldwide")
  expect chips(desk).is_empty()

  for pick in ["Europe", "Except France"] { add_territory(desk, pick) }
  expect chips(desk) == ["Europe", "Except France"]
  expect desk.is_visible("Streaming · Europe except France · Jan 1, 2027 – Dec 31, 2030")
  desk.type("Add a territory", "Europe")
  desk.press("enter")
  expect chips(desk) == ["Europe"]
}

fn enter(tab: BrowserTab, typed: Str) {
  tab.type("Add a territory", typed)
  tab.press("enter")
}

test "a license for the EU clears its members, and no other part of Europe" {
  set_time_limit(120s)
  desk = open_desk()
  desk.type("Program", "Coastal News No. 212")
  for outlet in ["Home video", "Streaming"] { desk.click(outlet) }
  expect stretches_in(desk, "Russia").size == 1
  desk.click("License stretch 1")
  desk.type("Reference", "MER-3000")
  desk.click(css("dialog [aria-label='Remove: Russia']"))
  desk.type(css("dialog [aria-label='Add a territory']"), "EU")
  desk.press("enter")
  expect desk.texts(css("dialog .chip")) == ["European Union ×"]
  desk.click("Save")
  desk.reload()
  for place in ["Russia", "United Kingdom", "Norway", "Switzerland"] {
    expect stretches_in(desk, place).size == 1
    expect finding(desk).starts_with("2 min of 3 min 30 s must be cleared or cut")
  }

  for place in ["France", "Malta"] { expect stretches_in(desk, place).is_empty() }
  enter(desk, "eu")
  expect chips(desk) == ["European Union"] and desk.texts(css(".stamp")) == ["Cleared"]
  for typed in ["Worldwide", "Except EU"] { enter(desk, typed) }
  expect chips(desk) == ["Worldwide", "Except European Union"]

  // The license has the countries themselves, so a change of members can't alter it.
  saved = json.decode<Register>(stored_text(desk)).records.licenses
  expect saved.last()?.rights.territories.size == 27
  expect json.encode(saved.last()).contains(`"territories":["ireland","france","germany",`)
}

test "the EU is named beside another country, and can't be excepted if no member is chosen" {
  set_time_limit(120s)
  desk = open_desk()
  for chip in chips(desk) { desk.click("Remove: {chip}") }
  for typed in ["EU", "UK"] { enter(desk, typed) }
  expect desk.texts(css(".asked"))
    == ["Streaming · European Union, United Kingdom · Jan 1, 2027 – Dec 31, 2030"]

  for chip in chips(desk) { desk.click("Remove: {chip}") }
  for typed in ["Russia", "Except EU"] { enter(desk, typed) }
  expect chips(desk) == ["Russia"] and desk.texts(css(".stamp")).is_empty()
  expect desk.is_visible("Pick “Except EU” from the list of territories, or erase it.")
}
