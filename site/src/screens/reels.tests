import test_tabs { css, open_tab, role, wait }
import ../helpers { bar_place, download_list, open_desk, problem, rows, store_records, stretches }
import ../sample

with test_tabs

test "each reel is listed with how much of it has never been licensed" {
  listed = rows(open_tab("/reels"), "All reels")
  expect listed.size == 6
  expect listed[0] == "A-12 The coast from the air | Skyline Aerial Surveys | 00:07:00:00 | 0 s"
  expect listed[2]
    == "H-03 Halvorsen home movies | Estate of Ingrid Halvorsen | 00:06:00:00 | 2 min"
}

test "a reel's chart has its licenses and every use of it, borrowed or not" {
  tab = open_tab("/reels")
  tab.click("N-2207 The fleet sails")
  expect tab.texts(css(".lane")) == [
    "License MER-0412 00:00:00:00 – 00:04:00:00",
    "License MER-2291 00:01:00:00 – 00:03:30:00",
    "Never licensed 00:04:00:00 – 00:08:00:00",
    "In Coastal News No. 212 00:01:00:00 – 00:03:00:00",
    "In Silver Harvest",
    "In The Herring Years",
    "In A Century of the Coast",
  ]

  // Those last bars are too short for their timecodes.
  for (lane, bar, timecodes) in [
    (2, 1, "00:02:00:00 – 00:03:00:00"),
    (3, 1, "00:02:30:00 – 00:03:00:00"),
    (4, 1, "00:02:30:00 – 00:03:00:00"),
    (4, 2, "00:05:00:00 – 00:06:00:00"),
  ] {
    expect tab.name_of(css(":nth-child({lane} of .used) .bar:nth-child({bar})")) == timecodes
  }

  expect bar_place(tab, css(".bar", text: "00:01:00:00 – 00:03:30:00")) == [12.5, 31.25]
  expect rows(tab, "Recorded licenses").size == 2
}

test "a new reel needs a code of its own and a length, and can be deleted" {
  tab = open_tab("/reels")
  tab.click("Add reel")
  tab.type("Code", " c-58")
  tab.type("Title", "Offcuts")
  tab.type("Length", "0")
  tab.click("Save")
  expect problem(tab) == "Another reel already has that code."
  tab.type("Code", "X-1")
  tab.click("Save")
  expect problem(tab) == "Enter the reel's length as a timecode."
  tab.type("Length", "2:05")
  tab.click("Save")
  tab.click("X-1 Offcuts")
  expect tab.is_visible("Reel X-1 · 2 min 5 s · Owner unknown")
  tab.click("Edit details")
  tab.click("Delete")
  expect tab.is_visible("This reel isn't in the register")
}

test "a reel needs a code, a title and a start, and its own code isn't taken" {
  tab = open_tab("/reels/4")
  tab.click("Edit details")
  for (code, title, start, advice) in [
    ("", "Halvorsen home movies", "00:00:00:00", "Give the reel a code."),
    ("h-03", "", "00:00:00:00", "Give the reel a title."),
    ("h-03", "Home movies", "1:60", "Enter the start as a timecode."),
    ("h-03", "Home movies", "0", ""),
  ] {
    tab.type("Code", code)
    tab.type("Title", title)
    tab.type("Start", start)
    tab.click("Save")
    expect problem(tab) == advice
  }

  expect tab.is_visible("Reel h-03 · 6 min · Estate of Ingrid Halvorsen")
}

test "a reel can't be made shorter than what's used of it" {
  tab = open_tab("/reels/3")
  tab.click("Edit details")
  tab.type("Length", "5:59")
  tab.click("Save")
  expect problem(tab) == "“A Century of the Coast” would run past the end of its source."
}

test "the keyboard can read a stretch that's never been licensed, however narrow its bar" {
  set_time_limit(120s)
  tab = open_tab("/reels/3")
  tab.focus("Add license")
  tab.press("tab")
  wait(1s)
  expect tab.texts(role(:tooltip)) == ["00:04:00:00 – 00:08:00:00"]
}

test "a reel whose title is its code is named once" {
  set_time_limit(120s)
  var all = sample.archive().records
  all.reels[4].title = "C-58"
  tab = open_desk()
  store_records(tab, all)
  expect tab.texts(css(".reels li")).has("C-58") and tab.texts(css(".lineage li")).size == 4
  expect tab.texts(css(".lineage li"))[3] == "C-58 00:00:30:00"
  expect stretches(tab)[0].contains("| C-58 00:00:30:00 – 00:01:30:00 via")
  expect download_list(tab).contains(",C-58,00:00:30:00,")
  tab.click("License stretch 1")
  expect tab.texts(css("dialog option")).has("C-58")
  tab.visit("/reels")
  expect rows(tab, "All reels")[1].starts_with("C-58 | Coastal Television")
  for address in ["/licenses", "/programs/1"] {
    tab.visit(address)
    expect tab.screen().contains("C-58") and not tab.screen().contains("C-58 C-58")
  }

  tab.click("Add passage")
  expect tab.texts(css("dialog option")).has("Reel C-58")
}
