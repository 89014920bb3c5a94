// Start timecodes, on every screen that has a position.
import test_tabs { BrowserTab, css, open_tab }
import ./helpers {
  download_list, finding, has_stored, open_desk, problem, restore_from, rows, set_start,
  store_records, stretches,
}
import ./sample

with test_tabs

const old_backup: [u8] = embed "old_backup.json"

// C-58 starts at 01:00:00:00, and The Herring Years at 10:00:00:00.
fn open_with_starts(address: Str) -> BrowserTab {
  tab = open_desk()
  for (page, start) in [("/reels/5", "01:00:00:00"), ("/programs/3", "10:00:00:00")] {
    set_start(tab, page, start)
    expect tab.count(css("dialog")) == 0
  }

  tab.visit(address)
  tab
}

const relabeled =
  "1 | 10:05:00:00 – 10:06:00:00 1 min | C-58 The great storm 01:00:30:00 – 01:01:30:00 "

test "a new start relabels the desk and its download, and changes no answer" {
  set_time_limit(120s)
  tab = open_with_starts("/")
  expect finding(tab) == "1 min 17 s 13 fr of 12 min must be cleared or cut, in 2 stretches."
  expect stretches(tab)[0].starts_with(relabeled)
  expect tab.attribute("Playhead", "aria-valuetext") == "10:05:00:00"
  expect tab.texts(css(".diagram .ruler span")) == ["10:00:00", "10:05:00", "10:10:00"]
  expect download_list(tab)
    .lines()[1]
    .starts_with("10:05:00:00,10:06:00:00,1500,C-58 The great storm,01:00:30:00,01:01:30:00,")

  set_start(tab, "/programs/2", "02:00:00:00")
  tab.visit("/")
  expect tab.texts(css(".lineage strong"))
    == ["10:05:00:00", "02:02:30:00", "00:02:00:00", "01:00:30:00"]
}

test "a stretch is licensed by its reel's timecodes, and a cut takes its original's start" {
  set_time_limit(120s)
  tab = open_with_starts("/")
  tab.click("License stretch 1")
  expect tab.value("In point") == "01:00:30:00" and tab.value("Out point") == "01:01:30:00"
  tab.type("Reference", "CTV-300")
  tab.click("Save")
  expect finding(tab) == "17 s 13 fr of 12 min must be cleared or cut, in 1 stretch."
  tab.click("Make a cleared cut")
  expect tab.texts(css(".lineage strong"))[0] == "10:00:00:00"
}

test "a reel's page and its licenses count from its start" {
  set_time_limit(120s)
  tab = open_with_starts("/reels/5")
  expect tab.is_visible("Reel C-58 · 5 min from 01:00:00:00 · Coastal Television")
  expect tab.texts(css(".ruler span")) == ["1:00:00", "1:02:00", "1:04:00"]
  expect tab.name_of(css(":nth-child(1 of .used) .bar")) == "01:00:30:00 – 01:02:00:00"
  expect rows(tab, "Recorded licenses")
    .any(it => it.starts_with("CTV-203") and it.contains("01:00:00:00 – 01:02:00:00"))

  tab.click("Edit CTV-203")
  expect tab.value("Out point") == "01:02:00:00"
  tab.click("Cover all of it")
  expect tab.value("In point") == "01:00:00:00" and tab.value("Out point") == "01:05:00:00"
  tab.type("In point", "00:00:30:00")
  tab.click("Save")
  expect problem(tab) == "The source starts at 01:00:00:00."
}

test "passages count from their program's start, and from their source's" {
  set_time_limit(120s)
  tab = open_with_starts("/programs/3")
  expect tab.texts(css(".passage"))[0].starts_with("10:00:00:00 – 10:02:00:00")
  expect tab.texts(css(".sources .timecode"))[1] == "01:00:30:00 – 01:01:30:00"
  tab.click("Edit passage 6")
  tab.click("Delete")
  expect tab.has_text(css(".alert"), "(10:10:30:00 – 10:12:00:00) isn't logged")

  tab.visit("/programs/5")
  expect tab.texts(css(".passage"))[0].contains("The Herring Years 10:03:30:00 – 10:05:30:00")
  tab.click("Edit passage 1")
  expect tab.value("In point") == "10:03:30:00"
  tab.click("Save")
  expect tab.is_visible("Saved the passage.") and tab.is_disabled("Undo")
  tab.click("Edit passage 4")
  tab.type("Source", "Reel C-58 The great storm")
  tab.click("Save")
  expect problem(tab) == "The source starts at 01:00:00:00."
}

test "nothing may end past 99:59:59:24" {
  set_time_limit(120s)
  tab = open_tab("/")
  set_start(tab, "/reels/5", each("99:56:00:00", "99:55:00:00"))
  expect problem(tab) == "“The great storm” would end past 99:59:59:24."
  set_start(tab, "/programs/4", "99:53:59:24")
  expect tab.is_visible("1988 · 6 min from 99:53:59:24")
  tab.click("Edit passage 3")
  tab.type("Out point", "00:05:00:01")
  tab.click("Save")
  expect problem(tab) == "“Voices of the Quay” would end past 99:59:59:24."
}

test "a backup keeps the starts, and in an older one they're all zero" {
  set_time_limit(120s)
  tab = open_with_starts("/")
  tab.click("Backups")
  tab.click("Download a backup")
  backup = tab.downloads()[0].text()
  restore_from(tab, old_backup.utf8_lossy())
  tab.click("Replace")
  expect stretches(tab)[0].starts_with(
    "1 | 00:05:00:00 – 00:06:00:00 1 min | C-58 The great storm 00:00:30:00 – 00:01:30:00 "
  )

  restore_from(tab, backup)
  tab.click("Replace")
  expect stretches(tab)[0].starts_with(relabeled)
}

test "a form that's open when its source's start changes never saves other footage" {
  set_time_limit(120s)
  (address, opener) = each(("/licenses", "Edit MER-2291"), ("/programs/1", "Edit passage 1"))
  tab = open_tab(address)
  tab.click(opener)
  var all = sample.archive().records
  all.reels[2].start = 250
  store_records(tab, all, is_heard: each(true, false))
  tab.click("Save")
  expect has_stored(tab, all)
  expect problem(tab).starts_with("The source's start has been changed in another tab")
  expect tab.value("In point") == "00:01:00:00"
}

test "a second source counts from its own start" {
  set_time_limit(120s)
  tab = open_with_starts("/programs/4")
  tab.click("Edit passage 2")
  tab.type("Second source", "Reel C-58 The great storm")
  tab.type("Second in point", "00:59:59:24")
  tab.click("Save")
  expect problem(tab) == "The second source starts at 01:00:00:00."
  tab.type("Second in point", "01:00:10:00")
  tab.click("Save")
  expect tab.texts(css(".passage"))[1].ends_with("01:00:10:00 – 01:01:10:00")
  tab.click("Edit passage 2")
  expect tab.value("Second in point") == "01:00:10:00"
}
