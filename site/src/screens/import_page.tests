import test_tabs { BrowserTab, css, open_tab, role }
import ../helpers {
  finding, has_stored, has_stored_nothing, import_and_check, open_desk, open_preview, preview_list,
  problem, set_start, store_records, stored_text, stretch_places, stretches, type_stretch, unknowns,
}
import ../rules/fixtures { first_event, harbor_lights, harbor_lights_with, last_event, latin_1 }
import ../sample

with test_tabs

const hole = "10:00:30:00 – 10:00:32:00 |  | There's no picture."

// Previews the list, with Silver Harvest as the source of its harvest.mov.
fn open_with_lender(text: Str) -> BrowserTab {
  tab = open_preview(text)
  tab.type("Source for harvest.mov", "Borrow from Silver Harvest")
  tab
}

test "the preview matches the reels, leaves out the sound, and saves nothing" {
  set_time_limit(120s)
  tab = open_tab("/")
  preview_list(tab, harbor_lights)
  expect tab.value("Program title") == "Harbor Lights"
  expect tab.texts(css(".stats dd")) == ["10:00:00:00", "40 s"]
  expect tab.texts(css("[aria-label='Names in the list'] tbody tr > :not(:has(select))"))
    == ["r-101", "10 s", "H-03", "11 s", "A-12", "10 s", "harvest.mov", "8 s"]
  expect ["r-101", "H-03", "A-12", "harvest.mov"].map(it => tab.value("Source for {it}"))
    == ["reel-1", "reel-4", "reel-6", "unidentified"]
  expect unknowns(tab)
    == [hole, "10:00:32:00 – 10:00:40:00 | harvest.mov, line 9 | Its name has no source."]

  // Only a code that's free can be a new reel's.
  expect tab.count(css("option[value=new]")) == 1
  tab.type("Program title", " ")
  tab.click("Import")
  expect problem(tab) == "Give the program a title."
  expect has_stored_nothing(tab)
}

test "an imported list is answered to the frame, and has a cleared cut" {
  set_time_limit(120s)
  tab = open_with_lender(
    each(harbor_lights, harbor_lights.replace("\n", "\r\n"), harbor_lights_with(" D ", " W001 "))
  )
  expect unknowns(tab) == [hole]
  tab.click("Import")
  expect tab.is_visible("40 s from 10:00:00:00")
  tab.click("Check its rights")
  expect finding(tab) == "6 s of 40 s must be cleared or cut, in 3 stretches."
  expect stretches(tab).map(it => it.cut_text(" Ask ").0) == [
    "1 | 10:00:20:00 – 10:00:21:00 1 s | H-03 Halvorsen home movies 00:01:02:12 – 00:01:03:12"
      + " | Streaming · United States · Jan 1, 2027 – Dec 31, 2030",
    "2 | 10:00:30:00 – 10:00:32:00 2 s | No recorded source"
      + " | Anything: no license is recorded Find and log its reel first | ",
    "3 | 10:00:37:00 – 10:00:40:00 3 s"
      + " | C-58 The great storm 00:00:30:00 – 00:00:33:00 via Silver Harvest › Coastal News No. 212"
      + " | Streaming · United States, Australia · Jan 1, 2029 – Dec 31, 2030",
  ]

  tab.click("Make a cleared cut")
  expect finding(tab) == "Every frame of its 34 s is licensed for this use."
  expect tab.texts(css(".stamp")) == ["Cleared"]
  expect tab.texts(css(".lineage strong"))[0] == "10:00:00:00"
}

test "a shot that's in doubt is unidentified, with its reason" {
  set_time_limit(120s)
  (was, now, why) = each(
    ("\n002", "\nM2   r-101   050.0   00:02:00:00\n002", "Its event has a speed change (M2)."),
    ("00:02:10:00", "00:02:20:00", "Its source and record lengths differ."),
    ("00:02:00:00 00:02:10:00", "00:09:55:00 00:10:05:00", "It falls outside its source."),
  )
  tab = open_with_lender(harbor_lights_with(was, now))
  expect unknowns(tab) == ["10:00:00:00 – 10:00:10:00 | r-101, line 4 | {why}", hole]
  import_and_check(tab)
  expect finding(tab) == "16 s of 40 s must be cleared or cut, in 4 stretches."
  expect stretches(tab)[0].starts_with("1 | 10:00:00:00 – 10:00:10:00 10 s | No recorded source")
}

test "a list that's refused names its line, and leaves the register as it was" {
  set_time_limit(120s)
  tab = open_tab("/")
  for (was, now, why) in [
    ("NON-DROP", "DROP", "Line 2 is drop-frame"),
    ("00:02:10:00", "00:02:10:29", "Line 4 has a frame number over 24"),
    ("10:00:10:00 10:00:20:00", "10:00:09:00 10:00:19:00", "Line 6 has a picture that overlaps"),
    ("D  025", "D 300", "Line 8 has a transition that's longer"),
    (harbor_lights, "TITLE: Silence", "The list has no picture."),
  ] {
    preview_list(tab, harbor_lights_with(was, now))
    expect problem(tab).starts_with("Nothing was imported. {why}")
    expect not tab.is_visible(role(:button, "Import")) and has_stored_nothing(tab)
  }
}

test "one Undo takes back an import and its new reel" {
  set_time_limit(120s)
  tab = open_preview("""
    001  BBC7  V  C  03:10:00:00 03:10:05:00 01:00:00:00 01:00:05:00
    002  BBC7  V  C  03:02:00:00 03:02:04:00 01:00:05:00 01:00:09:00
    003  BL    V  C  00:00:00:00 00:00:01:00 01:00:09:00 01:00:10:00
    """)
  tab.type("Program title", "Trailer")
  tab.type("Source for BBC7", "A new reel")
  tab.click("Import")
  expect tab.is_visible("10 s from 01:00:00:00")
  tab.click("Check its rights")
  expect finding(tab) == "10 s of 10 s must be cleared or cut, in 3 stretches."
  tab.click(css(".reels a"))
  expect tab.is_visible("Reel BBC7 · 10 min 5 s from 03:00:00:00 · Owner unknown")
  tab.click("Undo")
  expect has_stored(tab, sample.archive().records)
}

test "making the unmatched names new reels leaves every other choice alone" {
  set_time_limit(120s)
  tab = open_with_lender(harbor_lights_with("r-101", "BBC7"))
  tab.type("Source for A-12", "Unidentified footage")
  tab.click("Make all unmatched names new reels")
  expect ["BBC7", "H-03", "A-12", "harvest.mov"].map(it => tab.value("Source for {it}"))
    == ["new", "reel-4", "unidentified", "program-2"]
  expect tab.is_disabled("Make all unmatched names new reels")
}

test "an import is refused if another tab has changed a source, and the choices are kept" {
  set_time_limit(120s)
  tab = open_with_lender(harbor_lights)
  tab.type("Program title", "Lights")
  if each(true, false) {
    set_start(open_tab("/"), "/reels/1", "00:01:00:00")
  } else {
    var all = sample.archive().records
    all.reels[0].start = 1500
    store_records(tab, all, is_heard: false)
  }

  before = stored_text(tab)
  tab.click("Import")
  expect problem(tab)
    .starts_with("Nothing was imported, because the source for “r-101” has been changed")
  expect stored_text(tab) == before
  expect tab.value("Source for harvest.mov") == "program-2"
    and tab.value("Program title") == "Lights"
  expect tab.is_visible("00:01:00:00 – 00:11:00:00")

  // A second try goes by the new start.
  import_and_check(tab)
  tab.type("Playhead", "0")
  expect tab.texts(css(".lineage li")) == ["Lights 10:00:00:00", "R-101 Harbor at dawn 00:02:00:00"]
}

test "both sources of a dissolve are listed, and the total counts its frames once" {
  set_time_limit(120s)
  tab = open_with_lender(
    harbor_lights_with(
      "A-12    V   D  025   00:03:00:00 00:03:10:00",
      "N-2207  V   D  025   00:05:00:00 00:05:10:00",
    )
  )
  import_and_check(tab)
  expect finding(tab) == "15 s of 40 s must be cleared or cut, in 4 stretches."
  expect stretches(tab)[..2].map(it => it.split('|').list()[..3].join("|")) == [
    "1 | 10:00:20:00 – 10:00:30:00 10 s | N-2207 The fleet sails 00:05:00:00 – 00:05:10:00 ",
    "2 | 10:00:20:00 – 10:00:21:00 1 s | H-03 Halvorsen home movies 00:01:02:12 – 00:01:03:12 ",
  ]

  expect tab.texts(css(".diagram .gap-number")) == ["1", "2", "3", "4"]
  tab.click("License stretch 2")
  tab.type("Reference", "HAL-4")
  tab.click("Save")
  expect finding(tab) == "15 s of 40 s must be cleared or cut, in 3 stretches."
  expect not stretches(tab).any(it => it.contains("H-03"))
}

test "where two stretches coincide, the diagram numbers the first" {
  set_time_limit(120s)
  tab = open_with_lender(
    harbor_lights_with(
      "A-12    V   D  025   00:03:00:00 00:03:10:00 10:00:20:00 10:00:30:00",
      "N-2207  V   D  025   00:05:00:00 00:05:01:00 10:00:20:00 10:00:21:00",
    )
  )
  import_and_check(tab)
  expect tab.texts(css(".diagram .gap-number")) == ["1", "3", "4"]
}

test "a borrowed dissolve needs both its sources, until one is taken out of the lender" {
  set_time_limit(120s)
  tab = open_with_lender(harbor_lights)
  tab.click("Import")
  lender = tab.address()
  tab.click("Programs")
  tab.click("Add program")
  tab.type("Program title", "Sting")
  tab.type("Length", "2")
  tab.click("Save")
  tab.click("Add passage")
  type_stretch(tab, "Borrow from Harbor Lights", "10:00:19:12", "10:00:21:12")
  tab.click("Save")
  expect tab.texts(css(".sources .lines")).map(it => it.starts_with("At the same time H-03"))
    == [false, false, true, false]
  tab.click("Check its rights")
  [stretch] = stretches(tab) else panic("there isn't just one stretch")
  expect stretch.starts_with(
    "1 | 00:00:00:13 – 00:00:01:13 1 s | H-03 Halvorsen home movies 00:01:02:12 – 00:01:03:12 via"
  )
  expect tab.texts(css(".lineage")) == [
    "Sting 00:00:00:13 Harbor Lights 10:00:20:00 A-12 The coast from the air 00:03:00:00",
    "Sting 00:00:00:13 Harbor Lights 10:00:20:00 H-03 Halvorsen home movies 00:01:02:12",
  ]

  // The outgoing reel's page has the frames that run on, for the lender and for the borrower.
  tab.visit("/reels/4")
  for lane in [1, 2] {
    expect tab.name_of(css(":nth-last-child({lane} of .used) .bar:last-child"))
      == "00:01:02:12 – 00:01:03:12"
  }

  tab.visit(lender)
  tab.click("Edit passage 3")
  tab.type("Second source", "None")
  tab.click("Save")
  expect tab.has_text(css("dialog.confirm"), "Passages in “Sting” will trace")
  tab.click("Correct the log")
  tab.click("Clearance")
  expect finding(tab) == "Every frame of its 2 s is licensed for this use."
}

test "the preview is under Programs, and fits a phone" {
  set_time_limit(120s)
  tab = open_with_lender(harbor_lights)
  expect tab.texts(css("nav [aria-current=page]"))[0] == "Programs"
  tab.resize(360, 800)
  expect not tab.overflows_horizontally(css("html"))
}

test "a name whose source has been deleted, or whose code has been taken, becomes unidentified" {
  set_time_limit(120s)
  tab = open_with_lender(harbor_lights_with("r-101", "BBC7"))
  tab.type("Source for BBC7", "A new reel")
  tab.type("Source for H-03", "Borrow from Voices of the Quay")
  var all = sample.archive().records
  all.programs.retain(it => it.title != "Voices of the Quay")
  all.reels[1].code = "bbc7"
  store_records(tab, all)
  tab.click("Import")
  expect problem(tab).contains("“BBC7” and “H-03”")
  expect has_stored(tab, all)
  expect ["BBC7", "H-03", "A-12", "harvest.mov"].map(it => tab.value("Source for {it}"))
    == ["unidentified", "unidentified", "reel-6", "program-2"]
}

fn mail(last_line: Str) -> Text { "TITLE: Mail\n{first_event}\n{last_line}\n" }

test "an event that has no-break spaces is read, in UTF-8 or in Latin-1" {
  set_time_limit(120s)
  text = mail("\u{a0}" + last_event.replace(" ", each(" ", "\u{a0}")))
  tab = open_preview(if each(true, false) { text.bytes } else { latin_1(text) })
  import_and_check(tab)
  expect finding(tab) == "10 s of 20 s must be cleared or cut, in 1 stretch."
  expect stretch_places(tab)
    == ["10:00:10:00 – 10:00:20:00 10 s | N-2207 The fleet sails 00:05:00:00 – 00:05:10:00"]
}

test "an event whose number can't be read refuses the list, unless it's in a comment" {
  set_time_limit(120s)
  tab = open_desk()
  for line in ["> " + last_event, "O" + last_event[1..]] {
    preview_list(tab, mail(line))
    expect problem(tab)
      == "Nothing was imported. Line 3 has four timecodes, but doesn't begin with an event's number."
  }

  preview_list(tab, mail("* " + last_event))
  import_and_check(tab)
  expect finding(tab) == "Every frame of its 10 s is licensed for this use."
}

test "a byte order mark is ignored, even in a file that's read as Latin-1" {
  set_time_limit(120s)
  text = """
    001  N-2207  V  C  00:05:00:00 00:05:10:00 10:00:00:00 10:00:10:00
    * Café
    002  R-101   V  C  00:02:00:00 00:02:10:00 10:00:10:00 10:00:20:00
    """
  tab = open_preview(concat(["\u{feff}", latin_1(text)]))
  tab.type("Program title", "Marked")
  import_and_check(tab)
  expect finding(tab) == "10 s of 20 s must be cleared or cut, in 1 stretch."
  expect stretch_places(tab)
    == ["10:00:00:00 – 10:00:10:00 10 s | N-2207 The fleet sails 00:05:00:00 – 00:05:10:00"]
}

test "a speed change that's under another reel's event refuses the list" {
  set_time_limit(120s)
  picture = "TITLE: Speed\n001  H-03   V  C  00:00:52:00 00:01:02:00 10:00:00:00 10:00:10:00\n"
  music = "002  MUSIC  A  C  00:00:00:00 00:00:10:00 10:00:00:00 10:00:10:00\n"
  tab = open_preview(picture + music + "M2   H-03   050.0   00:00:52:00")
  expect problem(tab)
    == "Nothing was imported. Line 4 has a speed change (M2) that names no reel of the event above it."
  for name in ["H-03", "h-03"] {
    preview_list(tab, picture + "M2   {name}   050.0   00:00:52:00\n" + music)
    expect unknowns(tab)
      == ["10:00:00:00 – 10:00:10:00 | H-03, line 2 | Its event has a speed change (M2)."]
  }

  preview_list(tab, picture + music + "M2   MUSIC   050.0   00:00:52:00")
  import_and_check(tab)
  expect tab.texts(css(".stamp")) == ["Cleared"]
}
