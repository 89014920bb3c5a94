// A passage or a license is saved at the timecodes that were typed, or isn't saved.
import test_tabs { BrowserTab, css, open_tab }
import ../helpers {
  add_reel, add_territory, finding, has_stored, open_desk, preview_list, problem, rows, set_start,
  store_records, stored_text, stretches, type_stretch,
}
import ../rules/extending
import ../rules/fixtures { lender, license, program, reel, span, streaming, with_reel }
import ../rules/records { Records, Reel, ReelId }
import ../rules/terms { years }
import ../sample

with test_tabs

const start_changed =
  "The source's start has been changed in another tab. Cancel, and open the form again."

fn typed_stretch(tab: BrowserTab) -> Text { "{tab.value("In point")} – {tab.value("Out point")}" }

fn extend(all: Records, target: Reel, frames: Int) -> Records {
  wider = span(target.start - frames, target.range().to)
  extending.extend_records(all, Map.of([target], it => (it, wider)))
}

fn give_harvest_the_fleet(tab: BrowserTab) {
  tab.click("Edit passage 3")
  type_stretch(tab, "Reel N-2207 The fleet sails", "01:03:30:00", "01:05:00:00")
  tab.click("Save")
}

test "a passage is refused if its reel's start changes while the question is open" {
  set_time_limit(120s)
  other = open_desk()
  set_start(other, "/reels/3", "01:00:00:00")
  tab = open_tab("/programs/2")
  give_harvest_the_fleet(tab)
  is_extended = each(true, false)
  if is_extended {
    preview_list(other, """
      TITLE: Early
      001  N-2207  V  C  00:58:00:00 00:58:05:00 10:00:00:00 10:00:05:00
      """)
    other.click("Extend all")
    other.click("Import")
  } else {
    set_start(other, "/reels/3", "01:01:00:00")
  }

  tab.click("Correct the log")
  expect problem(tab) == start_changed and typed_stretch(tab) == "01:03:30:00 – 01:05:00:00"
  tab.click("Cancel")
  expect tab.texts(css(".passage"))[2].ends_with("Halvorsen home movies 00:00:20:00 – 00:01:50:00")

  give_harvest_the_fleet(tab)
  tab.click("Correct the log")
  expect tab.texts(css(".passage"))[2].ends_with("The fleet sails 01:03:30:00 – 01:05:00:00")
  if not is_extended { return }
  other.visit("/")
  other.type("Last day", "2028-12-31")
  expect stretches(other).map(it => it.cut_text(" via ").0)
    == ["1 | 00:06:00:00 – 00:07:00:00 1 min | N-2207 The fleet sails 01:03:30:00 – 01:04:30:00"]
}

test "a license is refused if its reel has been extended, though its tab hasn't heard" {
  set_time_limit(120s)
  var all = sample.archive().records
  all.reels[3].start = 90_000
  tab = open_desk()
  store_records(tab, all)
  tab.click("License stretch 2")
  tab.type("Reference", "HAL-4")
  expect typed_stretch(tab) == "01:01:02:12 – 01:01:20:00"

  extended = extend(all, all.reels[3], 1500)
  store_records(tab, extended, is_heard: false)
  tab.click("Save")
  expect has_stored(tab, extended)
  expect problem(tab) == start_changed and typed_stretch(tab) == "01:01:02:12 – 01:01:20:00"
}

test "a passage is refused if the start changes of a reel that was added after its form opened" {
  set_time_limit(120s)
  (tab, other) = (open_tab("/programs/4"), open_tab("/reels"))
  tab.click("Add passage")
  add_reel(other, "T9", "5:00:00", "10:00")
  type_stretch(tab, "Reel T9", "05:02:00:00", "05:02:10:00")
  if each(true, false) {
    other.click(css("main a", text: "T9"))
    set_start(other, other.address(), "05:01:00:00")
    tab.click("Save")
    expect problem(tab) == start_changed and typed_stretch(tab) == "05:02:00:00 – 05:02:10:00"
    tab.click("Cancel")
    expect tab.count(css(".passage")) == 3
  } else {
    tab.click("Save")
    expect tab.texts(css(".passage"))[3].ends_with("T9 05:02:00:00 – 05:02:10:00")
  }
}

test "a source that's been deleted has to be chosen again, and isn't said to have a new start" {
  set_time_limit(120s)
  (tab, other) = (open_tab("/programs/4"), open_tab("/reels"))
  add_reel(other, "T9", "05:00:00:00", "10:00")
  (select, advice) = each(
    ("Second source", "Choose the second source again, or “None”."),
    ("Source", "Choose where the passage comes from."),
  )
  if select == "Source" {
    tab.click("Add passage")
    type_stretch(tab, "Reel T9", "05:00:00:00", "05:00:10:00")
  } else {
    tab.click("Edit passage 2")
    tab.type(select, "Reel T9")
    tab.type("Second in point", "05:00:00:00")
  }

  other.click(css("main a", text: "T9"))
  other.click("Edit details")
  other.click("Delete")
  tab.click("Save")
  expect problem(tab) == advice and not tab.is_visible("Second in point")

  // The form still has its choice if the reel comes back.
  other.click("Undo")
  tab.click("Save")
  expect tab.count(css("dialog")) == 0
  expect tab.texts(css(".passage")).count(it => it.contains("T9 05:00:00:00 – ")) == 1
}

test "a changed start stops Save only while it lasts, and doesn't stop Delete" {
  set_time_limit(120s)
  (tab, other) = (open_desk(), open_tab("/"))
  tab.click("Licenses")
  tab.click("Edit HAL-1")
  tab.type("Out point", "1:20")
  set_start(other, "/reels/4", "01:00:00:00")
  expect problem(tab) == start_changed
  if each(true, false) {
    set_start(other, "/reels/4", "0")
    expect problem(tab) == ""
    tab.click("Save")
    tab.click("Clearance")
    expect finding(tab) == "1 min of 12 min must be cleared or cut, in 1 stretch."
  } else {
    tab.click("Delete")
    tab.click("Clearance")
    expect finding(tab) == "2 min of 12 min must be cleared or cut, in 3 stretches."
  }
}

fn set_deed_out_point(tab: BrowserTab, typed: Str) {
  tab.click("Edit DEED-1")
  tab.type("Out point", typed)
  tab.click("Save")
}

fn deed(tab: BrowserTab) -> Text {
  rows(tab, "Recorded licenses").filter(it => it.starts_with("DEED-1")).join("")
}

test "eight digits alone are a whole timecode, one or two are seconds, and others are refused" {
  set_time_limit(120s)
  tab = open_desk()
  tab.click("Licenses")
  for (typed, out) in [
    ("90", "00:01:30:00"), ("4:10", "00:04:10:00"), ("00000512", "00:00:05:12"),
  ] {
    set_deed_out_point(tab, typed)
    expect deed(tab).contains("00:00:00:00 – {out}")
  }

  for typed in ["512", "000512", "00000525", "00006000"] {
    set_deed_out_point(tab, typed)
    expect problem(tab) == "Enter the out point as a timecode."
    tab.type("Out point", "00000512")
    expect tab.texts(css("input.timecode + small")) == ["0 s", "5 s 12 fr"]
    tab.click("Cancel")
  }

  tab.click("Clearance")
  expect finding(tab) == "3 min 17 s 13 fr of 12 min must be cleared or cut, in 3 stretches."
  set_start(tab, "/reels/5", "01000000")
  expect tab.is_visible("Reel C-58 · 5 min from 01:00:00:00 · Coastal Television")
}

// Every place where timecodes are typed in a source. Reel 8 and program 3 have no other use.
table Place     | address: Str  | opener: Str      | select: Str     | source: Str             | field: Str {
  new_license   | "/licenses"   | "Add license"    | "Reel"          | "R-8"                   | "In point"
  license       | "/licenses"   | "Edit L-1"       | "Reel"          | "R-7 Reel 7"            | "In point"
  own_reel      | "/programs/1" | "Edit passage 1" | "Source"        | "Reel R-7 Reel 7"       | "In point"
  other_reel    | "/programs/1" | "Edit passage 1" | "Source"        | "Reel R-8"              | "In point"
  lender        | "/programs/1" | "Edit passage 1" | "Source"        | "Borrow from Program 3" | "In point"
  second_reel   | "/programs/1" | "Edit passage 1" | "Second source" | "Reel R-8"              | "Second in point"
  second_lender | "/programs/1" | "Edit passage 1" | "Second source" | "Borrow from Program 3" | "Second in point"
}

const hour = 90_000

// Program 2 borrows from program 1, so saving that one's passage asks a question.
fn as_opened() -> Records {
  var all = with_reel([program(1, [(reel(7), 0, 50)]), program(2, [(lender(1), 0, 50)])])
  all.reels[0].start = hour
  all.licenses.push(license(1, 7, span(0, 50), streaming([:japan], years(2000, 2030))))
  all
}

fn as_typed() -> Records {
  var all = as_opened()
  all.reels.push(Reel { ..all.reels[0], id: ReelId(8), code: "R-8", title: "R-8" })
  all.programs.push(program(3, [(:unidentified, 0, 100)]))
  all.programs[2].start = hour
  all
}

// The typed timecodes still lie in a source that's been extended or nudged, but not in one that's
// been moved.
type Shift = extended | nudged | moved

fn shifted(place: Place, shift: Shift) -> Records {
  var all = as_typed()
  start = if shift == :moved { 2 * hour } else { hour - 10 }
  at = if place is :license | :own_reel { 0 } else { 1 }
  if place is :lender | :second_lender {
    all.programs[2].start = start
  } else if shift == :extended {
    return extend(all, all.reels[at], 10)
  } else {
    all.reels[at].start = start
  }

  all
}

// Gives the form the two seconds from 01:00:01:00 of its source.
fn fill_in(tab: BrowserTab, place: Place, opened_on: Records) {
  store_records(tab, opened_on)
  tab.click(place.opener)
  store_records(tab, as_typed())
  if place == :new_license {
    tab.click("In perpetuity")
    tab.click("Cinema")
    add_territory(tab, "Peru")
    for (field, text) in [
      ("Reference", "L-2"), ("Granted by", "Owner 1"), ("First day", "2027-01-01"),
    ] {
      tab.type(field, text)
    }
  }

  tab.type(place.select, place.source)
  tab.type(place.field, "01:00:01:00")
  if place.field == "In point" { tab.type("Out point", "01:00:03:00") }
}

fn agree_if_asked(tab: BrowserTab) {
  if tab.is_visible("Correct the log") { tab.click("Correct the log") }
}

// Of the two checks in rules/starts.stet, `heard` and `undone_unheard` need the first, and the
// others need the second.
type Timing = heard | unheard | undone_unheard | heard_in_question | unheard_in_question

test "no form saves timecodes in a source whose start has changed, however late" {
  set_time_limit(240s)
  place = Place.all[each(0..Place.all.size)]
  tab = open_tab(place.address)
  for timing in Timing.all {
    is_in_question = timing is :heard_in_question | :unheard_in_question
    if is_in_question and place is :new_license | :license { continue }
    for shift in Shift.all {
      fill_in(tab, place, as_opened())
      if is_in_question { tab.click("Save") }
      store_records(
        tab,
        shifted(place, shift),
        is_heard: timing is not :unheard | :unheard_in_question,
      )
      if timing == :undone_unheard { store_records(tab, as_typed(), is_heard: false) }
      before = stored_text(tab)
      if not is_in_question { tab.click("Save") }
      agree_if_asked(tab)
      expect stored_text(tab) == before
      expect problem(tab) == start_changed and tab.value(place.field) == "01:00:01:00"
      tab.click("Cancel")
    }
  }
}

test "every form saves what was typed, beside a change to the start of another source" {
  set_time_limit(120s)
  place = Place.all[each(0..Place.all.size)]
  other = if place is :lender | :second_lender { Place.other_reel } else { :lender }
  tab = open_tab(place.address)
  for (opened_on, is_heard) in [(as_opened(), true), (as_typed(), false)] {
    fill_in(tab, place, opened_on)
    store_records(tab, shifted(other, :extended), is_heard: is_heard)
    tab.click("Save")
    agree_if_asked(tab)
    expect tab.count(css("dialog")) == 0
    expect tab.has_text(css("main"), "01:00:01:00 – 01:00:03:00")
  }
}
