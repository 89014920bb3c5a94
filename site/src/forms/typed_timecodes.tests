// A passage or a license is saved at the timecodes that were typed, whatever another tab does.
import test_tabs { BrowserTab, css, open_tab }
import ../helpers { open_desk, preview_list, problem, rows, set_start }
import ../rules/extending
import ../rules/fixtures
import ../rules/spans { Span }
import ../sample

with test_tabs

const start_changed =
  "The source's start has been changed in another tab. Cancel, and open the form again."

fn type_stretch(tab: BrowserTab, source: Str, from: Str, to: Str) {
  tab.type("Source", source)
  tab.type("In point", from)
  tab.type("Out point", to)
}

fn typed_stretch(tab: BrowserTab) -> Text { "{tab.value("In point")} – {tab.value("Out point")}" }

fn give_harvest_the_fleet(tab: BrowserTab) {
  tab.click("Edit passage 3")
  type_stretch(tab, "Reel N-2207 The fleet sails", "01:03:30:00", "01:05:00:00")
  tab.click("Save")
}

test "a passage is refused if its reel's start changes while the question is open" {
  set_time_limit(120s)
  other = open_desk()
  set_start(other, "/reels/3", "01:00:00:00")
  tab = open_tab("/programs/2")
  give_harvest_the_fleet(tab)
  if each(true, false) {
    preview_list(other, """
      TITLE: Early
      001  N-2207  V  C  00:58:00:00 00:58:05:00 10:00:00:00 10:00:05:00
      """)
    other.click("Extend all")
    other.click("Import")
  } else {
    set_start(other, "/reels/3", "01:01:00:00")
  }

  tab.click("Correct the log")
  expect problem(tab) == start_changed and typed_stretch(tab) == "01:03:30:00 – 01:05:00:00"
  tab.click("Cancel")
  expect tab.texts(css(".passage"))[2].ends_with("Halvorsen home movies 00:00:20:00 – 00:01:50:00")

  give_harvest_the_fleet(tab)
  tab.click("Correct the log")
  expect tab.texts(css(".passage"))[2].ends_with("The fleet sails 01:03:30:00 – 01:05:00:00")
  other.visit("/")
  other.type("Last day", "2028-12-31")
  expect rows(other, "Stretches to clear or cut").any(
    it => it.starts_with(
      "1 | 00:06:00:00 – 00:07:00:00 1 min | N-2207 The fleet sails 01:03:30:00 – 01:04:30:00"
    )
  )
}

test "a license is refused if its reel has been extended, though its tab hasn't heard" {
  set_time_limit(120s)
  var all = sample.archive().records
  all.reels[3].start = 90_000
  tab = open_desk()
  tab.store(:unsent, "register", fixtures.as_saved(all))
  tab.click("License stretch 2")
  tab.type("Reference", "HAL-4")
  expect typed_stretch(tab) == "01:01:02:12 – 01:01:20:00"

  wider = Span { from: 88_500, to: all.reels[3].range().to }
  extended = extending.extend_records(all, Map.of([all.reels[3]], it => (it, wider)))
  tab.store(:unsent, "register", fixtures.as_saved(extended), is_heard: false)
  tab.click("Save")
  expect tab.stored(:unsent, "register") == fixtures.as_saved(extended)
  expect problem(tab) == start_changed and typed_stretch(tab) == "01:01:02:12 – 01:01:20:00"
}

test "a passage is refused if the start changes of a reel that was added after its form opened" {
  set_time_limit(120s)
  (tab, other) = (open_tab("/programs/4"), open_tab("/reels"))
  tab.click("Add passage")
  other.click("Add reel")
  for (field, text) in [
    ("Code", "T9"), ("Title", "T9"), ("Start", "5:00:00"), ("Length", "10:00"),
  ] {
    other.type(field, text)
  }

  other.click("Save")
  type_stretch(tab, "Reel T9", "05:02:00:00", "05:02:10:00")
  if each(true, false) {
    other.click(css("main a", text: "T9"))
    set_start(other, other.address(), "05:01:00:00")
    tab.click("Save")
    expect problem(tab) == start_changed and typed_stretch(tab) == "05:02:00:00 – 05:02:10:00"
    tab.click("Cancel")
    expect tab.count(css(".passage")) == 3
  } else {
    tab.click("Save")
    expect tab.texts(css(".passage"))[3].ends_with("T9 05:02:00:00 – 05:02:10:00")
  }
}
