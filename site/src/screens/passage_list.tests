import test_tabs { css, open_tab }
import ../helpers {
  has_stored, has_stored_nothing, move_first_down, open_desk, problem, store_records, stretches,
  type_stretch,
}
import ../rules/fixtures { lender, program, reel, with_reel }
import ../rules/records { Source }

with test_tabs

test "a newly borrowed passage is traced to the frame" {
  tab = open_tab("/programs/4")
  tab.click("Add passage")
  type_stretch(tab, "Borrow from Silver Harvest", "00:02:29:24", "00:02:30:02")
  expect tab.is_visible("This makes the program 3 fr longer.")
  tab.click("Save")
  expect tab.is_visible("1988 · 6 min 3 fr")
  expect tab.texts(css(".sources .timecode"))
    == ["00:02:59:24 – 00:03:00:00", "00:00:30:00 – 00:00:30:02"]
}

test "a program can't borrow from one that borrows from it" {
  tab = open_tab("/programs/1")
  tab.click("Add passage")
  type_stretch(tab, "Borrow from The Herring Years", "0", "10")
  tab.click("Save")
  expect problem(tab)
    == "“Coastal News No. 212” would be caught in a loop of programs that borrow from each other."
}

test "deleting the last passage leaves time unlogged, which another can fill" {
  tab = open_tab("/programs/4")
  tab.click("Edit passage 3")
  tab.click("Delete")
  expect tab.has_text(css(".alert"), "The last 1 min (00:05:00:00 – 00:06:00:00) isn't logged")
  tab.click("Add passage")
  tab.type("Source", "Unidentified footage")
  tab.type("Length", "1:00")
  tab.click("Save")
  expect tab.texts(css(".passage"))[2] == "00:05:00:00 – 00:06:00:00 1 min Unidentified footage"
  expect tab.count(css(".alert")) == 0
}

test "unidentified footage needs a length, which leaves its program under 100 hours" {
  set_time_limit(120s)
  tab = open_tab("/programs/4")
  tab.click("Add passage")
  tab.type("Source", "Unidentified footage")
  for (length, advice) in [
    ("", "Enter its length as a timecode."),
    ("99540000", "A program has to be under 100 hours long."),
    ("99535924", ""),
  ] {
    tab.type("Length", length)
    tab.click("Save")
    expect problem(tab) == advice
  }

  expect tab.is_visible("1988 · 99 h 59 min 59 s 24 fr")
}

test "a deleted passage leaves unidentified footage, which closes up only if the clerk agrees" {
  set_time_limit(120s)
  tab = open_tab("/programs/4")
  tab.click("Edit passage 1")
  tab.click("Delete")
  listed = tab.texts(css(".passage"))
  expect listed[0] == "00:00:00:00 – 00:04:00:00 4 min Unidentified footage"
  expect listed[1].starts_with("00:04:00:00 – 00:05:00:00 1 min A-12")
  expect tab.is_visible("1988 · 6 min")

  desk = open_desk()
  desk.type("Program", "Voices of the Quay")
  [stretch] = stretches(desk) else panic("there isn't just one stretch")
  expect stretch.starts_with("1 | 00:00:00:00 – 00:04:00:00")

  tab.click("Edit passage 1")
  tab.click("Delete")
  expect tab.has_text(css("dialog.confirm"), "2 later passages will move")
  tab.click("Leave it")
  expect tab.texts(css(".passage")) == listed
  tab.click("Delete")
  tab.click("Close it up")
  expect tab.texts(css(".passage"))[0].starts_with("00:00:00:00 – 00:01:00:00 1 min A-12")
  expect tab.has_text(css(".alert"), "The last 4 min (00:02:00:00 – 00:06:00:00) isn't logged")
}

test "no deletion moves another passage unasked, and none asks needlessly" {
  set_time_limit(120s)
  (source, at) = (each(reel(7), lender(2), :unidentified), each(0..3))
  var cuts = List.filled(3, (each(reel(7), :unidentified), 0, 25))
  cuts[at] = (source, 10, 60)
  tab = open_tab("/programs/1")
  all = with_reel([program(2, [(reel(7), 0, 100)]), program(1, cuts)])
  store_records(tab, all)
  before = tab.texts(css(".passage"))
  tab.click("Edit passage {at + 1}")
  tab.click("Delete")
  after = tab.texts(css(".passage"))
  for i, row in before { expect i == at or after.get(i) == row }
  expect tab.is_visible(css("dialog.confirm")) == (source == :unidentified and at < 2)
}

test "a passage that another tab has just added isn't moved unasked either" {
  set_time_limit(120s)
  tab = open_tab("/programs/1")
  var cuts: List<(Source, Int, Int)> = [(:unidentified, 0, 50)]
  store_records(tab, with_reel([program(1, cuts)]))
  tab.click("Edit passage 1")
  for button in ["Delete", "Close it up"] {
    cuts.push((reel(7), 0, 25))
    outside = with_reel([program(1, cuts)])
    store_records(tab, outside, is_heard: false)
    tab.click(button)
    expect has_stored(tab, outside) and tab.is_visible("Close it up")
  }
}

test "the form warns of a new length just when it would move later passages" {
  tab = open_tab("/programs/5")
  for (number, field, text, warning) in [
    (1, "Out point", "5:40", "This moves the 3 passages after it 10 s later."),
    (2, "Length", "00:00:19:24", "This moves the 2 passages after it 1 fr earlier."),
    (3, "In point", "5:30", "This moves the 1 passage after it 30 s earlier."),
    (3, "Source", "Reel R-101 Harbor at dawn", ""),
    (4, "Out point", "5:30", ""),
  ] {
    tab.click("Edit passage {number}")
    tab.type(field, text)
    expect tab.texts(css("dialog .warning")).join("") == warning
    tab.click("Cancel")
  }
}

test "an edit to frames that others have borrowed is made only if the clerk agrees" {
  tab = open_tab("/programs/2")
  tab.click("Edit passage 3")
  tab.type("In point", "0:21")
  tab.click("Save")
  expect tab.has_text(css("dialog.confirm"), "Passages in “The Herring Years” will trace")
  tab.click("Leave it")
  expect tab.value("In point") == "0:21" and has_stored_nothing(tab)
  tab.click("Save")
  tab.click("Correct the log")
  tab.visit("/programs/3")
  expect tab.texts(css(".sources .timecode"))[2] == "00:00:21:00 – 00:01:21:00"
}

test "passages are put in order by the keys" {
  tab = open_tab("/programs/4")
  move_first_down(tab)
  expect tab.texts(css(".passage"))[1].starts_with("00:01:00:00 – 00:05:00:00 4 min R-114")
}

test "reordering a lender asks first too" {
  tab = open_tab("/programs/1")
  move_first_down(tab)
  tab.click("Leave it")
  expect tab.texts(css(".passage a")) == ["N-2207 The fleet sails", "C-58 The great storm"]
}

test "a move is refused if another tab has meanwhile deleted the passage that it was to go before" {
  set_time_limit(120s)
  (first, second) = (open_tab("/programs/3"), open_tab("/programs/3"))
  move_first_down(first)
  second.click("Edit passage 3")
  second.click("Delete")
  second.click("Correct the log")
  left = second.texts(css(".passage"))
  first.click("Correct the log")
  expect first.is_visible("That record has been deleted.")
  expect left.size == 6 and left[2].ends_with("Unidentified footage")
  expect first.texts(css(".passage")) == left
}

test "a passage that's opened and saved is unchanged, whatever its source" {
  tab = open_tab("/programs/5")
  tab.click("Edit passage {each(1, 2, 3)}")
  tab.click("Save")
  expect tab.is_visible("Saved the passage.") and tab.is_disabled("Undo")
}

test "a second source is added, changed and removed by hand" {
  tab = open_tab("/programs/4")
  tab.click("Edit passage 2")
  tab.type("Second source", "Reel C-58 The great storm")
  tab.click("Save")
  expect problem(tab) == "Enter the second in point as a timecode."
  tab.type("Second in point", "00:04:00:01")
  tab.click("Save")
  expect problem(tab) == "The second source ends at 00:05:00:00."
  tab.type("Second in point", "4:00")
  tab.click("Save")
  own = "00:04:00:00 – 00:05:00:00 1 min A-12 The coast from the air 00:00:30:00 – 00:01:30:00"
  expect tab.texts(css(".passage"))[1]
    == "{own} At the same time C-58 The great storm 00:04:00:00 – 00:05:00:00"

  tab.click("Edit passage 2")
  expect tab.value("Second in point") == "00:04:00:00"
  tab.type("Second source", "Borrow from Silver Harvest")
  tab.click("Save")
  expect tab.texts(css(".sources .lines"))
    == ["H-03 Halvorsen home movies 00:00:50:00 – 00:01:50:00 via Silver Harvest"]

  for (pick, rest) in [
    ("Unidentified footage", " At the same time Unidentified footage"),
    ("None", ""),
  ] {
    tab.click("Edit passage 2")
    tab.type("Second source", pick)
    tab.click("Save")
    expect tab.texts(css(".passage"))[1] == "{own}{rest}"
  }
}
