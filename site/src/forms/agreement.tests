import test_tabs { BrowserTab, css, open_tab }
import ../helpers { has_stored, move_first_down, store_records, type_stretch }
import ../rules/fixtures { lender, program, reel, with_reel }
import ../rules/records { Records }

with test_tabs

test "the question is asked again if another tab adds a borrower while it's open" {
  set_time_limit(120s)
  (first, second) = (open_tab("/programs/2"), open_tab("/programs/4"))
  first.click("Edit passage 3")
  first.type("In point", "0:21")
  first.click("Save")
  second.click("Add passage")
  type_stretch(second, "Borrow from Silver Harvest", "4:00", "4:10")
  second.click("Save")
  first.click("Correct the log")
  expect first.has_text(css("dialog.confirm"), "“Voices of the Quay”")
  first.click("Leave it")
  expect second.texts(css(".sources .timecode")) == ["00:00:50:00 – 00:01:00:00"]
}

// Program 1 has two passages, and this many other programs borrow the first.
fn lent_to(count: Size) -> Records {
  borrowers = List.filled_by(count, i => program(i + 2, [(lender(1), 0, 50)]))
  with_reel([program(1, [(reel(7), 0, 50), (reel(7), 50, 100)])] + borrowers)
}

type Touch = save | delete | move

fn touch_first_passage(tab: BrowserTab, touch: Touch) {
  if touch == :move { return move_first_down(tab) }
  tab.click("Edit passage 1")
  tab.type("In point", "1")
  tab.type("Out point", "3")
  tab.click(if touch == :save { "Save" } else { "Delete" })
}

test "no edit is made until the clerk has agreed for every borrower that there is by then" {
  set_time_limit(120s)
  (touch, is_heard) = (Touch.all[each(0..Touch.all.size)], each(true, false))
  tab = open_tab("/programs/1")
  store_records(tab, lent_to(0))
  store_records(tab, lent_to(1), is_heard: is_heard)
  touch_first_passage(tab, touch)
  for count in 1..=3 {
    expect has_stored(tab, lent_to(count))
    expect tab.has_text(css("dialog.confirm"), "“Program {count + 1}”")
    if count < 3 { store_records(tab, lent_to(count + 1), is_heard: is_heard) }

    tab.click("Correct the log")
  }

  expect tab.count(css("dialog")) == 0 and not has_stored(tab, lent_to(3))
}
