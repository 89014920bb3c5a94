import test_tabs { BrowserTab, css, open_tab }
import ../helpers { has_stored, problem, store_records, stored_text }
import ../rules/fixtures { license, program, reel, span, streaming, with_reel }
import ../rules/records { Owner, OwnerId, Records, Reel, ReelId }
import ../rules/terms { years }

with test_tabs

// Every way to open a form on a record.
table Opening  | noun: Str | address: Str  | button: Str      | field: Str {
  owner        | "owner"   | "/owners"     | "Edit Spare"     | "Contact"
  reel         | "reel"    | "/reels/8"    | "Edit details"   | "Title"
  program      | "program" | "/programs/1" | "Edit details"   | "Program title"
  passage      | "passage" | "/programs/1" | "Edit passage 2" | "In point"
  license      | "license" | "/licenses"   | "Edit L-1"       | "Note"
  reel_license | "license" | "/reels/7"    | "Edit L-1"       | "Note"
}

// Nothing refers to the records that those forms open, so any of them could be deleted.
fn start() -> Records {
  var all = with_reel([program(1, [(reel(7), 0, 50), (reel(7), 0, 75)])])
  all.owners.push(Owner { id: OwnerId(2), name: "Spare" })
  all.reels.push(Reel { ..all.reels[0], id: ReelId(8), code: "R-8" })
  all.licenses.push(license(1, 7, span(0, 50), streaming([:japan], years(2000, 2030))))
  all
}

fn changed(form: Opening) -> Records {
  var all = start()
  match form {
    :owner => all.owners[1].name = "Renamed"
    :reel => all.reels[1].length = 200
    :program => all.programs[0].year = 1999
    :passage => all.programs[0].passages[1].frames = span(1, 76)
    :license | :reel_license => all.licenses[0].rights.term = years(2000, 2010)
  }

  all
}

fn deleted(form: Opening) -> Records {
  var all = start()
  match form {
    :owner => all.owners.truncate(1)
    :reel => all.reels.truncate(1)
    :program => all.programs.clear()
    :passage => all.programs[0].passages.truncate(1)
    :license | :reel_license => all.licenses.clear()
  }

  all
}

// Opens the form, and types "1" in one of its fields.
fn open_form(form: Opening) -> BrowserTab {
  tab = open_tab(form.address)
  store_records(tab, start())
  tab.click(form.button)
  tab.type(form.field, "1")
  tab
}

test "no form saves or deletes a record that's been changed or deleted since it opened" {
  set_time_limit(120s)
  form = Opening.all[each(0..Opening.all.size)]
  (outside, verb) =
    each((changed(form), "changed"), (deleted(form), "deleted"), (Records.empty(), "deleted"))
  tab = open_form(form)
  store_records(tab, outside, is_heard: each(true, false))
  for button in each(["Save", "Delete"], ["Delete", "Save"]) {
    tab.click(button)
    expect has_stored(tab, outside)
    expect problem(tab).starts_with("This {form.noun} has been {verb} in another tab")
    expect tab.value(form.field) == "1"
  }
}

test "every form saves and deletes beside a change to another record" {
  set_time_limit(120s)
  form = Opening.all[each(0..Opening.all.size)]
  var outside = start()
  outside.owners[0].contact = "Borealis"
  if form == :passage { outside.programs[0].passages[0].frames = span(1, 51) }
  tab = open_form(form)
  store_records(tab, outside, is_heard: each(true, false))
  tab.click(each("Save", "Delete"))
  expect not has_stored(tab, outside) and stored_text(tab).contains("Borealis")
  expect tab.count(css("dialog")) == 0
}
