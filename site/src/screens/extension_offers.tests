import test_tabs { BrowserTab, css, open_tab }
import ../helpers {
  add_reel, download_list, finding, has_stored, has_stored_nothing, import_and_check, open_desk,
  open_preview, preview_list, problem, rows, store_records, stretch_places, unknowns,
}
import ../sample

with test_tabs

const second_episode = """
  TITLE: Second Episode
  001  R-101  V  C      00:09:55:00 00:10:05:00 10:00:00:00 10:00:10:00
  002  A-12   V  C      00:06:50:00 00:07:00:00 10:00:10:00 10:00:20:00
  003  A-12   V  C      00:07:00:00 00:07:00:00 10:00:20:00 10:00:20:00
  003  R-114  V  D 025  00:01:00:00 00:01:10:00 10:00:20:00 10:00:30:00
  """

const dawn = """
  004  AX     V  C      00:12:00:00 00:12:02:00 10:00:30:00 10:00:32:00
  * FROM CLIP NAME: dawn.mov
  """

const harbor_box = "Extend R-101 Harbor at dawn"
const harbor_offer = "R-101 Harbor at dawn | 00:00:00:00 – 00:10:00:00 | 00:00:00:00 – 00:10:05:00"

const aerial_offer =
  "A-12 The coast from the air | 00:00:00:00 – 00:07:00:00 | 00:00:00:00 – 00:07:01:00"

const harbor_gap = "10:00:05:00 – 10:00:10:00 5 s | R-101 Harbor at dawn 00:10:00:00 – 00:10:05:00"

const aerial_gap =
  "10:00:20:00 – 10:00:21:00 1 s | A-12 The coast from the air 00:07:00:00 – 00:07:01:00"

fn offers(tab: BrowserTab) -> List<Text> { rows(tab, "Reels to extend") }

// Where each unidentified stretch is in the program.
fn unknown_places(tab: BrowserTab) -> List<Text> { unknowns(tab).map(it => it.cut_text(" | ").0) }

// The running times of R-101 and A-12.
fn running_times(tab: BrowserTab) -> List<Text> {
  tab.click("Reels")
  listed = rows(tab, "All reels")
  ["R-101", "A-12"].map(code => {
    row = listed.first_where(it => it.starts_with(code)) else panic("the reel isn't listed")
    row.split_text(" | ").list()[2]
  })
}

test "reels are offered, and none is extended unless it's chosen" {
  set_time_limit(120s)
  tab = open_preview(second_episode)
  expect offers(tab) == [harbor_offer, aerial_offer] and not tab.is_checked(harbor_box)
  if each(false, true) {
    tab.click("Extend all")
    tab.click("Extend none")
  }

  expect unknown_places(tab) == ["10:00:00:00 – 10:00:10:00", "10:00:20:00 – 10:00:21:00"]
  import_and_check(tab)
  expect finding(tab) == "11 s of 30 s must be cleared or cut, in 2 stretches."
  expect stretch_places(tab).all(it => it.ends_with("No recorded source"))
  expect running_times(tab) == ["00:10:00:00", "00:07:00:00"]
}

test "one step extends all the reels, once the list is imported" {
  set_time_limit(120s)
  tab = open_preview(second_episode)
  tab.click("Extend all")
  expect tab.is_checked(harbor_box) and tab.is_disabled("Extend all")
  expect offers(tab) == [harbor_offer, aerial_offer] and tab.is_visible("There are none.")
  expect has_stored_nothing(tab)
  import_and_check(tab)
  tab.reload()
  tab.type("First day", "2027-01-01")
  tab.type("Last day", "2030-12-31")
  expect finding(tab) == "6 s of 30 s must be cleared or cut, in 2 stretches."
  expect stretch_places(tab) == [harbor_gap, aerial_gap]
  expect running_times(tab) == ["00:10:05:00", "00:07:01:00"]
}

test "one Undo takes back the program and the extensions" {
  set_time_limit(120s)
  tab = open_preview(second_episode)
  tab.click("Extend all")
  tab.click("Import")
  expect running_times(tab) == ["00:10:05:00", "00:07:01:00"]
  tab.click("Undo")
  expect has_stored(tab, sample.archive().records)
}

test "a reel that's taken back, or whose shot has a speed change, isn't extended" {
  set_time_limit(120s)
  is_sped_up = each(false, true)
  note = if is_sped_up { "\nM2   R-101   050.0   00:09:55:00" } else { "" }
  tab = open_preview(second_episode.replace("\n002", "{note}\n002"))
  tab.click("Extend all")
  if is_sped_up { expect offers(tab) == [aerial_offer] } else { tab.click(harbor_box) }
  expect unknown_places(tab) == ["10:00:00:00 – 10:00:10:00"]
  import_and_check(tab)
  expect finding(tab) == "11 s of 30 s must be cleared or cut, in 2 stretches."
  expect stretch_places(tab) == ["10:00:00:00 – 10:00:10:00 10 s | No recorded source", aerial_gap]
  expect running_times(tab) == ["00:10:00:00", "00:07:01:00"]
}

test "a reel grows for every name that stands for it" {
  set_time_limit(120s)
  tab = open_preview("{second_episode}\n{dawn}")
  tab.type("Source for dawn.mov", "Reel R-101 Harbor at dawn")
  tab.click("Extend all")
  expect offers(tab) == [harbor_offer.replace("00:10:05:00", "00:12:02:00"), aerial_offer]
  import_and_check(tab)
  expect finding(tab) == "8 s of 32 s must be cleared or cut, in 3 stretches."
  expect running_times(tab) == ["00:12:02:00", "00:07:01:00"]
}

test "a lender is never extended, and a reel's range follows the names' sources" {
  set_time_limit(120s)
  tab = open_preview("{second_episode}\n{dawn}")
  tab.type("Source for dawn.mov", "Reel R-101 Harbor at dawn")
  tab.click("Extend all")
  tab.type("Source for dawn.mov", "Borrow from Silver Harvest")
  expect offers(tab) == [harbor_offer, aerial_offer]
  expect unknown_places(tab) == ["10:00:30:00 – 10:00:32:00"]
  import_and_check(tab)
  expect stretch_places(tab)
    == [harbor_gap, aerial_gap, "10:00:30:00 – 10:00:32:00 2 s | No recorded source"]
  expect running_times(tab) == ["00:10:05:00", "00:07:01:00"]
  tab.visit("/programs/2")
  expect tab.is_visible("1961 · 6 min · Lends to The Herring Years")
}

test "a reel that's offered later, or offered again, has to be chosen then" {
  set_time_limit(120s)
  tab = open_preview("{second_episode}\n{dawn}")
  tab.click("Extend all")
  tab.type("Source for dawn.mov", "Reel C-58 The great storm")
  tab.type("Source for R-101", "Unidentified footage")
  tab.type("Source for R-101", "Reel R-101 Harbor at dawn")
  expect offers(tab).size == 3
  expect unknown_places(tab) == ["10:00:00:00 – 10:00:10:00", "10:00:30:00 – 10:00:32:00"]
  tab.click("Import")
  expect running_times(tab) == ["00:10:00:00", "00:07:01:00"]
}

test "a reel is extended at its beginning" {
  set_time_limit(120s)
  tab = open_desk()
  tab.click("Reels")
  add_reel(tab, "T9", "05:00:00:00", "10:00")
  preview_list(tab, "001  T9  V  C  04:59:58:00 05:00:03:00 01:00:00:00 01:00:05:00")
  tab.type("Program title", "Sting")
  expect offers(tab) == ["T9 | 05:00:00:00 – 05:10:00:00 | 04:59:58:00 – 05:10:00:00"]
  tab.click("Extend T9")
  import_and_check(tab)
  expect stretch_places(tab) == ["01:00:00:00 – 01:00:05:00 5 s | T9 04:59:58:00 – 05:00:03:00"]
  expect download_list(tab)
    .lines()[1]
    .starts_with("01:00:00:00,01:00:05:00,125,T9,04:59:58:00,05:00:03:00,")
  tab.click(css(".reels a"))
  expect tab.is_visible("Reel T9 · 10 min 2 s from 04:59:58:00 · Owner unknown")
}

test "a license doesn't come to cover the footage that's added before it" {
  set_time_limit(120s)
  var all = sample.archive().records
  all.reels[3].start = 90_000
  tab = open_desk()
  store_records(tab, all)
  before = stretch_places(tab)
  expect before[1].contains("H-03 Halvorsen home movies 01:01:02:12 – 01:01:20:00")
  preview_list(tab, "TITLE: Early\n1 H-03 V C 00:59:58:00 01:00:03:00 01:00:00:00 01:00:05:00")
  tab.click("Extend all")
  import_and_check(tab)
  expect stretch_places(tab)
    == ["01:00:00:00 – 01:00:02:00 2 s | H-03 Halvorsen home movies 00:59:58:00 – 01:00:00:00"]
  tab.type("Program", "The Herring Years")
  expect stretch_places(tab) == before
}

test "an import is refused whole if another tab has changed a reel, and then goes by that" {
  set_time_limit(120s)
  tab = open_preview(second_episode)
  tab.click("Extend all")
  other = open_tab("/reels/1")
  other.click("Edit details")
  other.type("Length", "11:00")
  other.click("Save")
  tab.click("Import")
  expect problem(tab).starts_with("Nothing was imported, because the source for “R-101”")
  expect running_times(other) == ["00:11:00:00", "00:07:00:00"]
  expect offers(tab) == [aerial_offer]
  import_and_check(tab)
  expect finding(tab) == "6 s of 30 s must be cleared or cut, in 2 stretches."
  expect running_times(tab) == ["00:11:00:00", "00:07:01:00"]
}

test "two names that saw different versions of a reel are brought together by a refusal" {
  set_time_limit(120s)
  tab = open_preview("{second_episode}\n{dawn}")
  var all = sample.archive().records
  all.reels[0].owner = none
  store_records(tab, all)
  tab.type("Source for dawn.mov", "Reel R-101 Harbor at dawn")
  tab.click("Extend all")
  tab.click("Import")
  expect has_stored(tab, all)
  expect offers(tab) == [harbor_offer.replace("00:10:05:00", "00:12:02:00"), aerial_offer]
  tab.click("Import")
  expect running_times(tab) == ["00:12:02:00", "00:07:01:00"]
}

test "a shot that dissolves in is one stretch, beside the extended reel's" {
  set_time_limit(120s)
  tab = open_preview(
    second_episode.replace(
      "R-114  V  D 025  00:01:00:00 00:01:10:00",
      "N-2207 V  D 025  00:05:00:00 00:05:10:00",
    )
  )
  tab.click("Extend all")
  import_and_check(tab)
  expect finding(tab) == "15 s of 30 s must be cleared or cut, in 3 stretches."
  expect stretch_places(tab) == [
    harbor_gap,
    "10:00:20:00 – 10:00:30:00 10 s | N-2207 The fleet sails 00:05:00:00 – 00:05:10:00",
    aerial_gap,
  ]
}

test "the offers fit a phone" {
  set_time_limit(120s)
  tab = open_preview(second_episode)
  tab.resize(360, 800)
  expect not tab.overflows_horizontally(css("html"))
}
