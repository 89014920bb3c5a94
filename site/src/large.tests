// A register of a realistic size.
import json
import test_tabs { css, open_tab }
import ./helpers {
  add_owner, finding, open_desk, open_preview, preview_list, store_records, store_text, stored_text,
}
import ./rules/fixtures { lender, license, program, reel, span, with_reel }
import ./rules/outlets { Outlet }
import ./rules/records { Records, Reel, ReelId }
import ./rules/register { Register }
import ./rules/rights { Rights }
import ./rules/terms { years }
import ./rules/territories { Territory }
import ./rules/timecode { format }

with test_tabs

// It has 100 programs of 100 passages, and a compilation that borrows five of them whole. Of its
// 500 reels, all but the last ten have two licenses.
fn large_register() -> Register {
  reels = List.filled_by(500, id => Reel {
    id: ReelId(id),
    code: "R-{id}",
    title: "Reel",
    length: 9000,
    owner: none,
  })

  var programs = List.filled_by(
    100,
    id => program(id, List.filled_by(100, i => (reel((id * 100 + i) % 500), 0, 250))),
  )
  programs.push(program(100, List.filled_by(5, id => (lender(id), 0, 25_000))))
  licenses = List.filled_by(980, id => {
    term = if id % 2 == 0 { years(1950 + id % 60, 2028) } else { years(2029, 2040 + id % 50) }
    license(id, id / 2, span(0, 9000), Rights {
      territories: Territory.all,
      outlets: Outlet.all,
      term,
    })
  })

  Register.of(Records { ..with_reel(programs), reels, licenses })
}

test "a compilation of 500 shots is answered" {
  set_time_limit(180s)
  tab = open_tab("/")
  store_text(tab, json.encode(large_register()))
  tab.type("Program", "Program 100")
  expect finding(tab) == "1 min 40 s of 1 h 23 min 20 s must be cleared or cut, in 10 stretches."
  expect tab.count(css(".strip .shot")) == 500
}

// The whole world, as it was written when each “Rest of” entry was one territory.
const old_world = """
  united_states canada mexico colombia peru brazil chile argentina other_americas united_kingdom
  ireland france germany netherlands belgium switzerland austria italy spain portugal greece
  norway sweden finland denmark poland czechia ukraine other_europe turkey israel emirates
  other_middle_east morocco egypt nigeria kenya south_africa other_africa china south_korea japan
  india singapore indonesia australia new_zealand other_asia_pacific
  """

test "a large register that an earlier version saved opens, and an edit to it still fits" {
  set_time_limit(180s)
  var all = large_register().records
  for edit it in all.licenses { it.rights.territories = [:japan] }
  saved = fixtures.as_saved(all).replace(`["japan"]`, json.encode(old_world.words().list()))
  tab = open_tab("/owners")
  store_text(tab, saved)
  add_owner(tab, "Aurora Films")
  expect tab.count(css(".alert")) == 0
  tab.reload()
  expect tab.is_visible("Aurora Films") and tab.is_visible("980")

  // A browser keeps about 5 MB, so the new countries mustn't make a Worldwide license any longer.
  expect stored_text(tab).size < saved.size + 100
}

// It has 2,000 events of two seconds, from 200 names. Every tenth comes in by a dissolve.
fn long_list() -> Text {
  var text = "TITLE: Long\n"
  for i in 0..2000 {
    (from, at) = (100 * i, 90_000 + 50 * i)
    var kind = "C"
    if i % 10 == 9 {
      out = format(from - 50)
      text += "{i + 1} TAPE{(i - 1) % 200} V C {out} {out} {format(at)} {format(at)}\n"
      kind = "D 012"
    }

    times = [from, from + 50, at, at + 50].map(it => format(it)).join(" ")
    text += "{i + 1} TAPE{i % 200} V {kind} {times}\n"
  }

  text
}

test "a list of 2,000 events is imported with 200 new reels, and none of it is cleared" {
  set_time_limit(240s)
  tab = open_preview(long_list())
  tab.click("Make all unmatched names new reels")
  expect tab.is_visible("There are none.")
  tab.click("Import")
  expect tab.is_visible("1 h 6 min 40 s from 01:00:00:00")
  tab.click("Check its rights")
  tab.reload()
  expect finding(tab).starts_with("1 h 6 min 40 s of 1 h 6 min 40 s must be cleared or cut")
  expect tab.count(css(".reels li")) == 200
}

test "a list of 2,000 events extends 200 reels at both ends, under passages and licenses" {
  set_time_limit(240s)
  var all = large_register().records
  for at, edit it in all.reels { (it.code, it.start) = ("TAPE{at}", 20_000) }
  tab = open_desk()
  store_records(tab, all)
  preview_list(tab, long_list())
  tab.click("Extend all")
  expect tab.is_visible("1–25 of 200") and tab.is_visible("There are none.")
  tab.click("Import")
  expect tab.is_visible("1 h 6 min 40 s from 01:00:00:00")
  tab.visit("/reels/1")
  expect tab.is_visible("Reel TAPE1 · 2 h 2 s from 00:00:04:00 · Owner unknown")
  tab.visit("/")
  tab.type("Program", "Program 100")
  expect finding(tab) == "1 min 40 s of 1 h 23 min 20 s must be cleared or cut, in 10 stretches."
}
