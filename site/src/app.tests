import test_tabs { css, open_tab }
import ./helpers { finding, open_desk, store_records, store_text }
import ./rules/fixtures { license, program, reel, span, streaming, with_reel }
import ./rules/terms { years }
import ./rules/territories { Territory }

with test_tabs

test "an unknown address offers a way back" {
  expect open_tab("/nowhere").is_visible("Go to the clearance desk")
}

test "a saved register that can't be read is reported" {
  tab = open_tab("/programs")
  expect tab.count(css(".alert")) == 0
  store_text(tab, "damaged")
  expect tab.has_text(css(".alert"), "can't be read")
}

test "a saved program can't hide unidentified footage past its end" {
  var all = with_reel([program(1, [(reel(7), 0, 50), (:unidentified, 0, 50)])])
  all.licenses.push(license(1, 7, span(0, 50), streaming(Territory.all, years(2000, none))))
  tab = open_desk()
  store_records(tab, all)
  expect finding(tab) == "2 s of 4 s must be cleared or cut, in 1 stretch."

  all.programs[0].length = 50
  store_records(tab, all)
  expect tab.texts(css(".stamp")) == ["Not cleared"]
  expect finding(tab) == "2 s of 4 s must be cleared or cut, in 1 stretch."
  expect tab.has_text(css(".alert"), "can't be read, so this is an earlier copy")
  tab.reload()
  expect tab.texts(css(".verdict h2")) == ["The Herring Years 1974"]
  expect tab.has_text(css(".alert"), "can't be read, so this is the sample archive")
}

test "every screen fits a phone, a tablet and a small laptop" {
  set_time_limit(120s)
  tab = open_tab("/")
  tab.resize(each(360, 800, 1040), 800)
  for address in [
    "/", "/programs", "/programs/3", "/reels", "/reels/3", "/licenses", "/owners",
    "/programs/import",
  ] {
    tab.visit(address)
    expect not tab.overflows_horizontally(css("html"))
  }
}

test "no timecode of a gap is cut off" {
  set_time_limit(120s)
  tab = open_tab("/")
  for width in [360, 1040, 1400] {
    tab.resize(width, 800)
    for cell in ["00:05:00:00 – 00:06:00:00", "00:00:30:00 – 00:01:30:00"] {
      expect not tab.overflows_horizontally(css("td", showing: cell))
    }
  }
}

test "clicking and typing at random breaks nothing" {
  set_time_limit(120s)
  open_tab(each("/", "/programs/2", "/reels/4", "/licenses")).run_random_steps(80)
}
