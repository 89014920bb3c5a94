import clock { FakeClock }
import test_tabs { css, open_tab }
import time
import ./helpers { finding, has_stored, open_desk, store_records, store_text }
import ./rules/fixtures { license, program, reel, span, streaming, with_reel }
import ./rules/terms { years }
import ./rules/territories { Territory }
import ./sample

with test_tabs

test "the README's example runs as shown, before, during and after its term" {
  set_time_limit(120s)
  today = each("2020-06-01", "2029-06-01", "2045-06-01")
  noon = time.parse("{today}T12:00:00Z") else panic("it's no date")
  with Clock = FakeClock { ms: noon.ms() } {
    tab = open_tab("/")
    expect tab.value("First day") == today
    tab.type("First day", "2027-01-01")
    tab.type("Last day", "2030-12-31")
    at_first = "1 min 17 s 13 fr of 12 min must be cleared or cut, in 2 stretches."
    expect tab.texts(css(".stamp")) == ["Not cleared"] and finding(tab) == at_first

    tab.click("License stretch 2")
    tab.type("Reference", "HAL-4")
    tab.click("Save")
    expect finding(tab) == "1 min of 12 min must be cleared or cut, in 1 stretch."
    tab.click("Make a cleared cut")
    expect tab.texts(css(".verdict h2")) == ["The Herring Years (cut 1) 1974"]
    expect tab.texts(css(".stamp")) == ["Cleared"]
    expect finding(tab) == "Every frame of its 11 min is licensed for this use."

    for _ in 0..2 { tab.click("Undo") }
    expect finding(tab) == at_first and has_stored(tab, sample.archive().records)
  }
}

test "an unknown address offers a way back" {
  expect open_tab("/nowhere").is_visible("Go to the clearance desk")
}

test "a saved register that can't be read is reported" {
  tab = open_tab("/programs")
  expect tab.count(css(".alert")) == 0
  store_text(tab, "damaged")
  expect tab.has_text(css(".alert"), "can't be read")
}

test "a saved program can't hide unidentified footage past its end" {
  var all = with_reel([program(1, [(reel(7), 0, 50), (:unidentified, 0, 50)])])
  all.licenses.push(license(1, 7, span(0, 50), streaming(Territory.all, years(2000, none))))
  tab = open_desk()
  store_records(tab, all)
  expect finding(tab) == "2 s of 4 s must be cleared or cut, in 1 stretch."

  all.programs[0].length = 50
  store_records(tab, all)
  expect tab.texts(css(".stamp")) == ["Not cleared"]
  expect finding(tab) == "2 s of 4 s must be cleared or cut, in 1 stretch."
  expect tab.has_text(css(".alert"), "can't be read, so this is an earlier copy")
  tab.reload()
  expect tab.texts(css(".verdict h2")) == ["The Herring Years 1974"]
  expect tab.has_text(css(".alert"), "can't be read, so this is the sample archive")
}

test "every screen fits a phone, a tablet and a small laptop" {
  set_time_limit(120s)
  tab = open_tab("/")
  tab.resize(each(360, 800, 1040), 800)
  for address in [
    "/", "/programs", "/programs/3", "/reels", "/reels/3", "/licenses", "/owners",
    "/programs/import",
  ] {
    tab.visit(address)
    expect not tab.overflows_horizontally(css("html"))
  }
}

test "no timecode of a gap is cut off" {
  set_time_limit(120s)
  tab = open_tab("/")
  for width in [360, 1040, 1400] {
    tab.resize(width, 800)
    for cell in ["00:05:00:00 – 00:06:00:00", "00:00:30:00 – 00:01:30:00"] {
      expect not tab.overflows_horizontally(css("td", showing: cell))
    }
  }
}

test "clicking and typing at random breaks nothing" {
  set_time_limit(120s)
  open_tab(each("/", "/programs/2", "/reels/4", "/licenses")).run_random_steps(80)
}
