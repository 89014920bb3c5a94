import test_tabs { css }
import ../helpers { add_territory, bar_place, finding, open_desk, rows, store_records }
import ../rules/fixtures { license, program, reel, span, streaming, with_reel }
import ../rules/terms { years }
import ../rules/territories { Territory }

with test_tabs

test "the table lists every window that all the footage shares" {
  expect rows(open_desk(), "All permitted windows") == [
    "Festival, Education | Europe | Jan 1, 2010 | Dec 31, 2033",
    "Television | United Kingdom, Ireland, Germany, Netherlands, Norway, Sweden, Denmark | Jan 1, 2019 | Dec 31, 2032",
    "Streaming | United Kingdom, Ireland, Germany, Netherlands, Norway, Sweden, Denmark | Jan 1, 2020 | Dec 31, 2032",
    "Streaming, Television | Canada, Australia, New Zealand | Jan 1, 2022 | Dec 31, 2028",
    "Festival, Education | Worldwide except Europe | Jan 1, 2025 | Dec 31, 2033",
  ]
}

test "the map shows where the request would clear, and a tile asks about its territory" {
  tab = open_desk()
  expect tab.texts(css(".tile.is-cleared")) == ["UK", "IE", "DE", "NL", "NO", "SE", "DK"]
  expect tab.texts(css(".tile.is-partly")) == ["CA", "AU", "NZ"]
  expect tab.texts(css(".legend li")) == ["The whole term (7)", "Part of it (3)", "None of it (38)"]
  expect tab.is_visible("Canada: only Jan 1, 2027 – Dec 31, 2028")
  tab.click("Norway: cleared")
  expect tab.texts(css(".tile[aria-pressed=true]")) == ["NO"]
  expect finding(tab) == "Every frame of its 12 min is licensed for this use."
}

test "the calendar shows when each outlet is open in all the chosen territories" {
  tab = open_desk()
  expect tab.texts(css(".outlet small")) == [
    "no window",
    "no window",
    "no window",
    "no window",
    "Jan 1, 2025 – Dec 31, 2033",
    "Jan 1, 2025 – Dec 31, 2033",
  ]

  // The axis is the 8,036 days from 2019 through 2040.
  expect bar_place(tab, css("[data-outlet=festival] .open")) == [27.28, 40.9]
  expect bar_place(tab, css(".calendar .ruler span", text: "2025")) == [27.28]
  expect bar_place(tab, css("[data-outlet=streaming] .wanted")) == [36.36, 18.18]
}

// Streaming and Television are open in Canada, which comes first, but not in France.
test "an outlet that's open in only one of the territories has no window" {
  set_time_limit(120s)
  tab = open_desk()
  for name in ["United States", "Australia"] { tab.click("Remove: {name}") }
  add_territory(tab, "Canada")
  expect tab.texts(css(".outlet small"))[..2] == List<Text>.filled(2, "Jan 1, 2022 – Dec 31, 2028")
  add_territory(tab, "France")
  expect tab.texts(css(".outlet small"))
    == List<Text>.filled(4, "no window") + List<Text>.filled(2, "Jan 1, 2025 – Dec 31, 2033")
}

test "the earliest and latest dates can be asked about" {
  tab = open_desk()

  // A date field takes a year of fewer than four digits to be half typed.
  tab.type("First day", "0001-01-01")
  expect tab.is_visible("Enter the first day.")
  tab.type("First day", "1000-01-01")
  tab.type("Last day", "9999-12-31")
  expect finding(tab).starts_with("12 min of 12 min")
  expect tab.texts(css(".calendar .ruler span")) == ["2000", "4000", "6000", "8000"]
}

test "a program with unidentified footage has no windows" {
  tab = open_desk()
  tab.type("Program", "A Century of the Coast")
  expect tab.is_visible(
    "There are none. No use at all is licensed for every frame of this program."
  )
}

test "a report has every window, though each territory has one of its own" {
  set_time_limit(120s)
  var all = with_reel([program(1, [(reel(7), 0, 50)])])
  for id, territory in Territory.all {
    all.licenses.push(license(id, 7, span(0, 50), streaming([territory], years(2000, 2030 + id))))
  }

  tab = open_desk()
  store_records(tab, all)
  expect rows(tab, "All permitted windows").size == 250
}
