import test_tabs { css, open_tab }
import ../helpers { rows, store_records }
import ../sample

with test_tabs

test "each program is listed with its reels, counting those that it borrows" {
  expect rows(open_tab("/programs"), "Programs") == [
    "A Century of the Coast | 2003 | 00:05:00:00 | 4 | The Herring Years",
    "Coastal News No. 212 | 1953 | 00:03:30:00 | 2 | ",
    "Silver Harvest | 1961 | 00:06:00:00 | 4 | Coastal News No. 212",
    "The Herring Years | 1974 | 00:12:00:00 | 6 | Silver Harvest",
    "Voices of the Quay | 1988 | 00:06:00:00 | 3 | ",
  ]
}

test "programs that share a title are told apart wherever one is chosen" {
  var all = sample.archive().records
  all.programs[3].title = "Silver Harvest"
  all.programs[4] = Program { ..all.programs[4], title: "silver  harvest", year: none }
  tab = open_tab("/")
  store_records(tab, all)
  namesakes: List<Text> = [
    "Silver Harvest (1961, 6 min)",
    "Silver Harvest (1988, 6 min)",
    "silver harvest (5 min)",
  ]
  expect tab.texts(css("option")).sorted()
    == (namesakes + ["Coastal News No. 212", "The Herring Years"]).sorted()
  tab.type("Program", namesakes[1])
  expect tab.texts(css(".verdict h2")) == ["Silver Harvest 1988"]

  tab.visit("/programs/3")
  tab.click("Add passage")
  lenders: List<Text> =
    ["Borrow from Coastal News No. 212"] + namesakes.map(it => "Borrow from {it}")

  // They're offered for the source, and again for the second source.
  expect tab.texts(css("option[value^=program]")) == lenders + lenders
}
