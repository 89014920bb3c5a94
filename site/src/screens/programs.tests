import test_tabs { open_tab }
import ../helpers { rows }

with test_tabs

test "each program is listed with its reels, counting those that it borrows" {
  expect rows(open_tab("/programs"), "Programs") == [
    "A Century of the Coast | 2003 | 00:05:00:00 | 4 | The Herring Years",
    "Coastal News No. 212 | 1953 | 00:03:30:00 | 2 | ",
    "Silver Harvest | 1961 | 00:06:00:00 | 4 | Coastal News No. 212",
    "The Herring Years | 1974 | 00:12:00:00 | 6 | Silver Harvest",
    "Voices of the Quay | 1988 | 00:06:00:00 | 3 | ",
  ]
}
