import test_tabs { css }
import ../helpers { add_territory, finding, open_desk, stretches }

with test_tabs

test "a use that isn't cleared lists each stretch, its source frames and what it lacks" {
  tab = open_desk()
  expect tab.texts(css(".stamp")) == ["Not cleared"]
  expect tab.texts(css(".asked"))
    == ["Streaming · United States, Australia · Jan 1, 2027 – Dec 31, 2030"]
  expect finding(tab) == "1 min 17 s 13 fr of 12 min must be cleared or cut, in 2 stretches."
  expect stretches(tab) == [
    "1 | 00:05:00:00 – 00:06:00:00 1 min"
      + " | C-58 The great storm 00:00:30:00 – 00:01:30:00 via Silver Harvest › Coastal News No. 212"
      + " | Streaming · United States, Australia · Jan 1, 2029 – Dec 31, 2030"
      + " Ask Coastal Television (rights@coastal.example)",
    "2 | 00:06:42:12 – 00:07:00:00 17 s 13 fr"
      + " | H-03 Halvorsen home movies 00:01:02:12 – 00:01:20:00 via Silver Harvest"
      + " | Streaming · United States · Jan 1, 2027 – Dec 31, 2030"
      + " Ask Estate of Ingrid Halvorsen (liv@halvorsen.example)",
  ]
}

test "a use is cleared through a license's last day, and not a day longer" {
  tab = open_desk()
  tab.click("Remove: United States")
  tab.type("Last day", "2028-12-31")
  expect tab.texts(css(".stamp")) == ["Cleared"] and stretches(tab).is_empty()
  expect finding(tab) == "Every frame of its 12 min is licensed for this use."
  tab.type("Last day", "2029-01-01")
  expect tab.is_visible("Streaming · Australia · on Jan 1, 2029")
}

test "one more territory or outlet, or perpetuity, can stop a use" {
  tab = open_desk()
  tab.click("Remove: United States")
  tab.type("Last day", "2028-12-31")
  add_territory(tab, "France")
  expect finding(tab) == "17 s 13 fr of 12 min must be cleared or cut, in 1 stretch."
  tab.click(css("label", text: "Cinema"))
  expect finding(tab).starts_with("1 min 17 s 13 fr of")
  tab.click("In perpetuity")
  expect finding(tab).starts_with("4 min 47 s 13 fr of")
}

test "footage with no source or no license is never cleared" {
  set_time_limit(120s)
  tab = open_desk()
  tab.type("Program", "A Century of the Coast")
  found = stretches(tab)
  expect found[1]
    == "2 | 00:02:00:00 – 00:02:20:00 20 s | No recorded source | Anything: no license is recorded Find and log its reel first | "
  expect found[2].contains("00:05:00:00 – 00:06:00:00 | Anything: no license is recorded")
}

test "a request that's incomplete gets advice, and no verdict" {
  tab = open_desk()
  tab.type("Last day", "2026-12-31")
  expect tab.is_visible("The last day can't be before the first.") and finding(tab) == ""
  tab.type("Last day", "")
  expect tab.is_visible("Enter the last day, or tick “In perpetuity”.")
  tab.click("Remove: United States")
  tab.click("Remove: Australia")
  expect tab.is_visible("Choose at least one territory.")
  tab.click(css("label", text: "Streaming"))
  expect tab.is_visible("Choose at least one outlet.") and finding(tab) == ""
}

test "a date that can't be read takes the verdict away, and doesn't leave the old one" {
  set_time_limit(120s)
  tab = open_desk()
  tab.type("Program", "Voices of the Quay")
  expect tab.texts(css(".stamp")) == ["Cleared"]
  tab.type(each("First day", "Last day"), each("", "20301-12-31"))
  expect tab.texts(css(".stamp")).is_empty()
}

test "each outlet's box asks for that outlet" {
  tab = open_desk()
  tab.click(css("label", text: "Streaming"))
  for name in ["Streaming", "Television", "Cinema", "Home video", "Festival", "Education"] {
    tab.click(css("label", text: name))
    expect tab.texts(css(".asked"))[0].starts_with("{name} · ")
    tab.click(css("label", text: name))
  }
}

test "the question outlasts another screen and a reload" {
  tab = open_desk()
  tab.type("Program", "Voices of the Quay")
  tab.click("Programs")
  tab.click("Clearance")
  tab.reload()
  expect finding(tab) == "Every frame of its 6 min is licensed for this use."
  expect tab.value("Last day") == "2030-12-31"
}

test "a country can be left out of a region" {
  set_time_limit(120s)
  tab = open_desk()
  add_territory(tab, "Worldwide")
  add_territory(tab, "Except France")
  expect tab.is_visible("Streaming · Worldwide except France · Jan 1, 2027 – Dec 31, 2030")
  add_territory(tab, "France")
  expect tab.is_visible("Streaming · Worldwide · Jan 1, 2027 – Dec 31, 2030")
}

test "entering a country that's already asked for doesn't take it out" {
  set_time_limit(120s)
  tab = open_desk()
  tab.type("Last day", "2028-12-31")
  if each(false, true) { add_territory(tab, "North America") }
  (asked, chips) = (tab.texts(css(".asked")), tab.texts(css(".chip")))
  tab.type("Add a territory", "United States")
  tab.press("enter")
  expect tab.texts(css(".stamp")) == ["Not cleared"]
  expect tab.texts(css(".asked")) == asked
  expect chips.size == 2 and tab.texts(css(".chip")) == chips
}

test "a country that's entered by its short name is the one that's asked about" {
  set_time_limit(120s)
  tab = open_desk()
  tab.type("Last day", "2028-12-31")
  tab.click("Remove: United States")
  for typed in ["US", "UK", "Turkey"] {
    tab.type("Add a territory", typed)
    tab.press("enter")
  }

  expect tab.texts(css(".asked")) == [
    "Streaming · United States, United Kingdom, Türkiye, Australia · Jan 1, 2027 – Dec 31, 2028",
  ]
  expect tab.texts(css(".stamp")) == ["Not cleared"]
}

test "there's no stamp while a territory has been typed but not picked" {
  set_time_limit(120s)
  tab = open_desk()
  tab.click("Remove: United States")
  tab.type("Last day", "2028-12-31")
  expect tab.texts(css(".stamp")) == ["Cleared"]
  tab.type("Add a territory", "France")
  tab.press("tab")
  expect tab.texts(css(".stamp")).is_empty()
  expect tab.is_visible("Pick “France” from the list of territories, or erase it.")

  // The field comes back empty, so the desk mustn't go on waiting for it.
  tab.click("Programs")
  tab.click("Clearance")
  expect tab.value("Add a territory") == "" and tab.texts(css(".stamp")) == ["Cleared"]
}

test "a place that isn't a country isn't steered to a “Rest of” entry" {
  set_time_limit(120s)
  tab = open_desk()
  tab.type("Add a territory", "Scotland")
  expect tab.is_visible("No country or region has that name.")
}
