import json
import test_tabs { css }
import ../helpers { add_territory, finding, open_desk, store_text }
import ../rules/model { Archive, Grant, Log, Scope, Splice, Which }

with test_tabs

// The first place and outlet are licensed throughout for two days. Any more of a request costs
// frames, and each part of it costs different ones.
fn patchy_archive() -> Archive {
  base = Scope { places: :first, ways: :first, since: 1, further: 1 }
  loan = Splice { footage: :borrowed(0), from: 1, more: 5 }
  Archive {
    logs: [
      Log { splices: [Splice { footage: :from_reel(0), from: 0, more: 5 }], unlogged: 0 },
      Log { splices: [loan, Splice { footage: :from_reel(1), from: 2, more: 2 }], unlogged: 0 },
      Log { splices: [loan, Splice { footage: :from_reel(2), from: 0, more: 0 }], unlogged: 0 },
      Log { splices: [loan], unlogged: 1 },
    ],
    grants: [
      Grant { reel: none, frames: none, scope: base },
      Grant { reel: 0, frames: none, scope: Scope { ..base, places: :both } },
      Grant { reel: 1, frames: none, scope: Scope { ..base, ways: :both, since: 0, further: 2 } },
      Grant { reel: none, frames: (0, 3), scope: Scope { ..base, further: none } },
    ],
  }
}

test "a request that's entered at the desk gets the model's verdict" {
  set_time_limit(120s)
  archive = patchy_archive()
  (built, films) = archive.build()
  var asked = Scope {
    places: each(Which.first, :both),
    ways: each(Which.first, :both),
    since: 1,
    further: 1,
  }

  asked = each(asked, Scope { ..asked, since: 0 }, Scope { ..asked, further: none })
  request = asked.rights()

  tab = open_desk()
  store_text(tab, json.encode(built))
  tab.click(css("label", text: "Streaming"))
  tab.click("Remove: United States")
  tab.click("Remove: Australia")
  for territory in request.territories { add_territory(tab, territory.label) }
  tab.type("First day", "{request.term.first}")
  if request.term.last is some(last) {
    tab.type("Last day", "{last}")
  } else {
    tab.click("In perpetuity")
  }

  for outlet in request.outlets { tab.click(css("label", text: outlet.label)) }

  for id, film in films {
    tab.type("Program", "Program {id}")
    lacking = film.count(still => not archive.clears(still, asked))
    if lacking == 0 {
      expect tab.texts(css(".stamp")) == ["Cleared"]
    } else {
      expect tab.texts(css(".stamp")) == ["Not cleared"]
      expect finding(tab).starts_with("{format_length(lacking)} of {format_length(film.size)} must")
    }
  }
}
