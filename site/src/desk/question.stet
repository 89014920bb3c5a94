// The question on the desk. It stays there while the clerk visits other screens or reloads.
import json { Json }
import storage
import time
import ../clock
import ../rules/drafts { RightsDraft }
import ../rules/records { ProgramId }
import ../sample

pub data Question is Json { program: ProgramId, wanted: RightsDraft }

live store = storage.slot("question", example(clock.today), area: :session, shows_notice: false)

pub live latest = @store.value

// The territory field is empty whenever the desk is opened, so what's typed there isn't kept.
pub fn remember(asked: Question) {
  @store.set(Question { ..asked, wanted: RightsDraft { ..asked.wanted, unpicked: "" } })
}

fn example(first: time.Date) -> Question {
  last = time.Date.of(first.year + 3, 12, 31)
  wanted = RightsDraft {
    territories: [:united_states, :australia],
    outlets: [:streaming],
    first,
    last,
  }

  Question { program: sample.featured, wanted }
}
