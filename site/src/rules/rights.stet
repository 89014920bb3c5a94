// Rights, and the one sum that's done with them: taking those that are held from those that are
// wanted.
import json { Json }
import ./outlets { Outlet }
import ./saved_places { SavedPlace, pack, unpack }
import ./spans { Span, any_has }
import ./terms { Term }
import ./territories { Territory }

// Every listed outlet in every listed territory, on every day of the term. It's what a license
// grants, and what a request asks for. It can't be empty, or any footage at all would clear for it.
pub data Rights { territories: List<Territory>, outlets: List<Outlet>, term: Term }
  where @territories.size > 0 and @outlets.size > 0

pub data SavedRights is Json { territories: List<SavedPlace>, outlets: List<Outlet>, term: Term }

pub Rights is StandIn {
  fn stand_in(self) -> SavedRights {
    SavedRights { territories: pack(@territories), outlets: @outlets, term: @term }
  }

  fn from_stand_in(take saved: SavedRights) -> Rights? {
    places = unpack(saved.territories)
    if places.is_empty() or saved.outlets.is_empty() { return none }
    Rights { territories: places, outlets: saved.outlets, term: saved.term }
  }
}

// The smallest use that there is: one outlet in one territory, on one day.
pub data Showing { territory: Territory, outlet: Outlet, day: Int }

pub spec fn Rights.includes(self, showing: Showing) -> Bool {
  @territories.has(showing.territory)
    and @outlets.has(showing.outlet)
    and @term.days().has(showing.day)
}

pub spec fn any_includes(list: [Rights], showing: Showing) -> Bool {
  any rights in list { rights.includes(showing) }
}

// Rights are never empty, and a proof can name this showing to see that.
pub spec fn Rights.first_showing(self) -> Showing {
  claim @includes(result)

  Showing { territory: @territories[0], outlet: @outlets[0], day: @term.days().from }
}

// The part of these rights that none of those held covers. Several may cover it between them, as
// when one term begins on the day after another ends.
pub fn Rights.without(self, held: [Rights]) -> List<Rights> {
  claim every showing: Showing {
    any_includes(result, showing) == (@includes(showing) and not any_includes(held, showing))
  }

  // Most territories are licensed alike, so the sum is done for just one of each kind.
  pairs = with_peers(@territories, held)
  few = Rights { ..self, territories: Set.of(pairs.map(it => it.peer)).keys() }
  blocks = few.without_in_turn(held)
  prove every it in pairs {
    every showing: Showing {
      if showing.territory == it.territory {
        any_includes(blocks, Showing { ..showing, territory: it.peer })
          == (@includes(showing) and not any_includes(held, showing))
      }
    }
  }

  blocks.map(block => block.spread_over(pairs))
}

fn Rights.spread_over(self, pairs: [Pair]) -> Rights {
  claim every showing: Showing {
    result.includes(showing) == any it in pairs {
      it.territory == showing.territory and @includes(Showing { ..showing, territory: it.peer })
    }
  }

  Rights {
    ..self,
    territories: pairs.filter(it => @territories.has(it.peer)).map(it => it.territory),
  }
}

data Pair { territory: Territory, peer: Territory }

// A territory's peer is the first that's named by just the same of the rights that are held.
fn with_peers(places: [Territory], held: [Rights]) -> List<Pair> {
  claim result.map(it => it.territory) == places
  claim every it in result {
    every rights in held {
      rights.territories.has(it.peer) == rights.territories.has(it.territory)
    }
  }

  var firsts = Map<List<Bool>, Territory>(), pairs = List<Pair>()
  for territory in places {
    invariant every kind, first in firsts { kind == held.map(it => it.territories.has(first)) }

    peer = firsts.get_or_insert(held.map(it => it.territories.has(territory)), territory)
    pairs.push(Pair { territory, peer })
  }

  pairs
}

fn Rights.without_in_turn(self, held: [Rights]) -> List<Rights> {
  claim every showing: Showing {
    any_includes(result, showing) == (@includes(showing) and not any_includes(held, showing))
  }

  var slots = List<Slot>()
  for done, territory in @territories {
    invariant every showing: Showing {
      any_slot_includes(slots, showing)
        == (@territories[..done].has(showing.territory)
          and @includes(showing)
          and not any_includes(held, showing))
    }

    slots.append(@missing_in(territory, held))
  }

  gather(slots)
}

// The days of the term on which all of these outlets are held, in all of these territories.
pub fn Rights.days_covered_by(self, held: [Rights]) -> List<Span> {
  claim every day: Int {
    any_has(result, day)
      == (@term.days().has(day) and every showing: Showing {
        if showing.day == day and @includes(showing) { any_includes(held, showing) }
      })
  }

  missing = @without(held)
  prove every block in missing {
    every day: Int {
      block.term.days().has(day) == block.includes(Showing { ..block.first_showing(), day })
    }
  }

  @term.days().without(missing.map(block => block.term.days()))
}

fn Rights.missing_in(self, territory: Territory, held: [Rights]) -> List<Slot> {
  claim every showing: Showing {
    any_slot_includes(result, showing)
      == (showing.territory == territory
        and @outlets.has(showing.outlet)
        and @term.days().has(showing.day)
        and not any_includes(held, showing))
  }

  days = @term.days()
  var slots = List<Slot>()
  for done, outlet in @outlets {
    invariant every showing: Showing {
      any_slot_includes(slots, showing)
        == (showing.territory == territory
          and @outlets[..done].has(showing.outlet)
          and days.has(showing.day)
          and not any_includes(held, showing))
    }

    slots.append(missing_slots(held, territory, outlet, days))
  }

  slots
}

// One outlet in one territory, for a term.
data Slot { territory: Territory, outlet: Outlet, term: Term }

spec fn any_slot_includes(slots: [Slot], showing: Showing) -> Bool {
  any slot in slots {
    slot.territory == showing.territory
      and slot.outlet == showing.outlet
      and slot.term.days().has(showing.day)
  }
}

fn missing_slots(held: [Rights], territory: Territory, outlet: Outlet, days: Span) -> List<Slot> {
  require terms.all_time.from <= days.from and days.to <= terms.all_time.to
  claim every showing: Showing {
    any_slot_includes(result, showing)
      == (showing.territory == territory
        and showing.outlet == outlet
        and days.has(showing.day)
        and not any_includes(held, showing))
  }

  missing = days.without(days_held(held, territory, outlet))
  missing.map(span => Slot { territory, outlet, term: terms.from_days(span) })
}

fn days_held(held: [Rights], territory: Territory, outlet: Outlet) -> List<Span> {
  claim every showing: Showing {
    if showing.territory == territory and showing.outlet == outlet {
      any_has(result, showing.day) == any_includes(held, showing)
    }
  }

  held
    .filter(rights => rights.outlets.has(outlet) and rights.territories.has(territory))
    .map(rights => rights.term.days())
}

// Gathers slots that have the same term into blocks, so that hundreds read as a few lines.
fn gather(slots: [Slot]) -> List<Rights> {
  claim every showing: Showing {
    any_includes(result, showing) == any_slot_includes(slots, showing)
  }

  var blocks = List<Rights>()
  for done, slot in slots {
    invariant every showing: Showing {
      if any_includes(blocks, showing) { any_slot_includes(slots, showing) }
    }

    invariant every earlier in slots[..done] {
      any block in blocks { block.has_slot(earlier) }
    }

    if not blocks.any(block => block.has_slot(slot)) { blocks.push(block_around(slots, slot)) }
  }

  blocks
}

fn Rights.has_slot(self, slot: Slot) -> Bool {
  @term == slot.term and @outlets.has(slot.outlet) and @territories.has(slot.territory)
}

fn block_around(slots: [Slot], slot: Slot) -> Rights {
  proved require slots.has(slot)
  claim result.has_slot(slot)
  claim every showing: Showing {
    if result.includes(showing) { any_slot_includes(slots, showing) }
  }

  places = territories_with(slots, slot.outlet, slot.term)
  alike = Outlet.all.filter(outlet => territories_with(slots, outlet, slot.term) == places)
  Rights { territories: places, outlets: alike, term: slot.term }
}

fn territories_with(slots: [Slot], outlet: Outlet, term: Term) -> List<Territory> {
  claim every territory: Territory {
    result.has(territory) == slots.has(Slot { territory, outlet, term })
  }

  slots.filter(slot => slot.outlet == outlet and slot.term == term).map(slot => slot.territory)
}
