// The fields for how, where and when, which a request and a license share.
import json { Json }
import time { Date }
import ../rules/outlets { Outlet }
import ../rules/rights { Rights }
import ../rules/terms { Term }
import ../rules/territories { Territory }
import ./reading { Reading }
import ./territory_picker { TerritoryPicker }

// Rights that are still being filled in. Perpetuity has to be ticked, so that a last day that's
// been forgotten or half typed never means forever.
pub data RightsDraft is Json {
  territories: List<Territory> = [],
  outlets: List<Outlet> = [],
  first: Date? = none,
  last: Date? = none,
  is_perpetual: Bool = false,
}

pub fn RightsDraft.of(it: Rights) -> RightsDraft {
  Term { first, last } = it.term
  RightsDraft {
    territories: it.territories,
    outlets: it.outlets,
    first,
    last,
    is_perpetual: last is none,
  }
}

pub fn RightsDraft.read(self) -> Reading<Rights> {
  if @outlets.is_empty() { return :incomplete("Choose at least one outlet.") }
  if @territories.is_empty() { return :incomplete("Choose at least one territory.") }
  first = @first else return :incomplete("Enter the first day.")
  var term = Term { first, last: none }
  if not @is_perpetual {
    last = @last else return :incomplete("Enter the last day, or tick “In perpetuity”.")
    if last < first {
      return :incomplete("The last day can't be before the first.")
    }

    term = Term { first, last }
  }

  :complete(Rights { territories: @territories, outlets: @outlets, term })
}

fn toggle<T: Equal + Copy + Owned>(edit chosen: List<T>, item: T) {
  if chosen.has(item) { chosen.retain(other => other != item) } else { chosen.push(item) }
}

pub view RightsFields(edit draft: RightsDraft) {
  <fieldset>
    <legend>"Outlets"</legend>
    <div class="outlets">
      for outlet in Outlet.all {
        <label>
          <input
            type="checkbox"
            checked={@draft.outlets.has(outlet)}
            on.change={toggle(edit @draft.outlets, outlet)}
          />
          {outlet.label}
        </label>
      }
    </div>
  </fieldset>
  <fieldset>
    <legend>"Territories"</legend>
    <TerritoryPicker chosen={edit @draft.territories}/>
  </fieldset>
  <div class="term">
    <label>"First day" <input type="date" value={edit @draft.first}/></label>
    <label>
      "Last day" <input type="date" disabled={@draft.is_perpetual} value={edit @draft.last}/>
    </label>
    <label><input type="checkbox" checked={edit @draft.is_perpetual}/>"In perpetuity"</label>
  </div>
}
