// The fields for how, where and when, which a request and a license share.
import ../rules/drafts { RightsDraft, toggle }
import ../rules/outlets { Outlet }
import ./territory_picker { TerritoryPicker }

// A "Rest of" territory is wider than any one country in it. That's safe to ask for, but would
// record rights that were never granted.
pub table Purpose | if_unlisted: Str {
  request         | "To ask about it, add its “Rest of” entry."
  license         | "Include a “Rest of” entry only if all of it is licensed."
}

pub view RightsFields(edit draft: RightsDraft, purpose: Purpose) {
  <fieldset>
    <legend>"Outlets"</legend>
    <div class="outlets">
      for outlet in Outlet.all {
        <label>
          <input
            type="checkbox"
            checked={@draft.outlets.has(outlet)}
            on.change={toggle(edit @draft.outlets, outlet)}
          />
          {outlet.label}
        </label>
      }
    </div>
  </fieldset>
  <fieldset>
    <legend>"Territories"</legend>
    <TerritoryPicker
      chosen={edit @draft.territories}
      search={edit @draft.unpicked}
      if_unlisted={purpose.if_unlisted}
    />
  </fieldset>
  <div class="term">
    <label>"First day" <input type="date" value={edit @draft.first}/></label>
    <label>
      "Last day" <input type="date" disabled={@draft.is_perpetual} value={edit @draft.last}/>
    </label>
    <label><input type="checkbox" checked={edit @draft.is_perpetual}/>"In perpetuity"</label>
  </div>
}
