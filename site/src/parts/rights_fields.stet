// The fields for how, where and when, which a request and a license share.
import ../rules/drafts { RightsDraft, toggle }
import ../rules/outlets { Outlet }
import ./territory_picker { TerritoryPicker }

pub view RightsFields(edit draft: RightsDraft) {
  <fieldset>
    <legend>"Outlets"</legend>
    <div class="outlets">
      for outlet in Outlet.all {
        <label>
          <input
            type="checkbox"
            checked={@draft.outlets.has(outlet)}
            on.change={toggle(edit @draft.outlets, outlet)}
          />
          {outlet.label}
        </label>
      }
    </div>
  </fieldset>
  <fieldset>
    <legend>"Territories"</legend>
    <TerritoryPicker chosen={edit @draft.territories} search={edit @draft.unpicked}/>
  </fieldset>
  <div class="term">
    <label>"First day" <input type="date" value={edit @draft.first}/></label>
    <label>
      "Last day" <input type="date" disabled={@draft.is_perpetual} value={edit @draft.last}/>
    </label>
    <label><input type="checkbox" checked={edit @draft.is_perpetual}/>"In perpetuity"</label>
  </div>
}
