// The list of licenses.
import ../archive
import ../forms/license_form { LicenseForm }
import ../layout { Layout }
import ../parts/buttons { AddButton }
import ../parts/license_table { LicenseTable }
import ../rules/drafts { LicenseDraft }
import ../rules/records { LicenseId }

view Licenses() at "/licenses" in Layout {
  var adding: LicenseDraft? = none

  <title>"Licenses"</title>
  <header>
    <hgroup>
      <h1>"Licenses"</h1>
      <p>"Each covers a stretch of one reel, for certain outlets, territories and dates."</p>
    </hgroup>
    <AddButton on.click={@adding = LicenseDraft { id: LicenseId(archive.new_id()) }}>
      "Add license"
    </AddButton>
  </header>
  <LicenseTable licenses={archive.records.licenses}/>
  if @adding is some(draft) { <LicenseForm start={draft} on.close={@adding = none}/> }
}
