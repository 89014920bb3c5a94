// The list of licenses.
import ../archive
import ../forms/open_form
import ../layout { Layout }
import ../parts/buttons { AddButton }
import ../parts/license_table { LicenseTable }
import ../rules/license_draft { LicenseDraft }
import ../rules/records { LicenseId }

view Licenses() at "/licenses" in Layout {
  <title>"Licenses"</title>
  <header>
    <hgroup>
      <h1>"Licenses"</h1>
      <p>"Each covers a stretch of one reel, for certain outlets, territories and dates."</p>
    </hgroup>
    <AddButton
      on.click={open_form.show(:license(LicenseDraft { id: LicenseId(archive.new_id()) }))}
    >
      "Add license"
    </AddButton>
  </header>
  <LicenseTable licenses={archive.records.licenses}/>
}
