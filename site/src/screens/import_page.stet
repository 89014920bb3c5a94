// Where an edit list is opened, to be logged as a new program.
import browser
import uploads { DropZone, FileButton }
import ../layout { Layout }
import ../rules/edit_list { EditList }
import ../wording
import ./import_preview { ImportPreview }

view ImportPage() at "/programs/import" in Layout {
  var list: EditList? = none
  var refusal: Text? = none
  var files_read = 0

  action open(file: File) {
    queue if running

    bytes = await Files.read_bytes(file)
    (@list, @refusal) = (none, none)
    @files_read += 1
    contents = bytes else return refuse("That file couldn't be read.")
    @list = edit_list.read(contents) catch why { return refuse(wording.list_refusal(why)) }
  }

  fn refuse(reason: Str) { @refusal = "Nothing was imported. {reason}" }

  <title>"Import an edit list"</title>
  <header>
    <hgroup>
      <h1>"Import an edit list"</h1>
      <p>"A CMX 3600 list becomes a new program. It's read at 25 frames a second."</p>
    </hgroup>
    <FileButton multiple={false} on.files={for file in value { open(file) }}>
      if @list is none { "Choose a list" } else { "Choose another list" }
    </FileButton>
  </header>
  if @refusal is some(message) { <p class="alert danger problem" role="alert">{message}</p> }
  if @list is some(list) {
    <ImportPreview key={@files_read} list={list}/>
  } else {
    <DropZone class="empty" on.files={open(value.first() else return)}>
      "Choose a list, or drop one here. You'll see a preview before anything is saved."
    </DropZone>
  }
}
