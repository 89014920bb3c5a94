// Steps that the page tests share.
import test_tabs { BrowserTab, css, open_tab, role }
import ./rules/fixtures { as_saved }
import ./rules/records { Records }

// This isn't taken from archive.stet, so that tests fail if the page stops looking where earlier
// versions saved.
const storage_key = "register"

// Saves this as another tab would. Unless `is_heard`, the page hasn't been told of it yet.
pub fn store_text(tab: BrowserTab, text: Str, is_heard: Bool = true) {
  tab.store(:unsent, storage_key, text, is_heard: is_heard)
}

pub fn store_records(tab: BrowserTab, all: Records, is_heard: Bool = true) {
  store_text(tab, as_saved(all), is_heard: is_heard)
}

pub fn stored_text(tab: BrowserTab) -> Text {
  tab.stored(:unsent, storage_key) else panic("no register is stored")
}

pub fn has_stored(tab: BrowserTab, all: Records) -> Bool { stored_text(tab) == as_saved(all) }

pub fn has_stored_nothing(tab: BrowserTab) -> Bool { tab.stored(:unsent, storage_key) is none }

// The cells of each row of a table, leaving out those that have only buttons.
pub fn rows(tab: BrowserTab, label: Str) -> List<Text> {
  body = `table[aria-label="` + label + `"] tbody tr`
  List.filled_by(
    tab.count(css(body)),
    i => tab.texts(css("{body}:nth-child({i + 1}) > :not(:has(button))")).join(" | "),
  )
}

pub fn stretches(desk: BrowserTab) -> List<Text> { rows(desk, "Stretches to clear or cut") }

// Just where each stretch is in the program and in its source.
pub fn stretch_places(desk: BrowserTab) -> List<Text> {
  stretches(desk).map(it => it.split_text(" | ").list()[1..3].join(" | "))
}

// Downloads the list of stretches, and returns it without its quotation marks.
pub fn download_list(desk: BrowserTab) -> Text {
  desk.click("Download list")
  desk.downloads()[0].text().replace(`"`, "")
}

// Opens the desk on its example, which is streaming The Herring Years in the United States and
// Australia, and asks about 2027 through 2030.
pub fn open_desk() -> BrowserTab {
  tab = open_tab("/")
  tab.type("First day", "2027-01-01")
  tab.type("Last day", "2030-12-31")
  tab
}

pub fn add_territory(tab: BrowserTab, name: Str) {
  tab.type("Add a territory", name)
  tab.click(role(:option, name))
}

// The territories that are chosen, as their chips name them.
pub fn chips(tab: BrowserTab) -> List<Text> {
  tab.texts(css(".chip")).map(it => it.replace(" ×", ""))
}

pub fn add_owner(tab: BrowserTab, name: Str) {
  tab.click("Add owner")
  tab.type("Name", name)
  tab.click("Save")
}

// The reel has its code as its title, and no owner.
pub fn add_reel(tab: BrowserTab, code: Str, start: Str, length: Str) {
  tab.click("Add reel")
  tab.type("Code", code)
  tab.type("Title", code)
  tab.type("Start", start)
  tab.type("Length", length)
  tab.click("Save")
}

// Fills in a passage's form, which is already open.
pub fn type_stretch(tab: BrowserTab, source: Str, from: Str, to: Str) {
  tab.type("Source", source)
  tab.type("In point", from)
  tab.type("Out point", to)
}

pub fn move_first_down(tab: BrowserTab) {
  tab.focus(css(".passages li:first-child > button:first-of-type"))
  for key in ["space", "down", "space"] { tab.press(key) }
}

pub fn restore_from(tab: BrowserTab, text: Str) {
  tab.add_file("backup.json", "application/json", text.bytes)
  tab.click("Backups")
  tab.type(css("input[type=file]"), "backup.json")
}

pub fn finding(tab: BrowserTab) -> Text { tab.texts(css(".finding")).join("") }

// Where a bar begins and how wide it is, as percentages of its timeline.
pub fn bar_place(tab: BrowserTab, target: Str) -> List<F64> {
  style = tab.attribute(target, "style") else ""
  style.split(';')
    .list()
    .filter_map(rule => (try rule.cut(':').1).replace("%", "").trim().to_float())
}

// What the open form says is wrong, if anything.
pub fn problem(tab: BrowserTab) -> Text { tab.texts(css(".problem")).join("") }

// Changes the start of the reel or the program whose page this is.
pub fn set_start(tab: BrowserTab, address: Str, start: Str) {
  tab.visit(address)
  tab.click("Edit details")
  tab.type("Start", start)
  tab.click("Save")
}

pub fn preview_list(tab: BrowserTab, file: [u8]) {
  tab.visit("/programs")
  tab.click("Import an edit list")
  tab.add_file("list.edl", "text/plain", file)
  tab.type(css("main input[type=file]"), "list.edl")
}

// Previews a list in a tab whose desk has the request of `open_desk`.
pub fn open_preview(file: [u8]) -> BrowserTab {
  tab = open_desk()
  preview_list(tab, file)
  tab
}

pub fn unknowns(preview: BrowserTab) -> List<Text> { rows(preview, "Unidentified stretches") }

pub fn import_and_check(preview: BrowserTab) {
  preview.click("Import")
  preview.click("Check its rights")
}
