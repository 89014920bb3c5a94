// Steps that the page tests share.
import test_tabs { BrowserTab, css }

// The cells of each row of a table, leaving out those that have only buttons.
pub fn rows(tab: BrowserTab, label: Str) -> List<Text> {
  body = `table[aria-label="` + label + `"] tbody tr`
  List.filled_by(
    tab.count(css(body)),
    i => tab.texts(css("{body}:nth-child({i + 1}) > :not(:has(button))")).join(" | "),
  )
}
