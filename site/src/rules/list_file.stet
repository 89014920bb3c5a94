// Cleans an edit list's file, and splits it into lines.

const byte_order_mark = "\u{feff}"

// A file that's been through an email may have no-break spaces, and any kind of line ending.
pub fn lines_of(file: [u8]) -> List<Text> {
  text = decode(file.strip_prefix(byte_order_mark) else file)
  text.replace("\u{a0}", " ").replace("\r\n", "\n").replace("\r", "\n").lines().map(it => it.trim())
}

// Older edit suites write Latin-1. Reading it as that keeps names with different accents apart.
fn decode(bytes: [u8]) -> Text { bytes.utf8() else bytes.map(it => "{Char(it)}").join("") }

expect lines_of("é") == ["é"] and lines_of([0xe9, 0xe8]) == ["éè"]
