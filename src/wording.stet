// Text that people type, which an editor or a spreadsheet may encode in several ways.

import unicode

// Returns the text with one space for each line break or tab.
pub fn on_one_line(text: Str) -> Text {
  text.replace("\r\n", " ").replace("\n", " ").replace("\r", " ").replace("\t", " ")
}

// Two texts have the same key if they differ only in line breaks, tabs or spaces that stand for one
// another, or in ways that Unicode calls canonically equivalent.
pub fn key(text: Str) -> Text { unicode.nfc(on_one_line(text)) }
