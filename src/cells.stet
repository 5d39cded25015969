// A cell of the file, and the text that's made from it. Numbers are only read from a Cell, so they
// can't be read from text that has lost its gaps.
import unicode

// The gaps inside a cell decide whether its digits are one number.
pub type Cell { pub readonly with_gaps: Text }

pub const empty_cell = Cell { with_gaps: "" }

// Trims the text, and drops any character that sets the direction.
pub fn Cell.new(raw: Str) -> Cell {
  // A spreadsheet may pad each row with thousands of these.
  if raw.is_empty() { return Cell { with_gaps: "" } }
  Cell { with_gaps: unicode.trim(unicode.split_where(raw, sets_direction).join("")) }
}

// These are unseen, but can reorder the text after them, such as the row's number in a note.
fn sets_direction(c: Char) -> Bool { c is '\u{202a}'..='\u{202e}' | '\u{2066}'..='\u{2069}' }

pub fn Cell.is_empty(self) -> Bool { @with_gaps.is_empty() }

// For matching a name or reading a date. Each run of spaces or line breaks becomes one space.
pub fn Cell.on_one_line(self) -> Text { unicode.words(@with_gaps).join(" ") }

// For the picture and the letters. It's on one line too, and has U+FFFD for each control character.
// Those count as having no width, so they have to go before any text is cut or wrapped to fit.
pub fn Cell.shown(self) -> Text {
  line = @on_one_line()
  if not line.has_controls() { return line }

  var shown = ""
  for c in line.chars {
    shown.push_char(if unicode.category(c) is :control { '\u{fffd}' } else { c })
  }

  shown
}
