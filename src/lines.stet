// Where a file's lines end. LF and CR LF always end one. A lone CR may end a row, as on an old Mac,
// or stand inside a cell, and so may a line break in quotes.
//
// Reading a file takes three looks at its lines, which come here in order. Each rewrites the text
// so that `lines()` finds them. Each also knows more about the quotes than the last, so they can
// disagree, and none can stand in for another.
import csv
import unicode

// A blank line has nothing on it, or only spaces.
pub fn is_blank(line: Str) -> Bool { unicode.trim(line).is_empty() }

pub fn without_blanks(lines: [Str]) -> List<Str> { lines.filter(line => not is_blank(line)) }

// For guessing the separator, before anything is known. Every CR and LF ends a line, even in
// quotes. Blank lines go, since the library would take one for a row that no separator splits.
pub fn break_everywhere(text: Str) -> Text {
  without_blanks(unicode.split_where(text, c => c is '\r' | '\n')).join("\n")
}

// For checking that guess, once the quoted cells have been masked. A lone CR ends a row only if the
// first row ends in one.
pub fn break_unquoted(masked: Str) -> Text {
  csv.repair(masked, ',', csv.Leniency { allow_lone_cr: true })
}

// For reading the cells, once the separator is known. The library's reader numbers the result's
// lines as `lines()` does.
pub fn as_strict_csv(text: Str, separator: csv.Separator) -> Text {
  csv.repair(widen_lone_crs(text), separator, csv.Leniency {
    quotes: :allow_bare,
    trim_around_quotes: true,
    allow_lone_cr: true,
  })
}

// Where a CR doesn't end a row, `csv.repair` turns it into a space. With a second space after it,
// it can't pass for the one that groups digits, as in 1 250.
fn widen_lone_crs(text: Str) -> Text { text.replace("\r", "\r ").replace("\r \n", "\r\n") }
