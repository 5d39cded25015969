// Guesses what separates a file's cells.
import csv
import unicode
import ./lines
import ./numbers { DecimalMark }

// `usual_mark` is the decimal mark that such files usually have.
pub table Separator | symbol: csv.Separator | usual_mark: DecimalMark {
  comma             | ','                   | :point
  semicolon         | ';'                   | :comma
  tab               | '\t'                  | :point
  bar               | '|'                   | :point
}

// The file would be split at its commas, but every row has the `rival` too.
pub data Doubt { rival: Separator }

// Commas turn up in numbers, dates and names, so they're in doubt if every row has another
// separator too.
pub fn guess(text: Str) -> Separator {
  separator = likeliest(text)
  if separator is :comma and text.has(',') and rival_in_every_row(text) is some(rival) {
    fail Doubt { rival }
  }

  separator
}

fn likeliest(text: Str) -> Separator {
  symbol = csv.guess_separator(lines.break_everywhere(text))
  with_symbol(symbol) else panic("the library guesses one of these four")
}

fn with_symbol(symbol: u8) -> Separator? {
  Separator.all.first_where(separator => separator.symbol == symbol)
}

fn rival_in_every_row(text: Str) -> Separator? {
  rivals = Separator.all.filter(rival => rival is not :comma and text.has(rival.symbol))
  if rivals.is_empty() { return none }

  unquoted = lines.break_unquoted(mask_quoted(text))
  rows = lines.without_blanks(unquoted.lines())
  rivals.first_where(rival => rows.all(row => row.has(rival.symbol)))
}

// Puts an x in place of each quoted cell, and of each stray quote, such as the one in 5" nail.
// The separator isn't known yet, so a cell may start after any of them.
fn mask_quoted(text: Str) -> Text {
  var masked = "", rest = text
  while rest.cut('"') is (before, some(after)) {
    masked.add(before)
    last = unicode.split_suffix_where(masked, c => c == ' ').0.bytes.last() else '\n'
    starts_cell = last is '\r' | '\n' or with_symbol(last) is not none
    rest = if starts_cell { after_closing_quote(after) else after } else { after }
    masked.push('x')
  }

  masked + rest
}

// A doubled quote doesn't close a cell.
fn after_closing_quote(quoted: Str) -> Str? {
  var rest = try quoted.cut('"').1
  while rest.strip_prefix("\"") is some(more) { rest = try more.cut('"').1 }
  rest
}
