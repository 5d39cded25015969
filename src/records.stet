// Splits a file into its rows and their cells.
import csv
import ./cells { Cell, empty_cell }
import ./lines
import ./problems { Problem }
import ./separators { Separator }

// One row of the file. `number` is the one that a spreadsheet shows beside it.
pub data Record { number: Size, cells: List<Cell> }

// A short row has left off its last cells, so they're empty.
pub fn Record.cell(self, at: Size) -> read Cell { @cells.get(at) else empty_cell }

pub fn Record.label(self, label_at: Size?) -> read Cell {
  if label_at is some(at) { @cell(at) } else { empty_cell }
}

pub fn Record.names(self) -> List<Text> { @cells.map(cell => cell.on_one_line()) }

// Blank lines are skipped, except between the rows of a one-column file, where that's how a
// spreadsheet writes a missing value.
pub fn split(text: Str, separator: Separator) -> List<Record> {
  strict = lines.as_strict_csv(text, separator.symbol)
  strict_lines = strict.lines()
  var reader = csv.reader_with_blank_lines(strict, separator.symbol)
  var records = List<Record>(), blanks = List<Record>()
  while next_row(edit reader) {
    record = Record { number: reader.row_number, cells: reader.row.map(cell => Cell(cell)) }

    // The line itself tells a blank from a quoted cell that's empty.
    if record.cells is [only]
        and only.is_empty()
        and lines.is_blank(strict_lines[reader.line - 1]) {
      blanks.push(record)
      continue
    }

    if records.first() is some(first) {
      // An unquoted 1,200 splits in two, and would otherwise be stitched as 1.
      width = first.cells.size
      if record.cells.size > width and record.cells[width..].any(cell => not cell.is_empty()) {
        fail Problem.extra_cells(record.number)
      }

      if width == 1 { records.extend(blanks) }
    }

    blanks.clear()
    records.push(record)
  }

  records
}

fn next_row(edit reader: csv.Reader) -> Bool {
  reader.next() catch e { fail Problem.malformed(e) }
}
