// Picks one column out of a CSV file, with a label for each of its rows, or for each period.
import time
import unicode
import ./cells { Cell }
import ./choices { Choices, Grouping }
import ./dates
import ./numbers
import ./problems { Problem }
import ./records { Record, split }
import ./separators
import ./totals

// What one track shows. `cell` is its value in writing.
pub data Row { source: Source, label: Text, cell: Text }

// A row's number is the one that a spreadsheet shows beside it. A tally is behind a pointer, so
// that each of a million plain rows needn't have room for one.
pub type Source = row(number: Size) | period(Frozen<totals.Tally>)

pub fn Source.row_count(self) -> Size {
  if self is :period(tally) { tally.row_count } else { 1 }
}

pub type Column {
  pub readonly title: Text,
  pub readonly is_guessed: Bool,  // The file has other columns, and the user didn't choose.
  pub readonly rows: List<Row>,
  pub readonly series: numbers.Series,
  pub readonly grouping: Grouping?,
}
  claim @rows.size == @series.values.size

pub fn read(file: [u8], choices: Choices) -> Column {
  text = (file.utf8() else fail Problem.not_utf8).trim_prefix("\u{feff}")
  separator = (choices.separator else separators.guess(text)) catch doubt {
    fail Problem.rival_separator(doubt.rival)
  }

  records = split(text, separator)
  first = records.first() else fail Problem.no_rows

  has_header = choices.has_header else guess_header(records, choices)
  body = records[if has_header { 1 } else { 0 }..]
  (value_at, label_at) = find_columns(records, choices, has_header)

  rows = body.map(record => row_of(record, value_at, label_at))
  if rows.is_empty() { fail Problem.no_rows }

  series = numbers.read_series(
    body.map(record => copy record.cell(value_at)),
    separator.usual_mark,
    choices.decimal_mark,
  ) catch e {
    match e {
      numbers.OutOfRange(cell) => fail Problem.out_of_range(body[cell.at].number)
      numbers.Ambiguous(cell) => fail Problem.ambiguous(body[cell.at].number)
    }
  }

  top = first.cell(value_at)
  title = if has_header and not top.is_empty() { top.shown() } else { "Column {value_at + 1}" }

  is_guessed = choices.values is none and first.cells.size > 1
  grouping = choices.grouping else return Column { title, is_guessed, rows, series, grouping: none }

  entries = List.filled_by(body.size, at => totals.Entry {
    row: body[at].number,
    date: date_of(body[at], label_at, grouping),
    value: series.values[at],
  })

  by_period(title, is_guessed, entries, series, grouping)
}

// `series` is the one that the entries' values come from.
fn by_period(
  title: Str,
  is_guessed: Bool,
  entries: [totals.Entry],
  series: numbers.Series,
  grouping: Grouping,
) -> Column {
  // Each track stands for the next period, and has the value of all the rows that are dated in it.
  claim if succeeds {
    result.rows[0].source is :period(first) and every at, row in result.rows {
      row.source is :period(tally)
        and tally.period == first.period + at
        and totals.is_tally_of(tally, entries, grouping.unit)
        and row.label == grouping.unit.label(tally.period)
        and result.series.values[at] == tally.value(grouping.summary)
    }
  }

  // Every row has its period's track, and a row with no number leaves that track with no value.
  claim if succeeds and result.rows[0].source is :period(first) {
    every entry in entries {
      at = grouping.unit.period_of(entry.date) - first.period
      0 <= at < result.rows.size and (entry.value is not none or result.series.values[at] is none)
    }
  }

  // A period in which nothing is dated is 0 if that was asked for, and otherwise has no value.
  claim if succeeds and result.rows[0].source is :period(first) {
    every at, value in result.series.values {
      if not entries.any(entry => grouping.unit.period_of(entry.date) == first.period + at) {
        if grouping.summary is :total_or_zero {
          value is some(total) and total.value() == 0
        } else {
          value is none
        }
      }
    }
  }

  tallies = totals.tally(entries, grouping.unit) catch e { fail Problem.too_many_periods(e) }
  values = tallies.map(tally => tally.value(grouping.summary))
  (places, mark) = (series.places + grouping.summary.extra_places, series.mark)
  rows = List.filled_by(tallies.size, at => Row {
    source: :period(Frozen.of(tallies[at])),
    label: grouping.unit.label(tallies[at].period),
    cell: values[at].map(units => numbers.format(units, places, mark)) else "",
  })

  Column { title, is_guessed, rows, series: numbers.Series { values, places, mark }, grouping }
}

fn date_of(record: Record, label_at: Size?, grouping: Grouping) -> time.Date {
  label = record.label(label_at).on_one_line()
  dates.read(label, grouping.date_order, grouping.unit.needs_day) catch reason {
    fail Problem.bad_date(record.number, reason)
  }
}

fn row_of(record: Record, value_at: Size, label_at: Size?) -> Row {
  label = record.label(label_at)
  Row {
    source: :row(record.number),
    label: if label.is_empty() { "row {record.number}" } else { label.shown() },
    cell: record.cell(value_at).shown(),
  }
}

fn find_name(first: Record, wanted: Str) -> Size? {
  (name, names) = (Cell(wanted).on_one_line(), first.names())
  names.find(name) else names.find_where(other => unicode.equals_no_case(other, name))
}

fn find_number(first: Record, wanted: Str) -> Size? {
  number = try wanted.to_int()
  if 1 <= number <= first.cells.size { number - 1 } else { none }
}

// A 3 in the first row is only a name if that row is a header.
fn look_up(first: Record, wanted: Str, has_header: Bool) -> Size? {
  (named, numbered) = (find_name(first, wanted), find_number(first, wanted))
  if has_header { named else numbered } else { numbered else named }
}

fn find_column(first: Record, wanted: Str, has_header: Bool) -> Size {
  look_up(first, wanted, has_header) else fail Problem.no_such_column(wanted, first.names())
}

fn chosen_labels(first: Record, choices: Choices, has_header: Bool) -> Size? {
  look_up(first, try choices.labels, has_header)
}

// Returns where the values are, and where the labels are.
fn find_columns(records: [Record], choices: Choices, has_header: Bool) -> (Size, Size?) {
  // The column that's named for the labels is stitched only if it's named for the values too.
  claim if succeeds and choices.labels is some(wanted) {
    result.1 is some(label_at)
      and label_at == find_column(records[0], wanted, has_header)
      and (result.0 != label_at or choices.values is not none)
  }

  claim if succeeds and choices.values is some(wanted) {
    result.0 == find_column(records[0], wanted, has_header)
  }

  ruled_out = chosen_labels(records[0], choices, has_header)
  value_at = find_values(records, choices, has_header, ruled_out)
  (value_at, find_labels(records, choices, has_header, value_at))
}

fn find_values(records: [Record], choices: Choices, has_header: Bool, ruled_out: Size?) -> Size {
  wanted = choices.values else return guess_values(records, ruled_out)
  find_column(records[0], wanted, has_header)
}

fn find_labels(records: [Record], choices: Choices, has_header: Bool, value_at: Size) -> Size? {
  if choices.labels is some(wanted) { return find_column(records[0], wanted, has_header) }
  guess_labels(records, has_header, value_at)
}

fn guess_header(records: [Record], choices: Choices) -> Bool {
  first = records[0]
  for choice in [choices.values, choices.labels] {
    // What isn't a column's number has to be its name.
    if choice is some(wanted) and find_number(first, wanted) is none { return true }
  }

  // A 2 may be one column's number and another's name, and then neither can be ruled out yet.
  numbered = chosen_labels(first, choices, has_header: false)
  is_settled = numbered == chosen_labels(first, choices, has_header: true)
  ruled_out = if is_settled { numbered } else { none }

  value_at = find_values(records, choices, has_header: false, ruled_out: ruled_out)
  top = first.cell(value_at)
  if top.is_empty() or numbers.is_number(top) { return false }

  // If a dated row were taken for the header, its period's total would leave it out.
  if choices.grouping is some(grouping) {
    label_at = find_labels(records, choices, has_header: false, value_at: value_at)
    if dates.looks_like_one(first.label(label_at).on_one_line(), grouping.unit.needs_day) {
      return false
    }
  }

  if is_word(top) { return true }

  // NA may be a missing value or North America, so see if other columns of numbers have names.
  search(records, 0, first.cells.size, cells => is_word(cells.top) and cells.is_mostly_numbers())
    is not none
}

fn is_word(cell: Cell) -> Bool {
  not numbers.means_nothing(cell) and not numbers.is_number(cell)
}

// The first column is the last resort, since numbers there are usually years or ids.
fn guess_values(records: [Record], ruled_out: Size?) -> Size {
  claim if succeeds { ruled_out != result }

  for (start, end) in [(1, records[0].cells.size), (0, 1)] {
    found =
      search(records, start, end, cells => ruled_out != cells.at and cells.is_mostly_numbers())
    if found is some(at) { return at }
  }

  fail Problem.no_numbers
}

fn guess_labels(records: [Record], has_header: Bool, value_at: Size) -> Size? {
  if value_at != 0 { return 0 }
  search(records, 1, records[0].cells.size, cells => {
    has_words = (not has_header and is_word(cells.top)) or cells.below.any(cell => is_word(cell))
    has_words and not cells.is_mostly_numbers()
  })
}

// A column's first cell, and those under it that aren't empty.
data Cells { at: Size, top: read Cell, below: List<read Cell> }

// A cell such as NA doesn't count against a column, and nor does its first, which may be its name.
fn Cells.is_mostly_numbers(self) -> Bool {
  number_count = @below.count(cell => numbers.is_number(cell)) + Int(numbers.is_number(@top))
  filled_count = @below.count(cell => not numbers.means_nothing(cell))
  number_count > 0 and 2 * number_count >= filled_count
}

// Returns the first column in `start..end` that fits. A row is dropped once it has run out of
// cells, so short rows under a wide header take no time.
fn search(records: [Record], start: Size, end: Size, fits: fn(Cells) -> Bool) -> Size? {
  var rows = records[1..].map(record => record.cells[..])
  for at in start..end {
    rows.retain(row => at < row.size)
    below = rows.filter_map(row => filled(row[at]))
    if fits(Cells { at, top: records[0].cell(at), below }) { return at }
  }

  none
}

fn filled(cell: Cell) -> read Cell? {
  if cell.is_empty() { none } else { cell }
}
