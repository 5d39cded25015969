// Decides where things are in the file. Whatever the user didn't choose is guessed, in this order:
// 1. Whether the first row is a header.
// 2. Which column has the values.
// 3. Which column has the labels.
import unicode
import ./cells { Cell }
import ./choices { Choices, Grouping }
import ./dates
import ./numbers
import ./problems { Problem }
import ./records { Record }

// The columns are counted from 0.
pub data Picks { has_header: Bool, value_at: Size, label_at: Size? }

pub fn pick(records: [Record], choices: Choices) -> Picks {
  // The column that's named for the labels is stitched only if it's named for the values too.
  claim if succeeds and choices.labels is some(wanted) {
    result.label_at is some(label_at)
      and Request(wanted, records[0]).column(result.has_header) == label_at
      and (result.value_at != label_at or choices.values is not none)
  }

  claim if succeeds and choices.values is some(wanted) {
    Request(wanted, records[0]).column(result.has_header) == result.value_at
  }

  first = records[0]
  values = choices.values.map(wanted => Request(wanted, first))
  labels = choices.labels.map(wanted => Request(wanted, first))

  has_header = choices.has_header else guess_header(records, values, labels, choices.grouping)

  value_at = match values {
    some(request) => request.column(has_header) else fail request.refusal(first)
    none => guess_values(records, passing_over: labels?.column(has_header))
  }

  label_at: Size? = match labels {
    some(request) => some(request.column(has_header) else fail request.refusal(first))
    none => guess_labels(records, has_header, value_at)
  }

  Picks { has_header, value_at, label_at }
}

// What the user gave for --column or --label, with the column that has it as its name in the first
// row, and the one that has it as its number. Under `k,v,2`, a 2 is both.
data Request { wanted: Text, by_name: Size?, by_number: Size? }

fn Request.new(wanted: Str, first: Record) -> Request {
  (name, names) = (Cell(wanted).on_one_line(), first.names())
  Request {
    wanted,
    by_name: names.find(name) else names.find_where(other => unicode.equals_no_case(other, name)),
    by_number: if wanted.to_int() is some(n) and 1 <= n <= names.size { n - 1 } else { none },
  }
}

// A name comes first under a header, and otherwise a number does.
fn Request.column(self, has_header: Bool) -> Size? {
  if has_header { @by_name else @by_number } else { @by_number else @by_name }
}

// The column, unless it depends on whether there's a header.
fn Request.certain_column(self) -> Size? {
  if @by_name is none or @by_name == @by_number { @by_number } else { none }
}

fn Request.refusal(self, first: Record) -> Problem { :no_such_column(@wanted, first.names()) }

// The first row is a header if it wouldn't do as data. So this supposes that it's data, and looks
// at the value that it would have.
fn guess_header(
  records: [Record],
  values: Request?,
  labels: Request?,
  grouping: Grouping?,
) -> Bool {
  // What isn't a column's number has to be its name.
  if values is some(request) and request.by_number is none { return true }
  if labels is some(request) and request.by_number is none { return true }

  value_at = values?.by_number else guess_values(records, passing_over: labels?.certain_column())
  value = records[0].cell(value_at)
  if value.is_empty() or numbers.is_number(value) { return false }

  // If a dated row were taken for the header, its period's total would leave it out.
  if grouping?.unit is some(unit) {
    label_at = labels?.by_number else guess_labels(records, has_header: false, value_at: value_at)
    label = records[0].label(label_at).on_one_line()
    if dates.looks_like_one(label, unit.needs_day) { return false }
  }

  // NA may be a missing value or North America, so see if other columns of numbers have names.
  is_word(value) or has_named_numbers(records)
}

fn has_named_numbers(records: [Record]) -> Bool {
  first_column_where(records, 0, records[0].cells.size, column => {
    is_word(column.top) and column.is_mostly_numbers()
  }) is not none
}

// The first column is the last resort, since numbers there are usually years or ids.
fn guess_values(records: [Record], passing_over: Size?) -> Size {
  claim if succeeds { passing_over != result }

  for (start, end) in [(1, records[0].cells.size), (0, 1)] {
    found = first_column_where(records, start, end, column => {
      passing_over != column.at and column.is_mostly_numbers()
    })

    if found is some(at) { return at }
  }

  fail Problem.no_numbers
}

fn guess_labels(records: [Record], has_header: Bool, value_at: Size) -> Size? {
  if value_at != 0 { return 0 }
  first_column_where(records, 1, records[0].cells.size, column => {
    has_words = (not has_header and is_word(column.top)) or column.below.any(cell => is_word(cell))
    has_words and not column.is_mostly_numbers()
  })
}

fn is_word(cell: Cell) -> Bool {
  not numbers.means_nothing(cell) and not numbers.is_number(cell)
}

// A column that a guess may pick: its first cell, and those under it that aren't empty.
data Candidate { at: Size, top: read Cell, below: List<read Cell> }

// A cell such as NA doesn't count against a column, and nor does its first, which may be its name.
fn Candidate.is_mostly_numbers(self) -> Bool {
  number_count = @below.count(cell => numbers.is_number(cell)) + Int(numbers.is_number(@top))
  filled_count = @below.count(cell => not numbers.means_nothing(cell))
  number_count > 0 and 2 * number_count >= filled_count
}

// Tries the columns `start..end`. A row is dropped once it has run out of cells, so short rows
// under a wide header take no time.
fn first_column_where(
  records: [Record],
  start: Size,
  end: Size,
  fits: fn(Candidate) -> Bool,
) -> Size? {
  var rows = records[1..].map(record => record.cells[..])
  for at in start..end {
    rows.retain(row => at < row.size)
    below = rows.filter_map(row => unless_empty(row[at]))
    if fits(Candidate { at, top: records[0].cell(at), below }) { return at }
  }

  none
}

fn unless_empty(cell: Cell) -> read Cell? {
  if cell.is_empty() { none } else { cell }
}
