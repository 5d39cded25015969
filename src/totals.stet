// Adds up dated rows, period by period.
import big { Integer }
import time { Date }
import ./periods { Unit }

// Any more is usually a mistyped year.
pub const max_periods = 10_000

// `row` is the number that a spreadsheet shows.
pub data Entry { row: Size, date: Date, value: Integer? }

// One period's rows. `total` is of those that have a number, and `blank_row` is the first that
// hasn't.
pub data Tally { period: Int, row_count: Size, total: Integer, blank_row: Size? }

pub data TooManyPeriods { earliest_row: Size, latest_row: Size }

// What a period's value is. It has this many more decimal places than its rows' numbers need.
pub table Summary | extra_places: Size {
  total           | 0
  average         | 2
}

// One tally for each period, from the earliest date's to the latest's.
pub fn tally(entries: [Entry], unit: Unit) -> List<Tally> {
  require not entries.is_empty()

  earliest = entries.min_by(entry => entry.date) else panic("there's an entry")
  latest = entries.max_by(entry => entry.date) else panic("there's an entry")
  first = unit.period_of(earliest.date)
  period_count = unit.period_of(latest.date) - first + 1
  if period_count > max_periods {
    fail TooManyPeriods { earliest_row: earliest.row, latest_row: latest.row }
  }

  var tallies = List.filled_by(period_count, at => Tally {
    period: first + at,
    row_count: 0,
    total: Integer.from_int(0),
    blank_row: none,
  })

  for entry in entries { tallies[unit.period_of(entry.date) - first].add(entry) }
  tallies
}

fn Tally.add(edit self, entry: Entry) {
  @row_count += 1
  if entry.value is some(number) {
    @total = @total.add(number)
  } else if @blank_row is none {
    @blank_row = entry.row
  }
}

// A period has no value if it has no rows, or if its total would leave one out.
pub fn Tally.value(self, summary: Summary) -> Integer? {
  if @row_count == 0 or @blank_row is not none { return none }
  match summary {
    :total => @total
    :average => {
      scaled = @total.mul_int(10.pow(summary.extra_places))
      scaled.div_rounded(Integer.from_int(@row_count), :half_up)
    }
  }
}
