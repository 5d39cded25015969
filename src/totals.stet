// Adds up dated rows, period by period.
import big { Integer }
import time { Date }
import ./periods { Unit }

// Any more is usually a mistyped year.
pub const max_periods = 10_000

// `row` is the number that a spreadsheet shows.
pub data Entry { row: Size, date: Date, value: Integer? }

// One period's rows. `total` is of those that have a number, and `numberless_row` is the first
// that hasn't.
pub data Tally { period: Int, row_count: Size, total: Integer, numberless_row: Size? }

pub data TooManyPeriods { earliest_row: Size, latest_row: Size }

// What a period's value is. It has `extra_places` more decimal places than its rows' numbers need.
pub table Summary | noun: Str | extra_places: Size {
  total           | "total"   | 0
  total_or_zero   | "total"   | 0
  average         | "average" | 2
}

// Whether the tally is of all the entries that are dated in its period, and of no others.
pub spec fn is_tally_of(tally: Tally, entries: [Entry], unit: Unit) -> Bool {
  own = entries.filter(entry => unit.period_of(entry.date) == tally.period)
  tally.row_count == own.size
    and tally.total.value() == entries.sum(entry => share_of(entry, tally.period, unit))
    and tally.numberless_row == own.first_where(entry => entry.value is none)?.row
}

// What the entry adds to the period's total.
spec fn share_of(entry: Entry, period: Int, unit: Unit) -> Int {
  if unit.period_of(entry.date) == period and entry.value is some(number) {
    number.value()
  } else {
    0
  }
}

// One tally for each period, from the earliest date's to the latest's.
pub fn tally(entries: [Entry], unit: Unit) -> List<Tally> {
  require not entries.is_empty()
  claim if succeeds {
    every at, found in result {
      found.period == result[0].period + at and is_tally_of(found, entries, unit)
    }
  }

  // No row is lost or counted twice, and neither end is empty.
  claim if succeeds {
    every entry in entries {
      0 <= unit.period_of(entry.date) - result[0].period < result.size
    }
  }

  claim if succeeds { result.sum(found => found.row_count) == entries.size }
  claim if succeeds {
    result[0].row_count > 0 and result[result.size - 1].row_count > 0
  }

  claim fails == any one in entries {
    any other in entries {
      unit.period_of(other.date) - unit.period_of(one.date) >= 10_000
    }
  }

  earliest = entries.min_by(entry => entry.date) else panic("there's an entry")
  latest = entries.max_by(entry => entry.date) else panic("there's an entry")
  first = unit.period_of(earliest.date)
  period_count = unit.period_of(latest.date) - first + 1
  if period_count > max_periods {
    fail TooManyPeriods { earliest_row: earliest.row, latest_row: latest.row }
  }

  var tallies = List.filled_by(period_count, at => Tally {
    period: first + at,
    row_count: 0,
    total: Integer.from_int(0),
    numberless_row: none,
  })

  for done, entry in entries {
    invariant tallies.size == period_count and tallies.sum(found => found.row_count) == done
    invariant every at, found in tallies {
      found.period == first + at and is_tally_of(found, entries[..done], unit)
    }

    tallies[unit.period_of(entry.date) - first].add(entry)
  }

  tallies
}

fn Tally.add(edit self, entry: Entry) {
  @row_count += 1
  if entry.value is some(number) {
    @total = @total.add(number)
  } else if @numberless_row is none {
    @numberless_row = entry.row
  }
}

// A period has no value if its total would leave a row out. With no rows, it only has one as a
// `total_or_zero`.
pub fn Tally.value(self, summary: Summary) -> Integer? {
  claim (result is none)
    == (@numberless_row is not none or (@row_count == 0 and summary != :total_or_zero))
  claim if result is some(value) {
    match summary {
      :total | :total_or_zero => value == @total
      :average => is_nearest(value.value(), 100 * @total.value(), @row_count)
    }
  }

  if @numberless_row is not none { return none }
  if @row_count == 0 and summary != :total_or_zero { return none }
  match summary {
    :total | :total_or_zero => @total
    :average => {
      scaled = @total.mul_int(10.pow(summary.extra_places))
      scaled.div_rounded(Integer.from_int(@row_count), :half_up)
    }
  }
}

// Whether `mean` is the whole number nearest to `total` / `count`, with halves away from zero.
spec fn is_nearest(mean: Int, total: Int, count: Int) -> Bool {
  error = 2 * (mean * count - total)
  if total >= 0 { -count < error <= count } else { -count <= error < count }
}
