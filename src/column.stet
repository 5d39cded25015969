// Picks one column out of a CSV file, with a label for each of its rows, or for each period.
import time
import ./choices { Choices, Grouping }
import ./dates
import ./numbers
import ./picking { Picks }
import ./problems { Problem }
import ./records { Record, split }
import ./separators
import ./totals

// What one track shows. `cell` is its value in writing.
pub data Row { source: Source, label: Text, cell: Text }

// A row's number is the one that a spreadsheet shows beside it. A tally is behind a pointer, so
// that each of a million plain rows needn't have room for one.
pub type Source = row(number: Size) | period(Frozen<totals.Tally>)

pub fn Source.row_count(self) -> Size {
  if self is :period(tally) { tally.row_count } else { 1 }
}

pub type Column {
  pub readonly title: Text,
  pub readonly is_guessed: Bool,  // The file has other columns, and the user didn't choose.
  pub readonly rows: List<Row>,
  pub readonly series: numbers.Series,
  pub readonly grouping: Grouping?,
}
  claim @rows.size == @series.values.size

pub fn read(file: [u8], choices: Choices) -> Column {
  text = (file.utf8() else fail Problem.not_utf8).trim_prefix("\u{feff}")
  separator = (choices.separator else separators.guess(text)) catch doubt {
    fail Problem.rival_separator(doubt.rival)
  }

  records = split(text, separator)
  first = records.first() else fail Problem.no_rows

  Picks { has_header, value_at, label_at } = picking.pick(records, choices)
  body = records[if has_header { 1 } else { 0 }..]

  rows = body.map(record => row_of(record, value_at, label_at))
  if rows.is_empty() { fail Problem.no_rows }

  series = numbers.read_series(
    body.map(record => copy record.cell(value_at)),
    separator.usual_mark,
    choices.decimal_mark,
  ) catch e {
    match e {
      numbers.OutOfRange(cell) => fail Problem.out_of_range(body[cell.at].number)
      numbers.Ambiguous(cell) => fail Problem.ambiguous(body[cell.at].number)
    }
  }

  top = first.cell(value_at)
  title = if has_header and not top.is_empty() { top.shown() } else { "Column {value_at + 1}" }

  is_guessed = choices.values is none and first.cells.size > 1
  grouping = choices.grouping else return Column { title, is_guessed, rows, series, grouping: none }

  entries = List.filled_by(body.size, at => totals.Entry {
    row: body[at].number,
    date: date_of(body[at], label_at, grouping),
    value: series.values[at],
  })

  by_period(title, is_guessed, entries, series, grouping)
}

// `series` is the one that the entries' values come from.
fn by_period(
  title: Str,
  is_guessed: Bool,
  entries: [totals.Entry],
  series: numbers.Series,
  grouping: Grouping,
) -> Column {
  // Each track stands for the next period, and has the value of all the rows that are dated in it.
  claim if succeeds {
    result.rows[0].source is :period(first) and every at, row in result.rows {
      row.source is :period(tally)
        and tally.period == first.period + at
        and totals.is_tally_of(tally, entries, grouping.unit)
        and row.label == grouping.unit.label(tally.period)
        and result.series.values[at] == tally.value(grouping.summary)
    }
  }

  // Every row has its period's track, and a row with no number leaves that track with no value.
  claim if succeeds and result.rows[0].source is :period(first) {
    every entry in entries {
      at = grouping.unit.period_of(entry.date) - first.period
      0 <= at < result.rows.size and (entry.value is not none or result.series.values[at] is none)
    }
  }

  // A period in which nothing is dated is 0 if that was asked for, and otherwise has no value.
  claim if succeeds and result.rows[0].source is :period(first) {
    every at, value in result.series.values {
      if not entries.any(entry => grouping.unit.period_of(entry.date) == first.period + at) {
        if grouping.summary is :total_or_zero {
          value is some(total) and total.value() == 0
        } else {
          value is none
        }
      }
    }
  }

  tallies = totals.tally(entries, grouping.unit) catch e { fail Problem.too_many_periods(e) }
  values = tallies.map(tally => tally.value(grouping.summary))
  (places, mark) = (series.places + grouping.summary.extra_places, series.mark)
  rows = List.filled_by(tallies.size, at => Row {
    source: :period(Frozen.of(tallies[at])),
    label: grouping.unit.label(tallies[at].period),
    cell: values[at].map(units => numbers.format(units, places, mark)) else "",
  })

  Column { title, is_guessed, rows, series: numbers.Series { values, places, mark }, grouping }
}

fn date_of(record: Record, label_at: Size?, grouping: Grouping) -> time.Date {
  label = record.label(label_at).on_one_line()
  dates.read(label, grouping.date_order, grouping.unit.needs_day) catch reason {
    fail Problem.bad_date(record.number, reason)
  }
}

fn row_of(record: Record, value_at: Size, label_at: Size?) -> Row {
  label = record.label(label_at)
  Row {
    source: :row(record.number),
    label: if label.is_empty() { "row {record.number}" } else { label.shown() },
    cell: record.cell(value_at).shown(),
  }
}
