// Every reason that a file can't be stitched, and the words for it.
import csv
import ./dates
import ./numbers
import ./separators { Separator }
import ./totals

pub type Problem =
  | not_utf8
  | rival_separator(Separator)
  | malformed(csv.ParseError)
  | no_rows
  | no_numbers
  | no_such_column(wanted: Text, first_row: List<Text>)
  | extra_cells(row: Size)
  | out_of_range(row: Size)
  | ambiguous(row: Size)
  | bad_date(row: Size, reason: dates.Problem)
  | too_many_periods(totals.TooManyPeriods)

pub fn Problem.message(self) -> Text {
  match self {
    :not_utf8 => "the file isn't UTF-8 text"
    :rival_separator(rival) =>
      "every row has a {rival.name}; choose with --separator {rival.name} or --separator comma"
    :malformed(error) => "{error}"
    :no_rows => "the file has no rows of data"
    :no_numbers => "no column is mostly numbers; choose one with --column"
    :no_such_column(wanted, first_row) =>
      "there's no column '{wanted}'; the first row has: {first_row.join(", ")}"
    :extra_cells(row) =>
      "row {row} has more cells than the first row; quote its cells, or use --separator"
    :out_of_range(row) =>
      "row {row} has a digit over {numbers.max_places} places from the decimal mark"
    :ambiguous(row) =>
      "row {row} could be two different numbers; choose with --decimal point or --decimal comma"
    :bad_date(row, :not_a_date) =>
      "row {row} has no date such as 2026-03-09; mend it, or choose the dates' column with --label"
    :bad_date(row, :needs_order) =>
      "row {row} has a date with its year last; give its order with --dates dmy or --dates mdy"
    :bad_date(row, :no_such_day) =>
      "row {row} has a date that isn't in the calendar; mend it, or check --dates and --label"
    :too_many_periods(span) => "there are over {totals.max_periods} periods"
      + " from row {span.earliest_row} to row {span.latest_row}; is a date's year mistyped?"
  }
}
