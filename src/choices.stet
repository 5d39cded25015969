// What the user's options say about how to read the file.
import ./dates
import ./numbers
import ./periods
import ./separators { Separator }
import ./totals

// Whatever is left out is guessed. A column is a name, or a number from 1.
pub data Choices {
  values: Text? = none,
  labels: Text? = none,
  has_header: Bool? = none,
  separator: Separator? = none,
  decimal_mark: numbers.DecimalMark? = none,
  grouping: Grouping? = none,
}

// How to turn the file's rows into one for each period.
pub data Grouping {
  unit: periods.Unit,
  date_order: dates.Order? = none,
  summary: totals.Summary = :total,
}
