fn labels_of(written: Str) -> Text {
  date = Date.parse(written) else panic("{written} is a date")
  Unit.all.map(unit => unit.label(unit.period_of(date))).join(" ")
}

expect labels_of("2026-03-09") == "2026-03-09 2026-W11 2026-03 2026-Q1 2026"
expect labels_of("1000-01-01") == "1000-01-01 1000-W01 1000-01 1000-Q1 1000"
expect labels_of("9999-12-31") == "9999-12-31 9999-W52 9999-12 9999-Q4 9999"

test "a week starts on Monday, and is in its Thursday's year" {
  expect labels_of("2027-01-01") == "2027-01-01 2026-W53 2027-01 2027-Q1 2027"
  expect labels_of("2027-01-03").contains("2026-W53")
  expect labels_of("2027-01-04").contains("2027-W01")
  expect labels_of("2024-12-30") == "2024-12-30 2025-W01 2024-12 2024-Q4 2024"
  expect labels_of("1969-12-28").contains("1969-W52")
  expect labels_of("1969-12-29").contains("1970-W01")
}

type Year = Int where 1000 <= it <= 9998

test "each period starts on its first day, and follows the one before" (year: Year) {
  unit = each(Unit.all)
  var before = Date.of(year, 1, 1) else panic("every year has it")
  for _ in 0..366 {
    date = before.plus_days(1) else panic("it's before the year 10000")
    is_first_day = match unit {
      :day => true
      :week => date.weekday() == 1
      :month => date.day == 1
      :quarter => date.day == 1 and date.month is 1 | 4 | 7 | 10
      :year => date.day == 1 and date.month == 1
    }

    (earlier, later) = (unit.period_of(before), unit.period_of(date))
    expect later == earlier + if is_first_day { 1 } else { 0 }
    if is_first_day { expect unit.label(earlier) < unit.label(later) }
    before = date
  }
}
