// The first entry is row 2, as it is under a header.
fn entries_of(rows: List<(Text, Int?)>) -> List<Entry> {
  List.filled_by(rows.size, at => Entry {
    row: at + 2,
    date: Date.parse(rows[at].0) else panic("it's a date"),
    value: rows[at].1.map(number => Integer.from_int(number)),
  })
}

fn described(rows: List<(Text, Int?)>, unit: Unit) -> List<Text> {
  tally(entries_of(rows), unit).map(found => {
    value = found.value(:total).map(total => "{total}") else "_"
    "{unit.label(found.period)}: {found.row_count} make {value}"
  })
}

test "the rows may come in any order, and no period is skipped" {
  expect described([("2027-01-31", 5), ("2026-11-30", 1), ("2027-01-01", -5)], :month)
    == ["2026-11: 1 make 1", "2026-12: 0 make _", "2027-01: 2 make 0"]
}

test "a total is exact, however large" {
  expect described(List.filled(4, ("2026-01-01", Int.max_value())), :year)
    == ["2026: 4 make 36893488147419103228"]
}

test "a row with no number leaves its period with no value, and the file's first is named" {
  entries = entries_of([("2026-01-09", 5), ("2026-01-20", none), ("2026-01-01", none)])
  [january] = tally(entries, :month) else panic("it's one month")
  expect january.row_count == 3
    and january.numberless_row == 3
    and january.value(each(Summary.all)) is none
}

test "there may be 10,000 periods, and no more" {
  (unit, last, next): (Unit, Text, Text) = each(
    (:day, "2027-05-20", "2027-05-21"),
    (:week, "2191-08-28", "2191-08-29"),
    (:month, "2833-04-30", "2833-05-01"),
    (:quarter, "4499-12-31", "4500-01-01"),
  )

  expect described([(last, 1), ("2000-01-03", 1)], unit).size == 10_000
  expect described([(next, 1), ("2000-01-03", 1)], unit) fails TooManyPeriods { .. }
}

expect described([("1000-01-01", 1), ("9999-12-31", 1)], :year).size == 9000

test "a refusal names the first rows of the earliest and the latest dates" {
  days: List<Text> = ["2026-01-02", "6202-01-01", "2026-01-01", "6202-01-02"]
  expect described((days + days).map(day => (day, some(1))), :month) fails TooManyPeriods {
    earliest_row: 4,
    latest_row: 5,
  }
}

test "a mean is in hundredths of its rows' unit, with halves rounded away from zero" {
  (total, row_count, mean) =
    each((1, 8, 13), (3, 8, 38), (1, 3, 33), (2, 3, 67), (1, 201, 0), (7, 1, 700))
  sign = each(1, -1)
  found = Tally {
    period: 0,
    row_count,
    total: Integer.from_int(sign * total),
    numberless_row: none,
  }

  expect found.value(:average) == Integer.from_int(sign * mean)
}
