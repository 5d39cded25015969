import unicode

fn read_day(cell: Str, order: Order? = none) -> Text { "{read(cell, order, needs_day: true)}" }

fn any_order() -> Order? { each(none, some(Order.dmy), some(Order.mdy)) }

test "with its year first, a date reads year, month, day" {
  cell = each("2026-03-09", "2026/3/9", "2026.03.9")
  expect read_day(cell, any_order()) == "2026-03-09"
}

expect read_day("1000-1-1") == "1000-01-01"
expect read_day("9999-12-31") == "9999-12-31"
expect read_day("2000-02-29") == "2000-02-29"

test "a time and zone are ignored" {
  rest = each("T23:59:59.999-05:00", " 9:30 AM", " 2027/1/1", " Mon 9", " ٩:٣٠")
  expect read_day("{each("2026-03-09", "9.3.2026")}{rest}", :dmy) == "2026-03-09"
}

test "with its year last, a date is never guessed" {
  expect read_day("3/9/2026", :dmy) == "2026-09-03"
  expect read_day("3/9/2026", :mdy) == "2026-03-09"
  expect read_day(each("3/9/2026", "13/01/2026", "01-13-2026", "3.3.2026")) fails :needs_order
  expect read_day("13/01/2026", :mdy) fails :no_such_day
  expect read_day("01/13/2026", :dmy) fails :no_such_day
  expect read_day(each("29/2/2026", "13/13/2026", "0/1/2026"), any_order()) fails :no_such_day
}

test "a month is a date, unless a day is needed" {
  cell = each("2026-03", "2026-3", "2026/03", "2026.03", "2026-03 00:00")
  expect "{read(cell, any_order(), needs_day: false)}" == "2026-03-01"
  expect read_day(cell) fails :not_a_date
}

const other_cells: List<Text> = [
  "", "Total", "row 2", "2026", "20260309", "2026-W11", "9 March 2026", "Mon 2026-03-09",
  // The calendar has no such day or month.
  "2026-02-29", "1900-02-29", "2026-04-31", "2026-13-01", "2026-00-01", "2026-01-00", "2026-13",
  // The parts, or what joins or follows them, are wrong.
  "2026-03/09", "3.9/2026", "2026-003-09", "2026-03-009", "2026-+3-09", "2026--03", "2026-03-09x",
  "2026-03-09t10", "2026-03-09.", "2026-03-09-1", "2026-03-", "-2026-03", "2026.1", "3/2026",
  // The year is wrong.
  "0999-03-09", "999-03-09", "10000-03-09", "02026-03-09", "26-03-09", "3/9/26", "3/9/0999",
  "２０２６-03-09",
]

test "no other cell is a date" {
  expect read(each(other_cells), any_order(), each(true, false)) fails :not_a_date
}

type DayNumber = Int where -354_285 <= it <= 2_932_896  // From 1000-01-01 to 9999-12-31.

test "a date reads back, however it's written" (number: DayNumber) {
  date = Date.from_day_number(number)
  (month, day) = (date.month.zero_pad(each(1, 2)), date.day.zero_pad(each(1, 2)))
  joiner = each("-", "/", ".")
  expect read(["{date.year}", month, day].join(joiner), none, needs_day: true) == date
  expect read([day, month, "{date.year}"].join(joiner), :dmy, needs_day: true) == date
  expect read([month, day, "{date.year}"].join(joiner), :mdy, needs_day: true) == date
}

test "whatever follows a date, it's that date or is refused" (rest: Text) {
  cell = "2026-03-19{each("", " ", "T")}{rest}"
  has_digit = rest.char_list().any(c => unicode.category(c) is :decimal_number)
  if cell is "2026-03-19" or (cell[10] is ' ' | 'T' and has_digit) {
    expect read_day(cell) == "2026-03-19"
  } else {
    expect read_day(cell) fails :not_a_date
  }
}

test "with words and no digit after it, no form of date is a date" (words: Text) {
  date = each("2026-03-09", "2026/3/9", "2026.03.09", "3/9/2026", "31.2.2026", "2026-03", "2026.03")
  drawn = unicode.split_where(words, c => unicode.category(c) is :decimal_number).join("")
  cell = date + each(" Total", "Total", " Mon", " (est.)", " é", "T", " {drawn}", "T{drawn}")
  for needs_day in [true, false] {
    expect not looks_like_one(cell, needs_day)
    for order in [none, some(Order.dmy), some(Order.mdy)] {
      expect read(cell, order, needs_day) fails :not_a_date
    }
  }
}
