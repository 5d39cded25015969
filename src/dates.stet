// Reads a cell as a date. Nothing is guessed, since a wrong guess moves a row to another period.
import time { Date }
import unicode

// Which of the day and the month comes first, in a date whose year is last.
pub type Order = dmy | mdy

// `no_such_day` is for a cell with its year last, where the order may be what's wrong.
pub type Problem = not_a_date | needs_order | no_such_day

const joiners = ascii_set("-/.")

// Unless `needs_day`, a month such as 2026-03 is a date too, and is read as its first day.
pub fn read(cell: Str, order: Order?, needs_day: Bool) -> Date {
  (date, rest) = unicode.split_prefix_where(cell, c => c is not ' ' | 'T')

  // A time has a digit. Words alone may make the row a subtotal, as in 2026-03-09 Total.
  if not rest.is_empty() and not rest.chars.any(unicode.is_digit) { fail Problem.not_a_date }

  written = date.bytes
  joiner = written.first_where(byte => joiners.has(byte)) else fail Problem.not_a_date
  parts = written.split(joiner).list()
  match parts.map(part => read_part(part)) {
    [:year(year), :short(month), :short(day)] =>
      Date.of(year, month, day) else fail Problem.not_a_date
    [:short(first), :short(second), :year(year)] => with_year_last(first, second, year, order)
    [:year(year), :short(month)] if not needs_day => {
      // A spreadsheet takes 2026.10 for a number, and writes it as 2026.1.
      if joiner == '.' and parts[1].size == 1 { fail Problem.not_a_date }
      Date.of(year, month, 1) else fail Problem.not_a_date
    }
    else => fail Problem.not_a_date
  }
}

// Whether the cell is a date, or has the form of one with its year last.
pub fn looks_like_one(cell: Str, needs_day: Bool) -> Bool {
  _ = read(cell, none, needs_day) catch problem { return problem is not :not_a_date }
  true
}

// A short part is a month or a day.
type Part = year(Int) | short(Int) | other

fn read_part(part: [u8]) -> Part {
  if part.size > 4 { return :other }
  number = part.parse_digits(10) else return :other
  if number >= 1000 { :year(number) } else if part.size <= 2 { :short(number) } else { :other }
}

fn with_year_last(first: Int, second: Int, year: Int, order: Order?) -> Date {
  (day_first, month_first) = (Date.of(year, second, first), Date.of(year, first, second))
  date = match order {
    some(:dmy) => day_first
    some(:mdy) => month_first
    none => if (day_first else month_first) is none { none } else { fail Problem.needs_order }
  }

  date else fail Problem.no_such_day
}
