// Reads a column's cells as exact numbers. Floats won't do, since rounding would make different
// values repeat, and could push a value over an outlier's fence.
import big { Integer }
import decimal
import unicode
import ./cells { Cell }

// A column is held as whole multiples of its finest digit, so a cell such as 1e999999999 would fill
// the memory. This is well beyond any float that a program prints.
pub const max_places = 1000

pub table DecimalMark | symbol: Str | grouping: Str {
  point               | "."         | ","
  comma               | ","         | "."
}

// The number `digits` × 10^`exponent`. Zero has no digits.
data Number { is_negative: Bool, digits: Text, exponent: Int }

// The cell at this position has a digit that's more than `max_places` from the decimal mark.
pub data OutOfRange { at: Size }

// The cell at this position is a different number under each mark, and the file can't settle which.
pub data Ambiguous { at: Size }

// A column's numbers, each a whole count of 10^-`places`. A cell with no number is none.
pub data Series { values: List<Integer?>, places: Size, mark: DecimalMark }

const words_for_nothing: List<Text> = [
  "", "-", "--", "–", "—", "?", ".", "na", "n/a", "nan", "null", "none", "nil",
  // A spreadsheet writes these where a formula has no value.
  "#n/a", "#div/0!", "#value!", "#ref!", "#name?", "#num!", "#null!",
]

// Whether the cell is empty, or is one of the usual ways to say so.
pub fn means_nothing(cell: Cell) -> Bool { words_for_nothing.has(cell.with_gaps.lower_ascii()) }

// Whether the cell is a number with either decimal mark.
pub fn is_number(cell: Cell) -> Bool { DecimalMark.all.any(mark => parse(cell, mark) is not none) }

// Guesses the decimal mark, unless one was chosen.
pub fn read_series(
  cells: [Cell],
  usual_mark: DecimalMark,
  chosen_mark: DecimalMark? = none,
) -> Series {
  claim if succeeds { result.values.size == cells.size }

  // A chosen mark reads every cell, whether or not that makes a number of it.
  claim if succeeds and chosen_mark is some(chosen) {
    every at, cell in cells {
      result.values[at] == parse(cell, chosen).map(number => number.in_units(result.places))
    }
  }

  // Otherwise a cell that fits both marks is read by the usual one, whatever the other cells are.
  claim if succeeds and chosen_mark is none {
    every at, cell in cells {
      if fits_both_marks(cell) {
        result.values[at] == parse(cell, usual_mark).map(number => number.in_units(result.places))
      }
    }
  }

  mark = chosen_mark else guess_mark(cells, usual_mark)
  parsed = cells.map(cell => parse(cell, mark))
  var places: Size = 0
  for at, cell in parsed {
    some(number) = cell else continue
    if number.exponent < -max_places or number.exponent + number.digits.size > max_places {
      fail OutOfRange { at }
    }

    places = max(places, -number.exponent)
  }

  Series { values: parsed.map(cell => cell.map(number => number.in_units(places))), places, mark }
}

spec fn fits_both_marks(cell: Cell) -> Bool {
  parse(cell, :point) is not none and parse(cell, :comma) is not none
}

// The mark that makes numbers of more cells, or the usual one if they tie. One typo can tip the
// count, so the other mark mustn't change any number that the usual one reads.
fn guess_mark(cells: [Cell], usual: DecimalMark) -> DecimalMark {
  claim if succeeds {
    every cell in cells {
      if fits_both_marks(cell) { parse(cell, result) == parse(cell, usual) }
    }
  }

  other: DecimalMark = if usual is :point { :comma } else { :point }
  with_usual = cells.count(cell => parse(cell, usual) is not none)
  with_other = cells.count(cell => parse(cell, other) is not none)
  if with_usual >= with_other { return usual }

  for at, cell in cells {
    if parse(cell, usual) is some(one) and parse(cell, other) is some(another) and one != another {
      fail Ambiguous { at }
    }
  }

  other
}

fn Number.in_units(self, places: Size) -> Integer {
  zeros = "0".repeat(@exponent + places)
  size = Integer.parse_decimal("0{@digits}{zeros}") else panic("the range was checked")
  if @is_negative { size.neg() } else { size }
}

// Accepts what spreadsheets export, such as -1.5e3, $1,200.50, 12 % and $(40) for a loss.
fn parse(cell: Cell, mark: DecimalMark) -> Number? {
  text = cell.with_gaps.replace("−", "-")
  (before, rest) = unicode.split_prefix_where(text, is_sign_or_unit)
  if rest.is_empty() and is_accountants_zero(cell) {
    return some(Number { is_negative: false, digits: "", exponent: 0 })
  }

  (amount, after) = unicode.split_suffix_where(rest, is_sign_or_unit)
  is_negative = match (without_units(before), without_units(after)) {
    ("" | "+", "") => false
    ("-", "") | ("(" | "(-", ")") => true
    else => return none
  }

  (whole, fraction) = amount.cut_text(mark.symbol)
  plain = (try without_grouping(whole, mark)) + (fraction.map(digits => ".{digits}") else "")
  (digits, exponent) = (try decimal.split(plain)).significant()
  some(Number { is_negative, digits, exponent })
}

// The accounting format writes zero as $ - or - €.
fn is_accountants_zero(cell: Cell) -> Bool {
  match cell.with_gaps.char_list().filter(c => not c.is_space()) {
    [symbol, '-'] | ['-', symbol] => is_currency(symbol)
    else => false
  }
}

fn is_sign_or_unit(c: Char) -> Bool { c is '-' | '+' | '(' | ')' or is_unit(c) }

fn without_units(text: Str) -> Text { unicode.split_where(text, is_unit).join("") }

fn is_unit(c: Char) -> Bool { c is '%' or c.is_space() or is_currency(c) }

fn is_currency(c: Char) -> Bool { unicode.category(c).label == "Sc" }

// A space of any width, but not a tab or a line break.
fn can_group(c: Char) -> Bool { c.is_space() and unicode.category(c) is :space_separator }

// Turns 1,234,567 into 1234567. It's strict about groups of three, so that 1,5 is never fifteen.
// Two spaces have an empty group between them, so they never join digits either.
fn without_grouping(whole: Str, mark: DecimalMark) -> Text? {
  groups =
    whole.split_text(mark.grouping).list().flat_map(part => unicode.split_where(part, can_group))
  if groups.size == 1 { return whole }

  leading = try groups.first()
  is_grouped = 1 <= leading.size <= 3
    and not leading.starts_with("0")
    and groups[1..].all(group => group.size == 3)
  if is_grouped and groups.all(group => group.bytes.all(b => b.is_digit())) {
    groups.join("")
  } else {
    none
  }
}

// Writes `units` × 10^-`places` exactly, with no zeros at the end of its fraction.
pub fn format(units: Integer, places: Size, mark: DecimalMark) -> Text {
  digits = units.magnitude.decimal().pad_start(places + 1, '0')
  sign = if units.negative { "-" } else { "" }
  whole = digits.first_bytes(digits.size - places)
  (fraction, _) = unicode.split_suffix_where(digits.last_bytes(places), c => c == '0')
  if fraction.is_empty() { "{sign}{whole}" } else { "{sign}{whole}{mark.symbol}{fraction}" }
}
