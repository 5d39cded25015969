// Reads the cells and writes them back plainly, with _ for a cell that has no number.
fn plainly(cells: List<Text>, usual_mark: DecimalMark = :point) -> Text {
  series = read_series(cells.map(cell => Cell(cell)), usual_mark)
  series.values
    .map(value => value.map(units => format(units, series.places, :point)) else "_")
    .join(" ")
}

expect plainly(["12", "-3.50", "+.5", "1.5e3", "2E-3", "-0", "007"]) == "12 -3.5 0.5 1500 0.002 0 7"

expect plainly(["$1,200.50", "-£5", "€-5", "12 %", "(40)", "−7", "1 000"])
  == "1200.5 -5 -5 12 -40 -7 1000"

test "a loss may have its currency symbol first" {
  expect plainly(["$(40.00)", "$ (1,200.00)", "$-1,200.50"]) == "-40 -1200 -1200.5"
  expect plainly(["€ -1.200,50", "(40) €"]) == "-1200.5 -40"
}

test "a cell that isn't a number is never read as one" {
  cell: Text = each(
    "",
    "-",
    "$",
    "()",
    "inf",
    "NaN",
    "12 kg",
    "1.2.3",
    "2026-01-05",
    "--5",
    "(5",
    "5)",
    "(+5)",
    "-(5)",
    "1 2",
    "1,",
    "0x10",
  )
  expect plainly(["0.5", "1.5", cell]) == "0.5 1.5 _"
}

test "the whole column decides what a comma means, unless that changes a number" {
  expect plainly(["1,500", "2,5"]) fails Ambiguous { at: 0 }
  expect plainly(["1,500", "2.5"], :comma) fails Ambiguous { at: 0 }
  expect plainly(["1,500", "2,5"], :comma) == "1.5 2.5"
  expect plainly(["1,500", "2.5"]) == "1500 2.5"
  expect plainly(["1.234,5", "0,125"]) == "1234.5 0.125"
  expect plainly(["1,500", "950"], :point) == "1500 950"
  expect plainly(["1,500", "950"], :comma) == "1.5 950"
}

test "no digit is rounded away" {
  expect plainly(["9007199254740993", "0.30000000000000004", "1e30"])
    == "9007199254740993 0.30000000000000004 1000000000000000000000000000000"
}

test "a number that can't be held is refused" {
  expect read_series([Cell("1e999"), Cell("1e-1000")], :point).places == 1000
  expect plainly(["1", each("1e1000", "1e-1001", "1e99999999999999999999")]) fails OutOfRange {
    at: 1,
  }
}

test "a written number reads back the same" (units: Int, places: u8, mark: DecimalMark) {
  text = format(Integer.from_int(units), places, mark)
  series = read_series([Cell(text)], mark)
  expect series.values[0].map(read => read.mul(Integer.from_int(10).pow(places - series.places)))
    == Integer.from_int(units)
}

test "a sign, a unit and groups of digits go together in any way" (cents: u32, mark: DecimalMark) {
  set_time_limit(120s)
  amount = format(Integer.from_int(cents), 2, :point)
  (whole, fraction) = amount.cut('.')
  grouped = (whole.to_int() else panic("it's digits")).with_commas()
  digits = grouped.replace(",", each("", " ", mark.grouping))
    + (fraction.map(rest => "{mark.symbol}{rest}") else "")

  (open, close, is_loss) =
    each(("", "", false), ("+", "", false), ("-", "", true), ("−", "", true), ("(", ")", true))
  unit = each("", "$", " € ", "%")
  cell = each(
    "{unit}{open}{digits}{close}",
    "{open}{unit}{digits}{close}",
    "{open}{digits}{unit}{close}",
    "{open}{digits}{close}{unit}",
  )

  expect plainly([cell], mark) == if is_loss and cents > 0 { "-{amount}" } else { amount }
}

// This tries every cell of up to four of these pieces.
test "a cell with no digits is zero if it's one hyphen and one currency symbol, and else no number" {
  pieces: List<Text> = ["", " ", "\u{a0}", "-", "−", "+", "(", "%", "x", "$", "€"]
  start = each(pieces) + each(pieces)
  for third in pieces {
    for fourth in pieces {
      cell = start + third + fourth
      is_zero = cell.replace(" ", "").replace("\u{a0}", "") is "$-" | "-$" | "€-" | "-€"
      expect is_number(Cell(cell)) == is_zero
      for mark in DecimalMark.all {
        expect plainly([cell], mark) == if is_zero { "0" } else { "_" }
      }
    }
  }
}

test "any cell is a number or isn't" (cell: Cell) {
  series = read_series([cell], :point) catch OutOfRange(_) { return }
  expect (series.values[0] is not none) == is_number(cell)
}
