import big { Integer }
import ./reading { summary }

test "a file that can't be stitched is refused" {
  expect read([0xff], Choices {}) fails :not_utf8
  expect summary(each("", "\n\n", "\t\n")) fails :no_rows
  expect summary("k,v\n", Choices { values: "v" }) fails :no_rows
  expect summary("k,v\na,b\n") fails :no_numbers
  expect summary("k,v\na,\"1\n") fails :malformed(_)
  expect summary("k,v\na,1\nb,1,200\n") fails :extra_cells(3)
  expect summary("k,v\na,1\nb,1e5000\n") fails :out_of_range(3)
  expect summary("k,v\na,1\n", Choices { values: each("w", "0", "3") }) fails :no_such_column(_, _)
}

// ---- The decimal mark ----

// A cell, and its number under each decimal mark. _ is no number.
table Figure   | cell: Str  | with_point: Str | with_comma: Str {
  plain        | "950"      | "950"           | "950"
  spaced       | "1 200"    | "1200"          | "1200"
  word         | "soon"     | "_"             | "_"
  either_comma | "1,200"    | "1200"          | "1.2"
  either_point | "1.000"    | "1"             | "1000"
  either_loss  | "$(2,500)" | "-2500"         | "-2.5"
  short_comma  | "1,15"     | "_"             | "1.15"
  short_point  | "1.15"     | "1.15"          | "_"
  small_comma  | "0,125"    | "_"             | "0.125"
  full_comma   | "1.200,5"  | "_"             | "1200.5"
  full_point   | "1,200.5"  | "1200.5"        | "_"
}

type Figures = List<Figure> where it.size > 0

fn Figure.under(self, mark: numbers.DecimalMark) -> Str {
  if mark is :point { @with_point } else { @with_comma }
}

fn file_of_figures(figures: Figures, separator: Str) -> Text {
  "k{separator}v\n" + figures.map(figure => "a{separator}\"{figure.cell}\"\n").join("")
}

fn expect_read_by(mark: numbers.DecimalMark, column: Column, figures: Figures) {
  series = column.series
  expect series.mark == mark
  for at, figure in figures {
    plain = series.values[at].map(units => numbers.format(units, series.places, :point))
    expect (plain else "_") == figure.under(mark)
  }
}

test "a cell with two readings gets the usual one, or the file is refused" (figures: Figures) {
  separator = each(",", ";", "\t", "|")
  (usual, other): (numbers.DecimalMark, numbers.DecimalMark) = if separator == ";" {
    (:comma, :point)
  } else {
    (:point, :comma)
  }

  is_outvoted = figures.count(figure => figure.under(other) != "_")
    > figures.count(figure => figure.under(usual) != "_")
  doubtful = figures.find_where(figure => figure is :either_comma | :either_point | :either_loss)
  refused_row = if is_outvoted { doubtful.map(at => at + 2) } else { none }

  column = read(file_of_figures(figures, separator), Choices { values: "v" }) catch problem {
    expect refused_row is some(row) and problem.message().starts_with("row {row} could be two")
    return
  }

  expect refused_row is none
  expect_read_by(if is_outvoted { other } else { usual }, column, figures)
}

test "a chosen decimal mark reads every cell, and loses no row" (figures: Figures) {
  (separator, mark) = (each(",", ";"), each(numbers.DecimalMark.all))
  column = read(file_of_figures(figures, separator), Choices { values: "v", decimal_mark: mark })
  expect_read_by(mark, column, figures)
}

test "only the stitched column can be ambiguous, and the row is the spreadsheet's" {
  file = "k\tv\tw\n\na\t1\t1,5\nb\t2\t1,200\nc\t3\t1,300\n"
  expect summary(file) == "v: a=1 b=2 c=3"
  expect summary(file, Choices { values: "w" }) fails :ambiguous(4)
}

// ---- README.md's limits ----

test "each of README.md's limits is as it says, and so is the way around it" {
  expect summary("month,sales,note\nJan,1,200,\n") == "sales: Jan=1"
  expect summary("month,sales,note\nJan,\"1,200\",\n") == "sales: Jan=1,200"

  expect summary("1,5\n2,5\n") == "Column 2: 1=5 2=5"
  expect summary("1,5\n2,5\n", Choices { separator: :semicolon }) == "Column 1: row 1=1,5 row 2=2,5"

  weights = "Weight, kg\n70,5\n99,4\n"
  expect summary(weights) == "kg: 70=5 99=4"
  expect summary(weights, Choices { separator: :semicolon }) == "Weight, kg: row 2=70,5 row 3=99,4"

  short_row = "Time, s;Voltage, V\n0,5;1,25\n1,5\n"
  expect summary(short_row) == "s;Voltage: 0=5;1 1=5"
  expect summary(short_row, Choices { separator: :semicolon }) == "Voltage, V: 0,5=1,25 1,5="

  invoices = "date,invoice,amount\n2026-01-05,1001,50\n"
  expect summary(invoices) == "invoice: 2026-01-05=1001"
  expect summary(invoices, Choices { values: "amount" }) == "amount: 2026-01-05=50"

  expect read("3 900\n", Choices {}).series.values == [some(Integer.from_int(3900))]
  expect summary("3;900\n") == "Column 2: 3=900"

  subtotaled = "2026-03-09,5\n2026-03-09 0:00 Total,5\n"
  expect summary(subtotaled, Choices { grouping: Grouping { unit: :day } })
    == "Column 2: 2026-03-09=10"

  expect summary("shop,2026\nA,6\n") == "Column 2: shop=2026 A=6"
  expect summary("shop,2026\nA,6\n", Choices { has_header: true }) == "2026: A=6"

  expect summary("\n1\n\n") == "Column 1: row 2=1"
  expect summary("NA\n1\n\"\"\n") == "Column 1: row 1=NA row 2=1 row 3="
  expect summary("\"\"\n1\nNA\n") == "Column 1: row 1= row 2=1 row 3=NA"

  expect summary("5\r\r\n6\r\r\n") == "Column 1: row 1=5 row 2= row 3=6"
  expect summary("k,v,note\na,1,\"\nb,2,\"\nc,3,x\n") == "v: a=1 c=3"

  foreign = "k,v,staff\na,\"{each("50 kr", "R$ 50", "₹1,20,000", "5-", "\u{200e}-5")}\",3\n"
  expect summary(foreign) == "staff: a=3"
  expect read(foreign, Choices { values: "v" }).series.values[0] is none

  either = "k,v\na,1.200\nb,950\n"
  expect read(either, Choices {}).series.mark == :point
  expect read(either, Choices { decimal_mark: :comma }).series.mark == :comma

  expect summary("Jan,#SPILL!\nFeb,6\n") == "#SPILL!: Feb=6"
  expect summary("Jan,#SPILL!\nFeb,6\n", Choices { has_header: false })
    == "Column 2: Jan=#SPILL! Feb=6"
}
