import big { Integer }
import ./reading { Sheet, file_of, outcome, summary }

test "the columns are guessed" {
  expect summary("month,sales,cost\nJan,5,1\nFeb,6,2\n") == "sales: Jan=5 Feb=6"
  expect summary("year,note,sales\n2025,wet,5\n2026,dry,6\n") == "sales: 2025=5 2026=6"
  expect summary("sales,month\n5,Jan\n6,\n") == "sales: Jan=5 row 3=6"
  expect summary("sales\n5\noops\n7") == "sales: row 2=5 row 3=oops row 4=7"
}

test "a column is guessed if at least half of its filled cells are numbers" {
  expect summary("k,v,w\na,1,5\nb,x,6\n") == "v: a=1 b=x"
  expect summary("k,v,w\na,1,5\nb,x,6\nc,y,7\n") == "w: a=5 b=6 c=7"

  nothing = each("", "NA", "n/a", "Null", "-")
  expect summary("k,v,w\na,1,5\nb,{nothing},6\nc,{nothing},7\n").starts_with("v: ")
}

test "numbers in column 1 are labeled by the first column of words" {
  expect summary("v,w,k,l\n5,1,a,x\n6,2,b,y\n", Choices { values: "v" }) == "v: a=5 b=6"
}

test "an empty column doesn't label the rows" {
  expect summary("v,note,month\n5,,Jan\n6,,Feb\n") == "v: Jan=5 Feb=6"
}

test "a name is matched exactly, then in any case, then as a number" {
  file = "k,V,v,v,2\na,1,2,3,4\n"
  expect summary(file, Choices { values: "v" }) == "v: a=2"
  expect summary(file, Choices { values: "V" }) == "V: a=1"
  expect summary(file, Choices { values: "2" }) == "2: a=4"
  expect summary(file, Choices { values: "4" }) == "v: a=3"
}

test "a column is chosen by its name or its number" {
  choices = Choices { values: each("cost", " COST ", "3"), labels: each("Sales", "2") }
  expect summary("month,sales,cost\nJan,5,1\n", choices) == "cost: 5=1"
}

test "a number in the first row isn't lost as a header" {
  expect summary("5\n6\n") == "Column 1: row 1=5 row 2=6"
  expect summary("Jan,5\nFeb,6\n") == "Column 2: Jan=5 Feb=6"
  expect summary("shop,2026\nA,6\n", Choices { values: "2026" }) == "2026: A=6"
  expect summary("shop,2026\nA,6\n", Choices { has_header: true }) == "2026: A=6"
  expect summary("Jan,\nFeb,6\n", Choices { has_header: false }) == "Column 2: Jan= Feb=6"
}

test "a column's number isn't mistaken for a value in the first row" {
  expect summary("Jan,3,7\nFeb,4,8\n", Choices { values: "3" }) == "Column 3: Jan=7 Feb=8"
  expect summary("1\n2\n", Choices { values: "1" }) == "Column 1: row 1=1 row 2=2"
  expect summary("Jan,5,2\nFeb,4,8\n", Choices { values: "3", labels: "2" }) == "Column 3: 5=2 4=8"
}

test "naming the labels' column makes the first row a header" {
  expect summary("shop,2026\nA,6\n", Choices { labels: "shop" }) == "2026: A=6"
}

test "NA in the first row is a missing value, and not the column's name" {
  expect summary("Jan,NA\nFeb,6\n") == "Column 2: Jan=NA Feb=6"
}

test "NA is a name if another column of numbers has one" {
  expect summary("month,NA,EU\nJan,5,6\n") == "NA: Jan=5"
}

test "a missing value in the first row isn't lost as a header" {
  expect summary("Jan,\nFeb,6\n") == "Column 2: Jan= Feb=6"
}

test "a file that can't be stitched is refused" {
  expect read([0xff], Choices {}) fails :not_utf8
  expect summary(each("", "\n\n", "\t\n")) fails :no_rows
  expect summary("k,v\n", Choices { values: "v" }) fails :no_rows
  expect summary("k,v\na,b\n") fails :no_numbers
  expect summary("k,v\na,\"1\n") fails :malformed(_)
  expect summary("k,v\na,1\nb,1,200\n") fails :extra_cells(3)
  expect summary("k,v\na,1\nb,1e5000\n") fails :out_of_range(3)
  expect summary("k,v\na,1\n", Choices { values: each("w", "0", "3") }) fails :no_such_column(_, _)
}

// Expects each row of the sheet once, with its value and its label from the right columns.
fn expect_rows(column: Column, sheet: Sheet, value_at: Size, label_at: Size) {
  expect column.rows.map(row => row.cell) == sheet.map(row => row[value_at].written())
  for at, row in column.rows {
    label = sheet[at][label_at].written()
    :row(number) = row.source else panic("the rows aren't grouped")
    expect row.label == if label.is_empty() { "row {number}" } else { label }
  }
}

test "with no header, a column's number gives all of that column" (sheet: Sheet) {
  (value_at, label_at) = (each(0..3), each(0..3))
  choices = Choices {
    values: "{value_at + 1}",
    labels: "{label_at + 1}",
    has_header: each(none, some(false)),
  }

  expect_rows(read(file_of(sheet), choices), sheet, value_at, label_at)
}

test "a header isn't stitched, if either column is chosen by its name" (sheet: Sheet) {
  name: Text = each("sales", "2026", "NA")
  (values, labels) = each((name, "1"), (name, "shop"), ("2", "shop"))
  column = read("shop,{name},cost\n" + file_of(sheet), Choices { values, labels })
  expect column.title == name
  expect_rows(column, sheet, 1, 0)
}

// None of these is a word, so they make columns that are numbers, empty or some of each.
test "labels come from the words, whatever columns come before them" (sheet: Sheet) {
  var file: Text = each("", "v,a,b,c,month\n")
  for line in file_of(sheet).lines() { file.add("5,{line},Jan\n") }
  expect read(file, Choices { values: "1" }).rows.map(row => row.label)
    == List.filled(sheet.size, "Jan")
}

// A cell, and its number under each decimal mark. _ is no number.
table Figure   | cell: Str  | with_point: Str | with_comma: Str {
  plain        | "950"      | "950"           | "950"
  spaced       | "1 200"    | "1200"          | "1200"
  word         | "soon"     | "_"             | "_"
  either_comma | "1,200"    | "1200"          | "1.2"
  either_point | "1.000"    | "1"             | "1000"
  either_loss  | "$(2,500)" | "-2500"         | "-2.5"
  short_comma  | "1,15"     | "_"             | "1.15"
  short_point  | "1.15"     | "1.15"          | "_"
  small_comma  | "0,125"    | "_"             | "0.125"
  full_comma   | "1.200,5"  | "_"             | "1200.5"
  full_point   | "1,200.5"  | "1200.5"        | "_"
}

type Figures = List<Figure> where it.size > 0

fn Figure.under(self, mark: numbers.DecimalMark) -> Str {
  if mark is :point { @with_point } else { @with_comma }
}

fn file_of_figures(figures: Figures, separator: Str) -> Text {
  "k{separator}v\n" + figures.map(figure => "a{separator}\"{figure.cell}\"\n").join("")
}

fn expect_read_by(mark: numbers.DecimalMark, column: Column, figures: Figures) {
  series = column.series
  expect series.mark == mark
  for at, figure in figures {
    plain = series.values[at].map(units => numbers.format(units, series.places, :point))
    expect (plain else "_") == figure.under(mark)
  }
}

test "a cell with two readings gets the usual one, or the file is refused" (figures: Figures) {
  separator = each(",", ";", "\t", "|")
  (usual, other): (numbers.DecimalMark, numbers.DecimalMark) = if separator == ";" {
    (:comma, :point)
  } else {
    (:point, :comma)
  }

  is_outvoted = figures.count(figure => figure.under(other) != "_")
    > figures.count(figure => figure.under(usual) != "_")
  doubtful = figures.find_where(figure => figure is :either_comma | :either_point | :either_loss)
  refused_row = if is_outvoted { doubtful.map(at => at + 2) } else { none }

  column = read(file_of_figures(figures, separator), Choices { values: "v" }) catch problem {
    expect refused_row is some(row) and problem.message().starts_with("row {row} could be two")
    return
  }

  expect refused_row is none
  expect_read_by(if is_outvoted { other } else { usual }, column, figures)
}

test "a chosen decimal mark reads every cell, and loses no row" (figures: Figures) {
  (separator, mark) = (each(",", ";"), each(numbers.DecimalMark.all))
  column = read(file_of_figures(figures, separator), Choices { values: "v", decimal_mark: mark })
  expect_read_by(mark, column, figures)
}

test "a first value that doesn't fit the chosen mark isn't lost as a header" {
  expect summary("Jan;1,15\nFeb;2\n", Choices { decimal_mark: :point })
    == "Column 2: Jan=1,15 Feb=2"
}

test "only the stitched column can be ambiguous, and the row is the spreadsheet's" {
  file = "k\tv\tw\n\na\t1\t1,5\nb\t2\t1,200\nc\t3\t1,300\n"
  expect summary(file) == "v: a=1 b=2 c=3"
  expect summary(file, Choices { values: "w" }) fails :ambiguous(4)
}

// Expects the same header, columns, rows and numbers, if `usual` is written as `other` throughout.
fn expect_alike(file: Str, usual: Str, other: Str) {
  expect outcome(file.replace(usual, other)).replace(other, usual) == outcome(file)
}

test "an accountant's zero counts as any zero does, in every guess" (sheet: Sheet) {
  file = each("", "k,v,w\n") + file_of(sheet).replace("0", "$0")
  expect_alike(file, "$0", each("$ -", "- €", "£-", "-¥"))
}

const spreadsheet_errors: List<Text> = [
  "#DIV/0!", "#VALUE!", "#REF!", "#NAME?", "#NUM!", "#NULL!", "#div/0!",
]

test "a spreadsheet's error counts as #N/A does, in every guess" (sheet: Sheet) {
  file = each("", "k,v,w\n") + file_of(sheet).replace("NA", "#N/A")
  expect_alike(file, "#N/A", each(spreadsheet_errors))
}

test "with no header, a column that starts with an error keeps every row" (sheet: Sheet) {
  error = each(spreadsheet_errors)
  column = read("1,{error},1\n" + file_of(sheet), Choices { values: "2" })
  expect column.rows.map(row => row.cell) == [error] + sheet.map(row => row[1].written())
  expect column.series.values[0] is none
}

test "each of README.md's limits is as it says, and so is the way around it" {
  expect summary("month,sales,note\nJan,1,200,\n") == "sales: Jan=1"
  expect summary("month,sales,note\nJan,\"1,200\",\n") == "sales: Jan=1,200"

  expect summary("1,5\n2,5\n") == "Column 2: 1=5 2=5"
  expect summary("1,5\n2,5\n", Choices { separator: :semicolon }) == "Column 1: row 1=1,5 row 2=2,5"

  short_row = "Time, s;Voltage, V\n0,5;1,25\n1,5\n"
  expect summary(short_row) == "s;Voltage: 0=5;1 1=5"
  expect summary(short_row, Choices { separator: :semicolon }) == "Voltage, V: 0,5=1,25 1,5="

  invoices = "date,invoice,amount\n2026-01-05,1001,50\n"
  expect summary(invoices) == "invoice: 2026-01-05=1001"
  expect summary(invoices, Choices { values: "amount" }) == "amount: 2026-01-05=50"

  expect read("3 900\n", Choices {}).series.values == [some(Integer.from_int(3900))]
  expect summary("3;900\n") == "Column 2: 3=900"

  subtotaled = "2026-03-09,5\n2026-03-09 0:00 Total,5\n"
  expect summary(subtotaled, Choices { grouping: Grouping { unit: :day } })
    == "Column 2: 2026-03-09=10"

  expect summary("shop,2026\nA,6\n") == "Column 2: shop=2026 A=6"
  expect summary("shop,2026\nA,6\n", Choices { has_header: true }) == "2026: A=6"

  expect summary("\n1\n\n") == "Column 1: row 2=1"
  expect summary("NA\n1\n\"\"\n") == "Column 1: row 1=NA row 2=1 row 3="
  expect summary("\"\"\n1\nNA\n") == "Column 1: row 1= row 2=1 row 3=NA"

  either = "k,v\na,1.200\nb,950\n"
  expect read(either, Choices {}).series.mark == :point
  expect read(either, Choices { decimal_mark: :comma }).series.mark == :comma

  expect summary("Jan,#SPILL!\nFeb,6\n") == "#SPILL!: Feb=6"
  expect summary("Jan,#SPILL!\nFeb,6\n", Choices { has_header: false })
    == "Column 2: Jan=#SPILL! Feb=6"
}

test "a mean has two more places than any number in the column needs" {
  (other, mean) = each(
    ("7", "0.33"),
    ("1200", "0.33"),
    ("0.000", "0.33"),
    ("$ -", "0.33"),
    ("1.50", "0.333"),
    ("25e-3", "0.33333"),
  )

  // The other number is in a month that leaves a dent.
  file = "k,v\n2026-01,1\n2026-01,0\n2026-01,0\n2026-02,{other}\n2026-02,\n"
  expect summary(file, Choices { grouping: Grouping { unit: :month, summary: :average } })
    == "v: 2026-01={mean} 2026-02="
}

test "a mean that rounds to zero has no sign" {
  file = "k,v\n2026-01,-1\n" + "2026-01,0\n".repeat(200)
  expect summary(file, Choices { grouping: Grouping { unit: :year, summary: :average } })
    == "v: 2026=0"
}

test "by period, a dated first row isn't lost as a header" {
  grouping = Grouping { unit: :month, date_order: :mdy }
  (date, word) = (each("2026-01-31", "1/31/2026", "2026-01"), each("pending", "#SPILL!"))
  dated = "{date},{word}\n2026-01-05,5\n2026-02-01,6\n"
  expect summary(dated, Choices { grouping }) == "Column 2: 2026-01= 2026-02=6"
  expect summary(dated, Choices { grouping, has_header: true }) == "{word}: 2026-01=5 2026-02=6"
  expect summary(dated, Choices { grouping, values: word }) == "{word}: 2026-01=5 2026-02=6"

  expect summary("{word},{date}\n5,2026-01-05\n", Choices { grouping }) == "Column 1: 2026-01="
  expect summary("v,when\n5,2026-01-05\n", Choices { grouping }) == "v: 2026-01=5"
}

test "the values are guessed from the columns that aren't the labels" (sheet: Sheet) {
  (label_at, header) = (each(0..3), each("", "a,b,c\n"))
  labels: Text = if header.is_empty() or each(true, false) {
    "{label_at + 1}"
  } else {
    ["a", "b", "c"][label_at]
  }

  // A dash or an NA isn't filled, so one digit makes a column mostly numbers.
  guessed = [1, 2, 0].first_where(at => at != label_at and sheet.any(row => row[at] is :digit(_)))
  column = read(header + file_of(sheet), Choices { labels }) catch problem {
    expect guessed is none and problem is :no_numbers
    return
  }

  value_at = guessed else panic("no other column has a number")
  expect column.title
    == if header.is_empty() { "Column {value_at + 1}" } else { ["a", "b", "c"][value_at] }
  expect_rows(column, sheet, value_at, label_at)
}

test "the labels are stitched only if they're named for the values too" {
  (file, labels) = ("shop,year\nA,2026\n", each("year", "2"))
  expect summary(file, Choices { labels }) fails :no_numbers
  expect summary(file, Choices { labels, values: "year" }) == "year: 2026=2026"
}

test "the header is guessed from the stitched column, and not from the labels" {
  expect summary("shop,2025,sales\nA,5,6\n", Choices { labels: "2" }) == "sales: 5=6"
  expect summary("A,Jan,4\nB,5,6\n", Choices { labels: "2" }) == "Column 3: Jan=4 5=6"
}

test "the header settles whether the labels were given by name or by number" {
  expect summary("k,v,2\na,5,6\n", Choices { labels: "2" }) == "v: 6=5"
  expect summary("Jan,1\nFeb,2\n", Choices { labels: "1" }) == "Column 2: Jan=1 Feb=2"
}
