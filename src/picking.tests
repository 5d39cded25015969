import ./column { Column, read }
import ./reading { Sheet, file_of, outcome, summary }

// Expects each row of the sheet once, with its value and its label from the right columns.
fn expect_rows(column: Column, sheet: Sheet, value_at: Size, label_at: Size) {
  expect column.tracks.map(track => track.value_text) == sheet.map(row => row[value_at].written())
  for at, track in column.tracks {
    label = sheet[at][label_at].written()
    :row(number) = track.source else panic("the rows aren't grouped")
    expect track.label == if label.is_empty() { "row {number}" } else { label }
  }
}

// ---- The header ----

test "a number in the first row isn't lost as a header" {
  expect summary("5\n6\n") == "Column 1: row 1=5 row 2=6"
  expect summary("Jan,5\nFeb,6\n") == "Column 2: Jan=5 Feb=6"
  expect summary("shop,2026\nA,6\n", Choices { values: "2026" }) == "2026: A=6"
  expect summary("shop,2026\nA,6\n", Choices { has_header: true }) == "2026: A=6"
  expect summary("Jan,\nFeb,6\n", Choices { has_header: false }) == "Column 2: Jan= Feb=6"
}

test "a missing value in the first row isn't lost as a header" {
  expect summary("Jan,\nFeb,6\n") == "Column 2: Jan= Feb=6"
}

test "NA in the first row is a missing value, and not the column's name" {
  expect summary("Jan,NA\nFeb,6\n") == "Column 2: Jan=NA Feb=6"
}

test "NA is a name if another column of numbers has one" {
  expect summary("month,NA,EU\nJan,5,6\n") == "NA: Jan=5"
}

test "naming the labels' column makes the first row a header" {
  expect summary("shop,2026\nA,6\n", Choices { labels: "shop" }) == "2026: A=6"
}

test "the header is guessed from the stitched column, and not from the labels" {
  expect summary("shop,2025,sales\nA,5,6\n", Choices { labels: "2" }) == "sales: 5=6"
  expect summary("A,Jan,4\nB,5,6\n", Choices { labels: "2" }) == "Column 3: Jan=4 5=6"
}

test "a first value that doesn't fit the chosen mark isn't lost as a header" {
  expect summary("Jan;1,15\nFeb;2\n", Choices { decimal_mark: :point })
    == "Column 2: Jan=1,15 Feb=2"
}

test "by period, a dated first row isn't lost as a header" {
  grouping = Grouping { unit: :month, date_order: :mdy }
  (date, word) = (each("2026-01-31", "1/31/2026", "2026-01"), each("pending", "#SPILL!"))
  dated = "{date},{word}\n2026-01-05,5\n2026-02-01,6\n"
  expect summary(dated, Choices { grouping }) == "Column 2: 2026-01= 2026-02=6"
  expect summary(dated, Choices { grouping, has_header: true }) == "{word}: 2026-01=5 2026-02=6"
  expect summary(dated, Choices { grouping, values: word }) == "{word}: 2026-01=5 2026-02=6"

  expect summary("{word},{date}\n5,2026-01-05\n", Choices { grouping }) == "Column 1: 2026-01="
  expect summary("v,when\n5,2026-01-05\n", Choices { grouping }) == "v: 2026-01=5"
}

test "a header isn't stitched, if either column is chosen by its name" (sheet: Sheet) {
  name: Text = each("sales", "2026", "NA")
  (values, labels) = each((name, "1"), (name, "shop"), ("2", "shop"))
  column = read("shop,{name},cost\n" + file_of(sheet), Choices { values, labels })
  expect column.title == name
  expect_rows(column, sheet, 1, 0)
}

// ---- A column that the user chose ----

test "a column is chosen by its name or its number" {
  choices = Choices { values: each("cost", " COST ", "3"), labels: each("Sales", "2") }
  expect summary("month,sales,cost\nJan,5,1\n", choices) == "cost: 5=1"
}

test "a name is matched exactly, then in any case, then as a number" {
  file = "k,V,v,v,2\na,1,2,3,4\n"
  expect summary(file, Choices { values: "v" }) == "v: a=2"
  expect summary(file, Choices { values: "V" }) == "V: a=1"
  expect summary(file, Choices { values: "2" }) == "2: a=4"
  expect summary(file, Choices { values: "4" }) == "v: a=3"
}

test "a column's number isn't mistaken for a value in the first row" {
  expect summary("Jan,3,7\nFeb,4,8\n", Choices { values: "3" }) == "Column 3: Jan=7 Feb=8"
  expect summary("1\n2\n", Choices { values: "1" }) == "Column 1: row 1=1 row 2=2"
  expect summary("Jan,5,2\nFeb,4,8\n", Choices { values: "3", labels: "2" }) == "Column 3: 5=2 4=8"
}

test "with no header, a column's number gives all of that column" (sheet: Sheet) {
  (value_at, label_at) = (each(0..3), each(0..3))
  choices = Choices {
    values: "{value_at + 1}",
    labels: "{label_at + 1}",
    has_header: each(none, some(false)),
  }

  expect_rows(read(file_of(sheet), choices), sheet, value_at, label_at)
}

test "the header settles whether the labels were given by name or by number" {
  expect summary("k,v,2\na,5,6\n", Choices { labels: "2" }) == "v: 6=5"
  expect summary("Jan,1\nFeb,2\n", Choices { labels: "1" }) == "Column 2: Jan=1 Feb=2"
}

// ---- The guess at the values ----

test "the columns are guessed" {
  expect summary("month,sales,cost\nJan,5,1\nFeb,6,2\n") == "sales: Jan=5 Feb=6"
  expect summary("year,note,sales\n2025,wet,5\n2026,dry,6\n") == "sales: 2025=5 2026=6"
  expect summary("sales,month\n5,Jan\n6,\n") == "sales: Jan=5 row 3=6"
  expect summary("sales\n5\noops\n7") == "sales: row 2=5 row 3=oops row 4=7"
}

test "a column is guessed if at least half of its filled cells are numbers" {
  expect summary("k,v,w\na,1,5\nb,x,6\n") == "v: a=1 b=x"
  expect summary("k,v,w\na,1,5\nb,x,6\nc,y,7\n") == "w: a=5 b=6 c=7"

  nothing = each("", "NA", "n/a", "Null", "-")
  expect summary("k,v,w\na,1,5\nb,{nothing},6\nc,{nothing},7\n").starts_with("v: ")
}

test "the values are guessed from the columns that aren't the labels" (sheet: Sheet) {
  (label_at, header) = (each(0..3), each("", "a,b,c\n"))
  labels: Text = if header.is_empty() or each(true, false) {
    "{label_at + 1}"
  } else {
    ["a", "b", "c"][label_at]
  }

  // A dash or an NA isn't filled, so one digit makes a column mostly numbers.
  guessed = [1, 2, 0].first_where(at => at != label_at and sheet.any(row => row[at] is :digit(_)))
  column = read(header + file_of(sheet), Choices { labels }) catch problem {
    expect guessed is none and problem is :no_numbers
    return
  }

  value_at = guessed else panic("no other column has a number")
  expect column.title
    == if header.is_empty() { "Column {value_at + 1}" } else { ["a", "b", "c"][value_at] }
  expect_rows(column, sheet, value_at, label_at)
}

test "the labels are stitched only if they're named for the values too" {
  (file, labels) = ("shop,year\nA,2026\n", each("year", "2"))
  expect summary(file, Choices { labels }) fails :no_numbers
  expect summary(file, Choices { labels, values: "year" }) == "year: 2026=2026"
}

// ---- The guess at the labels ----

test "numbers in column 1 are labeled by the first column of words" {
  expect summary("v,w,k,l\n5,1,a,x\n6,2,b,y\n", Choices { values: "v" }) == "v: a=5 b=6"
}

test "an empty column doesn't label the rows" {
  expect summary("v,note,month\n5,,Jan\n6,,Feb\n") == "v: Jan=5 Feb=6"
}

// None of these is a word, so they make columns that are numbers, empty or some of each.
test "labels come from the words, whatever columns come before them" (sheet: Sheet) {
  var file: Text = each("", "v,a,b,c,month\n")
  for line in file_of(sheet).lines() { file.add("5,{line},Jan\n") }
  expect read(file, Choices { values: "1" }).tracks.map(track => track.label)
    == List.filled(sheet.size, "Jan")
}

// ---- Cells that every guess treats alike ----

// Expects the same header, columns, rows and numbers, if `usual` is written as `other` throughout.
fn expect_alike(file: Str, usual: Str, other: Str) {
  expect outcome(file.replace(usual, other)).replace(other, usual) == outcome(file)
}

test "an accountant's zero counts as any zero does, in every guess" (sheet: Sheet) {
  file = each("", "k,v,w\n") + file_of(sheet).replace("0", "$0")
  expect_alike(file, "$0", each("$ -", "- €", "£-", "-¥"))
}

const spreadsheet_errors: List<Text> = [
  "#DIV/0!", "#VALUE!", "#REF!", "#NAME?", "#NUM!", "#NULL!", "#div/0!",
]

test "a spreadsheet's error counts as #N/A does, in every guess" (sheet: Sheet) {
  file = each("", "k,v,w\n") + file_of(sheet).replace("NA", "#N/A")
  expect_alike(file, "#N/A", each(spreadsheet_errors))
}

test "with no header, a column that starts with an error keeps every row" (sheet: Sheet) {
  error = each(spreadsheet_errors)
  column = read("1,{error},1\n" + file_of(sheet), Choices { values: "2" })
  expect column.tracks.map(track => track.value_text)
    == [error] + sheet.map(row => row[1].written())
  expect column.series.values[0] is none
}
