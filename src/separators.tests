import ./choices { Choices }
import ./reading { Padding, outcome, summary }

// A label as a file has it, with a ; for whichever other separator is being tried.
table Label      | written: Str      | has_one_unquoted: Bool {
  word           | "Jan"             | false
  nothing        | `""`              | false
  inches         | `5" nail`         | false
  quoted         | `"red;big"`       | false
  padded         | ` "red;big" `     | false
  doubled_quotes | `"a "";"" b"`     | false
  two_lines      | "\"red;\nbig;\""  | false
  bare           | "red;big"         | true
  leading        | ";red"            | true
  between_inches | `5" nail;6" nail` | true
}

data Row { label: Label, has_commas: Bool, has_stray_separator: Bool, padding: Padding }
type Rows = List<Row> where it.size > 0

fn any_other_separator() -> (Separator, Text, Text) {
  each((:semicolon, ";", "semicolon"), (:tab, "\t", "tab"), (:bar, "|", "bar"))
}

fn asks_for(name: Str) -> Text {
  "every row has a {name}; choose with --separator {name} or --separator comma"
}

test "a file with another separator is read by it, or is refused" (rows: Rows) {
  (separator, symbol, name) = any_other_separator()
  ending = each("\n", "\r\n", "\r")
  var file = each("", "Time, s;Voltage, V") + ending
  for row in rows {
    weekday = if row.has_commas { "Monday, March 2, 2026;" } else { "" }
    stray = if row.has_stray_separator { ";" } else { "" }
    file.add("{weekday}{row.label.written};1,200{stray}{ending}{row.padding.written(ending)}")
  }

  file = file.replace(";", symbol)
  expect outcome(file)
    == if likeliest(file) is :comma { asks_for(name) } else { outcome(file, Choices { separator }) }
}

test "a file with commas is refused just if every row has another separator outside quotes" (
  rows: Rows,
) {
  (_, symbol, name) = any_other_separator()
  (ending, is_in_header) = (each("\n", "\r\n", "\r"), each(true, false))
  var file = if is_in_header { "k;l,v,w{ending}" } else { "\"k;l\",v,w{ending}" }
  for row in rows {
    file.add("{row.label.written},5,x{ending}{row.padding.written(ending)}")
  }

  file = file.replace(";", symbol)
  by_commas = outcome(file, Choices { separator: :comma })
  expect by_commas.starts_with("v ")

  is_in_every_row = is_in_header and rows.all(row => row.label.has_one_unquoted)
  expect outcome(file) == if is_in_every_row { asks_for(name) } else { by_commas }
}

test "a row ends where it would under its own separator" {
  expect summary("Jan, 1;\"two\nlines\";1,5\nFeb, 2;;2,5;\n") fails :rival_separator(:semicolon)
  expect summary("k;l,v,w\na;b,5,x\ry\n") fails :rival_separator(:semicolon)
}

test "a quote that's never closed hides no rows" {
  expect summary("k;\"l,v,w\na,5,x\n") == "v: a=5"
}

test "a file with no comma isn't split at any, so it may be padded with tabs" {
  expect summary(" \"5\"\t\n \"6\"\t\n") == "Column 1: row 1=5 row 2=6"
}

test "different separators in different rows put the comma in no doubt" {
  expect summary("k;l,v,w\na|b,5,x\nc\td,6,x\n") == "v: a|b=5 c d=6"
}
