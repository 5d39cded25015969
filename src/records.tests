import big { Integer }
import ./choices { Choices }
import ./column { read }
import ./reading { Padding, summary }

test "a spreadsheet's export is read" {
  expect summary("\u{feff}\"k\",v\r\n\"two\r\nlines\", \"1,200\"\r\n5\" nail,2\r\n")
    == "v: two lines=1,200 5\" nail=2"
  expect summary("k\tv\na\t1\n") == "v: a=1"
  expect read("k;v\na;1,500\n", Choices {}).series.mark == :comma
  expect summary("v\n1,5\n", Choices { separator: :semicolon }) == "v: row 2=1,5"
}

test "every row comes through, in order" (cells: List<(Text, i16?)>) {
  if cells.is_empty() { return }
  var writer = csv.Writer.for_programs(',')
  writer.write_row(["label", "value"])
  written = cells.map(((_, value)) => value.map(number => "{number}") else "")
  for at, (label, _) in cells { writer.write_row([label, written[at]]) }

  column = read(writer.take_text(), Choices { values: "value", separator: :comma })
  expect column.tracks.map(track => track.value_text) == written
  expect column.series.values
    == cells.map(((_, value)) => value.map(number => Integer.from_int(number)))
}

test "a blank line is a missing value only inside a one-column file" {
  expect summary("\nv\n1\n\n3\n\n\n") == "v: row 3=1 row 4= row 5=3"
  expect summary("v\n1\n\"\"\n") == "v: row 2=1 row 3="
  expect summary("k,v\na,1\n\nb\n,\nc,3,\n") == "v: a=1 b= row 5= c=3"
}

test "a line of spaces is a blank line" {
  expect summary("k,v\na,1\n \nb,2\n  ") == "v: a=1 b=2"
  expect summary(" \nk,v\na,1\n") == "v: a=1"
}

test "blank lines change nothing in a file of several columns" (paddings: [Padding; 5]) {
  (separator, ending) = (each(",", ";", "\t", "|"), each("\n", "\r\n", "\r"))
  half = if separator == "," { ".5" } else { ",5" }
  var file = paddings[4].written(ending)
  for at, (label, value) in [("k", "v"), ("a", "1{half}"), ("b", ""), ("c", "2{half}")] {
    file.add("{label}{separator}{value}{ending}{paddings[at].written(ending)}")
  }

  expect summary(file) == "v: a=1{half} b= c=2{half}"
}
