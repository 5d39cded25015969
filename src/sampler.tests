import ./column
import ./story as stories

expect wrap("one two three", 7) == ["one two", "three"]
expect wrap("a abcdefghij b", 4) == ["a", "abcd", "efgh", "ij b"]
expect wrap("日本語の月", 5) == ["日本", "語の", "月"]

test "wrapping loses nothing, and fits the line" (words: List<Text>) {
  text = unicode.words(words.join(" ")).join(" ")
  lines = wrap(text, 12)
  expect lines.join("").replace(" ", "") == text.replace(" ", "")
  expect lines.all(line => unicode.display_width(line) <= 12)
}

fn panel_of(file: Str) -> Panel {
  notes(stories.tell(column.read(file, column.Choices {})), 900)
}

test "a note has its letter, its row's label and its cause" {
  svg = panel_of("k,v\nJan,1\nFeb,\n").stitches.xml()
  expect svg.contains(each("#foot-dent", ">Feb (row 3)<", "Fell flat on its face"))
}

test "the panel grows by rows of notes, and for a long label" {
  two = panel_of("k,v\na,1\nb,\nc,\n").height
  expect panel_of("k,v\na,1\nb,\n").height == two
  expect panel_of("k,v\na,1\nb,\nc,\nd,\n").height > two
  expect panel_of("k,v\na,1\n{"long ".repeat(20)},\n").height > two
}

expect panel_of("1\n2\n").stitches.text().contains("Not one mishap")
