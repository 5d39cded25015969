import ./column
import ./story as stories

test "a name is charted in capitals" {
  expect chart_of("a 1") == [
    ".###. ..... ..#.. ",
    "#...# ..... .##.. ",
    "#...# ..... ..#.. ",
    "##### ..... ..#.. ",
    "#...# ..... ..#.. ",
    "#...# ..... ..#.. ",
    "#...# ..... .###. ",
  ]
}

expect chart_of("The quick brown fox jumps over a lazy dog_0123456789-./()%$") is not none

test "a name that can't be cross-stitched is set in type" {
  expect not title("sales", 900).text().contains("<text")
  expect title("Umsätze", 900).text().contains(">Umsätze<")
  expect title("x".repeat(99), 900).text().contains(">{"x".repeat(31)}…<")
}

test "the banner names the column, and counts its rows and mishaps" {
  svg = draw(stories.tell(column.read("k,Umsätze\na,1\nb,\nc,2\n", column.Choices {})), 900).xml()
  expect svg.contains(each(">Umsätze<", ">3 rows, 1 mishap<"))
}
