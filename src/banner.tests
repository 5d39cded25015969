import ./choices { Choices, Grouping }
import ./periods
import ./samples { story_of }

test "a name is charted in capitals" {
  expect chart_of("a 1") == [
    ".###. ..... ..#.. ",
    "#...# ..... .##.. ",
    "#...# ..... ..#.. ",
    "##### ..... ..#.. ",
    "#...# ..... ..#.. ",
    "#...# ..... ..#.. ",
    "#...# ..... .###. ",
  ]
}

expect chart_of("The quick brown fox jumps over a lazy dog_0123456789-./()%$") is not none

test "a name that can't be cross-stitched is set in type" {
  expect not title("sales", 900).text().contains("<text")
  expect title("Umsätze", 900).text().contains(">Umsätze<")
  expect title("x".repeat(99), 900).text().contains(">{"x".repeat(31)}…<")
}

test "the banner names the column, and counts its rows and mishaps" {
  svg = draw(story_of("k,Umsätze\na,1\nb,\nc,2\n"), 900).xml()
  expect svg.contains(each(">Umsätze<", ">3 rows, 1 mishap<"))
}

fn banner_by(grouping: Grouping, file: Str) -> Text {
  draw(story_of(file, Choices { grouping }), 900).xml()
}

test "by period, the banner keeps its title, and counts the totals and the file's rows" {
  file = "k,Umsätze\n2026-01-01,1\n" + "2026-12-31,1\n".repeat(2692)
  (unit, subtitle): (periods.Unit, Text) = each(
    (:day, "365 daily totals from 2693 rows, 363 mishaps"),
    (:week, "53 weekly totals from 2693 rows, 51 mishaps"),
    (:month, "12 monthly totals from 2693 rows, 10 mishaps"),
    (:quarter, "4 quarterly totals from 2693 rows, 2 mishaps"),
    (:year, "1 yearly total from 2693 rows, 0 mishaps"),
  )

  svg = banner_by(Grouping { unit }, file)
  expect svg.contains(">Umsätze<") and svg.contains(">{subtitle}<")
}

expect banner_by(Grouping { unit: :day }, "2026-01-01,1\n2026-01-01,\n")
  .contains(">1 daily total from 2 rows, 1 mishap<")

expect banner_by(Grouping { unit: :week, summary: :average }, "2026-03-09,1\n".repeat(7))
  .contains(">1 weekly average from 7 rows, 0 mishaps<")
