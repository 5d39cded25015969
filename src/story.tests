import ./choices { Choices, Grouping }
import ./periods
import ./samples { story_of }

fn lines_of(file: Str) -> List<Text> { story_of(file).lines() }

test "each kind of accident is explained" {
  expect lines_of("k,v\na,10\nb,12\nc,14\nd,16\ne,16.0\nf,16\ng,18\nh,90\ni,20\n") == [
    "JJJZZZJOW",
    "Z d (row 5): Dozed off: it's 16 for 3 rows running, d to f.",
    "Z e (row 6): Dozed off: it's 16.0 for 3 rows running, d to f.",
    "Z f (row 7): Dozed off: it's 16 for 3 rows running, d to f.",
    "O h (row 9): Startled by 90: anything over 24 is an outlier here.",
    "W i (row 10): Skidded down to 20, after climbing from 10 (a) to 90.",
  ]
  expect lines_of("9\n8\n7\n6\n7\n\nsoon\n") == [
    "JJJJW__",
    "W row 5: Skidded up to 7, after falling from 9 (row 1) to 6.",
    "_ row 6: Fell flat on its face: the value is missing.",
    "_ row 7: Fell flat on its face: “soon” isn't a number.",
  ]
}

test "a fence is exact, and has the column's decimal mark" {
  expect lines_of("k;v\na;0,1\nb;-9\nc;0,2\nd;0,3\n")[1]
    == "O b (row 3): Startled by -9: anything under -5,775 is an outlier here."
}

test "values that a float would confuse don't repeat" {
  expect lines_of("100000000000000000001\n100000000000000000002\n100000000000000000003") == ["JJJ"]
}

test "a cause keeps the whole of a long label" {
  label = "x".repeat(500)
  expect lines_of("k,v\n{label},1\nb,1\nc,1\n")[2]
    == "Z b (row 3): Dozed off: it's 1 for 3 rows running, {label} to c."
}

fn lines_by(unit: periods.Unit, file: Str) -> List<Text> {
  story_of(file, Choices { grouping: Grouping { unit } }).lines()
}

test "a doze counts its periods by their name" {
  (unit, days, words): (periods.Unit, [Str; 3], Str) = each(
    (:day, ["2026-1-1", "2026-1-2", "2026-1-3"], "3 days running, 2026-01-01 to 2026-01-03."),
    (:quarter, ["2026-09", "2026-10", "2027-03"], "3 quarters running, 2026-Q3 to 2027-Q1."),
    (:year, ["2025-12", "2026-01", "2027-06"], "3 years running, 2025 to 2027."),
  )

  expect lines_by(unit, days.map(day => "{day},5\n").join(""))[1].ends_with(words)
}

test "a total is written plainly, with the column's decimal mark" {
  file = "k;v\n" + "2026-01;1.000,25 €\n".repeat(1000) + "2026-01;0,50\n"
  expect lines_by(:month, file + "2026-02;1\n2026-03;1\n2026-04;1\n2026-05;1\n")[1]
    == "O 2026-01 (1001 rows): Startled by 1000250,5: anything over 1 is an outlier here."
}

fn letters_of(file: Str, choices: Choices = Choices {}) -> Text {
  story_of(file, choices).lines()[0]
}

test "what's odd has the limits that README.md gives" {
  expect letters_of("$2\n$3\n50¢\n$2\n$3\n") == "JJOJJ"
  expect letters_of("$2\n$3\n$0.50\n$1\n$3\n") == "JJJJJ"
  expect letters_of("10\n20\n95\n40\n50\n60\n70\n80\n90\n100\n") == "JJJJJJJJJJ"

  quiet = "2026-03-01,5\n2026-03-10,6\n"
  (unit, letters): (periods.Unit, Text) = each((:day, "OZZZZZZZZO"), (:week, "JJJ"))
  expect letters_of(quiet, Choices { grouping: Grouping { unit, summary: :total_or_zero } })
    == letters
}
