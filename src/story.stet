// What happened to the snake on its way along a column, in letters and in words.
import big { Integer }
import ./accidents { Letter, Mark }
import ./column { Column, Row }
import ./numbers

// An accident at the column's row `at`.
pub data Mishap { at: Size, letter: Letter, label: Text, cause: Text }

pub type Story {
  pub readonly column: Column,
  pub readonly letters: List<Letter>,
  pub readonly mishaps: List<Mishap>,
}

pub fn tell(take column: Column) -> Story {
  claim identical(result.column, old column)
  claim result.letters.size == (old column).rows.size
  claim result.letters == accidents.walk((old column).series.values).map(mark => mark.letter())
  claim every at, letter in result.letters {
    letter == accidents.letter_due(result.column.series.values, at)
  }

  // Each accident is explained under its own row's label, and nothing else is.
  claim result.mishaps.size == result.letters.count(letter => letter != :j)
  claim every mishap in result.mishaps {
    mishap.at < result.letters.size
      and mishap.letter == result.letters[mishap.at]
      and mishap.letter != :j
      and mishap.label == result.column.rows[mishap.at].label
  }

  claim every i in 1..result.mishaps.size { result.mishaps[i - 1].at < result.mishaps[i].at }

  var letters = List<Letter>(), mishaps = List<Mishap>()
  for at, mark in accidents.walk(column.series.values) {
    letters.push(mark.letter())
    if cause_of(mark, column, at) is some(cause) {
      mishaps.push(Mishap { at, letter: mark.letter(), label: column.rows[at].label, cause })
    }
  }

  Story { column, letters, mishaps }
}

fn cause_of(mark: Mark, column: Column, at: Size) -> Text? {
  claim (result is none) == (mark is :stride)

  rows = column.rows
  cell = rows[at].cell
  match mark {
    :stride => none
    :too_high(fence) =>
      "Startled by {cell}: anything over {fence_text(fence, column.series)} is an outlier here."
    :too_low(fence) =>
      "Startled by {cell}: anything under {fence_text(fence, column.series)} is an outlier here."
    :repeat(run) => {
      noun = column.grouping?.unit.name else "row"
      "Dozed off: it's {cell} for {counted(run.end - run.first, noun)} running, {rows[run.first].label} to {rows[run.end - 1].label}."
    }
    :reversal(trend) => {
      (turn, course) = if trend.direction is :rise {
        ("down", "climbing")
      } else {
        ("up", "falling")
      }

      start = rows[trend.first]
      "Skidded {turn} to {cell}, after {course} from {start.cell} ({start.label}) to {rows[at - 1].cell}."
    }
    :missing => "Fell flat on its face: {why_missing(rows[at])}."
  }
}

fn why_missing(row: Row) -> Text {
  match row.source {
    :row(_) if row.cell.is_empty() => "the value is missing"
    :row(_) => "“{row.cell}” isn't a number"
    :period(tally) if tally.numberless_row is some(number) => "row {number} has no number"
    :period(_) => "nothing is dated then"
  }
}

// Unlike `with_noun`, this puts no commas in the count.
fn counted(count: Int, noun: Str) -> Text {
  if count == 1 { "1 {noun}" } else { "{count} {noun}s" }
}

// An eighth is 125 thousandths.
fn fence_text(eighths: Integer, series: numbers.Series) -> Text {
  numbers.format(eighths.mul_int(125), series.places + 3, series.mark)
}

// A row's label has its number too, since labels can repeat. A period's has its count of rows.
pub fn Story.heading(self, mishap: Mishap) -> Text {
  detail = match @column.rows[mishap.at].source {
    :row(number) => "row {number}"
    :period(tally) => if tally.row_count == 0 { "no rows" } else { counted(tally.row_count, "row") }
  }

  if mishap.label == detail { detail } else { "{mishap.label} ({detail})" }
}

// What was stitched, and how many mishaps it had.
pub fn Story.subtitle(self) -> Text {
  (tracks, mishaps) = (@letters.size, @mishaps.size)
  some(grouping) =
    @column.grouping else return "{tracks.with_noun("row")}, {mishaps.with_noun("mishap")}"

  stitched = counted(tracks, "{grouping.unit.adjective} {grouping.summary.noun}")
  row_count = @column.rows.sum(row => row.source.row_count())
  "{stitched} from {counted(row_count, "row")}, {counted(mishaps, "mishap")}"
}

// The letters on one line, and then a line for each mishap.
pub fn Story.lines(self) -> List<Text> {
  [@letters.map(letter => letter.symbol).join("")]
    + @mishaps.map(mishap => "{mishap.letter.symbol} {@heading(mishap)}: {mishap.cause}")
}
