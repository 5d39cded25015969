// What happened to the snake on its way along a column, in letters and in words.
import big { Integer }
import ./accidents { Letter, Mark }
import ./column { Column }
import ./numbers
import ./trail { Track }

// An accident at the column's track `at`.
pub data Mishap { at: Size, letter: Letter, label: Text, cause: Text }

pub type Story {
  pub readonly column: Column,
  pub readonly letters: List<Letter>,
  pub readonly mishaps: List<Mishap>,
}

pub fn tell(take column: Column) -> Story {
  claim identical(result.column, old column)
  claim result.letters.size == (old column).tracks.size
  claim result.letters == accidents.walk((old column).series.values).map(mark => mark.letter())
  claim every at, letter in result.letters {
    letter == accidents.letter_due(result.column.series.values, at)
  }

  // Each accident is explained under its own track's label, and nothing else is.
  claim result.mishaps.size == result.letters.count(letter => letter != :j)
  claim every mishap in result.mishaps {
    mishap.at < result.letters.size
      and mishap.letter == result.letters[mishap.at]
      and mishap.letter != :j
      and mishap.label == result.column.tracks[mishap.at].label
  }

  claim every i in 1..result.mishaps.size { result.mishaps[i - 1].at < result.mishaps[i].at }

  var letters = List<Letter>(), mishaps = List<Mishap>()
  for at, mark in accidents.walk(column.series.values) {
    letters.push(mark.letter())
    if cause_of(mark, column, at) is some(cause) {
      mishaps.push(Mishap { at, letter: mark.letter(), label: column.tracks[at].label, cause })
    }
  }

  Story { column, letters, mishaps }
}

fn cause_of(mark: Mark, column: Column, at: Size) -> Text? {
  claim (result is none) == (mark is :stride)

  tracks = column.tracks
  value = tracks[at].value_text
  match mark {
    :stride => none
    :too_high(fence) =>
      "Startled by {value}: anything over {fence_text(fence, column.series)} is an outlier here."
    :too_low(fence) =>
      "Startled by {value}: anything under {fence_text(fence, column.series)} is an outlier here."
    :repeat(run) => {
      noun = column.grouping?.unit.name else "row"
      "Dozed off: it's {value} for {counted(run.end - run.first, noun)} running, {tracks[run.first].label} to {tracks[run.end - 1].label}."
    }
    :reversal(trend) => {
      (turn, course) = if trend.direction is :rise {
        ("down", "climbing")
      } else {
        ("up", "falling")
      }

      start = tracks[trend.first]
      "Skidded {turn} to {value}, after {course} from {start.value_text} ({start.label}) to {tracks[at - 1].value_text}."
    }
    :missing => "Fell flat on its face: {why_missing(tracks[at])}."
  }
}

fn why_missing(track: Track) -> Text {
  match track.source {
    :row(_) if track.value_text.is_empty() => "the value is missing"
    :row(_) => "“{track.value_text}” isn't a number"
    :period(tally) if tally.numberless_row is some(number) => "row {number} has no number"
    :period(_) => "nothing is dated then"
  }
}

// Unlike `with_noun`, this puts no commas in the count.
fn counted(count: Int, noun: Str) -> Text {
  if count == 1 { "1 {noun}" } else { "{count} {noun}s" }
}

// An eighth is 125 thousandths.
fn fence_text(eighths: Integer, series: numbers.Series) -> Text {
  numbers.format(eighths.mul_int(125), series.places + 3, series.mark)
}

// A row's label has its number too, since labels can repeat. A period's has its count of rows.
pub fn Story.heading(self, mishap: Mishap) -> Text {
  detail = match @column.tracks[mishap.at].source {
    :row(number) => "row {number}"
    :period(tally) => if tally.row_count == 0 { "no rows" } else { counted(tally.row_count, "row") }
  }

  if mishap.label == detail { detail } else { "{mishap.label} ({detail})" }
}

// What was stitched, and how many mishaps it had.
pub fn Story.subtitle(self) -> Text {
  (tracks, mishaps) = (@letters.size, @mishaps.size)
  some(grouping) =
    @column.grouping else return "{tracks.with_noun("row")}, {mishaps.with_noun("mishap")}"

  stitched = counted(tracks, "{grouping.unit.adjective} {grouping.summary.noun}")
  "{stitched} from {counted(@column.row_count, "row")}, {counted(mishaps, "mishap")}"
}

// The letters on one line, and then a line for each mishap.
pub fn Story.lines(self) -> List<Text> {
  [@letters.map(letter => letter.symbol).join("")]
    + @mishaps.map(mishap => "{mishap.letter.symbol} {@heading(mishap)}: {mishap.cause}")
}
