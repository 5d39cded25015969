import big { Integer }
import ./choices { Choices, Grouping }
import ./column { read }
import ./reading { outcome, summary }

test "each form of a cell is cleaned a little more than the last" {
  cell = Cell(" a\u{202e}\u{1b} \n b\u{a0}")
  expect cell.with_gaps == "a\u{1b} \n b"
  expect cell.on_one_line() == "a\u{1b} b"
  expect cell.shown() == "a\u{fffd} b"
}

test "only an empty cell shows nothing" (raw: Text) {
  cell = Cell(raw)
  expect cell.shown().is_empty() == cell.is_empty()
}

// What may stand between two digits, or around them. A direction mark is dropped, so it's no gap.
table Gap        | written: Str | kind: GapKind {
  space          | " "          | :space
  no_break       | "\u{a0}"     | :space
  thin           | "\u{2009}"   | :space
  narrow         | "\u{202f}"   | :space
  ideographic    | "\u{3000}"   | :space
  tab            | "\t"         | :divider
  line_feed      | "\n"         | :divider
  carriage       | "\r"         | :divider
  vertical_tab   | "\u{b}"      | :divider
  form_feed      | "\u{c}"      | :divider
  next_line      | "\u{85}"     | :divider
  line_separator | "\u{2028}"   | :divider
  paragraph      | "\u{2029}"   | :divider
  direction_mark | "\u{202a}"   | :unseen
}

type GapKind = space | divider | unseen

fn text_of(gaps: [Gap]) -> Text { gaps.map(gap => gap.written).join("") }

// Tries the cell with quotes, and also without them unless it has an LF.
fn expect_joined_only_by_one_space(between: [Gap], around: [Gap]) {
  seen = between.filter(gap => gap.kind is not :unseen)
  is_number = seen.is_empty() or (seen is [only] and only.kind is :space)

  padding = text_of(around)
  cell = "{padding}${padding}120{text_of(between)}130{padding}"
  written = if cell.has('\n') or each(true, false) { "\"{cell}\"" } else { cell }
  ending = each("\n", "\r\n")
  file = "k|v|w{ending}a|{written}|5{ending}"

  column = read(file, Choices { values: "v", separator: :bar })
  expect column.series.values == [if is_number { some(Integer.from_int(120_130)) } else { none }]
  expect column.tracks[0].value_text.ends_with(if seen.is_empty() { "120130" } else { "120 130" })
  expect read(file, Choices { separator: :bar }).title == if is_number { "v" } else { "w" }
}

test "digits are one number only if at most one space parts them" (
  between: List<Gap>,
  around: List<Gap>,
) {
  expect_joined_only_by_one_space(between, around)
}

test "each gap, and each two gaps, join digits only if they come to one space" {
  first = each(Gap.all)
  expect_joined_only_by_one_space(
    if each(true, false) { [first] } else { [first, each(Gap.all)] },
    [],
  )
}

test "a name or a date is still read on one line" {
  file = "\"the\nday\",\"net  \tsales\"\n\"2026-03-09\t9:30\",5\n"
  grouping = Grouping { unit: :day }
  expect summary(file, Choices { values: "Net sales", labels: "the  day", grouping })
    == "net sales: 2026-03-09=5"
  expect outcome(file, Choices { values: "x" }).ends_with("has: the day, net sales")
}
