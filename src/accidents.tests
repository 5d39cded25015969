fn letters_of(values: [Int?]) -> Text {
  marks = walk(values.map(value => value.map(number => Integer.from_int(number))))
  marks.map(mark => mark.letter().symbol).join("")
}

fn letters(values: Str) -> Text { letters_of(values.words().map(word => word.to_int())) }

// The spec's example.
expect letters("10 12 14 16 16 16 18 90 20") == "JJJZZZJOW"

test "ordinary data is all Js" {
  expect letters("") == ""
  expect letters("7") == "J"
  expect letters("1 2 3 4 5 6 7 8") == "JJJJJJJJ"
  expect letters("5 7 4 8 6 6 9 5") == "JJJJJJJJ"
}

test "an outlier is beyond a fence, and not on it" {
  expect letters("4 2 7 3 1") == "JJJJJ"
  expect letters("4 2 8 3 1") == "JJOJJ"
  expect letters("4 2 -1 3 5") == "JJJJJ"
  expect letters("4 2 -2 3 5") == "JJOJJ"
  expect letters("1 2 3 1000") == "JJJO"
}

test "a trend reverses after three moves, unless it carries on" {
  expect letters("1 2 3 4 3 2 1 2") == "JJJJWJJW"
  expect letters("1 2 3 2 1") == "JJJJJ"
  expect letters("1 2 3 4 3 5 6") == "JJJJJJJ"
  expect letters("1 2 3 4 99 5 6 7") == "JJJJOJJJ"
  expect letters("1 2 2 3 4 3") == "JJJJJW"
}

test "a gap ends a repeat and a trend" {
  expect letters("5 5 _ 5 5") == "JJ_JJ"
  expect letters("1 2 3 4 _ 3 2") == "JJJJ_JJ"
  expect letters("_ _ _") == "___"
}

test "the rarest cause wins" {
  expect letters("1 2 3 5 4 4 4") == "JJJJWZZ"
  expect letters("1 2 3 4 -90 -91 3 2 3") == "JJJJOOJJJ"
  expect letters("5 5 5 5 9") == "ZZZZO"
}

// README.md's rules, one row at a time, with none of the code above.
fn model_letter(values: [Int?], at: Int) -> Str {
  value = values[at] else return "_"
  sorted = values.filter_map(each => each.map(number => F64(number))).sorted_by(number => number)
  lower = model_quantile(sorted, 0.25)
  upper = model_quantile(sorted, 0.75)
  if not (lower - 1.5 * (upper - lower) <= F64(value) <= upper + 1.5 * (upper - lower)) {
    return "O"
  }

  before = model_stretch(values[..at + 1].reversed())
  after = model_stretch(values[at..])
  if before.size >= 5 and values[at - 1] != value {
    was_rising = before[4] < before[3] < before[2] < before[1] and value < before[1]
    was_falling = before[4] > before[3] > before[2] > before[1] and value > before[1]
    if was_rising and not (after.size > 1 and after[1] > value) { return "W" }
    if was_falling and not (after.size > 1 and after[1] < value) { return "W" }
  }

  for first in max(at - 2, 0)..min(at + 1, values.size - 2) {
    if values[first..first + 3].all(each => each == value) { return "Z" }
  }

  "J"
}

fn model_quantile(sorted: [F64], share: F64) -> F64 {
  position = share * F64(sorted.size - 1)
  below = sorted[position.floor().to_int() else panic("an index")]
  above = sorted[position.ceil().to_int() else panic("an index")]
  below + (above - below) * (position - position.floor())
}

// The values up to the first gap, without their repeats.
fn model_stretch(values: [Int?]) -> List<Int> {
  var stretch = List<Int>()
  for value in values { stretch.push(value else break) }
  stretch.dedup()
  stretch
}

// Random values seldom repeat or trend, so the test generates moves.
table Move | change: Int | times: Int {
  up       | 1           | 1
  down     | -1          | 1
  climb    | 2           | 3
  slide    | -2          | 3
  stay     | 0           | 1
  leap     | 40          | 1
  plunge   | -40         | 1
  skip     | 0           | 1
}

test "matches a simple model" (moves: List<Move>) {
  var values = List<Int?>(), level = 0
  for move in moves {
    for _ in 0..move.times {
      level += move.change
      values.push(if move is :skip { none } else { some(level) })
    }
  }

  expect letters_of(values) == List.filled_by(values.size, at => model_letter(values, at)).join("")
}
