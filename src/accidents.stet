// Decides which mark the snake leaves at each row.
part causes

import big { Integer }

// This many equal values in a row put the snake to sleep.
const repeats_to_doze = 3

// A trend is this many moves one way. With fewer, plain noise would skid all the time.
const moves_in_a_trend = 3

pub table Letter | symbol: Str {
  j              | "J"
  o              | "O"
  z              | "Z"
  w              | "W"
  dent           | "_"
}

// How a row's value compares with the one before. It's a gap unless both are there.
pub type Step = rise | fall | level | gap

// The rows `first..end`.
pub data Run { first: Size, end: Size }

// The values only ever moved in `direction`, from the row `first` to the one before the skid.
pub data Trend { first: Size, direction: Step }

// Each accident holds its evidence. A fence is in eighths of the values' unit.
pub type Mark =
  | stride
  | too_high(fence: Integer)
  | too_low(fence: Integer)
  | repeat(Run)
  | reversal(Trend)
  | missing

pub fn Mark.letter(self) -> Letter {
  claim (result is :dent) == (self is :missing)
  claim (result is :o) == (self is :too_high(_) | :too_low(_))
  claim (result is :z) == (self is :repeat(_))
  claim (result is :w) == (self is :reversal(_))

  match self {
    :stride => :j
    :too_high(_) | :too_low(_) => :o
    :repeat(_) => :z
    :reversal(_) => :w
    :missing => :dent
  }
}

// Tukey's fences, in eighths of the values' unit, which makes them exact.
data Fences { low: Integer, high: Integer }

// A row that has several causes gets the rarest: O, then W, then Z.
pub fn walk(values: [Integer?]) -> List<Mark> {
  claim never panics
  claim result.size == values.size
  claim every at, mark in result { mark.letter() == letter_due(values, at) }
  claim every at, mark in result { is_borne_out(mark, values, at) }

  // Wherever the fences stand, a value that most rows share is never called an outlier.
  claim every at, mark in result {
    if mark.letter() is :o {
      values[at] is some(number) and stands_out(number, numbers_in(values))
    }
  }

  fences = find_fences(values.filter_map(value => value))
  steps = List.filled_by(values.size, at => step_into(values, at))
  prove steps == steps_of(values)
  var marks = List<Mark>(), run = Run { first: 0, end: 0 }
  for at, value in values {
    // The marks so far are right, and `run` is this row's unless it has just ended.
    invariant every row, mark in marks {
      mark.letter() == letter_due(values, row) and is_borne_out(mark, values, row)
    }

    invariant marks.size == at and run.first <= at <= run.end <= steps.size
    invariant at == run.end or is_whole_run(run, steps, at)
    invariant steps.get(run.end) is not some(:level)

    if at == run.end { run = run_from(steps, at) }
    prove is_whole_run(run, steps, at)
    prove is_in_repeat(steps, at) == (run.end - run.first >= 3)
    marks.push(
      if value is some(number) {
        outlier(number, fences else panic("a value is there"))
          else reversal(steps, at)
          else doze(run)
          else :stride
      } else {
        :missing
      }
    )
  }

  marks
}

fn step_into(values: [Integer?], at: Size) -> Step {
  claim result == step_at(values, at)

  if at == 0 { return :gap }
  (some(before), some(after)) = (values[at - 1], values[at]) else return :gap
  order = after.compare(before)
  if order > 0 { :rise } else if order < 0 { :fall } else { :level }
}

// The fences stand one and a half times the quartiles' distance beyond each quartile.
fn find_fences(take numbers: List<Integer>) -> Fences? {
  claim (result is none) == (old numbers).is_empty()
  claim if result is some(fences) {
    fences.low.value() == low_fence(old numbers) and fences.high.value() == high_fence(old numbers)
  }

  claim if result is some(fences) {
    every number in old numbers {
      fences.low.value() <= 8 * number.value() <= fences.high.value()
        or stands_out(number, old numbers)
    }
  }

  if numbers.is_empty() { return none }
  numbers.sort_with((a, b) => a.compare(b) < 0)
  prove every rank, number in numbers { number.value() == ranked(old numbers, rank) } by {
    sorting_ranks(numbers, old numbers, rank)
  }

  lower = quartile_in_quarters(numbers, 1)
  upper = quartile_in_quarters(numbers, 3)
  prove lower.value() == quartile(old numbers, 1)
  prove upper.value() == quartile(old numbers, 3)
  prove lower.value() <= upper.value() by { cases (numbers.size - 1) % 4 }
  prove lower.value() <= 4 * numbers[numbers.size / 2].value()
  prove 4 * numbers[(numbers.size - 1) / 2].value() <= upper.value()
  prove every number in old numbers {
    lower.value() <= 4 * number.value() <= upper.value() or stands_out(number, old numbers)
  } by {
    counts_when_sorted(numbers, numbers.size / 2, number.value())
    counts_when_sorted(numbers, (numbers.size - 1) / 2, number.value())
  }

  margin = upper.sub(lower).mul_int(3)
  Fences { low: lower.mul_int(2).sub(margin), high: upper.mul_int(2).add(margin) }
}

// Interpolates as a spreadsheet's QUARTILE does, so that a user can check an O there.
fn quartile_in_quarters(sorted: [Integer], which: Int) -> Integer {
  position = (sorted.size - 1) * which
  past = position % 4
  sorted[position / 4].mul_int(4 - past).add(sorted[position.ceil_div(4)].mul_int(past))
}

fn outlier(value: Integer, fences: Fences) -> Mark? {
  eighths = value.mul_int(8)
  if eighths.compare(fences.high) > 0 { return :too_high(fences.high) }
  if eighths.compare(fences.low) < 0 { return :too_low(fences.low) }
  none
}

// The rows from `first` on that have its value.
fn run_from(steps: [Step], first: Size) -> Run {
  claim result.first == first < result.end
  claim every row in first + 1..result.end { row < steps.size and steps[row] is :level }
  claim steps.get(result.end) is not some(:level)
  claim next_move(steps, first) == (steps.get(result.end) else :gap)

  var end = first + 1
  while end < steps.size and steps[end] is :level {
    invariant next_move(steps, first) == next_move(steps, end - 1)

    end += 1
  }

  Run { first, end }
}

fn doze(run: Run) -> Mark? {
  if run.end - run.first >= repeats_to_doze { :repeat(run) } else { none }
}

// A row reverses a trend if it moves against it, unless the next move takes the trend up again.
fn reversal(steps: [Step], at: Size) -> Mark? {
  claim (result is not none) == (reverses(steps, at, :rise) or reverses(steps, at, :fall))
  claim if result is some(mark) {
    mark is :reversal(trend)
      and reverses(steps, at, trend.direction)
      and is_whole_trend(trend, steps, at)
  }

  direction: Step = match steps[at] {
    :rise => :fall
    :fall => :rise
    :level | :gap => return none
  }

  var first = at - 1, moves = 0
  while steps[first] == direction or steps[first] is :level {
    invariant 0 <= moves <= at - 1 - first
    invariant moves_before(steps, at, direction)
      == moves + moves_before(steps, first + 1, direction)
    invariant every row in first + 1..at { steps[row] == direction or steps[row] is :level }

    if steps[first] == direction { moves += 1 }
    first -= 1
  }

  is_blip = steps.get(run_from(steps, at).end) == direction
  if moves >= moves_in_a_trend and not is_blip {
    :reversal(Trend { first, direction })
  } else {
    none
  }
}
