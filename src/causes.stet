// What each mark means, for the claims on `walk`. None of this is built, and it shares no function
// or constant with the code that it checks.
part of accidents

spec fn step_at(values: [Integer?], at: Int) -> Step {
  if 1 <= at < values.size and values[at - 1] is some(before) and values[at] is some(after) {
    if before.value() < after.value() {
      :rise
    } else if before.value() > after.value() {
      :fall
    } else {
      :level
    }
  } else {
    :gap
  }
}

spec fn steps_of(values: [Integer?]) -> [Step] {
  claim result.size == values.size and every at, step in result { step == step_at(values, at) }

  range_list(0, values.size).map(at => step_at(values, at))
}

// How many moves in `direction` lead up to the row `at`, with nothing but level rows between them.
spec fn moves_before(steps: [Step], at: Int, direction: Step) -> Int {
  decreases at
  claim result == 0 or steps.has(direction)

  step = steps.get(at - 1) else return 0
  if step == direction {
    moves_before(steps, at - 1, direction) + 1
  } else if step is :level {
    moves_before(steps, at - 1, direction)
  } else {
    0
  }
}

// The first step after the row `at` that isn't level. The end of the column is a gap.
spec fn next_move(steps: [Step], at: Int) -> Step {
  decreases steps.size - at

  step = steps.get(at + 1) else return :gap
  if step is :level { next_move(steps, at + 1) } else { step }
}

// The row moves against three or more moves in `direction`, and the next move doesn't resume them.
spec fn reverses(steps: [Step], at: Int, direction: Step) -> Bool {
  (direction, steps[at]) is (:rise, :fall) | (:fall, :rise)
    and moves_before(steps, at, direction) >= 3
    and next_move(steps, at) != direction
}

// Whether the trend is the whole of the one that ends just before the row `at`.
spec fn is_whole_trend(trend: Trend, steps: [Step], at: Int) -> Bool {
  trend.first + 3 < at
    and steps[trend.first] != trend.direction
    and steps[trend.first] != :level
    and every row in trend.first + 1..at { steps[row] == trend.direction or steps[row] is :level }
}

// Whether `number` would be at the index `rank`, if the numbers were sorted.
spec fn has_rank(number: Int, numbers: [Integer], rank: Int) -> Bool {
  numbers.count(other => other.value() < number) <= rank
    and rank < numbers.count(other => other.value() <= number)
}

spec fn ranked(numbers: [Integer], rank: Int) -> Int {
  opaque
  at = numbers.find_where(number => has_rank(number.value(), numbers, rank)) else return 0
  numbers[at].value()
}

// Four times a spreadsheet's QUARTILE: the number that's `which` quarters of the way along.
spec fn quartile(numbers: [Integer], which: Int) -> Int {
  position = (numbers.size - 1) * which
  below = ranked(numbers, position / 4)
  4 * below + (ranked(numbers, position / 4 + 1) - below) * (position % 4)
}

// The fences are in eighths, so 3 times a distance in quarters is 1.5 times that distance.
spec fn high_fence(numbers: [Integer]) -> Int {
  2 * quartile(numbers, 3) + 3 * (quartile(numbers, 3) - quartile(numbers, 1))
}

spec fn low_fence(numbers: [Integer]) -> Int {
  2 * quartile(numbers, 1) - 3 * (quartile(numbers, 3) - quartile(numbers, 1))
}

spec fn numbers_in(values: [Integer?]) -> [Integer] { values.filter_map(value => value) }

// Whether the row is one of three in a row that are equal.
spec fn is_in_repeat(steps: [Step], at: Int) -> Bool {
  any middle in at - 1..=at + 1 {
    steps.get(middle) is some(:level) and steps.get(middle + 1) is some(:level)
  }
}

// The table in README.md, where the first line that fits wins.
pub spec fn letter_due(values: [Integer?], at: Int) -> Letter {
  some(number) = values[at] else return :dent
  (numbers, steps) = (numbers_in(values), steps_of(values))
  if not (low_fence(numbers) <= 8 * number.value() <= high_fence(numbers)) { return :o }
  if reverses(steps, at, :rise) or reverses(steps, at, :fall) { return :w }
  if is_in_repeat(steps, at) { :z } else { :j }
}

// Whether the run is all of the equal rows around the row `at`.
spec fn is_whole_run(run: Run, steps: [Step], at: Int) -> Bool {
  run.first <= at < run.end <= steps.size
    and steps[run.first] != :level
    and steps.get(run.end) is not some(:level)
    and every row in run.first + 1..run.end { steps[row] is :level }
}

// Whether at least half of the numbers are below this one, or at least half are above it.
spec fn stands_out(number: Integer, numbers: [Integer]) -> Bool {
  2 * numbers.count(other => other.value() < number.value()) >= numbers.size
    or 2 * numbers.count(other => other.value() <= number.value()) <= numbers.size
}

// Whether the values bear out what a mark says of its row.
spec fn is_borne_out(mark: Mark, values: [Integer?], at: Int) -> Bool {
  steps = steps_of(values)
  match mark {
    :missing => values[at] is none
    :stride => values[at] is not none
    :too_high(fence) => values[at] is some(number)
      and 8 * number.value() > fence.value()
      and fence.value() == high_fence(numbers_in(values))
    :too_low(fence) => values[at] is some(number)
      and 8 * number.value() < fence.value()
      and fence.value() == low_fence(numbers_in(values))
    :repeat(run) =>
      values[at] is not none and is_whole_run(run, steps, at) and run.end - run.first >= 3
    :reversal(trend) => reverses(steps, at, trend.direction) and is_whole_trend(trend, steps, at)
  }
}

// A column that never falls, or never rises, has no W, whatever its gaps and repeats.
pub proof fn one_way_never_skids(values: [Integer?], at: Size) {
  require at < values.size
  require not steps_of(values).has(:fall) or not steps_of(values).has(:rise)
  claim letter_due(values, at) != :w
}

proof fn sorting_ranks(sorted: [Integer], numbers: [Integer], rank: Int) {
  require is_permutation(sorted, numbers), 0 <= rank < sorted.size
  require sorted.sorted((a, b) => a.value() < b.value())
  claim sorted[rank].value() == ranked(numbers, rank)

  prove every number in numbers {
    has_rank(number.value(), numbers, rank) == (number.value() == sorted[rank].value())
  } by {
    counts_when_sorted(sorted, rank, number.value())
  }
}

proof fn counts_when_sorted(sorted: [Integer], rank: Int, limit: Int) {
  require 0 <= rank < sorted.size, sorted.sorted((a, b) => a.value() < b.value())
  claim (sorted[rank].value() < limit) == (rank < sorted.count(other => other.value() < limit))
  claim (sorted[rank].value() <= limit) == (rank < sorted.count(other => other.value() <= limit))
}
