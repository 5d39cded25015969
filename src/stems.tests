fn lengths(values: List<Int?>) -> List<Int?> {
  measure(values.map(value => value.map(number => Integer.from_int(number)))).lengths
}

expect lengths([1, 2, none, 4]) == [7000, 14000, none, 28000]
expect lengths([-1, 0, 3]) == [-7000, 0, 21000]
expect lengths([-5, -10]) == [-14000, -28000]
expect lengths([0, 0]) == [0, 0]
expect lengths([1, -1, 1_000_000_000]) == [1, -1, 28000]

test "the stems fill the reach, unless every value is zero" (values: List<Int?>) {
  found = lengths(values + [some(0)]).filter_map(length => length)
  extent = (found.max() else 0) - (found.min() else 0)
  if values.all(value => value is none | some(0)) {
    expect extent == 0
  } else {
    expect reach <= extent <= reach + 1
  }
}
