test "each form of a cell is cleaned a little more than the last" {
  cell = Cell(" a\u{202e}\u{1b} \n b\u{a0}")
  expect cell.with_gaps == "a\u{1b} \n b"
  expect cell.on_one_line() == "a\u{1b} b"
  expect cell.shown() == "a\u{fffd} b"
}

test "only an empty cell shows nothing" (raw: Text) {
  cell = Cell(raw)
  expect cell.shown().is_empty() == cell.is_empty()
}
