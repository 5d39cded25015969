const quoted_break = "k,\"a\nb\"\n \u{a0}\nc,1\n"

expect break_everywhere(quoted_break).lines() == ["k,\"a", "b\"", "c,1"]
expect as_strict_csv(quoted_break, ',').lines() == ["k,\"a", "b\"", " \u{a0}", "c,1"]

test "under a first line that ends in CR, every look ends a line at each CR" {
  text = "k\r1\r2\r"
  expect break_everywhere(text).lines() == ["k", "1", "2"]
  expect break_unquoted(text).lines() == ["k", "1", "2"]
  expect as_strict_csv(text, ',').lines().map(line => line.trim())[..3] == ["k", "1", "2"]
}

test "under a first line that ends in LF, only the first look does" {
  text = "k\n1\r200\n"
  expect break_everywhere(text).lines() == ["k", "1", "200"]
  expect break_unquoted(text).lines() == ["k", "1 200"]
  expect as_strict_csv(text, ',') == "k\n1  200\n"
}
