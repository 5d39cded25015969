fn drawn(letter: Letter, length: Int?) -> Text {
  draw(Row { number: 2, label: "a very long label", cell: "<5>" }, letter, length).xml()
}

test "a stem stands on the ridge, with its foot just under it" {
  svg = drawn(:j, 12_345)
  expect svg.contains(`y="-123.45" width="10" height="123.45"`)
  expect svg.contains(`translate(0 0.00)"><use href="#hook-standing"/>`)
}

test "a negative stem hangs from the ridge, with its foot at the bottom" {
  svg = drawn(:w, -5000)
  expect svg.contains(`y="0.00" width="10" height="50.00"`)
  expect svg.contains(`translate(0 50.00)"><use href="#foot-w"/>`)
}

test "a missing value leaves a dent and no stem" {
  svg = drawn(:dent, none)
  expect svg.contains("#foot-dent") and not svg.contains("stem")
}

test "a caption is escaped, and cut to fit its lane" {
  expect drawn(:j, 0).contains(">a very lon…</text>")
  expect drawn(:j, 0).contains(">&lt;5&gt;</text>")
}

test "every letter has a foot to refer to" {
  letter = each(Letter.all)
  id = if letter is :j { "hook-standing" } else { "foot-{letter.name}" }
  expect drawn(letter, 1).contains("#{id}") and definitions().text().contains("id=\"{id}\"")
}

test "the knot at a hanging stem's tip lies over the foot" {
  expect drawn(:j, -5000).ends_with(`<use href="#knot" y="50.00"/>`)
}
