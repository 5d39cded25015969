import ./read_back { attribute, content, pieces_after, point }

fn drawn(letter: Letter, length: Int?) -> Text {
  draw(Track { source: :row(2), label: "a very long label", value_text: "<5>" }, letter, length)
    .xml()
}

test "a stem stands on the ridge, with its foot just under it" {
  svg = drawn(:j, 12_345)
  expect svg.contains(`y="-123.45" width="10" height="123.45"`)
  expect svg.contains(`translate(0 0.00)"><use href="#hook-standing"/>`)
}

test "a negative stem hangs from the ridge, with its foot at the bottom" {
  svg = drawn(:w, -5000)
  expect svg.contains(`y="0.00" width="10" height="50.00"`)
  expect svg.contains(`translate(0 50.00)"><use href="#foot-w"/>`)
}

test "a missing value leaves a dent and no stem" {
  svg = drawn(:dent, none)
  expect svg.contains("#foot-dent") and not svg.contains("stem")
}

test "a caption is escaped, and cut to fit its lane" {
  expect drawn(:j, 0).contains(">a very lon…</text>")
  expect drawn(:j, 0).contains(">&lt;5&gt;</text>")
}

test "every letter has a foot to refer to" {
  letter = each(Letter.all)
  id = if letter is :j { "hook-standing" } else { "foot-{letter.name}" }
  expect drawn(letter, 1).contains("#{id}") and definitions().text().contains("id=\"{id}\"")
}

test "the knot at a hanging stem's tip lies over the foot" {
  expect drawn(:j, -5000).ends_with(`<use href="#knot" y="50.00"/>`)
}

// Which way each stroke of a foot goes, as the signs of its change across and down. A stroke's
// first path is the line that it follows.
fn strokes_of(letter: Letter) -> List<(Int, Int)> {
  foot = pieces_after(definitions().xml(), "<g id=\"foot-{letter.name}\">")[0].cut_text("<g id=").0
  var lines =
    pieces_after(foot, ` d="M`).map(path => "{path.cut('"').0}").filter(path => not path.has('M'))
  lines.dedup()
  lines.map(line => {
    corners = line.split('L').map(pair => point(pair))
    (from, to) = (corners[0], corners[corners.size - 1])
    (sign_of(to.x - from.x), sign_of(to.y - from.y))
  })
}

fn sign_of(change: F64) -> Int { Int(change > 0.0) - Int(change < 0.0) }

test "each foot has the shape of its letter" {
  expect strokes_of(:o) == [(0, 0)]
  expect strokes_of(:z) == [(1, 0), (-1, 1), (1, 0)]
  expect strokes_of(:w) == [(1, 1), (1, -1), (1, 1), (1, -1)]
}

test "the value is on a line of its own, under the label" {
  [label, value] = pieces_after(drawn(:j, 0), "<text") else panic("there are two captions")
  expect (content(label), content(value)) == ("a very lon…", "&lt;5&gt;")
  expect attribute(value, "y") - attribute(label, "y") >= 14.0
}

// No monospace font has Malayalam, so its width depends on the viewer's other fonts.
test "a caption in another font is held to its lane" {
  svg = draw(Track { source: :row(2), label: "ഇരുപത്തിയഞ്ച് ഔഷധങ്ങൾ", value_text: "7" }, :j, 0).xml()
  label = pieces_after(svg, "<text")[0]
  expect label.contains("textLength") and attribute(label, "textLength") <= F64(lane_width)
}
