import ./column
import ./story as stories

fn picture_of(file: Str) -> Text {
  embroider(stories.tell(column.read(file, column.Choices { values: "v", separator: ',' })))
}

fn file_of(values: [i16?]) -> Text {
  "k,v\n"
    + List.filled_by(values.size, at => "r{at},{values[at].map(v => "{v}") else ""}\n").join("")
}

// The text that follows each `marker`, up to the next one.
fn pieces_after(svg: Str, marker: Str) -> List<Str> {
  svg.split_text(marker).list()[1..].map(piece => piece)
}

// The tracks end where the snake begins. After it, the notes show small copies of their feet.
fn tracks_of(svg: Str) -> List<Text> {
  pieces_after(svg.cut_text(`class="snake"`).0, `<g class="track"`).map(piece => "{piece}")
}

fn attribute(element: Str, name: Str) -> F64 {
  (value, _) = pieces_after(element, " {name}=\"")[0].cut('"')
  value.to_float() else panic("{name} is a number")
}

test "the picture has each row's stem, in order and to one scale" (rest: List<i16?>) {
  values = [some(i16(7))] + rest
  numbers = values.filter_map(value => value.map(number => Int(number))) + [0]
  span = F64((numbers.max() else 0) - (numbers.min() else 0))

  tracks = tracks_of(picture_of(file_of(values)))
  expect tracks.size == values.size
  for at, value in values {
    expect tracks[at].contains("<title>r{at}: ")
    expect tracks[at].contains("#foot-dent") == (value is none)
    rectangles = pieces_after(tracks[at], `<rect class="stem"`)
    expect rectangles.size == if value is none { 0 } else { 1 }
    if value is some(number) {
      expected = 280.0 * F64(number) / span
      expect (attribute(rectangles[0], "height") - expected.abs()).abs() <= 0.01
      expect (attribute(rectangles[0], "y") + max(expected, 0.0)).abs() <= 0.01
    }
  }
}

test "the file's text can't break the picture" {
  svg = picture_of("k,v\n<script>&\u{1}\u{ffff},</svg>\nb,1\n")
  expect svg.count("</svg>") == 1
  expect not svg.contains(each("<script", "\u{1}", "\u{ffff}"))
}

test "the snake wears a bandage for each track that isn't a J" (rest: List<i16?>) {
  svg = picture_of(file_of([some(i16(7))] + rest))
  expect svg.count(`class="snake"`) == 1
  tracks = tracks_of(svg).join("")
  for letter in ["o", "z", "w", "dent"] {
    expect svg.count("href=\"#bandage-{letter}\"") == tracks.count("href=\"#foot-{letter}\"")
  }
}

test "the border explains each track that isn't a J, under its label" (rest: List<i16?>) {
  svg = picture_of(file_of([some(i16(7))] + rest))
  var expected = List<Text>()
  for at, drawn in tracks_of(svg) {
    if drawn.contains("#foot-") { expected.push("{foot_of(drawn)} r{at} (row {at + 2})") }
  }

  found = pieces_after(svg, `<g class="note"`).map(note => {
    heading = pieces_after(pieces_after(note, `class="heading"`)[0], ">")[0].cut('<').0
    "{foot_of(note)} {heading}"
  })

  expect found == expected
}

fn foot_of(element: Str) -> Text { pieces_after(element, "#foot-")[0].cut('"').0 }
