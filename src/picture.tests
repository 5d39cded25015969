import ./choices { Choices }
import ./read_back { attribute, content, pieces_after, translation }
import ./samples { story_of, story_of_values }

fn picture_of(file: Str) -> Text {
  embroider(story_of(file, Choices { values: "v", separator: :comma }))
}

// The tracks end where the snake begins. After it, the notes show small copies of their feet.
fn tracks_of(svg: Str) -> List<Text> {
  pieces_after(svg.cut_text(`class="snake"`).0, `<g class="track"`).map(piece => "{piece}")
}

test "the picture has each row's stem, in order and to one scale" (rest: List<i16?>) {
  values = [some(i16(7))] + rest
  numbers = values.filter_map(value => value.map(number => Int(number))) + [0]
  span = F64((numbers.max() else 0) - (numbers.min() else 0))

  tracks = tracks_of(embroider(story_of_values(values)))
  expect tracks.size == values.size
  for at, value in values {
    expect tracks[at].contains("<title>r{at}: ")
    expect tracks[at].contains("#foot-dent") == (value is none)
    rectangles = pieces_after(tracks[at], `<rect class="stem"`)
    expect rectangles.size == if value is none { 0 } else { 1 }
    if value is some(number) {
      expected = 280.0 * F64(number) / span
      expect (attribute(rectangles[0], "height") - expected.abs()).abs() <= 0.01
      expect (attribute(rectangles[0], "y") + max(expected, 0.0)).abs() <= 0.01
    }
  }
}

test "the file's text can't break the picture" {
  svg = picture_of("k,v\n<script>&\u{1}\u{ffff},</svg>\nb,1\n")
  expect svg.count("</svg>") == 1
  expect not svg.contains(each("<script", "\u{1}", "\u{ffff}"))
}

test "the snake wears a bandage for each track that isn't a J" (rest: List<i16?>) {
  svg = embroider(story_of_values([some(i16(7))] + rest))
  expect svg.count(`class="snake"`) == 1
  tracks = tracks_of(svg).join("")
  for letter in ["o", "z", "w", "dent"] {
    expect svg.count("href=\"#bandage-{letter}\"") == tracks.count("href=\"#foot-{letter}\"")
  }
}

test "the border explains each track that isn't a J, under its label" (rest: List<i16?>) {
  svg = embroider(story_of_values([some(i16(7))] + rest))
  var expected = List<Text>()
  for at, drawn in tracks_of(svg) {
    if drawn.contains("#foot-") { expected.push("{foot_of(drawn)} r{at} (row {at + 2})") }
  }

  found = pieces_after(svg, `<g class="note"`).map(note => {
    heading = content(pieces_after(note, `class="heading"`)[0])
    "{foot_of(note)} {heading}"
  })

  expect found == expected
}

fn foot_of(element: Str) -> Text { pieces_after(element, "#foot-")[0].cut('"').0 }

test "the cloth is long enough for its last note" {
  svg = embroider(story_of_values([some(i16(7))] + List.filled(each(1, 2, 3, 12, 100), none)))
  panel = translation(pieces_after(svg.cut_text(`<g class="note"`).0, "<g").last() else "")
  note = pieces_after(svg, `<g class="note"`).last() else panic("a value is missing")
  line = pieces_after(note, "<text").last() else panic("a note has text")
  baseline = panel.y + translation(note).y + attribute(line, "y")
  expect baseline < attribute(svg, "height") - F64(motif_size)
}

// They once counted as having no width, and were then drawn as one U+FFFD each.
test "control characters can't push text out of its place" {
  noise = each("\u{1}", "\u{1b}", "\u{7f}", "\u{9b}", "\u{ffff}").repeat(200)
  file = "k,{noise}\n{noise},{noise}\nb,1\n"
  svg = embroider(story_of(file, Choices { values: "2" }))
  for (class, room) in [("caption", 11), ("heading", 45), ("cause", 45), ("title", 33)] {
    lines = pieces_after(svg, "class=\"{class}\"")
    expect not lines.is_empty() and lines.all(line => content(line).char_count() <= room)
  }
}

test "a label can't turn the rest of its note backwards" {
  expect not picture_of("k,v\nabc\u{202e}def,\nb,1\n").contains("\u{202e}")
}

// These are all of Unicode's characters that set the direction of the text after them.
test "no text from the file sets the direction of what follows it" {
  code = each(0x202a, 0x202b, 0x202c, 0x202d, 0x202e, 0x2066, 0x2067, 0x2068, 0x2069)
  control = Char.of(u32(code)) else panic("it's a character")
  file = "k,v{control}\na{control},1\nb,1\nc{control},1\n{control},x{control}\n"
  svg = embroider(story_of(file))
  expect svg.count("{control}") == 0
  expect svg.contains(">a (row 2)<") and svg.contains(">row 5<")
}
