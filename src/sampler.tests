import ./read_back { attribute, content, pieces_after, translation }
import ./samples { story_of }

expect wrap("one two three", 7) == ["one two", "three"]
expect wrap("a abcdefghij b", 4) == ["a", "abcd", "efgh", "ij b"]
expect wrap("日本語の月", 5) == ["日本", "語の", "月"]

test "wrapping loses nothing, and fits the line" (words: List<Text>) {
  text = unicode.words(words.join(" ")).join(" ")
  lines = wrap(text, 12)
  expect lines.join("").replace(" ", "") == text.replace(" ", "")
  expect lines.all(line => unicode.display_width(line) <= 12)
}

fn panel_of(file: Str) -> Panel { notes(story_of(file), 900) }

test "a note has its letter, its row's label and its cause" {
  svg = panel_of("k,v\nJan,1\nFeb,\n").stitches.xml()
  expect svg.contains(each("#foot-dent", ">Feb (row 3)<", "Fell flat on its face"))
}

test "the panel grows by rows of notes, and for a long label" {
  two = panel_of("k,v\na,1\nb,\nc,\n").height
  expect panel_of("k,v\na,1\nb,\n").height == two
  expect panel_of("k,v\na,1\nb,\nc,\nd,\n").height > two
  expect panel_of("k,v\na,1\n{"long ".repeat(20)},\n").height > two
}

expect panel_of("1\n2\n").stitches.text().contains("Not one mishap")

// Labels run from one short word to many lines, and there are few values, so that they repeat.
data Entry { words: Few, syllables: Few, value: Few? }
type Few = Int where 0 <= it <= 20
type Entries = List<Entry> where it.size <= 12
type Width = Int where 900 <= it <= 3000

// The first rows give every story each kind of note.
fn eventful_story(entries: Entries) -> Story {
  var file = "k,v\na,1\nb,2\nc,3\nd,9000\ne,4\nf,4\ng,4\nh,\n"
  for entry in entries {
    label = "{"la".repeat(entry.syllables)} ".repeat(entry.words)
    file.add("{label},{entry.value.map(value => "{value}") else ""}\n")
  }

  story_of(file)
}

fn drawn_notes(panel: Panel) -> List<Text> {
  pieces_after(panel.stitches.xml(), `<g class="note"`).map(note => "{note}")
}

// A line may end inside a long word, so spaces can't be compared.
fn unspaced_lines(note: Str, style: Str) -> Text {
  pieces_after(note, "class=\"{style}\"").map(line => content(line)).join("").replace(" ", "")
}

test "a note has the whole of its heading and its cause" (entries: Entries, width: Width) {
  story = eventful_story(entries)
  drawn = drawn_notes(notes(story, width))
  expect drawn.size == story.mishaps.size
  for at, mishap in story.mishaps {
    expect unspaced_lines(drawn[at], "heading") == story.heading(mishap).replace(" ", "")
    expect unspaced_lines(drawn[at], "cause") == mishap.cause.replace(" ", "")
  }
}

data Area { left: F64, top: F64, right: F64, bottom: F64 }

fn Area.overlaps(self, other: Area) -> Bool {
  @left < other.right and other.left < @right and @top < other.bottom and other.top < @bottom
}

// What a note's letter covers, and each of its lines, in a font of 14 pixels.
fn areas_of(note: Str) -> List<Area> {
  corner = translation(note)
  letter = Area { left: corner.x, top: corner.y, right: corner.x + 40.0, bottom: corner.y + 40.0 }
  [letter] + pieces_after(note, "<text").map(line => {
    (left, baseline) = (corner.x + attribute(line, "x"), corner.y + attribute(line, "y"))
    length = 8.5 * F64(content(line).char_count())
    Area { left, top: baseline - 14.0, right: left + length, bottom: baseline + 4.0 }
  })
}

test "nothing in the panel lies on anything else, or outside it" (entries: Entries, width: Width) {
  panel = notes(eventful_story(entries), width)
  areas = drawn_notes(panel).flat_map(note => areas_of(note))
  for at, area in areas {
    expect 0.0 <= area.left and area.right <= F64(width)
    expect 0.0 <= area.top and area.bottom <= F64(panel.height)
    expect areas[..at].first_where(other => other.overlaps(area)) is none
  }
}
