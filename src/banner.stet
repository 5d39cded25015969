// The top of the sampler: the column's name in cross-stitch, between a cactus and the sun.
import markup
import unicode
import ./lettering
import ./story { Story }
import ./thread { Point, crosses, floss }

pub const height = 130

// The room at each end for an ornament.
const ornament_room = 130

// Blocks of glyphs side by side, each under a line that names them. The last glyph is the space.
const alphabet: Str = embed "alphabet.txt"
const glyph_columns = 6
const glyph_rows = 7
const glyphs: Map<u8, List<Text>> = read_glyphs()

fn read_glyphs() -> Map<u8, List<Text>> {
  var found = Map<u8, List<Text>>()
  for block in alphabet.lines().chunks(glyph_rows + 1) {
    for left in 0..block[1].size by glyph_columns {
      name = block[0].get(left) else ' '
      found[name] = block[1..].map(line => "{line[left..left + glyph_columns - 1]}")
    }
  }

  found
}

// Returns none if the alphabet lacks one of the characters.
fn chart_of(text: Str) -> List<Text>? {
  var chart: List<Text> = List.filled(glyph_rows, "")
  for character in text.upper_ascii().bytes {
    for row, line in try glyphs.get(character) { chart[row].add("{line} ") }
  }

  chart
}

pub fn draw(story: Story, width: Size) -> Html {
  """
    {title(story.column.title, width)}
    {lettering.line(story.subtitle(), :remark, width / 2, 116)}
    {cactus(Point(30.0, 22.0))}{sun(Point(F64(width - 121), 22.0))}
    """
}

// A name that can't be charted, or whose crosses would be too small to see, is set in type.
fn title(name: Str, width: Size) -> Html {
  room = width - 2 * ornament_room
  if chart_of(name) is some(chart) and 4 * chart[0].size <= room {
    cell = min(9.0, F64(room) / F64(chart[0].size))
    corner =
      Point((F64(width) - cell * F64(chart[0].size - 1)) / 2.0, 57.0 - cell * F64(glyph_rows) / 2.0)
    return floss(crosses(chart, '#', corner, cell), :madder, cell / 3.0)
  }

  lettering.line(unicode.truncate(name, room / 20), :title, width / 2, 70)
}

fn cactus(corner: Point) -> Html {
  chart: List<Text> = [
    ".....oo.....",
    ".....##.....",
    "....####....",
    "....####..##",
    "##..####..##",
    "##..####..##",
    "##..########",
    "###########.",
    ".#######....",
    "....####....",
    "....####....",
    "....####....",
    "....####....",
  ]

  "{floss(crosses(chart, '#', corner, 7.0), :moss, 2.6)}{floss(crosses(chart, 'o', corner, 7.0), :madder, 2.6)}"
}

fn sun(corner: Point) -> Html {
  chart: List<Text> = [
    "......o......",
    ".o....o....o.",
    "..o.......o..",
    ".....###.....",
    "....#####....",
    "...#######...",
    "oo.#######.oo",
    "...#######...",
    "....#####....",
    ".....###.....",
    "..o.......o..",
    ".o....o....o.",
    "......o......",
  ]

  "{floss(crosses(chart, '#', corner, 7.0), :gold, 2.6)}{floss(crosses(chart, 'o', corner, 7.0), :pumpkin, 2.6)}"
}
