// The top of the sampler: the column's name in cross-stitch, between a cactus and the sun.
import markup
import unicode
import ./lettering
import ./story { Story }
import ./thread { Color, Point, crosses, floss }

pub const height = 130

// The room at each end for an ornament.
const ornament_room = 130

// An ornament is this far from its end of the banner and from the top, and has crosses of this
// size.
const ornament_margin = 30.0
const ornament_top = 22.0
const ornament_cell = 7.0

// How far down the text is. A stitched title is centered on its line, and type stands on its own.
const stitched_title_middle = 57.0
const typed_title_baseline = 70
const subtitle_baseline = 116

// The sizes that the title's crosses may have. Smaller ones couldn't be seen.
const min_title_cell = 4
const max_title_cell = 9.0

// Blocks of glyphs side by side, each under a line that names them. The last glyph is the space.
const alphabet: Str = embed "alphabet.txt"
const glyph_columns = 6
const glyph_rows = 7
const glyphs: Map<u8, List<Text>> = read_glyphs()

fn read_glyphs() -> Map<u8, List<Text>> {
  var found = Map<u8, List<Text>>()
  for block in alphabet.lines().chunks(glyph_rows + 1) {
    for left in 0..block[1].size by glyph_columns {
      name = block[0].get(left) else ' '
      found[name] = block[1..].map(line => "{line[left..left + glyph_columns - 1]}")
    }
  }

  found
}

// Returns none if the alphabet lacks one of the characters.
fn chart_of(text: Str) -> List<Text>? {
  var chart: List<Text> = List.filled(glyph_rows, "")
  for character in text.upper_ascii().bytes {
    for row, line in try glyphs.get(character) { chart[row].add("{line} ") }
  }

  chart
}

pub fn draw(story: Story, width: Size) -> Html {
  """
    {title(story.column.title, width)}
    {lettering.line(story.subtitle(), :remark, width / 2, subtitle_baseline)}
    {cactus(left: ornament_margin)}{sun(right: F64(width) - ornament_margin)}
    """
}

// A name that can't be charted, or whose crosses would be too small to see, is set in type.
fn title(name: Str, width: Size) -> Html {
  room = width - 2 * ornament_room
  if chart_of(name) is some(chart) and min_title_cell * chart[0].size <= room {
    cell = min(max_title_cell, F64(room) / F64(chart[0].size))
    corner = Point(
      (F64(width) - cell * F64(chart[0].size - 1)) / 2.0,
      stitched_title_middle - cell * F64(glyph_rows) / 2.0,
    )
    return floss(crosses(chart, '#', corner, cell), :madder, cell / 3.0)
  }

  fitted = unicode.truncate(name, lettering.Style.title.columns_in(room))
  lettering.line(fitted, :title, width / 2, typed_title_baseline)
}

fn cactus(left: F64) -> Html {
  chart: List<Text> = [
    ".....oo.....",
    ".....##.....",
    "....####....",
    "....####..##",
    "##..####..##",
    "##..####..##",
    "##..########",
    "###########.",
    ".#######....",
    "....####....",
    "....####....",
    "....####....",
    "....####....",
  ]

  ornament(chart, left, body: :moss, trim: :madder)
}

fn sun(right: F64) -> Html {
  chart: List<Text> = [
    "......o......",
    ".o....o....o.",
    "..o.......o..",
    ".....###.....",
    "....#####....",
    "...#######...",
    "oo.#######.oo",
    "...#######...",
    "....#####....",
    ".....###.....",
    "..o.......o..",
    ".o....o....o.",
    "......o......",
  ]

  ornament(chart, right - F64(chart[0].size) * ornament_cell, body: :gold, trim: :pumpkin)
}

// The chart has # for the body, and o for the trim.
fn ornament(chart: [Text], left: F64, body: Color, trim: Color) -> Html {
  (corner, thickness) = (Point(left, ornament_top), 2.6)
  Html.join([
    floss(crosses(chart, '#', corner, ornament_cell), body, thickness),
    floss(crosses(chart, 'o', corner, ornament_cell), trim, thickness),
  ])
}
