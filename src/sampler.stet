// The sampler border: a cross-stitched frame, and the notes along its foot that explain each
// mishap.
import markup
import unicode
import unicode/wrapping
import ./lettering { Style }
import ./story { Mishap, Story }
import ./thread { Point, crosses, floss }

// The frame is one motif thick, and the cloth is a whole number of motifs each way.
pub const motif_size = 42

const padding = 26
const min_note_width = 400
const icon_width = 50
const line_height = 19
const note_gap = 14

// The lines of one mishap's explanation.
data Note { mishap: Mishap, heading: List<Text>, cause: List<Text> }

fn Note.height(self) -> Size { max(@heading.size + @cause.size, 2) * line_height + note_gap }

pub data Panel { stitches: Html, height: Size }

// Sets the notes in rows across `width`, from the origin down.
pub fn notes(story: Story, width: Size) -> Panel {
  require width >= min_note_width + 2 * padding

  if story.mishaps.is_empty() { return clean_record(width) }

  per_row = (width - 2 * padding) / min_note_width
  note_width = (width - 2 * padding) / per_row
  text_width = note_width - icon_width - note_gap
  all = story.mishaps.map(mishap => Note {
    mishap,
    heading: wrap(story.heading(mishap), Style.heading.columns_in(text_width)),
    cause: wrap(mishap.cause, Style.cause.columns_in(text_width)),
  })

  var drawn = List<Html>(), top = padding
  for row in all.chunks(per_row) {
    for at, note in row { drawn.push(draw_note(note, padding + at * note_width, top)) }
    top += row.map(note => note.height()).max() else panic("a chunk is never empty")
  }

  Panel { stitches: Html.join(drawn), height: top + padding - note_gap }
}

fn clean_record(width: Size) -> Panel {
  stitches = lettering.line("Not one mishap. The snake is insufferable.", :remark, width / 2, 48)
  Panel { stitches, height: 2 * motif_size }
}

fn draw_note(note: Note, left: Size, top: Size) -> Html {
  letter = note.mishap.letter
  heading = draw_lines(note.heading, :heading, 0)
  cause = draw_lines(note.cause, :cause, note.heading.size)
  """
    <g class="note" transform="translate({left} {top})"><use href="#foot-{letter}" transform="translate(20 0) scale(.62)"/>{heading}{cause}</g>

    """
}

fn draw_lines(lines: [Text], style: Style, lines_above: Size) -> List<Html> {
  List.filled_by(lines.size, at => {
    y = (lines_above + at + 1) * line_height - 5
    lettering.line(lines[at], style, icon_width, y)
  })
}

// Breaks at spaces, and inside a word only if it's longer than a line. Nothing is left out.
fn wrap(text: Str, columns: Size) -> List<Text> {
  var breakable = "", word_width = 0
  for character in unicode.graphemes(text) {
    width = unicode.display_width(character)
    word_width = if character == " " { 0 } else { word_width + width }
    if word_width > columns {
      breakable.push('\n')
      word_width = width
    }

    breakable.add(character)
  }

  wrapping.at_spaces(breakable, F64(columns), word => F64(unicode.display_width(word)))
}

// A band of motifs all around the cloth, and one across it at `divider`, above the notes.
pub fn frame(width: Size, height: Size, divider: Size) -> Html {
  (inside, right) = (motif_size, width - motif_size)
  openings = "M{inside} {inside}H{right}V{divider}H{inside}Z"
    + "M{inside} {divider + motif_size}H{right}V{height - motif_size}H{inside}Z"
  """
    <path d="M0 0H{width}V{height}H0Z{openings}" fill-rule="evenodd" fill="url(#motif)"/>
    <g stroke-dasharray="9 5">{floss(openings, :indigo, 2.5)}</g>
    """
}

pub fn definitions() -> Html {
  chart: List<Text> = [
    "+..#..+",
    "..#.#..",
    ".#.o.#.",
    "#.ooo.#",
    ".#.o.#.",
    "..#.#..",
    "+..#..+",
  ]

  corner = Point(0.0, 0.0)
  cell = F64(motif_size) / F64(chart.size)
  """
    <pattern id="motif" width="{motif_size}" height="{motif_size}" patternUnits="userSpaceOnUse">
    {floss(crosses(chart, '#', corner, cell), :madder, 2.2)}
    {floss(crosses(chart, 'o', corner, cell), :gold, 2.2)}
    {floss(crosses(chart, '+', corner, cell), :teal, 2.2)}
    </pattern>
    """
}
