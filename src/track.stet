// Draws one track: a stem, the letter at its foot, and its label and value under that.
import decimal
import markup
import unicode
import ./accidents { Letter }
import ./layout { Figure }
import ./lettering
import ./stems
import ./thread { Color, Point, arc, floss, satin }
import ./trail { Track }

// A track stays inside a lane this wide, with its stem this far from the left.
pub const lane_width = 80
pub const stem_x = 44

// The room under a stem for its foot and two lines of text, and the room above it for its knot.
const foot_room = 100
const knot_room = 12

const caption_columns = lettering.Style.caption.columns_in(lane_width)

// The room around the point where the stem meets the ridge.
pub fn figure(length: Int?) -> Figure {
  claim if length is some(stem) {
    stem <= (result.rise - knot_room) * stems.per_pixel
      and -stem <= (result.drop - foot_room) * stems.per_pixel
  }

  stem = length else 0
  Figure {
    width: lane_width,
    rise: max(stem, 0).ceil_div(stems.per_pixel) + knot_room,
    drop: max(-stem, 0).ceil_div(stems.per_pixel) + foot_room,
  }
}

pub table color_of(letter: Letter) -> Color {
  :j    => :indigo
  :o    => :madder
  :z    => :violet
  :w    => :pumpkin
  :dent => :umber
}

// A J's hook is the same thread as its stem.
table Stem | color: Color {
  standing | :indigo
  hanging  | :teal
}

// Draws the track with its stem starting at the origin. A missing value has no length.
pub fn draw(track: Track, letter: Letter, length: Int?) -> Html {
  signed = length else 0
  stem: Stem = if signed < 0 { :hanging } else { :standing }
  shaft: Html = if length is none { "" } else { draw_stem(stem, signed) }
  knot: Html = if length is none { "" } else { "<use href=\"#knot\" y=\"{pixels(-signed)}\"/>" }
  foot: Html = if letter is :j {
    "<use href=\"#hook-{stem}\"/>"
  } else {
    "<use href=\"#foot-{letter}\"/>"
  }

  """
    <title>{track.label}: {track.value_text}</title>{shaft}
    <g transform="translate(0 {pixels(max(-signed, 0))})">{foot}{caption(track.label, 74)}{caption(track.value_text, 90)}</g>{knot}
    """
}

fn draw_stem(stem: Stem, length: Int) -> Html {
  """
    <rect class="stem" x="{-thread.satin_width / 2}" y="{pixels(-max(length, 0))}" width="{thread.satin_width}" height="{pixels(length.abs())}" fill="url(#stem-{stem})"/>
    """
}

fn pixels(length: Int) -> Text { decimal.text(length, 2) }

fn caption(text: Str, y: Int) -> Html {
  lettering.line(unicode.truncate(text, caption_columns), :caption, lane_width / 2 - stem_x, y)
}

// The shapes that every track refers to. A foot hangs from the origin.
pub fn definitions() -> Html {
  stem_parts = Stem.all.map(stem => stem_definitions(stem))
  o = satin(arc(Point(0.0, 28.0), 20.0, 23.0, -90.0, 270.0), color_of(:o))
  z = strokes([Point(-19.0, 7.0), Point(19.0, 7.0), Point(-19.0, 50.0), Point(20.0, 50.0)], :z)
  w = strokes(
    [Point(-25.0, 6.0), Point(-14.0, 51.0), Point(0.0, 6.0), Point(14.0, 51.0), Point(25.0, 6.0)],
    :w,
  )
  """
    {stem_parts}
    <g id="knot">{floss("M-6 0H6", :gold, 3.5)}</g>
    <g id="foot-o">{o}</g><g id="foot-z">{z}</g><g id="foot-w">{w}</g><g id="foot-dent">{dent()}</g>
    """
}

// A stem is a rectangle filled with one repeating stitch, so that its length is exact.
fn stem_definitions(stem: Stem) -> Html {
  hook = [Point(0.0, 0.0)] + arc(Point(-15.0, 34.0), 15.0, 17.0, 0.0, 190.0)
  """
    <pattern id="stem-{stem}" x="{-thread.satin_width / 2}" width="{thread.satin_width}" height="{thread.satin_spacing}" patternUnits="userSpaceOnUse">
    {satin([Point(5.0, -9.0), Point(5.0, 12.0)], stem.color)}</pattern>
    <g id="hook-{stem}">{satin(hook, stem.color)}</g>
    """
}

fn strokes(corners: [Point], letter: Letter) -> Html {
  Html.join(List.filled_by(corners.size - 1, at => satin(corners[at..at + 2], color_of(letter))))
}

// The print of a face in the sand, with its eyes screwed shut and its tongue out.
fn dent() -> Html {
  outline = "M0 8C14 6 26 12 25 24C24 34 12 46 0 46C-12 46 -24 34 -25 24C-26 12 -14 6 0 8Z"
  features = "M-15 18L-7 26M-7 18L-15 26M7 18L15 26M15 18L7 26M-8 37Q-4 33 0 36T8 35"
  tongue = "M0 46V53L-4 58M0 53L4 58"
  """
    <path d="{outline}" fill="#fff6dc" transform="translate(1 2.5)"/>
    <path d="{outline}" fill="#96692f"/>
    <path d="{outline}" fill="#c9a05e" transform="translate(0 7.5) scale(.88 .83)"/>
    <g stroke-dasharray="4 4">{floss(outline, color_of(:dent), 2.0)}</g>
    {floss(features, :soot, 2.2)}{floss(tongue, color_of(:dent), 2.0)}
    """
}
