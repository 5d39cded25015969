// The dune: ridges of sand, and along them the procession of tracks and then the snake.
import markup
import ./layout { Figure, Layout, Ridge, Spot }
import ./snake
import ./stems
import ./story { Story }
import ./thread { Point, floss }
import ./track

// Each ridge's figures are sheared together, by this many pixels across for 100 up. So they all
// slant, and they stay as far apart as the layout set them.
const slant_percent = 22

// A ridge ripples this far above and below its baseline.
const ripple_height = 16

// The bare sand at either end of a ridge.
const side_margin = 24

// `left` and `right` are the room that the figures lean into, beside the layout.
pub type Dune { lengths: List<Int?>, layout: Layout, left: Size, right: Size }

// Whether the later track is a whole lane to the right of the earlier, or so far below it that
// their stems can't meet, however the ridges ripple.
spec fn are_stems_apart(dune: Dune, earlier: Int, later: Int) -> Bool {
  (here, there) = (dune.layout.spots[earlier], dune.layout.spots[later])
  hanging = max(-(dune.lengths[earlier] else 0), 0)
  standing = max(dune.lengths[later] else 0, 0)
  (here.baseline == there.baseline and here.left + track.lane_width <= there.left)
    or hanging + standing < (there.baseline - here.baseline - 2 * ripple_height) * stems.per_pixel
}

pub fn plan(story: Story) -> Dune {
  claim result.lengths == stems.measure(story.column.series.values).lengths
  claim result.layout.spots.size == result.lengths.size + 1
  claim every later in 0..result.lengths.size {
    every earlier in 0..later { are_stems_apart(result, earlier, later) }
  }

  // The last spot is the snake's, and it lies on no track.
  claim every at, length in result.lengths {
    layout.is_clear_of(
      with_ripple(track.figure(length)),
      result.layout.spots[at],
      snake.figure(story.mishaps.size),
      result.layout.spots[result.lengths.size],
    )
  }

  // The layout holds each track, and the bed that the snake asks for.
  claim every at, length in result.lengths {
    layout.holds(result.layout, at, with_ripple(track.figure(length)))
  }

  claim layout.holds(result.layout, result.lengths.size, snake.figure(story.mishaps.size))

  lengths = stems.measure(story.column.series.values).lengths
  var figures = lengths.map(length => with_ripple(track.figure(length)))
  figures.push(snake.figure(story.mishaps.size))
  Dune {
    lengths,
    layout: layout.arrange(figures),
    left: side_margin + lean(figures.map(figure => figure.drop).max() else 0),
    right: side_margin + lean(figures.map(figure => figure.rise).max() else 0),
  }
}

fn with_ripple(figure: Figure) -> Figure {
  Figure { ..figure, rise: figure.rise + ripple_height, drop: figure.drop + ripple_height }
}

fn lean(height: Size) -> Size { (height * slant_percent).ceil_div(100) }

pub fn Dune.width(self) -> Size { @left + @layout.width + @right }

pub fn Dune.height(self) -> Size { @layout.height }

// How far the ridge is below its baseline at `x`. Each ridge has its own phase.
fn ripple(x: Int, baseline: Size) -> F64 {
  along = F64(x + 3 * baseline)
  F64(ripple_height) * (0.75 * (along / 120.0).sin() + 0.25 * (along / 53.0).sin())
}

// Draws the dune in the middle of `width`, which its sand fills.
pub fn Dune.draw(self, story: Story, width: Size) -> Html {
  left = @left + (width - @width()) / 2
  ridges = @layout.ridges
  slopes = List.filled_by(ridges.size, at => {
    bottom = if ridges.get(at + 1) is some(next) {
      next.baseline + ripple_height
    } else {
      @height()
    }

    slope(ridges[at].baseline, bottom, -left, width - left, at % 2)
  })

  processions = ridges.map(ridge => @procession(story, ridge))
  "<g transform=\"translate({left} 0)\">{slopes}{processions}</g>"
}

fn Dune.procession(self, story: Story, ridge: Ridge) -> Html {
  figures = List.filled_by(ridge.end - ridge.first, at => @draw_figure(story, ridge.first + at))
  shear = F64(-slant_percent) / 100.0
  "<g class=\"ridge\" transform=\"matrix(1 0 {shear} 1 0 {ridge.baseline})\">\n{figures}</g>\n"
}

// The figure after the last track's is the snake.
fn Dune.draw_figure(self, story: Story, at: Size) -> Html {
  spot = @layout.spots[at]
  if at == @lengths.size {
    return "<g class=\"snake\" transform=\"translate({spot.left} 0)\">{snake.draw(story.mishaps)}</g>\n"
  }

  marks = track.draw(story.column.tracks[at], story.letters[at], @lengths[at])
  "<g class=\"track\" transform=\"translate({on_ridge(spot, track.stem_x).text()})\">{marks}</g>\n"
}

// The point of the ridge that's `across` into the spot, measured from the baseline.
fn on_ridge(spot: Spot, across: Size) -> Point {
  Point(F64(spot.left + across), ripple(spot.left + across, spot.baseline))
}

// The sand under a ridge, from `left` to `right`, in one of two shades.
fn slope(baseline: Size, bottom: Size, left: Int, right: Int, shade: Int) -> Html {
  crest = contour(baseline, 0, left, right)
  outline = "{crest}V{bottom}H{left}Z"

  // Wind ripples fill the sand below a standing track's captions.
  var wind = ""
  for depth in 108..bottom - baseline - ripple_height by 34 {
    wind.add(contour(baseline, depth, left, right))
  }

  """
    <path d="{outline}" fill="url(#sand-{shade})"/>
    <path d="{wind}" fill="none" stroke="#fff3d4" stroke-width="2.5" stroke-linecap="round" stroke-dasharray="11 8"/>
    <g stroke-dasharray="12 5">{floss(crest, :umber, 3.5)}</g>
    """
}

// Path data that follows the ridge, `depth` below it.
fn contour(baseline: Size, depth: Size, left: Int, right: Int) -> Text {
  pieces = (right - left).ceil_div(24)
  thread.line_through(List.filled_by(pieces + 1, piece => {
    x = left + (right - left) * piece / pieces
    Point(F64(x), F64(baseline + depth) + ripple(x, baseline))
  }))
}

pub fn definitions() -> Html {
  "{sand(0, "#f1d9a6", "#e2bd7a")}{sand(1, "#edcb98", "#dfb074")}{track.definitions()}{snake.definitions()}"
}

fn sand(shade: Int, ground: Literal, stitch: Literal) -> Html {
  """
    <pattern id="sand-{shade}" width="8" height="8" patternUnits="userSpaceOnUse">
    <rect width="8" height="8" fill="{ground}"/>
    <path d="M1.3 1.3L6.7 6.7M6.7 1.3L1.3 6.7" stroke="{stitch}" stroke-width="1.7" stroke-linecap="round"/>
    </pattern>
    """
}
