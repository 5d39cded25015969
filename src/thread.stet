// Threads and stitches, as SVG. Positions are in pixels, and y grows downward.
import markup

pub table Color | hex: Literal {
  indigo        | "#2b4a80"
  teal          | "#13727a"
  madder        | "#c92f36"
  violet        | "#8347ad"
  pumpkin       | "#de6410"
  umber         | "#7a4f28"
  ochre         | "#c58f3d"
  gold          | "#eeb63a"
  moss          | "#5f8f45"
  pine          | "#2f5c38"
  cream         | "#fffaf0"
  soot          | "#35261c"
}

pub data Point { x: F64, y: F64 }

pub fn Point.new(x: F64, y: F64) -> Point { Point { x, y } }

pub fn Point.text(self) -> Text { "{number(@x)} {number(@y)}" }

pub fn number(pixels: F64) -> Text { "{pixels.round_to(1)}" }

// A place along a curve, and the direction that the curve has there, in radians.
pub data Pose { at: Point, heading: F64 }

// The point that's `ahead` along the heading, and `aside` to the right of it.
pub fn Pose.offset(self, ahead: F64, aside: F64) -> Point {
  (cos, sin) = (@heading.cos(), @heading.sin())
  Point(@at.x + ahead * cos - aside * sin, @at.y + ahead * sin + aside * cos)
}

// Path data for one slanting stitch from side to side.
pub fn Pose.stitch(self, from: F64, to: F64, slant: F64 = 0.0) -> Text {
  "M{@offset(from * slant, from).text()}L{@offset(to * slant, to).text()}"
}

// Poses at equal distances along the line through `points`.
pub fn poses_along(points: [Point], spacing: F64) -> List<Pose> {
  var poses = List<Pose>(), next = 0.0
  for at in 1..points.size {
    (from, to) = (points[at - 1], points[at])
    length = (to.x - from.x).hypot(to.y - from.y)
    start = Pose { at: from, heading: (to.y - from.y).atan2(to.x - from.x) }
    while next < length {
      poses.push(Pose { ..start, at: start.offset(next, 0.0) })
      next += spacing
    }

    next -= length
  }

  poses
}

// Points on an ellipse, between two angles in degrees, clockwise from the right.
pub fn arc(center: Point, x_radius: F64, y_radius: F64, from: F64, to: F64) -> List<Point> {
  pieces = 32
  List.filled_by(pieces + 1, piece => {
    angle = (from + (to - from) * F64(piece) / F64(pieces)).to_radians()
    Point(center.x + x_radius * angle.cos(), center.y + y_radius * angle.sin())
  })
}

pub fn line_through(points: [Point]) -> Text { "M" + points.map(point => point.text()).join("L") }

// Sews the path data in floss, which has a shadow under it and a sheen on top.
pub fn floss(path: Str, color: Color, width: F64) -> Html {
  """
    <g fill="none" stroke-linecap="round" stroke-linejoin="round">
    <path d="{path}" stroke="#2a1808" opacity=".4" stroke-width="{number(width + 0.6)}" transform="translate(.4 .7)"/>
    <path d="{path}" stroke="{color.hex}" stroke-width="{width}"/>
    <path d="{path}" stroke="#fff" opacity=".22" stroke-width="{number(width * 0.3)}" transform="translate(-.2 -.4)"/>
    </g>
    """
}

// A satin band is this wide, and its stitches are this far apart.
pub const satin_width = 10
pub const satin_spacing = 3

// Covers the line through `points` with close, slanting stitches over a padding thread.
pub fn satin(points: [Point], color: Color) -> Html {
  half = F64(satin_width) / 2.0 - 1.0
  stitches = poses_along(points, F64(satin_spacing)).map(pose => pose.stitch(-half, half, 0.45))
  "{floss(line_through(points), color, 2.0 * half)}{floss(stitches.join(""), color, 2.4)}"
}

// Path data for a cross on each `symbol` of a chart, whose top left is at `corner`.
pub fn crosses(chart: [Text], symbol: u8, corner: Point, cell: F64) -> Text {
  arm = number(cell * 0.64)
  var path = ""
  for row, line in chart {
    for column, byte in line.bytes {
      if byte != symbol { continue }
      start = Point(corner.x + (F64(column) + 0.18) * cell, corner.y + (F64(row) + 0.18) * cell)
      path.add("M{start.text()}l{arm} {arm}m0 -{arm}l-{arm} {arm}")
    }
  }

  path
}
