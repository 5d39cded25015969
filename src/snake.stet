// The snake, lying in folds after the last track. It grows until every bandage fits.
import markup
import math { pi }
import ./accidents { Letter }
import ./layout { Figure }
import ./story { Mishap }
import ./thread { Point, Pose, arc, floss }
import ./track

const body_radius = 16
const bend_radius = 33
const tail_length = 96
const neck_length = 84

// About how far it is along the spine from the tail's tip, around its curl, to the first fold.
const folds_start = 150.0

// The head's room above the ridge, and to the right of the neck.
const head_rise = 190
const head_reach = 96

// The body's bends reach up to this depth, so that it lies on the sand.
const top_of_body = 26

// Along the spine, this keeps two bandages apart even on the inside of a bend.
const bandage_spacing = 50
const stitch_spacing = 3.6

// The body runs up and down in `folds` straight stretches, an odd number so that it ends going up.
type Body { folds: Size }

fn Body.wearing(bandages: Size) -> Body {
  var body = Body { folds: 3 }
  while body.length_of_folds() < bandages * bandage_spacing { body.folds += 2 }
  body
}

fn Body.stretch(self) -> Size { 20 * @folds }

// A little under the truth, since a bend is over three times its radius.
fn Body.length_of_folds(self) -> Int { @folds * @stretch() + (@folds - 1) * 3 * bend_radius }

fn fold_x(fold: Int) -> Int { tail_length + bend_radius + 2 * bend_radius * fold }

// The room that the snake needs, from the point where its bed begins on the ridge.
pub fn figure(bandages: Size) -> Figure {
  body = Body.wearing(bandages)
  Figure {
    width: fold_x(body.folds - 1) + head_reach,
    rise: head_rise,
    drop: top_of_body + body.stretch() + 2 * bend_radius + 2 * body_radius,
  }
}

// From the tip of the tail to the head.
fn Body.spine(self) -> List<Point> {
  radius = F64(bend_radius)
  top = F64(top_of_body) + radius
  bottom = top + F64(@stretch())

  var points = arc(Point(62.0, bottom), radius + 4.0, radius, 200.0, 90.0)
  points.append(arc(Point(F64(tail_length), bottom), radius, radius, 90.0, 0.0))
  for fold in 1..@folds {
    middle = F64(fold_x(fold)) - radius
    points.append(
      if fold % 2 == 1 {
        arc(Point(middle, top), radius, radius, 180.0, 360.0)
      } else {
        arc(Point(middle, bottom), radius, radius, 180.0, 0.0)
      }
    )
  }

  points.push(@head())
  points
}

fn Body.head(self) -> Point { Point(F64(fold_x(@folds - 1)), F64(-neck_length)) }

data Bandage { pose: Pose, letter: Letter }

// Spreads the bandages over the folds, with the earliest mishap nearest to the tail.
fn bandages(body: Body, poses: [Pose], mishaps: [Mishap]) -> List<Bandage> {
  claim result.size == mishaps.size
  claim every at, bandage in result { bandage.letter == mishaps[at].letter }

  List.filled_by(mishaps.size, at => {
    distance = folds_start + F64(body.length_of_folds()) * (F64(at) + 0.5) / F64(mishaps.size)
    index = (distance / stitch_spacing).round().to_int() else panic("a distance is finite")
    Bandage { pose: poses[index], letter: mishaps[at].letter }
  })
}

pub fn draw(mishaps: [Mishap]) -> Html {
  body = Body.wearing(mishaps.size)
  poses = thread.poses_along(body.spine(), stitch_spacing)
  worn = bandages(body, poses, mishaps).map(bandage => draw_bandage(bandage))
  mood = mishaps.last()?.letter else :j
  "{draw_body(poses)}{worn}<g transform=\"translate({body.head().text()})\">{draw_head(mood)}</g>"
}

// A rattle, and then a body that swells from it, with diamonds down its back.
fn draw_body(poses: [Pose]) -> Html {
  rattle_stitches = 12
  var rattle = "", flanks = "", diamonds = "", glints = ""
  for at, pose in poses {
    if at < rattle_stitches {
      bead = 3.0 + F64(at / 3) + if at % 3 == 1 { 2.5 } else { 0.0 }
      rattle.add(pose.stitch(-bead, bead))
      continue
    }

    radius = min(5.0 + 0.36 * F64(at - rattle_stitches), F64(body_radius) - 2.0)
    diamond = radius * 0.16 * F64(5 - (at % 10 - 5).abs())
    flanks.add(pose.stitch(-radius, radius))
    diamonds.add(pose.stitch(-diamond, diamond))
    if at % 10 == 5 { glints.add(pose.stitch(-radius * 0.15, radius * 0.15)) }
  }

  floss_layers = [
    floss(flanks, :pine, 5.5),
    floss(flanks, :moss, 3.0),
    floss(diamonds, :pine, 3.2),
    floss(glints, :gold, 4.0),
  ]
  "{floss(rattle, :umber, 4.6)}{floss(rattle, :gold, 2.6)}{Html.join(floss_layers)}"
}

fn draw_bandage(bandage: Bandage) -> Html {
  letter = bandage.letter
  degrees = thread.number(bandage.pose.heading.to_degrees())
  """
    <use class="bandage" href="#bandage-{letter}" transform="translate({bandage.pose.at.text()}) rotate({degrees})"/>

    """
}

// The face shows how the snake took its last accident.
fn draw_head(mood: Letter) -> Html {
  var skin = ""
  for row in -11..=11 {
    y = F64(row) * 3.6
    half = 54.0 * (1.0 - (y / 41.0).powi(2)).sqrt() * (1.0 - y / 260.0)
    skin.add(Pose { at: Point(0.0, y), heading: pi / 2.0 }.stitch(-half, half))
  }

  horns = "M-36 -30L-40 -58L-22 -36M-31 -33L-38 -52M36 -30L40 -58L22 -36M31 -33L38 -52"
  tongue = "M-2 26Q-8 46 -30 46L-44 40M-30 46L-41 55"
  """
    {floss(horns, :ochre, 5.0)}{floss(skin, :pine, 6.0)}{floss(skin, :moss, 3.0)}
    {floss(tongue, :madder, 3.5)}{draw_face(mood)}
    """
}

table Expression | eyes: Str                           | mouth: Str {
  smug           | "M-26 -10v5M16 -10v5"               | "M-26 16Q0 36 26 16"
  startled       | "M-21 -11v.1M21 -11v.1"             | "M-7 23a7 8 0 1 0 14 0a7 8 0 1 0 -14 0"
  asleep         | "M-30 -10q9 9 18 0M12 -10q9 9 18 0" | "M-10 24q10 5 20 0"
  dizzy          | "M-21 -10a2 2 0 0 1 4 0a5 5 0 0 1 -10 0a7.5 7.5 0 0 1 15 0M21 -10a2 2 0 0 0 -4 0a5 5 0 0 0 10 0a7.5 7.5 0 0 0 -15 0" | "M-20 24q5 -7 10 0t10 0t10 0t10 0"
  flattened      | "M-28 -17l14 14m0 -14l-14 14M14 -17l14 14m0 -14l-14 14" | "M-16 28Q0 16 16 28"
}

table expression_after(letter: Letter) -> Expression {
  :j    => :smug
  :o    => :startled
  :z    => :asleep
  :w    => :dizzy
  :dent => :flattened
}

fn draw_face(mood: Letter) -> Html {
  expression = expression_after(mood)
  pupil_width = if expression is :smug | :startled { 8.0 } else { 2.8 }
  """
    {floss("M-21 -11v2M21 -11v2", :cream, 28.0)}{floss(expression.eyes, :soot, pupil_width)}
    {floss("M-6 9v1M6 9v1", :soot, 3.0)}{floss(expression.mouth, :soot, 3.2)}
    """
}

// A bandage for each kind of accident, with a cross in the thread of its letter.
pub fn definitions() -> Html {
  Html.join(Letter.all.filter(letter => letter is not :j).map(letter => bandage_definition(letter)))
}

fn bandage_definition(letter: Letter) -> Html {
  chart: List<Text> = ["ooo", "ooo", "o#o", "###", "o#o", "ooo", "ooo"]
  corner = Point(-9.0, -21.0)
  """
    <g id="bandage-{letter}">
    <rect x="-10.5" y="-22" width="21" height="44" rx="5" fill="#f0e4cf" stroke="#8a6c48"/>
    {floss(thread.crosses(chart, 'o', corner, 6.0), :cream, 1.8)}
    {floss(thread.crosses(chart, '#', corner, 6.0), track.color_of(letter), 2.8)}
    </g>
    """
}
