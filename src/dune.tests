import ./read_back { number, pieces_after, point, translation }
import ./samples { story_of_values }

type Values = List<i8?> where it.size <= 50

fn dune_of(values: [i8?]) -> Text {
  story = story_of_values(values.map(value => value.map(number => i16(number))))
  scene = plan(story)
  scene.draw(story, scene.width()).xml()
}

// The corners of the thread that's sewn along each ridge.
fn crests_of(svg: Str) -> List<List<Point>> {
  pieces_after(svg, `<g stroke-dasharray="12 5">`).map(crest => {
    pieces_after(crest, ` d="M`)[0].cut('"').0.split('L').map(pair => point(pair))
  })
}

fn height_at(crest: [Point], x: F64) -> F64 {
  after = crest.find_where(corner => corner.x > x) else panic("the crest goes past {x}")
  (from, to) = (crest[after - 1], crest[after])
  from.y + (to.y - from.y) * (x - from.x) / (to.x - from.x)
}

// The first rows are enough for a second ridge.
test "every track slants, and starts on the ridge that's drawn" (rest: Values) {
  svg = dune_of(List.filled(36, some(i8(7))) + rest)
  crests = crests_of(svg)
  ridges = pieces_after(svg, `<g class="ridge" transform="matrix(`)
  expect ridges.size == crests.size and ridges.size > 1
  for at, ridge in ridges {
    ["1", "0", shear, "1", "0", baseline] = ridge.cut(')').0.words().list() else panic("a shear")
    expect number(shear) < -0.1
    for drawn in pieces_after(ridge, `<g class="track"`) {
      start = translation(drawn)
      crest = height_at(crests[at], start.x + number(shear) * start.y)

      // The crest's thread is 3.5 pixels thick.
      expect (number(baseline) + start.y - crest).abs() <= 1.0
    }
  }
}
