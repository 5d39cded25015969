fn ridge_sizes(count: Size) -> List<Int> {
  figures = List.filled(count, Figure { width: 100, rise: 300, drop: 100 })
  arrange(figures).ridges.map(ridge => ridge.end - ridge.first)
}

test "a long procession wraps into ridges of even length" {
  expect ridge_sizes(0).is_empty()
  expect ridge_sizes(30) == [30]
  expect ridge_sizes(31) == [16, 15]
  expect ridge_sizes(100) == [25, 25, 25, 25]
  expect ridge_sizes(10_000).size == 44
}

test "a ridge is only as tall as its own figures" {
  layout = arrange([
    Figure { width: 2000, rise: 300, drop: 10 },
    Figure { width: 1000, rise: 5, drop: 20 },
    Figure { width: 2000, rise: 7, drop: 1 },
  ])

  expect layout.spots.map(spot => (spot.left, spot.baseline)) == [(0, 300), (2000, 300), (0, 327)]
  expect (layout.width, layout.height) == (3000, 328)
}

test "each figure is on one ridge, and inside the layout" (sizes: List<(u16, u8, u8)>) {
  figures = sizes.map(((width, rise, drop)) => Figure { width, rise, drop })
  layout = arrange(figures)
  for at, spot in layout.spots {
    ridges = layout.ridges.filter(ridge => ridge.first <= at < ridge.end)
    expect ridges.map(ridge => ridge.baseline) == [spot.baseline]
    expect spot.left + figures[at].width <= layout.width
    expect figures[at].rise <= spot.baseline <= layout.height - figures[at].drop
  }
}
