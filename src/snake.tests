fn mishaps(count: Size) -> List<Mishap> {
  List.filled_by(count, at => Mishap { at, letter: :o, label: "", cause: "" })
}

// Each count that fills a body, where the bandages are closest, and the next.
test "bandages keep apart, and off the head" {
  count = each(0, 1, 7, 8, 17, 18, 31, 32, 300)
  body = Body.wearing(count)
  worn = bandages(body, thread.poses_along(body.spine(), stitch_spacing), mishaps(count))
  for at, bandage in worn {
    here = bandage.pose.at
    expect here.y > body.head().y + 80.0
    for other in worn[..at] {
      expect (here.x - other.pose.at.x).hypot(here.y - other.pose.at.y) > 42.0
    }
  }
}

test "the snake stays in its bed" {
  count = each(0, 8, 300)
  bed = figure(count)
  for point in Body.wearing(count).spine() {
    expect 22.0 <= point.x <= F64(bed.width) - 22.0
    expect 22.0 - F64(bed.rise) <= point.y <= F64(bed.drop) - 22.0
  }
}

test "each accident leaves its own expression" {
  expect Set.of(Letter.all.map(letter => draw_face(letter).xml())).size == 5
}
