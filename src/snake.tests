import ./read_back { pieces_after, translation }

fn mishaps(count: Size) -> List<Mishap> {
  List.filled_by(count, at => Mishap { at, letter: :o, label: "", cause: "" })
}

// Each count that fills a body, where the bandages are closest, and the next.
test "bandages keep apart, and off the head" {
  count = each(0, 1, 7, 8, 17, 18, 31, 32, 300)
  body = Body.wearing(count)
  worn = bandages(body, thread.poses_along(body.spine(), stitch_spacing), mishaps(count))
  for at, bandage in worn {
    here = bandage.pose.at
    expect here.y > body.head().y + 80.0
    for other in worn[..at] {
      expect (here.x - other.pose.at.x).hypot(here.y - other.pose.at.y) > 42.0
    }
  }
}

test "the folds start where the tail has curled round to the first" {
  pose = thread.poses_along(Body.wearing(0).spine(), folds_start)[1]
  expect (pose.at.x - F64(fold_x(0))).abs() < 1.0
}

test "the snake stays in its bed" {
  count = each(0, 8, 300)
  bed = figure(count)
  for point in Body.wearing(count).spine() {
    expect 22.0 <= point.x <= F64(bed.width) - 22.0
    expect 22.0 - F64(bed.rise) <= point.y <= F64(bed.drop) - 22.0
  }
}

test "each accident leaves its own expression" {
  expect Set.of(Letter.all.map(letter => draw_face(letter).xml())).size == 5
}

test "each bandage is drawn on top of the body, in a place of its own" {
  count = each(1, 7, 8, 40)
  svg = draw(mishaps(count)).xml()
  spine = thread.poses_along(Body.wearing(count).spine(), 1.0)
  places = pieces_after(svg, `class="bandage"`).map(bandage => translation(bandage))
  expect places.size == count
  for at, here in places {
    expect spine.any(pose => (here.x - pose.at.x).hypot(here.y - pose.at.y) < 1.0)
    expect places[..at].all(other => (here.x - other.x).hypot(here.y - other.y) > 42.0)
  }

  body = draw_body(thread.poses_along(Body.wearing(count).spine(), stitch_spacing)).xml()
  expect svg.cut_text(`class="bandage"`).0.contains(body)
}

test "a bandage has the color of its letter" {
  letter = each(Letter.o, :z, :w, :dent)
  shape = pieces_after(definitions().xml(), "<g id=\"bandage-")
      .first_where(piece => piece.starts_with(letter.name))
    else panic("each accident has a bandage")
  expect Letter.all.filter(other => shape.contains(track.color_of(other).hex)) == [letter]
}

test "the face shows the last mishap" {
  letter = each(Letter.z, :w, :dent)
  svg = draw(mishaps(2) + [Mishap { at: 2, letter, label: "", cause: "" }]).xml()
  expect svg.contains(draw_face(letter).xml())
  expect draw([]).xml().contains(draw_face(:j).xml())
}
