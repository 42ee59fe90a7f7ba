import ./geometry { direction }

fn flat(points: [(i8, i8)]) -> List<Flat> { points.map(((x, y)) => Flat { x: F64(x), y: F64(y) }) }

test "a bow tie crosses itself, and a notched square doesn't" {
  expect crosses_itself(flat([(0, 0), (4, 4), (4, 0), (0, 4)]))
  expect not crosses_itself(flat([(0, 0), (2, 0), (4, 0), (4, 4), (2, 1), (0, 4)]))
}

test "crossings are those that comparing every pair finds" (points: List<(i8, i8)>) {
  outline = flat(points)
  var is_crossed = false
  for i, a in outline {
    for j, c in outline {
      // This solves a + t (b - a) = c + u (d - c).
      ab = outline[(i + 1) % outline.size] - a
      cd = outline[(j + 1) % outline.size] - c
      t = (c - a).cross(cd) / ab.cross(cd)
      u = (c - a).cross(ab) / ab.cross(cd)
      if 0.0 < t < 1.0 and 0.0 < u < 1.0 { is_crossed = true }
    }
  }

  expect crosses_itself(outline) == is_crossed
}

test "the hull is as wide as its points, in any direction" (points: List<(i8, i8)>, degrees: i16) {
  all = flat([(0, 0), (3, 1)]) + flat(points)
  angle = F64(degrees).to_radians()
  width = Bounds.of(all.map(point => point.rotate(direction(-angle)))).size().x
  expect Hull.of(all).across(angle).dot(direction(angle)).is_near(width, 1e-9)
}
