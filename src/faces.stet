// Flat faces of metal, each known both on the finished piece and on the sheet.
import ./geometry { Flat, Solid }
import ./measures { Side }
import ./seams { SeamEdge }

// How far arithmetic may change a length. The user's tolerance is at least ten times this.
const max_error = 0.001

pub data Point { solid: Solid, flat: Flat }

pub type FaceKind = flat(Side) | half_flat(SeamEdge) | fan | rect_collar | round_collar | lap

// Its points run counterclockwise, as seen from inside the adapter.
pub data Face { kind: FaceKind, points: List<Point> } where has_true_lengths(points)

// Returns whether every edge and diagonal is as long on the sheet as on the finished piece.
fn has_true_lengths(points: [Point]) -> Bool {
  points.all(a => points.all(b => {
    ((a.flat - b.flat).length() - (a.solid - b.solid).length()).abs() <= max_error
  }))
}

// A positive angle bends the metal toward the inside of the adapter.
pub data Bend { from: Point, to: Point, angle: F64 }

// Returns the bend between two faces, given a point of each. Right and left are as seen from
// inside, looking from `from` to `to`.
pub fn Bend.between(from: Point, to: Point, right: Solid, left: Solid) -> Bend {
  hinge = to.solid - from.solid
  right_normal = (right - from.solid).cross(hinge)
  left_normal = hinge.cross(left - from.solid)
  sine = right_normal.cross(left_normal).dot(hinge) / hinge.length()
  Bend { from, to, angle: sine.atan2(right_normal.dot(left_normal)) }
}

// Lays a point on the sheet, to the left of a line that's already there, at its true distance from
// both ends. It measures along and across the line, since crossing two arcs loses digits when the
// triangle is narrow.
pub fn unfold(from: Point, to: Point, solid: Solid) -> Point {
  line = (to.solid - from.solid).normalize() else panic("a line has two different ends")
  flat_line = (to.flat - from.flat).normalize() else panic("a line has two different ends")
  along = (solid - from.solid).dot(line)
  across = (solid - from.solid).cross(line).length()
  Point { solid, flat: from.flat + flat_line * along + flat_line.perpendicular() * across }
}

fn point(x: F64, y: F64) -> Point { Point { solid: Solid { x, y, z: 0.0 }, flat: Flat { x, y } } }

test "an unfolded point keeps its distances, and lies to the left" {
  unfolded = unfold(point(0.0, 0.0), point(10.0, 0.0), Solid { x: 2.0, y: -3.0, z: 4.0 })
  expect unfolded.flat == Flat { x: 2.0, y: 5.0 }
}

test "a bend toward the inside is positive" {
  rise = each(-1.0, 0.0, 1.0)
  right = Solid { x: 0.0, y: -1.0, z: 0.0 }
  left = Solid { x: 3.0, y: 1.0, z: rise }
  bend = Bend.between(point(0.0, 0.0), point(10.0, 0.0), right, left)
  expect bend.angle.to_degrees().is_near(45.0 * rise, 1e-9)
}

test "a stretched face isn't true to length" {
  stretched = Point { ..point(5.0, 0.0), flat: Flat { x: 5.01, y: 0.0 } }
  expect has_true_lengths([point(0.0, 0.0), point(5.0, 0.0), point(0.0, 5.0)])
  expect not has_true_lengths([point(0.0, 0.0), stretched, point(0.0, 5.0)])
}
