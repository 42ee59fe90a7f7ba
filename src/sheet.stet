// Turns a piece to fit the sheet.
import math { pi }
import ./geometry { Flat, direction }
import ./measures { Rectangle }
import ./polygon { Bounds, Hull }

const max_rounding = 1e-7

// Puts a piece between (0, 0) and `size`.
pub type Placement { turn: Flat, shift: Flat, pub readonly size: Flat }

pub fn Placement.apply(self, point: Flat) -> Flat { point.rotate(@turn) + @shift }

// The hull's size and the turned outline's differ by rounding. So an angle that only just fits
// mustn't be favored over one that's sure to.
fn surely_fits(size: Flat, sheet: Rectangle) -> Bool {
  size.x + max_rounding <= sheet.width and size.y + max_rounding <= sheet.depth
}

// Rounds a piece's size for people to read, so that it's sure to fit a sheet of that size.
pub fn rounded_up(size: Flat, steps_per_mm: F64) -> Flat {
  size.map(length => ((length + max_rounding) * steps_per_mm).ceil() / steps_per_mm)
}

// Returns a placement that fits if there is any, at any angle, and favors one that uses little
// metal. Otherwise returns the one that comes closest.
pub fn place(outline: [Flat], sheet: Rectangle) -> Placement {
  hull = Hull.of(outline)
  angle = promising_angles(hull, sheet).min_by(angle => {
    size = Flat {
      x: hull.across(angle).dot(direction(angle)),
      y: hull.across(angle + pi / 2.0).dot(direction(angle + pi / 2.0)),
    }

    area = if surely_fits(size, sheet) { (size.x * size.y).round() } else { F64.infinity() }
    (area, max(size.x / sheet.width, size.y / sheet.depth))
  }) else panic("an outline has edges")

  turn = direction(-angle)
  bounds = Bounds.of(outline.map(point => point.rotate(turn)))
  Placement { turn, shift: -bounds.low, size: bounds.size() }
}

// Returns directions on the piece to lay along the sheet, among which is the one that needs the
// smallest sheet of these proportions.
//
// Between two angles at which an edge of the hull is square to the sheet, the same corners set the
// width and the depth, and each of those is a concave function of the angle. So the larger of their
// shares of the sheet is least at one of the two angles, or where the shares are equal.
fn promising_angles(hull: Hull, sheet: Rectangle) -> List<F64> {
  first_quadrant =
    hull.facings().map(facing => facing.floor_mod(pi / 2.0)).sorted_by(angle => angle)
  squared = first_quadrant + first_quadrant.map(angle => angle + pi / 2.0)
  var angles = List<F64>()
  for i, angle in squared {
    middle = (angle + (squared.get(i + 1) else squared[0] + pi)) / 2.0
    imbalance = hull.across(middle) / sheet.width
      + hull.across(middle + pi / 2.0).perpendicular() / sheet.depth
    angles.push(angle)
    angles.push(imbalance.y.atan2(imbalance.x) + pi / 2.0)
  }

  angles
}
