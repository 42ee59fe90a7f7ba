// Points and angles. Lengths are in millimeters, and angles in radians.
import vectors

// A point or a direction on the flat sheet. Seen from the marked face, y is up.
pub type Flat = vectors.Vec2<F64>

// A point or a direction on the finished piece. x is right, y is back and z is up, from the center
// of the rectangular opening.
pub type Solid = vectors.Vec3<F64>

pub const up = Solid { x: 0.0, y: 0.0, z: 1.0 }

// Returns the unit vector at this angle, counterclockwise from the x axis.
pub fn direction(angle: F64) -> Flat { Flat { x: angle.cos(), y: angle.sin() } }

// Writes a number for people to read, with no zeros at its end.
pub fn short(number: F64, places: u8 = 1) -> Text {
  require places <= 15

  "{number.round_to(places) + 0.0}"  // Adding zero turns -0 into 0.
}

expect short(12.0) == "12" and short(-0.01) == "0" and short(0.126, 2) == "0.13"
