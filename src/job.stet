// What the user asks for, and where that puts the two openings.
import cli
import ./geometry { Solid, direction, up }
import ./measures { CollarDepth, Heading, Length, Offset, Rectangle, Side, Tilt }

pub data Job {
  rect: Rectangle,                   // inside size of the rectangular opening
  round: Length,                     // inside diameter of the round opening
  height: Length,                    // from the rectangle up to the round's center, without collars
  offset: Offset = Offset {},        // from the rectangle's center to the round's
  tilt: Tilt = 0.0,                  // how far the round duct leans from upright
  toward: Heading = Heading {},      // which way it leans: a side, or degrees (0 right, 90 back)
  thickness: Length,                 // of the metal
  sheet: Rectangle,                  // the sheet that each piece has to fit
  rect_collar: CollarDepth = 25.0,   // depth of the rectangular collar, or 0 for none
  round_collar: CollarDepth = 25.0,  // depth of the round collar, or 0 for none
  lap: Length = 12.0,                // width of each seam's lap
  tolerance: Length = 0.5,           // how far any length may be off. Less makes more bends
}

pub Job is cli.Cli {
  rect as "--rect WIDTHxDEPTH",
  round as "--round MM",
  height as "--height MM",
  offset as "--offset RIGHT,BACK",
  tilt as "--tilt DEGREES",
  toward as "--toward SIDE",
  thickness as "--thickness MM",
  sheet as "--sheet LENGTHxWIDTH",
  rect_collar as "--rect-collar MM",
  round_collar as "--round-collar MM",
  lap as "--lap MM",
  tolerance as "--tolerance MM"
}

// Metal keeps its length at the middle of its thickness when it's bent, so the openings are
// measured there, half a thickness outside the sizes that were given.
pub fn Job.radius(self) -> F64 { (@round + @thickness) / 2.0 }

// Returns the corner at which a side ends, going counterclockwise.
pub fn Job.corner(self, side: Side) -> Solid {
  x = (@rect.width + @thickness) / 2.0
  y = (@rect.depth + @thickness) / 2.0
  match side {
    :front => Solid { x, y: -y, z: 0.0 }
    :right => Solid { x, y, z: 0.0 }
    :back => Solid { x: -x, y, z: 0.0 }
    :left => Solid { x: -x, y: -y, z: 0.0 }
  }
}

pub fn Job.middle(self, side: Side) -> Solid { (@corner(side.previous()) + @corner(side)) / 2.0 }

pub fn Job.center(self) -> Solid { Solid { x: @offset.right, y: @offset.back, z: @height } }

// Returns the unit vector along the round duct, away from the adapter.
pub fn Job.axis(self) -> Solid {
  lean = Solid.of(direction(@toward.degrees.to_radians()), 0.0)
  up * @tilt.to_radians().cos() + lean * @tilt.to_radians().sin()
}

pub table Obstacle | message: Str {
  round_too_low    | "the round opening comes down to the rectangle's level: use more height or less tilt"
  corner_too_high  | "the round opening leans into the rectangle: use more height, less tilt, or more offset toward the tilt"
}

// Returns why no convex surface joins the openings. Each has to stay clear of the other's plane by
// the metal's thickness.
pub fn Job.obstacle(self) -> Obstacle? {
  if @height - @radius() * @tilt.to_radians().sin().abs() < @thickness { return :round_too_low }
  if Side.all.any(side => (@center() - @corner(side)).dot(@axis()) < @thickness) {
    return :corner_too_high
  }

  none
}

// Returns the job in a line, for titles and the summary.
pub fn Job.description(self) -> Text {
  var parts: List<Text> = ["{@rect} to Ø{@round}", "height {@height}"]
  if @offset != Offset {} { parts.push("offset {@offset}") }
  if @tilt != 0.0 { parts.push("tilt {@tilt}° toward {@toward}") }
  parts.push("{@thickness} mm metal")
  parts.join(", ")
}
