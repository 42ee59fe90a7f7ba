// Divides the adapter's surface into triangles.
//
// Each side of the rectangle is the base of one large flat triangle, whose apex is on the round
// opening. Between two flats, a fan of narrow triangles spreads from a corner of the rectangle.
import math { tau }
import ./geometry { Solid, direction }
import ./job { Job }
import ./measures { Side }

// However loose the tolerance, the round opening has at least 24 edges, so that it looks round.
const max_step = tau / 24.0

// The part of the tolerance that's kept for rounding the drawing's coordinates.
const rounding_allowance = 0.005

// The share of a corner's angle that may be an error of arithmetic. It mustn't cost another edge.
const sweep_error = 1e-9

// The surface from the middle of one side to the middle of the next.
pub data Quarter {
  start: Solid,
  corner: Solid,
  end: Solid,
  rim: List<Solid>,  // Along the round opening, from one flat's apex to the next one's.
}

pub type Surface { quarters: List<Quarter>, pub readonly axis: Solid }

pub fn Surface.new(job: Job) -> Surface {
  require job.obstacle() is none

  circle = Circle.of(job)
  quarters = Side.all.map(side => {
    from = circle.apex_angle(job, side)
    to = circle.apex_angle(job, side.next())
    sweep = (to - from).floor_mod(tau)
    steps = (sweep * (1.0 - sweep_error) / step_limit(job)).ceil().to_int()
      else panic("the sweep is finite")
    Quarter {
      start: job.middle(side),
      corner: job.corner(side),
      end: job.middle(side.next()),
      rim: List.filled_by(steps, i => circle.at(from + sweep * F64(i) / F64(steps)))
        + [circle.at(to)],
    }
  })

  Surface { quarters, axis: job.axis() }
}

// Returns the quarter that starts in the middle of this side.
pub fn Surface.quarter(self, side: Side) -> read Quarter { @quarters[Int(side)] }

// Returns the length of a seam up the middle of this side.
pub fn Surface.seam_length(self, side: Side) -> F64 {
  quarter = @quarter(side)
  (quarter.rim[0] - quarter.start).length()
}

// Returns the widest angle that one triangle may take of the round opening. A chord is shorter than
// its arc by less than angle² / 24 of it, and all those losses together must be within tolerance.
fn step_limit(job: Job) -> F64 {
  circumference = tau * job.radius()
  min(max_step, (24.0 * (job.tolerance - rounding_allowance) / circumference).sqrt())
}

// `u` and `v` are radii at right angles, counterclockwise as seen from the round duct.
type Circle { center: Solid, u: Solid, v: Solid }

fn Circle.of(job: Job) -> Circle {
  hinge = Solid.of(direction(job.toward.degrees.to_radians()).perpendicular(), 0.0)
  Circle {
    center: job.center(),
    u: hinge * job.radius(),
    v: job.axis().cross(hinge) * job.radius(),
  }
}

fn Circle.at(self, angle: F64) -> Solid { @center + @u * angle.cos() + @v * angle.sin() }

// Returns where a board that's hinged on this side of the rectangle would rest against the circle.
// With each apex there, the surface is convex, so every bend in it goes the same way, even when the
// circle is tilted.
fn Circle.apex_angle(self, job: Job, side: Side) -> F64 {
  outward = Solid.of(direction(side.heading.to_radians()), 0.0)
  center_out = (@center - job.corner(side)).dot(outward)
  u_out = @u.dot(outward)
  v_out = @v.dot(outward)

  // The board rests where out / z is greatest. That ratio's slope has the sign of
  // a cos(angle) + b sin(angle) + c, so this finds where that falls through zero.
  a = v_out * @center.z - center_out * @v.z
  b = center_out * @u.z - u_out * @center.z
  c = v_out * @u.z - u_out * @v.z
  b.atan2(a) + (-c / a.hypot(b)).acos()
}
