import ./measures { Heading, Length, Offset, Rectangle }
import ./samples { Dials, plain_job }

fn Surface.rim(self) -> List<Solid> { @quarters.flat_map(quarter => copy quarter.rim[1..]) }

test "an upright adapter has its apexes at the circle's quarter points" {
  surface = Surface(plain_job())
  expect (surface.quarter(:front).rim[0] - Solid { x: 0.0, y: -125.5, z: 300.0 }).length() < 1e-9
  expect (surface.quarter(:right).rim[0] - Solid { x: 125.5, y: 0.0, z: 300.0 }).length() < 1e-9
  expect surface.quarter(:front).corner == Solid { x: 200.5, y: -150.5, z: 0.0 }
  expect surface.seam_length(:right).is_near(75.0.hypot(300.0), 1e-9)
  expect surface.rim().size == 52
}

test "the rim goes once around the circle, and is as long within the tolerance" (dials: Dials) {
  job = dials.job() else return
  rim = Surface(job).rim()
  var length = 0.0
  for i, point in rim {
    expect (point - job.center()).length().is_near((job.round + job.thickness) / 2.0, 1e-9)
    expect (point - job.center()).dot(job.axis()).abs() < 1e-9
    length += (rim[(i + 1) % rim.size] - point).length()
  }

  expect length.is_near(tau * (job.round + job.thickness) / 2.0, job.tolerance)
}

test "the surface is convex" (dials: Dials) {
  job = dials.job() else return
  surface = Surface(job)
  points = surface.rim() + Side.all.map(side => job.corner(side))
  for quarter in surface.quarters {
    var triangles: List<(Solid, Solid, Solid)> = [(quarter.start, quarter.rim[0], quarter.corner)]
    for i in 1..quarter.rim.size {
      triangles.push((quarter.corner, quarter.rim[i - 1], quarter.rim[i]))
    }

    for (a, b, c) in triangles {
      inward = (b - a).cross(c - a).normalize() else panic("a triangle has no area")
      expect points.all(point => (point - a).dot(inward) > -1e-6)
    }
  }
}

// Returns how much of the round opening a corner takes, measured from its points.
fn degrees_of(quarter: Quarter, job: Job) -> F64 {
  from = quarter.rim[0] - job.center()
  to = quarter.rim[quarter.rim.size - 1] - job.center()
  from.cross(to).dot(job.axis()).atan2(from.dot(to)).to_degrees().floor_mod(360.0)
}

// Returns whether edges of this angle are allowed. Ones that are over a limit by no more than a
// rounding error are. It reckons what a chord loses as NOTES.md does.
fn allows_edge(job: Job, degrees: F64) -> Bool {
  edge = degrees * (1.0 - 1e-9)
  loss = tau * job.radius() * edge.to_radians().powi(2) / 24.0
  edge <= 15.0 and loss <= job.tolerance - 0.005
}

test "each corner takes the fewest edges that are allowed" (dials: Dials) {
  job = Dials { ..dials, tilt: each(dials.tilt, 0) }.job() else return
  for quarter in Surface(job).quarters {
    (degrees, edges) = (degrees_of(quarter, job), quarter.rim.size - 1)
    expect allows_edge(job, degrees / F64(edges))
    expect edges == 1 or not allows_edge(job, degrees / F64(edges - 1))
  }
}

test "an upright adapter's corners take six edges each at a loose tolerance" (
  rect: Rectangle,
  round: Length,
  height: Length,
  offset: Offset,
  toward: Heading,
) {
  job = Job {
    ..plain_job(),
    rect,
    round,
    height,
    offset,
    toward,
    thickness: 0.01,
    tolerance: 1000.0,
  }

  expect Surface(job).quarters.map(quarter => quarter.rim.size - 1) == [6, 6, 6, 6]
}

// The front and the back are then upright, and touch the round opening where its hinge does.
test "so do a tilted one's, if its round opening is as deep as the rectangle" (dials: Dials) {
  given = Dials { ..dials, back: 0, toward: 0 }.job() else return
  job = Job { ..given, rect: Rectangle { ..given.rect, depth: given.round }, tolerance: 100.0 }
  expect Surface(job).quarters.map(quarter => quarter.rim.size - 1) == [6, 6, 6, 6]
}
