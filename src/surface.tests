import ./samples { Dials, plain_job }

fn Surface.rim(self) -> List<Solid> { @quarters.flat_map(quarter => copy quarter.rim[1..]) }

test "an upright adapter has its apexes at the circle's quarter points" {
  surface = Surface(plain_job())
  expect (surface.quarter(:front).rim[0] - Solid { x: 0.0, y: -125.5, z: 300.0 }).length() < 1e-9
  expect (surface.quarter(:right).rim[0] - Solid { x: 125.5, y: 0.0, z: 300.0 }).length() < 1e-9
  expect surface.quarter(:front).corner == Solid { x: 200.5, y: -150.5, z: 0.0 }
  expect surface.seam_length(:right).is_near(75.0.hypot(300.0), 1e-9)
  expect surface.rim().size == 52
}

test "the rim goes once around the circle, and is as long within the tolerance" (dials: Dials) {
  job = dials.job() else return
  rim = Surface(job).rim()
  var length = 0.0
  for i, point in rim {
    expect (point - job.center()).length().is_near((job.round + job.thickness) / 2.0, 1e-9)
    expect (point - job.center()).dot(job.axis()).abs() < 1e-9
    length += (rim[(i + 1) % rim.size] - point).length()
  }

  expect length.is_near(tau * (job.round + job.thickness) / 2.0, job.tolerance)
}

test "the surface is convex" (dials: Dials) {
  job = dials.job() else return
  surface = Surface(job)
  points = surface.rim() + Side.all.map(side => job.corner(side))
  for quarter in surface.quarters {
    var triangles: List<(Solid, Solid, Solid)> = [(quarter.start, quarter.rim[0], quarter.corner)]
    for i in 1..quarter.rim.size {
      triangles.push((quarter.corner, quarter.rim[i - 1], quarter.rim[i]))
    }

    for (a, b, c) in triangles {
      inward = (b - a).cross(c - a).normalize() else panic("a triangle has no area")
      expect points.all(point => (point - a).dot(inward) > -1e-6)
    }
  }
}
