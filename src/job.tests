import ./samples { plain_job }

// At a tilt of 30°, the circle's lowest point is half of its 125.5 mm radius below its center.
test "the round opening has to clear the rectangle's level by the metal's thickness" {
  (tilt, right) = each((30.0, 400.0), (-30.0, -400.0))
  job = Job { ..plain_job(), tilt, offset: Offset { right, back: 0.0 } }
  expect Job { ..job, height: 62.75 + 1.001 }.obstacle() is none
  expect Job { ..job, height: 62.75 + 0.999 }.obstacle() == :round_too_low
}

// The round duct lies level, so its opening's plane is upright, beyond one side of the rectangle.
test "each corner has to clear the round opening's plane by the metal's thickness" {
  (degrees, reach) = each((0.0, 200.5), (90.0, 150.5), (180.0, 200.5), (270.0, 150.5))
  (gap, expected): (F64, Obstacle?) = each((1.001, none), (0.999, :corner_too_high))
  center = direction(degrees.to_radians()) * (reach + gap)
  job = Job {
    ..plain_job(),
    offset: Offset { right: center.x, back: center.y },
    tilt: 90.0,
    toward: Heading { degrees },
  }

  expect job.obstacle() == expected
}
