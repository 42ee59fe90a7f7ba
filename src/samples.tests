// Jobs for the tests of every module.
import ./job { Job }
import ./measures { Heading, Offset, Rectangle }
import ./pattern { Pattern }
import ./seams { Plan }
import ./surface { Surface }

// Its metal is 1 mm thick, so that its sizes are easy to work out by hand.
pub fn plain_job() -> Job {
  Job {
    rect: Rectangle { width: 400.0, depth: 300.0 },
    round: 250.0,
    height: 300.0,
    thickness: 1.0,
    sheet: Rectangle { width: 2000.0, depth: 1000.0 },
  }
}

// This has no symmetry, so it differs from its mirror image.
pub fn skewed_job() -> Job {
  Job {
    ..plain_job(),
    offset: Offset { right: 120.0, back: -45.0 },
    tilt: 20.0,
    toward: Heading { degrees: 60.0 },
  }
}

// These two are in 0.8 mm metal, as the command lines in commands.tests are.
pub fn thin_job() -> Job { Job { ..plain_job(), thickness: 0.8 } }

pub fn hood_job() -> Job {
  Job { ..skewed_job(), toward: Heading { degrees: 90.0 }, thickness: 0.8 }
}

// Returns the whole adapter with one seam at the front, whether or not that fits the sheet.
pub fn one_piece(job: Job) -> Pattern {
  Pattern(job, Surface(job), Plan { front: :lap_on_end }.spans()[0])
}

// Generated floats are mostly absurd sizes. These bytes make jobs of the sizes that a shop sees,
// from flat to tall, and from narrowing to flaring.
pub data Dials {
  width: u8,
  depth: u8,
  round: u8,
  height: u8,
  right: i8,
  back: i8,
  tilt: i8,
  toward: u8,
  thickness: u8,
  rect_collar: u8,
  round_collar: u8,
  lap: u8,
  tolerance: u8,
  sheet_width: u8,
  sheet_depth: u8,
}

// Returns none if the program would refuse the job because its openings collide.
pub fn Dials.job(self) -> Job? {
  round = 60.0 + 4.0 * F64(@round)
  tilt = F64(@tilt) * 90.0 / 128.0
  job = Job {
    rect: Rectangle { width: 80.0 + 4.0 * F64(@width), depth: 80.0 + 4.0 * F64(@depth) },
    round,
    height: 10.0 + round * tilt.to_radians().sin().abs() + 4.0 * F64(@height),
    offset: Offset { right: 5.0 * F64(@right), back: 5.0 * F64(@back) },
    tilt,
    toward: Heading { degrees: F64(@toward) * 360.0 / 256.0 },
    thickness: 0.4 + F64(@thickness) / 64.0,
    sheet: Rectangle {
      width: 400.0 + 10.0 * F64(@sheet_width),
      depth: 300.0 + 6.0 * F64(@sheet_depth),
    },
    rect_collar: F64(@rect_collar) / 4.0,
    round_collar: F64(@round_collar) / 4.0,
    lap: 5.0 + F64(@lap) / 8.0,
    tolerance: 0.3 + F64(@tolerance) / 64.0,
  }

  if job.obstacle() is none { job } else { none }
}
