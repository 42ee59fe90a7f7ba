import ./measures { Rectangle, Side }
import ./printout { area }
import ./samples { Dials, plain_job }
import ./seams { Plan }

fn one_piece(job: Job) -> Pattern {
  Pattern(job, Surface(job), Plan { front: :lap_on_end }.spans()[0])
}

fn Pattern.flaps_of(self, kind: FaceKind) -> List<Flap> {
  @flaps.filter(flap => flap.face.kind == kind)
}

fn tip_length(flap: Flap) -> F64 {
  (flap.face.points[2].flat - flap.face.points[3].flat).length()
}

test "a narrowing adapter's collars bend opposite ways, by the slope of its sides" {
  pattern = one_piece(plain_job())
  right = pattern.flaps_of(:rect_collar)[1]
  expect right.bend.angle.is_near(75.0.atan2(300.0), 1e-9)
  expect tip_length(right).is_near(301.0, 1e-9)
  expect pattern.flaps_of(:round_collar).size == 52
  expect pattern.flaps_of(:round_collar).all(tab => tab.bend.angle < 0.0 and tab.depth == 25.0)
}

test "a flaring adapter's rectangular collars are mitered" {
  pattern = one_piece(Job { ..plain_job(), round: 900.0 })
  expect 251.0 < tip_length(pattern.flaps_of(:rect_collar)[1]) < 295.0
}

test "a collar of no depth is left off" {
  pattern = one_piece(Job { ..plain_job(), rect_collar: 0.0, round_collar: 0.0 })
  expect pattern.flaps.map(flap => flap.face.kind) == [:lap]
}

test "a lap that's wider than the flat comes to a point" {
  job = Job { ..plain_job(), rect: Rectangle { width: 15.0, depth: 300.0 } }
  [lap] = one_piece(job).flaps_of(:lap) else panic("expected one lap")
  expect lap.face.points.size == 3 and 7.0 < lap.depth < 8.0
}

test "collars run along their ducts" (dials: Dials) {
  job = dials.job() else return
  pattern = one_piece(job)
  for flap in pattern.flaps_of(:rect_collar) {
    for tip in flap.face.points[2..] { expect tip.solid.z.is_near(-flap.depth, 1e-9) }
  }

  for tab in pattern.flaps_of(:round_collar) {
    for tip in tab.face.points[2..] {
      expect (tip.solid - job.center()).dot(job.axis()).is_near(tab.depth, 1e-9)
    }
  }
}

// A point is in a triangle if it divides it into three that have the same area together.
fn lies_on(point: Solid, triangle: Face) -> Bool {
  [a, b, c] = triangle.points.map(corner => corner.solid - point) else return false
  parts = a.cross(b).length() + b.cross(c).length() + c.cross(a).length()
  parts.is_near((b - a).cross(c - a).length(), 1e-4)
}

test "each seam has one lap, which lies flat on the other edge" (dials: Dials, plan: Plan) {
  job = dials.job() else return
  patterns = plan.spans().map(span => Pattern(job, Surface(job), span))
  laps = patterns.flat_map(pattern => pattern.flaps_of(:lap))
  expect laps.size == plan.piece_count()
  expect laps.all(lap => lap.bend.angle.abs() < 1e-9)
  for face in patterns.flat_map(pattern => pattern.faces()) {
    :half_flat(seam) = face.kind else continue
    covering = laps.count(lap => lap.face.points.all(point => lies_on(point.solid, face)))
    expect covering == if seam.has_lap { 0 } else { 1 }
  }
}

test "the outline encloses just the faces" (dials: Dials) {
  pattern = one_piece(dials.job() else return)
  var faces_area = 0.0
  for face in pattern.faces() {
    face_area = area(face.points.map(point => point.flat))
    expect face_area > 0.0
    faces_area += face_area
  }

  expect area(pattern.outline).is_near(-faces_area, 0.001)
}
