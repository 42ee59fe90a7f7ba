import ./measures { Rectangle, Side }
import ./printout { area }
import ./samples { Dials, one_piece, plain_job }
import ./seams { Plan }

fn Pattern.flaps_of(self, kind: FaceKind) -> List<Flap> {
  @flaps.filter(flap => flap.face.kind == kind)
}

fn tip_length(flap: Flap) -> F64 {
  (flap.face.points[2].flat - flap.face.points[3].flat).length()
}

test "a narrowing adapter's collars bend opposite ways, by the slope of its sides" {
  pattern = one_piece(plain_job())
  right = pattern.flaps_of(:rect_collar)[1]
  expect right.bend.angle.is_near(75.0.atan2(300.0), 1e-9)
  expect tip_length(right).is_near(301.0, 1e-9)
  expect pattern.flaps_of(:round_collar).size == 52
  expect pattern.flaps_of(:round_collar).all(tab => tab.bend.angle < 0.0 and tab.depth == 25.0)
}

test "a flaring adapter's rectangular collars are mitered" {
  pattern = one_piece(Job { ..plain_job(), round: 900.0 })
  expect 251.0 < tip_length(pattern.flaps_of(:rect_collar)[1]) < 295.0
}

test "a collar of no depth is left off" {
  pattern = one_piece(Job { ..plain_job(), rect_collar: 0.0, round_collar: 0.0 })
  expect pattern.flaps.map(flap => flap.face.kind) == [:lap]
}

test "a lap that's wider than the flat comes to a point" {
  job = Job { ..plain_job(), rect: Rectangle { width: 15.0, depth: 300.0 } }
  [lap] = one_piece(job).flaps_of(:lap) else panic("expected one lap")
  expect lap.face.points.size == 3 and 7.0 < lap.depth < 8.0
}

test "collars run along their ducts" (dials: Dials) {
  job = dials.job() else return
  pattern = one_piece(job)
  for flap in pattern.flaps_of(:rect_collar) {
    for tip in flap.face.points[2..] { expect tip.solid.z.is_near(-flap.depth, 1e-9) }
  }

  for tab in pattern.flaps_of(:round_collar) {
    for tip in tab.face.points[2..] {
      expect (tip.solid - job.center()).dot(job.axis()).is_near(tab.depth, 1e-9)
    }
  }
}

fn degrees_at(corner: Flat, one: Flat, other: Flat) -> F64 {
  (a, b) = (one - corner, other - corner)
  a.cross(b).abs().atan2(a.dot(b)).to_degrees()
}

// Returns each end of the flap's hinge, with the tip beside it and the flap's angle there.
fn Flap.ends(self) -> List<(Point, Point, F64)> {
  [from, to, end_tip, ..] = @face.points else panic("a flap has a tip")
  start_tip = @face.points[@face.points.size - 1]
  [
    (from, start_tip, degrees_at(from.flat, to.flat, start_tip.flat)),
    (to, end_tip, degrees_at(to.flat, from.flat, end_tip.flat)),
  ]
}

test "a collar's end is square, unless it's mitered to just clear the next" (dials: Dials) {
  pattern = one_piece(dials.job() else return)
  kind = each(FaceKind.rect_collar, FaceKind.round_collar)
  ends = pattern.flaps_of(kind).flat_map(flap => flap.ends())
  for (corner, _, degrees) in ends {
    if degrees.is_near(90.0, 1e-4) { continue }
    [one, other] = ends.filter(end => end.0 == corner) else panic("a lone end is mitered")
    expect degrees < 90.0 and degrees_at(corner.flat, one.1.flat, other.1.flat).is_near(0.5, 1e-4)
  }
}

test "a lap's end is at 45°, unless the flat under it is narrower" (dials: Dials) {
  job = dials.job() else return
  [lap] = one_piece(job).flaps_of(:lap) else panic("expected one lap")
  for (corner, tip, degrees) in lap.ends() {
    if degrees.is_near(45.0, 1e-4) { continue }
    expect degrees < 45.0
    expect angle_between(tip.solid - corner.solid, job.corner(:front) - corner.solid) < 1e-6
  }
}

// A point is in a triangle if it divides it into three that have the same area together.
fn lies_on(point: Solid, triangle: Face) -> Bool {
  [a, b, c] = triangle.points.map(corner => corner.solid - point) else return false
  parts = a.cross(b).length() + b.cross(c).length() + c.cross(a).length()
  parts.is_near((b - a).cross(c - a).length(), 1e-4)
}

test "each seam has one lap, which lies flat on the other edge" (dials: Dials, plan: Plan) {
  job = dials.job() else return
  patterns = plan.spans().map(span => Pattern(job, Surface(job), span))
  laps = patterns.flat_map(pattern => pattern.flaps_of(:lap))
  expect laps.size == plan.piece_count()
  expect laps.all(lap => lap.bend.angle.abs() < 1e-9)
  for face in patterns.flat_map(pattern => pattern.faces()) {
    :half_flat(seam) = face.kind else continue
    covering = laps.count(lap => lap.face.points.all(point => lies_on(point.solid, face)))
    expect covering == if seam.has_lap { 0 } else { 1 }
  }
}

test "the outline encloses just the faces" (dials: Dials) {
  pattern = one_piece(dials.job() else return)
  var faces_area = 0.0
  for face in pattern.faces() {
    face_area = area(face.points.map(point => point.flat))
    expect face_area > 0.0
    faces_area += face_area
  }

  expect area(pattern.outline).is_near(-faces_area, 0.001)
}
