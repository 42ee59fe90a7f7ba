// A whole flat piece: its body, and a flap on each edge that has a collar or a lap.
import math { pi, tau }
import ./body { Body, Edge }
import ./faces { Bend, Face, FaceKind, Point, unfold }
import ./geometry { Flat, Solid, up }
import ./job { Job }
import ./seams { Span }
import ./surface { Surface }

const square = pi / 2.0
const lap_miter = pi / 4.0

// Flaps that would touch are parted by a notch of this angle, so that no line is cut twice.
const min_notch = pi / 360.0

// `depth` is less than was asked for if the flap's two ends meet first.
pub data Flap { face: Face, bend: Bend, depth: F64 }

// The outline is the line to cut, and runs clockwise.
pub data Pattern { span: Span, body: Body, flaps: List<Flap>, outline: List<Flat> }

pub fn Pattern.new(job: Job, surface: Surface, span: Span) -> Pattern {
  claim result.span == span

  body = Body(surface, span)
  count = body.edges.size
  var flaps = List<Flap>(), outline = List<Flat>()
  for i, edge in body.edges {
    outline.push(edge.from.flat)
    angles = (
      collar_angle(body.edges[(i + count - 1) % count], edge),
      collar_angle(edge, body.edges[(i + 1) % count]),
    )
    shape = match edge.kind {
      :base => Shape { kind: :rect_collar, direction: -up, depth: job.rect_collar, angles }
      :rim => Shape {
        kind: :round_collar,
        direction: surface.axis,
        depth: job.round_collar,
        angles,
      }
      :seam(seam) if seam.has_lap => lap_shape(edge, job.lap)
      :seam(_) => continue
    }

    if shape.depth == 0.0 { continue }

    flap = shape.attach(edge)
    for tip in reverse flap.face.points[2..] { outline.push(tip.flat) }
    flaps.push(flap)
  }

  Pattern { span, body, flaps, outline }
}

pub fn Pattern.faces(self) -> List<Face> { @body.faces + @flaps.map(flap => flap.face) }

// A flap's trapezoid. It leaves its edge in `direction`, and has these angles at the edge's start
// and end.
type Shape { kind: FaceKind, direction: Solid, depth: F64, angles: (F64, F64) }

// Returns the angle at which a collar ends where these edges meet. Where the outline turns inward,
// square ends would need the same metal, so each gets half of the room.
fn collar_angle(before: Edge, after: Edge) -> F64 {
  if before.kind != after.kind { return square }
  ahead = after.to.flat - after.from.flat
  behind = before.from.flat - before.to.flat
  room = ahead.cross(behind).atan2(ahead.dot(behind)).floor_mod(tau)
  min(square, (room - min_notch) / 2.0)
}

// A lap lies on the other half of its flat, and is mitered to stay within that, so that it never
// has to be bent.
fn lap_shape(edge: Edge, depth: F64) -> Shape {
  (from, to) = (edge.from.solid, edge.to.solid)
  middle = if from.z < to.z { from } else { to }
  far_corner = middle * 2.0 - edge.inner
  seam = to - from
  direction = seam.cross(far_corner - from).cross(seam).normalize() else panic("a flat has an area")
  angles = (
    min(lap_miter, angle_between(seam, far_corner - from)),
    min(lap_miter, angle_between(-seam, far_corner - to)),
  )
  Shape { kind: :lap, direction, depth, angles }
}

fn angle_between(a: Solid, b: Solid) -> F64 { a.cross(b).length().atan2(a.dot(b)) }

fn Shape.attach(self, edge: Edge) -> Flap {
  (from, to) = (edge.from.solid, edge.to.solid)
  length = (to - from).length()
  along = (to - from) / length

  // These are how far each end moves in for each millimeter of depth.
  start_taper = 1.0 / @angles.0.tan()
  end_taper = 1.0 / @angles.1.tan()
  is_pointed = @depth * (start_taper + end_taper) >= length
  depth = if is_pointed { length / (start_taper + end_taper) } else { @depth }

  start_tip = from + (@direction + along * start_taper) * depth
  end_tip = to + (@direction - along * end_taper) * depth
  var points: List<Point> = [edge.from, edge.to]
  if not is_pointed { points.push(unfold(edge.from, edge.to, end_tip)) }
  points.push(unfold(edge.from, edge.to, start_tip))
  bend = Bend.between(edge.from, edge.to, edge.inner, from + @direction)
  Flap { face: Face { kind: @kind, points }, bend, depth }
}
