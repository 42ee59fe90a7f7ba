// Questions about a closed outline on the sheet.
import math { pi, tau }
import ./geometry { Flat }

pub data Bounds { low: Flat, high: Flat }

pub fn Bounds.of(points: [Flat]) -> Bounds {
  require points.size > 0

  var low = points[0], high = points[0]
  for point in points {
    low = low.min(point)
    high = high.max(point)
  }

  Bounds { low, high }
}

pub fn Bounds.size(self) -> Flat { @high - @low }

// This is positive if `point` is left of the line, and negative if it's right of it.
fn leftness(from: Flat, to: Flat, point: Flat) -> F64 { (to - from).cross(point - from) }

type Segment { from: Flat, to: Flat, bounds: Bounds }

fn Segment.separates(self, other: Segment) -> Bool {
  leftness(@from, @to, other.from) * leftness(@from, @to, other.to) < 0.0
}

pub fn crosses_itself(outline: [Flat]) -> Bool {
  var segments = List.filled_by(outline.size, i => {
    (from, to) = (outline[i], outline[(i + 1) % outline.size])
    Segment { from, to, bounds: Bounds.of([from, to]) }
  })

  segments.sort_by(segment => segment.bounds.low.x)

  // Comparing bounds saves time, and also keeps rounding from crossing two parts of a straight
  // line.
  for i, one in segments {
    for other in segments[i + 1..] {
      if other.bounds.low.x > one.bounds.high.x { break }
      if other.bounds.low.y > one.bounds.high.y or one.bounds.low.y > other.bounds.high.y {
        continue
      }

      if one.separates(other) and other.separates(one) { return true }
    }
  }

  false
}

// The convex hull, as the start of each edge and the direction in which that edge faces.
pub type Hull { edges: List<HullEdge> }
type HullEdge { start: Flat, facing: F64 }

pub fn Hull.of(points: [Flat]) -> Hull {
  sorted = points.sorted_by(point => (point.x, point.y))
  corners = half_hull(sorted) + half_hull(sorted.reversed())
  var edges = List.filled_by(corners.size, i => {
    edge = corners[(i + 1) % corners.size] - corners[i]
    HullEdge { start: corners[i], facing: (edge.y.atan2(edge.x) - pi / 2.0).floor_mod(tau) }
  })

  edges.sort_by(edge => edge.facing)
  Hull { edges }
}

// Andrew's monotone chain, without its last point.
fn half_hull(sorted: [Flat]) -> List<Flat> {
  var chain = List<Flat>()
  for point in sorted {
    while chain is [.., a, b] and leftness(a, b, point) <= 0.0 { _ = chain.pop() }
    chain.push(point)
  }

  _ = chain.pop()
  chain
}

pub fn Hull.facings(self) -> List<F64> { @edges.map(edge => edge.facing) }

// Returns the line between the two corners that calipers would touch, if they measured the hull in
// the direction of `angle`.
pub fn Hull.across(self, angle: F64) -> Flat { @farthest(angle) - @farthest(angle + pi) }

fn Hull.farthest(self, angle: F64) -> Flat {
  facing = angle.floor_mod(tau)
  @edges[@edges.partition_point(edge => edge.facing < facing) % @edges.size].start
}
