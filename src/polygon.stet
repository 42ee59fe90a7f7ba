// Questions about a closed outline on the sheet.
import math { pi, tau }
import ./geometry { Flat }

pub data Bounds { low: Flat, high: Flat }

pub fn Bounds.of(points: [Flat]) -> Bounds {
  require points.size > 0

  var low = points[0], high = points[0]
  for point in points {
    low = low.min(point)
    high = high.max(point)
  }

  Bounds { low, high }
}

pub fn Bounds.size(self) -> Flat { @high - @low }

pub fn Bounds.corners(self) -> [Flat; 4] {
  [@low, Flat { x: @high.x, y: @low.y }, @high, Flat { x: @low.x, y: @high.y }]
}

pub fn Bounds.grown(self, reach: F64) -> Bounds {
  step = Flat { x: reach, y: reach }
  Bounds { low: @low - step, high: @high + step }
}

// A line misses if it's wholly beyond one side, or if all four corners are to one side of it.
pub fn Bounds.meets_line(self, from: Flat, to: Flat) -> Bool {
  (low, high) = (from.min(to), from.max(to))
  if high.x < @low.x or @high.x < low.x or high.y < @low.y or @high.y < low.y { return false }
  corners = @corners()
  corners.any(corner => leftness(from, to, corner) <= 0.0)
    and corners.any(corner => leftness(from, to, corner) >= 0.0)
}

// This is positive if `point` is left of the line, and negative if it's right of it.
fn leftness(from: Flat, to: Flat, point: Flat) -> F64 { (to - from).cross(point - from) }

type Segment { from: Flat, to: Flat, bounds: Bounds }

fn Segment.separates(self, other: Segment) -> Bool {
  leftness(@from, @to, other.from) * leftness(@from, @to, other.to) < 0.0
}

fn edge_at(outline: [Flat], i: Int) -> Segment {
  (from, to) = (outline[i], outline[(i + 1) % outline.size])
  Segment { from, to, bounds: Bounds { low: from.min(to), high: from.max(to) } }
}

spec fn separate_each_other(one: Segment, other: Segment) -> Bool {
  one.separates(other) and other.separates(one)
}

spec fn bounds_meet(one: Bounds, other: Bounds) -> Bool {
  meet_in_x = one.low.x <= other.high.x and other.low.x <= one.high.x
  meet_in_y = one.low.y <= other.high.y and other.low.y <= one.high.y
  meet_in_x and meet_in_y
}

spec fn cross(one: Segment, other: Segment) -> Bool {
  bounds_meet(one.bounds, other.bounds) and separate_each_other(one, other)
}

// Edges that only touch don't cross.
pub fn crosses_itself(outline: [Flat]) -> Bool {
  // No crossing is missed, and none is made up.
  claim if not result {
    every j in 0..outline.size {
      every i in 0..j { not cross(edge_at(outline, i), edge_at(outline, j)) }
    }
  }

  claim if result {
    any i in 0..outline.size {
      any j in 0..outline.size {
        separate_each_other(edge_at(outline, i), edge_at(outline, j))
      }
    }
  }

  segments = List.filled_by(outline.size, i => edge_at(outline, i))
  has_crossing(segments.sorted_by(segment => segment.bounds.low.x))
}

// The segments are sorted from left to right. A sort puts NaN last.
fn has_crossing(segments: [Segment]) -> Bool {
  proved require every j in 0..segments.size {
    left = segments[j].bounds.low.x
    left.is_nan() or every i in 0..j { segments[i].bounds.low.x <= left }
  }

  claim if not result {
    every j in 0..segments.size {
      every i in 0..j { not cross(segments[i], segments[j]) }
    }
  }

  claim if result {
    any one in segments {
      any other in segments { separate_each_other(one, other) }
    }
  }

  // Comparing bounds saves time, and also keeps rounding from crossing two parts of a straight
  // line.
  for i, one in segments {
    invariant every j in 0..segments.size {
      every k in 0..min(i, j) { not cross(segments[k], segments[j]) }
    }

    for j in i + 1..segments.size {
      invariant every k in i + 1..j { not cross(one, segments[k]) }

      other = segments[j]
      if other.bounds.low.x > one.bounds.high.x { break }
      if other.bounds.low.y > one.bounds.high.y or one.bounds.low.y > other.bounds.high.y {
        continue
      }

      if one.separates(other) and other.separates(one) { return true }
    }
  }

  false
}

// Returns the two points that are farthest apart.
pub fn farthest_pair(points: [Flat]) -> [Flat; 2] {
  require points.size > 0

  var pair = [points[0], points[0]], longest = 0.0
  for j, to in points {
    for from in points[..j] {
      squared = (to - from).length_squared()
      if squared > longest {
        pair = [from, to]
        longest = squared
      }
    }
  }

  pair
}

// The convex hull, as the start of each edge and the direction in which that edge faces.
pub type Hull { edges: List<HullEdge> }
type HullEdge { start: Flat, facing: F64 }

pub fn Hull.of(points: [Flat]) -> Hull {
  sorted = points.sorted_by(point => (point.x, point.y))
  corners = half_hull(sorted) + half_hull(sorted.reversed())
  var edges = List.filled_by(corners.size, i => {
    edge = corners[(i + 1) % corners.size] - corners[i]
    HullEdge { start: corners[i], facing: (edge.y.atan2(edge.x) - pi / 2.0).floor_mod(tau) }
  })

  edges.sort_by(edge => edge.facing)
  Hull { edges }
}

// Andrew's monotone chain, without its last point.
fn half_hull(sorted: [Flat]) -> List<Flat> {
  var chain = List<Flat>()
  for point in sorted {
    while chain is [.., a, b] and leftness(a, b, point) <= 0.0 { _ = chain.pop() }
    chain.push(point)
  }

  _ = chain.pop()
  chain
}

pub fn Hull.facings(self) -> List<F64> { @edges.map(edge => edge.facing) }

// Returns the line between the two corners that calipers would touch, if they measured the hull in
// the direction of `angle`.
pub fn Hull.across(self, angle: F64) -> Flat { @farthest(angle) - @farthest(angle + pi) }

fn Hull.farthest(self, angle: F64) -> Flat {
  facing = angle.floor_mod(tau)
  @edges[@edges.partition_point(edge => edge.facing < facing) % @edges.size].start
}
