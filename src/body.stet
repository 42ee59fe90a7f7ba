// Lays one piece's triangles flat, one after another, with the inside of the adapter facing up.
import ./faces { Bend, Face, FaceKind, Point, unfold }
import ./geometry { Flat, Solid }
import ./seams { SeamEdge, Span }
import ./surface { Surface }

pub type EdgeKind = base | rim | seam(SeamEdge)

// `inner` is the third corner of the triangle that has this edge.
pub data Edge { kind: EdgeKind, from: Point, to: Point, inner: Solid }

// The edges run clockwise, so each has the body on its right.
pub data Body { faces: List<Face>, bends: List<Bend>, edges: List<Edge> }

pub fn Body.new(surface: Surface, span: Span) -> Body {
  first = surface.quarter(span.start.side)
  bottom = Point { solid: first.start, flat: Flat { x: 0.0, y: 0.0 } }
  top = Point {
    solid: first.rim[0],
    flat: Flat { x: 0.0, y: surface.seam_length(span.start.side) },
  }

  var strip = Strip { bottom, top }
  for i, side in span.quarters() {
    quarter = surface.quarter(side)
    strip.advance_base(quarter.corner, if i == 0 { :half_flat(span.start) } else { :flat(side) })
    for point in quarter.rim[1..] { strip.advance_rim(point) }
  }

  last = surface.quarter(span.end.side.previous())
  strip.advance_base(last.end, :half_flat(span.end))

  var edges = take strip.base_edges
  edges.push(Edge { kind: :seam(span.end), from: strip.bottom, to: strip.top, inner: last.corner })
  edges.append(strip.rim_edges.reversed())
  edges.push(Edge { kind: :seam(span.start), from: top, to: bottom, inner: first.corner })
  Body { faces: take strip.faces, bends: take strip.bends, edges }
}

// The triangles so far. The next one is laid on the line from `bottom` to `top`, and replaces one
// of those two points.
type Strip {
  bottom: Point,
  top: Point,
  behind: Solid? = none,  // The latest triangle's third corner.
  faces: List<Face> = [],
  bends: List<Bend> = [],
  base_edges: List<Edge> = [],
  rim_edges: List<Edge> = [],
}

fn Strip.advance_base(edit self, solid: Solid, kind: FaceKind) {
  point = @add_triangle(solid, kind)
  @base_edges.push(Edge { kind: :base, from: @bottom, to: point, inner: @top.solid })
  @behind = replace(edit @bottom, point).solid
}

fn Strip.advance_rim(edit self, solid: Solid) {
  point = @add_triangle(solid, :fan)
  @rim_edges.push(Edge { kind: :rim, from: point, to: @top, inner: @bottom.solid })
  @behind = replace(edit @top, point).solid
}

fn Strip.add_triangle(edit self, solid: Solid, kind: FaceKind) -> Point {
  point = unfold(@bottom, @top, solid)

  // allow(slow-guard): each face is meant to be measured on every run, and has few points.
  @faces.push(Face { kind, points: [@bottom, @top, point] })
  if @behind is some(behind) { @bends.push(Bend.between(@bottom, @top, behind, solid)) }
  point
}
