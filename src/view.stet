// Draws the finished adapter, small: once from a corner, and once from above.
import markup
import ./faces { Face }
import ./geometry { Flat, Solid, direction, up }
import ./job { Job }
import ./measures { Side }
import ./polygon { Bounds }
import ./piece { Piece }
import ./svg

const picture_size = 250.0
const corner_center = Flat { x: 170.0, y: 190.0 }
const plan_center = Flat { x: 500.0, y: 190.0 }
const piece_hues = [210, 38, 140, 285]

pub fn draw_view(job: Job, pieces: [Piece]) -> Html {
  var facets = List<Facet>()
  var key: Html = ""
  for i, piece in pieces {
    // A lap is hidden under the other edge of its seam.
    for face in piece.pattern.faces() {
      if face.kind is not :lap { facets.push(Facet { face, hue: piece_hues[i] }) }
    }

    left = 340 - 45 * pieces.size + 90 * i
    key.add("""
      <rect x="{left}" y="371" width="14" height="14" fill="hsl({piece_hues[i]},35%,72%)"/>
      <text x="{left + 42}" y="382" font-size="12">piece {i + 1}</text>

      """)
  }

  corner = Camera(facets, corner_center, bearing: -58.0, elevation: 24.0)
  plan = Camera(facets, plan_center, bearing: -90.0, elevation: 90.0)
  description = job.description()
  title_size = min(14.0, 660.0 / svg.width_per_size(description))
  """
    <svg xmlns="http://www.w3.org/2000/svg" width="680" height="400" viewBox="0 0 680 400" font-family="sans-serif" text-anchor="middle" stroke-linejoin="round">
    <title>{description}: the finished adapter</title>
    <rect width="680" height="400" fill="white"/>
    {svg.label(description, Flat { x: 340.0, y: 20.0 }, title_size)}
    {corner.paint(job, facets)}{corner.name_near_sides(job)}
    {plan.paint(job, facets)}{plan.name_all_sides(facets, pieces)}
    {key}</svg>

    """
}

// A face, with the color of its piece.
type Facet { face: Face, hue: Int }

fn Facet.inward(self) -> Solid {
  [a, b, c, ..] = @face.points else panic("a face has three corners")
  (b.solid - a.solid).cross(c.solid - a.solid).normalize_or_zero()
}

// A parallel projection. `eye` points at the viewer.
type Camera { eye: Solid, right: Solid, down: Solid, scale: F64 = 1.0, shift: Flat = Flat.zero() }

// Frames the facets around `center`. The angles are in degrees.
fn Camera.new(facets: [Facet], center: Flat, bearing: F64, elevation: F64) -> Camera {
  ground = direction(bearing.to_radians())
  eye = Solid.of(ground, 0.0) * elevation.to_radians().cos() + up * elevation.to_radians().sin()
  right = Solid.of(ground.perpendicular(), 0.0)
  camera = Camera { eye, right, down: right.cross(eye) }
  bounds = camera.bounds(facets)
  scale = picture_size / bounds.size().max_abs_component()
  Camera { ..camera, scale, shift: center - (bounds.low + bounds.high) * scale / 2.0 }
}

fn Camera.project(self, point: Solid) -> Flat {
  Flat { x: point.dot(@right), y: point.dot(@down) } * @scale + @shift
}

fn Camera.corners(self, facet: Facet) -> List<Flat> {
  facet.face.points.map(point => @project(point.solid))
}

fn Camera.bounds(self, facets: [Facet]) -> Bounds {
  Bounds.of(facets.flat_map(facet => @corners(facet)))
}

fn Camera.sees_outside(self, facet: Facet) -> Bool { facet.inward().dot(@eye) < 0.0 }

// Returns the order in which to paint, from far to near. The planes of the two openings divide the
// adapter into three convex tubes, and a tube's inside is always behind its outside.
fn Camera.layer(self, job: Job, facet: Facet) -> (Int, Bool) {
  tube = match facet.face.kind {
    :rect_collar => 0
    :round_collar => if job.axis().dot(@eye) > 0.0 { 3 } else { 1 }
    else => 2
  }

  (tube, @sees_outside(facet))
}

fn Camera.paint(self, job: Job, facets: [Facet]) -> Html {
  light = (@eye - @right * 0.7 - @down * 0.6).normalize_or_zero()
  var picture: Html = "", letters: Html = ""
  for layer in facets
      .sorted_by(facet => @layer(job, facet))
      .chunks_by(facet => @layer(job, facet)) {
    var seams: Html = ""
    for facet in layer {
      lit = facet.inward().dot(light).abs()
      lightness = (if @sees_outside(facet) { 56.0 + 30.0 * lit } else { 34.0 + 22.0 * lit }).round()
      picture.add("""
        <polygon points="{svg.points(@corners(facet))}" fill="hsl({facet.hue},35%,{lightness}%)" stroke="hsl({facet.hue},30%,{lightness - 18.0}%)" stroke-width="0.4"/>

        """)
      if facet.face.kind is :half_flat(seam) and seam.has_lap {
        (from, to) = (@project(job.middle(seam.side)), @project(apex(facet.face)))
        seams.add(svg.line(from, to))
        if @sees_outside(facet) { letters.add(badge(seam.letter.capital(), from.mix(to, 0.3))) }
      }
    }

    picture.add("<g stroke='#c02a1a' stroke-width='1.6'>{seams}</g>\n")
  }

  "{picture}{letters}"
}

fn apex(flat: Face) -> Solid {
  (flat.points.max_by(point => point.solid.z) else panic("a face has corners")).solid
}

fn badge(letter: Str, center: Flat) -> Html {
  """
    <circle cx="{svg.number(center.x)}" cy="{svg.number(center.y)}" r="8" fill="white" stroke="#c02a1a"/>
    {svg.label(letter, center, 11.0)}
    """
}

fn Camera.name_near_sides(self, job: Job) -> Html {
  Html.join([Side.front, Side.right].map(side => {
    bottom = @project(job.middle(side) - up * job.rect_collar)
    along = @project(job.corner(side)) - @project(job.middle(side))
    center = bottom + along.normalize_or_zero().perpendicular() * 12.0
    svg.label(side.name.upper_ascii(), center, 10.0, along)
  }))
}

// A seam is named here too, since both pictures may hide it.
fn Camera.name_all_sides(self, facets: [Facet], pieces: [Piece]) -> Html {
  reach = @bounds(facets).size() / 2.0 + 16.0
  seams = pieces.map(piece => piece.pattern.span.start)
  Html.join(Side.all.map(side => {
    var name = side.name.upper_ascii()
    if seams.first_where(seam => seam.side == side) is some(seam) {
      name.add(", seam {seam.letter.capital()}")
    }

    outward = direction(-side.heading.to_radians())
    svg.label(name, plan_center + outward * reach, 10.0, outward.perpendicular())
  }))
}
