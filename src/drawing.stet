// Draws a piece at full size, as it's seen from inside the adapter.
import markup
import ./bend_table { BendTable }
import ./faces { Bend, Face }
import ./folds { Fold, marked_degrees, number_folds }
import ./geometry { Flat, short }
import ./job { Job }
import ./measures { Side }
import ./page_points { corners_on_page, ends_on_page, margin, outline_on_page }
import ./pattern { Flap }
import ./polygon { Bounds }
import ./seams { Letter }
import ./piece { Piece }
import ./svg

const footer_width = 220.0
const footer_height = 36.0
const min_whole_label_size = 2.5
const max_label_size = 6.0
const max_letter_size = 30.0

pub fn draw_piece(job: Job, piece: Piece, number: Int, count: Int) -> Html {
  name = piece_name(number, count)
  folds = number_folds(piece, job.tolerance)
  layers = Layers(piece, folds, name)
  size = piece.placement.size
  inner_width = max(size.x, footer_width)
  bends = BendTable(folds.map(fold => fold.entry()), inner_width)
  footer_top = size.y + 2.0 * margin
  table_top = footer_top + footer_height
  width = svg.number(inner_width + 2.0 * margin)
  height = svg.number(table_top + bends.height() + margin)
  """
    <svg xmlns="http://www.w3.org/2000/svg" width="{width}mm" height="{height}mm" viewBox="0 0 {width} {height}" font-family="sans-serif" stroke-width="0.3">
    <title>{job.description()}: {name}</title>
    {layers.draw(svg.polygon(outline_on_page(piece)), id_prefix: "")}
    {footer(job, name, footer_top)}
    <g id="bends">
    {bends.draw(Flat { x: margin, y: table_top })}</g>
    </svg>

    """
}

pub fn piece_name(number: Int, count: Int) -> Text { "piece {number} of {count}" }

// The lines and labels within a piece's outline.
pub type Layers {
  up: List<Line> = [],
  down: List<Line> = [],
  marks: List<Line> = [],
  angles: List<Label> = [],
  letters: List<Label> = [],
  names: List<Label> = [],
}

type Line { from: Flat, to: Flat }
type Label { text: Text, center: Flat, size: F64, along: Flat = Flat { x: 1.0, y: 0.0 } }

pub fn Layers.new(piece: Piece, folds: [Fold], name: Str) -> Layers {
  var layers = Layers {}
  for fold in folds {
    match fold.place {
      :between(first, second) => layers.add_body_bend(piece, fold, first, second)
      :flap(flap) => layers.add_collar_label(piece, fold, flap)
    }
  }

  for flap in piece.pattern.flaps { layers.add_flap(piece, flap) }
  for i, face in piece.pattern.body.faces {
    layers.add_face(piece, face, if i == 0 { [name, "inside"] } else { [] })
  }

  layers
}

// Each kind of line is in a group of its own, so that a cutter can be given just the outline.
fn Layers.draw(self, cut: Html, id_prefix: Str) -> Html {
  """
    <g id="{id_prefix}cut" fill="none" stroke="black" stroke-width="0.5" stroke-linejoin="round">
    {cut}</g>
    <g id="{id_prefix}bend-up" stroke="#1558c0" stroke-dasharray="6 2">
    {draw_lines(@up)}</g>
    <g id="{id_prefix}bend-down" stroke="#c02a1a" stroke-dasharray="4 1 1 1">
    {draw_lines(@down)}</g>
    <g id="{id_prefix}marks" stroke="#18803a">
    {draw_lines(@marks)}</g>
    <g id="{id_prefix}angles" text-anchor="middle" fill="#333">
    {draw_labels(@angles)}</g>
    <g id="{id_prefix}letters" text-anchor="middle" font-weight="bold" fill="#18803a">
    {draw_labels(@letters)}</g>
    <g id="{id_prefix}names" text-anchor="middle" fill="#555">
    {draw_labels(@names)}</g>
    """
}

// Draws the outline's edges, the lines and the labels that may show in `window`, for the caller to
// clip. Each is whole, so that its dashes go on from one tile to the next.
pub fn Layers.draw_part(self, outline: [Flat], window: Bounds, id_prefix: Str) -> Html {
  edges = List.filled_by(outline.size, i => {
    Line { from: outline[i], to: outline[(i + 1) % outline.size] }
  })

  shown = Layers {
    up: lines_in(window, @up),
    down: lines_in(window, @down),
    marks: lines_in(window, @marks),
    angles: labels_in(window, @angles),
    letters: labels_in(window, @letters),
    names: labels_in(window, @names),
  }

  cut: Html = """
    <g stroke-linecap="round">
    {draw_lines(lines_in(window, edges))}</g>
    """
  shown.draw(cut, id_prefix)
}

// A line that's just outside can still show, by its width.
fn lines_in(window: Bounds, lines: [Line]) -> List<Line> {
  lines.filter(line => window.grown(0.5).meets_line(line.from, line.to))
}

// The font is the viewer's own, so this allows for one that's much wider than expected.
fn labels_in(window: Bounds, labels: [Label]) -> List<Label> {
  labels.filter(label => {
    half = label.along.normalize_or_zero() * label.size * svg.width_per_size(label.text) * 0.75
    window.grown(label.size).meets_line(label.center - half, label.center + half)
  })
}

fn draw_lines(lines: [Line]) -> List<Html> { lines.map(line => svg.line(line.from, line.to)) }

fn draw_labels(labels: [Label]) -> List<Html> {
  labels.map(label => svg.label(label.text, label.center, label.size, label.along))
}

fn Layers.add_line(edit self, degrees: F64, from: Flat, to: Flat) {
  edit layer = if degrees > 0.0 { @up } else if degrees < 0.0 { @down } else { @marks }
  layer.push(Line { from, to })
}

// How far a triangle reaches out from one of its edges, and how far that is from the edge's end.
type Room { width: F64, from_end: F64 }

// A slanted triangle's tip is beyond the edge, and only the part that's beside the edge counts.
fn Room.beside(piece: Piece, bend: Bend, face: Face) -> Room {
  (from, to) = ends_on_page(piece, bend)
  tip = corners_on_page(piece, face).first_where(corner => corner != from and corner != to)
    else panic("a body is made of triangles")
  length = (to - from).length()
  along = (to - from) / length
  tip_from_end = (to - tip).dot(along)
  from_end = tip_from_end.clamp(0.0, length)
  overhang = (tip_from_end - from_end).abs()
  Room { width: (to - tip).cross(along).abs() * length / (length + overhang), from_end }
}

// The label goes near the round opening, where the lines are farthest apart, and is sized for the
// narrower of the two triangles beside the bend. It sits against its own line in the first of them,
// far enough from the end for that triangle to hold it.
fn Layers.add_body_bend(edit self, piece: Piece, fold: Fold, first: Face, second: Face) {
  (from, to) = ends_on_page(piece, fold.bend)
  @add_line(fold.degrees, from, to)

  length = (to - from).length()
  along = (to - from) / length
  room = Room.beside(piece, fold.bend, first)
  width = min(room.width, Room.beside(piece, fold.bend, second).width)
  whole = fold.entry()
  has_room = body_label_size(whole, width, length) >= min_whole_label_size
  text = if has_room { whole } else { fold.name() }
  size = body_label_size(text, width, length)

  // How many times its size the triangle has to be wide, where the label begins. A number ends
  // there too, so it needs more, or it would sit almost midway between two lines.
  clearance = if has_room { 1.3 } else { 1.6 }
  setback = max(1.0, clearance * room.from_end / room.width)
  center = to - along * size * (svg.width_per_size(text) / 2.0 + setback)
  @angles.push(Label { text, center: center + along.perpendicular() * size * 0.6, size, along })
}

// A label is also at most a tenth as tall as its bend is long. Otherwise a number alone could be
// set back so far that it left a stubby triangle.
fn body_label_size(text: Str, width: F64, length: F64) -> F64 {
  min(min(max_label_size, 0.45 * width), length * min(0.1, 0.35 / svg.width_per_size(text)))
}

fn Layers.add_collar_label(edit self, piece: Piece, fold: Fold, flap: Flap) {
  whole = match fold.series {
    :round_collar => fold.name_and_angle()
    else => fold.entry()
  }

  spot = Spot.on(piece, flap)
  whole_size = spot.largest_size(whole)
  (text, size) = if whole_size >= min_whole_label_size {
    (whole, whole_size)
  } else {
    (fold.name(), spot.number_size(fold))
  }

  @angles.push(Label { text, center: spot.center, size, along: spot.along })
}

fn Layers.add_flap(edit self, piece: Piece, flap: Flap) {
  (from, to) = ends_on_page(piece, flap.bend)
  @add_line(marked_degrees(flap.bend, turned: 0.0), from, to)
  if flap.face.kind is :lap {
    spot = Spot.on(piece, flap)
    size = spot.largest_size("LAP")
    @names.push(Label { text: "LAP", center: spot.center, size, along: spot.along })
  }
}

// Where a flap's label goes: in the middle of its corners, and along its longer way.
type Spot { center: Flat, along: Flat, corners: List<Flat> }

fn Spot.on(piece: Piece, flap: Flap) -> Spot {
  (from, to) = ends_on_page(piece, flap.bend)
  along = if (to - from).length() > flap.depth { to - from } else { (to - from).perpendicular() }
  corners = corners_on_page(piece, flap.face)
  var center = Flat.zero()
  for corner in corners { center += corner / F64(corners.size) }
  Spot { center, along, corners }
}

// Returns the largest size at which a label stays within the flap, with a little to spare.
// `spare_width` is the share of its width that's kept clear at each end.
fn Spot.largest_size(self, text: Str, spare_width: F64 = 0.1) -> F64 {
  ahead = @along / @along.length()
  half_width = ahead * (0.5 + spare_width) * svg.width_per_size(text)
  half_height = ahead.perpendicular() * 0.6
  var size = max_label_size
  for i, corner in @corners {
    edge = @corners[(i + 1) % @corners.size] - corner
    reach = edge.cross(half_width).abs() + edge.cross(half_height).abs()
    room = edge.cross(@center - corner).abs()
    if size * reach > room { size = room / reach }
  }

  size
}

// A number alone is no smaller than the bare angle would be. It can be the longer of the two, as
// T100 is beside 0°, and then it uses up its spare width, but still stays on the flap.
fn Spot.number_size(self, fold: Fold) -> F64 {
  wanted = max(@largest_size(fold.name()), @largest_size(fold.angle_text()))
  min(wanted, @largest_size(fold.name(), spare_width: 0.01))
}

// Names a flat's side, and letters its seam if it has one, within the largest circle that it holds.
fn Layers.add_face(edit self, piece: Piece, face: Face, notes: [Text]) {
  (side, letter): (Side, Letter?) = match face.kind {
    :flat(side) => (side, none)
    :half_flat(seam) => (seam.side, seam.letter)
    else => return
  }

  [a, b, c] = corners_on_page(piece, face) else panic("a flat is a triangle")
  (opposite_a, opposite_b, opposite_c) = ((b - c).length(), (a - c).length(), (a - b).length())
  perimeter = opposite_a + opposite_b + opposite_c
  center = (a * opposite_a + b * opposite_b + c * opposite_c) / perimeter
  size = min(max_letter_size, 0.7 * (b - a).cross(c - a).abs() / perimeter)
  below = Flat { x: 0.0, y: size }

  if letter is some(seam) {
    @letters.push(Label { text: seam.capital(), center: center - below * 0.5, size })
  }

  @names.push(Label {
    text: side.name.upper_ascii(),
    center: center + below * 0.2,
    size: size * 0.3,
  })

  for i, note in notes {
    drop = below * (0.55 + 0.3 * F64(i))
    @names.push(Label { text: note, center: center + drop, size: size * 0.24 })
  }
}

fn footer(job: Job, name: Str, top: F64) -> Html {
  description = job.description()
  size = min(4.0, footer_width / svg.width_per_size(description))
  """
    <g id="footer" transform="translate({margin} {svg.number(top)})" font-size="4">
    <text y="4" font-size="5" font-weight="bold">Inside face of {name}</text>
    <text y="10" font-size="{svg.number(size)}">{description}</text>
    <path d="M0 15h12" stroke="black" stroke-width="0.5"/><text x="14" y="16.5">cut</text>
    <path d="M30 15h14" stroke="#1558c0" stroke-dasharray="6 2"/><text x="46" y="16.5">bend up, toward you</text>
    <path d="M96 15h14" stroke="#c02a1a" stroke-dasharray="4 1 1 1"/><text x="112" y="16.5">bend down</text>
    <path d="M144 15h12" stroke="#18803a"/><text x="158" y="16.5">mark, don't bend</text>
    <path d="M0 22v4h100v-4" fill="none" stroke="black"/><text x="104" y="26">100 mm: check this on a print</text>
    </g>
    """
}
