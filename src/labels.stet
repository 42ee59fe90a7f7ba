// Decides where each of a piece's labels goes, and how large it is.
import ./faces { Bend, Face }
import ./folds { Fold }
import ./geometry { Flat }
import ./measures { Side }
import ./page_points { corners_on_page, ends_on_page }
import ./pattern { Flap }
import ./piece { Piece }
import ./seams { Letter }
import ./svg

const min_whole_label_size = 2.5
const max_label_size = 6.0
const max_letter_size = 30.0

pub data Label { text: Text, center: Flat, size: F64, along: Flat = Flat { x: 1.0, y: 0.0 } }

pub fn fold_label(piece: Piece, fold: Fold) -> Label {
  match fold.place {
    :between(first, second) => body_label(piece, fold, first, second)
    :flap(flap) => collar_label(piece, fold, flap)
  }
}

// The label goes near the round opening, where the lines are farthest apart, and is sized for the
// narrower of the two triangles beside the bend. It sits against its own line in the first of them,
// far enough from the end for that triangle to hold it.
fn body_label(piece: Piece, fold: Fold, first: Face, second: Face) -> Label {
  (from, to) = ends_on_page(piece, fold.bend)
  length = (to - from).length()
  along = (to - from) / length
  room = Room.beside(piece, fold.bend, first)
  width = min(room.width, Room.beside(piece, fold.bend, second).width)
  whole = fold.entry()
  has_room = body_label_size(whole, width, length) >= min_whole_label_size
  text = if has_room { whole } else { fold.name() }
  size = body_label_size(text, width, length)

  // How many times its size the triangle has to be wide, where the label begins. A number ends
  // there too, so it needs more, or it would sit almost midway between two lines.
  clearance = if has_room { 1.3 } else { 1.6 }
  setback = max(1.0, clearance * room.from_end / room.width)
  center = to - along * size * (svg.width_per_size(text) / 2.0 + setback)
  Label { text, center: center + along.perpendicular() * size * 0.6, size, along }
}

// A label is also at most a tenth as tall as its bend is long. Otherwise a number alone could be
// set back so far that it left a stubby triangle.
fn body_label_size(text: Str, width: F64, length: F64) -> F64 {
  min(min(max_label_size, 0.45 * width), length * min(0.1, 0.35 / svg.width_per_size(text)))
}

// How far a triangle reaches out from one of its edges, and how far that is from the edge's end.
type Room { width: F64, from_end: F64 }

// A slanted triangle's tip is beyond the edge, and only the part that's beside the edge counts.
fn Room.beside(piece: Piece, bend: Bend, face: Face) -> Room {
  (from, to) = ends_on_page(piece, bend)
  tip = corners_on_page(piece, face).first_where(corner => corner != from and corner != to)
    else panic("a body is made of triangles")
  length = (to - from).length()
  along = (to - from) / length
  tip_from_end = (to - tip).dot(along)
  from_end = tip_from_end.clamp(0.0, length)
  overhang = (tip_from_end - from_end).abs()
  Room { width: (to - tip).cross(along).abs() * length / (length + overhang), from_end }
}

fn collar_label(piece: Piece, fold: Fold, flap: Flap) -> Label {
  whole = if fold.series is :round_collar { fold.name_and_angle() } else { fold.entry() }
  spot = Spot.on(piece, flap)
  whole_size = spot.largest_size(whole)
  if whole_size >= min_whole_label_size { return spot.label(whole, whole_size) }
  spot.label(fold.name(), spot.number_size(fold))
}

pub fn lap_label(piece: Piece, lap: Flap) -> Label {
  spot = Spot.on(piece, lap)
  spot.label("LAP", spot.largest_size("LAP"))
}

// Where a flap's label goes: in the middle of its corners, and along its longer way.
type Spot { center: Flat, along: Flat, corners: List<Flat> }

fn Spot.on(piece: Piece, flap: Flap) -> Spot {
  (from, to) = ends_on_page(piece, flap.bend)
  along = if (to - from).length() > flap.depth { to - from } else { (to - from).perpendicular() }
  corners = corners_on_page(piece, flap.face)
  var center = Flat.zero()
  for corner in corners { center += corner / F64(corners.size) }
  Spot { center, along, corners }
}

fn Spot.label(self, text: Str, size: F64) -> Label {
  Label { text, center: @center, size, along: @along }
}

// Returns the largest size at which a label stays within the flap, with a little to spare.
// `spare_width` is the share of its width that's kept clear at each end.
fn Spot.largest_size(self, text: Str, spare_width: F64 = 0.1) -> F64 {
  ahead = @along / @along.length()
  half_width = ahead * (0.5 + spare_width) * svg.width_per_size(text)
  half_height = ahead.perpendicular() * 0.6
  var size = max_label_size
  for i, corner in @corners {
    edge = @corners[(i + 1) % @corners.size] - corner
    reach = edge.cross(half_width).abs() + edge.cross(half_height).abs()
    room = edge.cross(@center - corner).abs()
    if size * reach > room { size = room / reach }
  }

  size
}

// A number alone is no smaller than the bare angle would be. It can be the longer of the two, as
// T100 is beside 0°, and then it uses up its spare width, but still stays on the flap.
fn Spot.number_size(self, fold: Fold) -> F64 {
  wanted = max(@largest_size(fold.name()), @largest_size(fold.angle_text()))
  min(wanted, @largest_size(fold.name(), spare_width: 0.01))
}

// A flat has its seam's letter, if it has one, and below that its side's name and any notes.
pub data FlatLabels { letter: Label?, names: List<Label> }

// They're all within the largest circle that the flat holds. Returns none for any other face.
pub fn flat_labels(piece: Piece, face: Face, notes: [Text]) -> FlatLabels? {
  (side, letter): (Side, Letter?) = match face.kind {
    :flat(side) => (side, none)
    :half_flat(seam) => (seam.side, seam.letter)
    else => return none
  }

  [a, b, c] = corners_on_page(piece, face) else panic("a flat is a triangle")
  (opposite_a, opposite_b, opposite_c) = ((b - c).length(), (a - c).length(), (a - b).length())
  perimeter = opposite_a + opposite_b + opposite_c
  center = (a * opposite_a + b * opposite_b + c * opposite_c) / perimeter
  size = min(max_letter_size, 0.7 * (b - a).cross(c - a).abs() / perimeter)
  below = Flat { x: 0.0, y: size }

  var names: List<Label> = [
    Label { text: side.name.upper_ascii(), center: center + below * 0.2, size: size * 0.3 },
  ]
  for i, note in notes {
    drop = below * (0.55 + 0.3 * F64(i))
    names.push(Label { text: note, center: center + drop, size: size * 0.24 })
  }

  FlatLabels {
    letter: letter.map(seam => Label { text: seam.capital(), center: center - below * 0.5, size }),
    names,
  }
}
