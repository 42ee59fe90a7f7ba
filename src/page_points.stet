// Where a piece's points are on the page of its drawing.
import ./faces { Bend, Face }
import ./geometry { Flat }
import ./piece { Piece }

pub const margin = 10.0

// The page's y runs down, so it's reversed here. Otherwise the pattern would be a mirror image.
fn on_page(piece: Piece, point: Flat) -> Flat {
  placed = piece.placement.apply(point)
  Flat { x: margin + placed.x, y: margin + piece.placement.size.y - placed.y }
}

pub fn outline_on_page(piece: Piece) -> List<Flat> {
  piece.pattern.outline.map(point => on_page(piece, point))
}

pub fn ends_on_page(piece: Piece, bend: Bend) -> (Flat, Flat) {
  (on_page(piece, bend.from.flat), on_page(piece, bend.to.flat))
}

pub fn length_on_page(piece: Piece, bend: Bend) -> F64 {
  (from, to) = ends_on_page(piece, bend)
  (to - from).length()
}

pub fn corners_on_page(piece: Piece, face: Face) -> List<Flat> {
  face.points.map(point => on_page(piece, point.flat))
}
