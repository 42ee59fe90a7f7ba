// A pattern that can be cut from a sheet. Only a Piece can be drawn.
import ./geometry { Flat }
import ./measures { Rectangle }
import ./pattern { Pattern }
import ./polygon { crosses_itself }
import ./sheet { Placement, place }

pub type Piece {
  pub readonly pattern: Pattern,
  pub readonly placement: Placement,
  pub readonly sheet: Rectangle,
}
  claim can_be_cut(@pattern.outline, @placement, @sheet)

// Once it's placed, the whole outline is on the sheet, and it doesn't cross itself.
pub spec fn can_be_cut(outline: [Flat], placement: Placement, sheet: Rectangle) -> Bool {
  outline.all(point => is_on_sheet(placement.apply(point), sheet)) and not crosses_itself(outline)
}

spec fn is_on_sheet(point: Flat, sheet: Rectangle) -> Bool {
  0.0 <= point.x <= sheet.width and 0.0 <= point.y <= sheet.depth
}

// Returns none if the pattern is too large for the sheet, or would overlap itself. It tests each
// point where it will be drawn, so it takes nothing on trust from `place`.
pub fn Piece.on_sheet(take pattern: Pattern, sheet: Rectangle) -> Piece? {
  // Nothing else is a reason to refuse a pattern.
  claim (result is not none) == can_be_cut(pattern.outline, place(pattern.outline, sheet), sheet)
  claim if result is some(piece) {
    identical(piece.pattern, pattern) and identical(piece.sheet, sheet)
  }

  placement = place(pattern.outline, sheet)
  for point in pattern.outline {
    placed = placement.apply(point)
    if not (0.0 <= placed.x <= sheet.width and 0.0 <= placed.y <= sheet.depth) { return none }
  }

  if crosses_itself(pattern.outline) { return none }
  Piece { pattern, placement, sheet }
}
