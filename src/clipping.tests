// A slow, plain way to find a piece's cells, for the tests of other modules. It cuts the outline
// down to each cell, and measures what's left.
import ./geometry { Flat }
import ./polygon { Bounds }
import ./printout { area }

// Returns the row and column of each cell with metal in it, row by row. y runs down.
pub fn cells_with_area(outline: [Flat], cell_size: Flat) -> List<(Int, Int)> {
  bounds = Bounds.of(outline)
  counts = bounds.size().over(cell_size)
  var cells = List<(Int, Int)>()
  for row in 1..=counts.y.to_int_clamped(0, 9999) + 1 {
    for column in 1..=counts.x.to_int_clamped(0, 9999) + 1 {
      corner = bounds.low + cell_size.times(Flat { x: F64(column - 1), y: F64(row - 1) })
      var part = outline.map(point => point - corner)
      part = keep_side(part, point => point.x)
      part = keep_side(part, point => point.y)
      part = keep_side(part, point => cell_size.x - point.x)
      part = keep_side(part, point => cell_size.y - point.y)
      if area(part).abs() > 1e-8 { cells.push((row, column)) }
    }
  }

  cells
}

// Keeps the part of a polygon where `depth` isn't negative.
fn keep_side(corners: [Flat], depth: fn(Flat) -> F64) -> List<Flat> {
  var kept = List<Flat>()
  for i, a in corners {
    b = corners[(i + 1) % corners.size]
    if depth(a) >= 0.0 { kept.push(a) }
    if depth(a) * depth(b) < 0.0 { kept.push(a.mix(b, depth(a) / (depth(a) - depth(b)))) }
  }

  kept
}
