import ./clipping { cells_with_area }
import ./geometry { direction }

// The cells are 20 by 10, and the grid doesn't start at zero.
fn cells_of(points: [(F64, F64)]) -> List<(Int, Int)> {
  outline = points.map(((x, y)) => Flat { x: x + 10.0, y: y + 7.1 })
  Grid.over(outline, Flat { x: 20.0, y: 10.0 }).cells.map(cell => (cell.row, cell.column))
}

test "a cell that the outline only touches has no metal" {
  expect cells_of([(0.0, 0.0), (20.0, 0.0), (20.0, 10.0), (0.0, 10.0)]) == [(1, 1)]
  expect cells_of([(0.0, 0.0), (40.0, 0.0), (0.0, 20.0)]) == [(1, 1), (1, 2), (2, 1)]
  expect cells_of([(0.0, 0.0), (40.0, 0.0), (40.0, 20.0), (20.0, 20.0), (20.0, 10.0), (0.0, 10.0)])
    == [(1, 1), (1, 2), (2, 2)]
}

test "a sliver of a micron counts" {
  expect cells_of([(0.0, 0.0), (20.001, 5.0), (0.0, 10.0)]) == [(1, 1), (1, 2)]
  expect cells_of([(0.0, 0.0), (40.0, 0.0), (0.001, 20.0)]) == [(1, 1), (1, 2), (2, 1), (2, 2)]
}

test "a cell in the middle of the metal counts, and one in a notch doesn't" {
  expect cells_of([(0.0, 0.0), (59.0, 0.0), (59.0, 29.0), (0.0, 29.0)]).size == 9
  expect cells_of([
    (0.0, 0.0),
    (59.0, 0.0),
    (59.0, 19.0),
    (41.0, 19.0),
    (41.0, 9.0),
    (19.0, 9.0),
    (19.0, 19.0),
    (0.0, 19.0),
  ]) == [(1, 1), (1, 2), (1, 3), (2, 1), (2, 3)]
}

// Its corners are whole numbers, so they're often on a border. They're joined in the order of their
// directions from zero, which is inside, so the outline doesn't cross itself.
fn star(tips: [(i8, i8)]) -> List<Flat> {
  drawn = tips.map(((x, y)) => Flat { x: F64(x / 8), y: F64(y / 8) })
  core =
    List.filled_by(4, i => direction(F64(90 * i).to_radians()).map(length => length.round() + 0.0))
  var corners =
    (core + drawn.filter(tip => tip != Flat.zero())).sorted_by(tip => tip.y.atan2(tip.x))
  corners.dedup_by(tip => (tip.y.atan2(tip.x) * 1e6).round())
  corners
}

test "the cells are those where clipping leaves some area" (tips: List<(i8, i8)>, size: (u8, u8)) {
  outline = if each(true, false) { star(tips) } else { star(tips).reversed() }
  cell_size = Flat { x: F64(1 + size.0 % 8), y: F64(1 + size.1 % 8) }
  expect Grid.over(outline, cell_size).cells.map(cell => (cell.row, cell.column))
    == cells_with_area(outline, cell_size)
}
