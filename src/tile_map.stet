// Draws a small map of a piece on its tiles.
import markup
import ./geometry { Flat }
import ./svg
import ./tile { TiledPiece, rings, tiling_color }

const number_size = 2.5
const number_gap = 0.7
const ring_radius = 2.0

// The numbers are in these strips, at the left and the top.
const gutter = Flat { x: 9.0, y: 7.0 }

// Returns the map and its height. It's about `usual_height`, unless its rows need more for their
// numbers, and is never larger than `room`.
pub fn draw_map(piece: TiledPiece, top_left: Flat, room: Flat, usual_height: F64) -> (Html, F64) {
  grid = piece.grid
  extent = grid.cell_size.times(Flat { x: F64(grid.columns), y: F64(grid.rows) })
  height = min(max(usual_height, 4.0 * F64(grid.rows)), room.y - gutter.y - ring_radius)
  scale = min(height / extent.y, (room.x - gutter.x - ring_radius) / extent.x)
  origin = top_left + gutter
  shift = origin - grid.origin * scale
  cells = grid.cells.map(
    cell => svg.polygon(grid.bounds(cell).corners().map(corner => corner * scale + shift))
  )

  step = grid.cell_size * scale
  is_crowded = step.x < number_size * svg.width_per_size("{grid.columns}") + number_gap
  along = if is_crowded { Flat { x: 0.0, y: 1.0 } } else { Flat { x: 1.0, y: 0.0 } }
  var numbers: Html = ""
  for column in numbered(grid.columns, step.x) {
    center = Flat { x: origin.x + step.x * (F64(column) - 0.5), y: top_left.y + 2.4 }
    numbers.add(svg.label("{column}", center, number_size, along))
  }

  for row in numbered(grid.rows, step.y) {
    center = Flat { x: top_left.x + 4.0, y: origin.y + step.y * (F64(row) - 0.5) }
    numbers.add(svg.label("{row}", center, number_size))
  }

  map: Html = """
    <g class="map-piece" fill="#e4e4e4" stroke="black" stroke-linejoin="round">
    {svg.polygon(piece.outline.map(point => point * scale + shift))}</g>
    <g class="map-tiles" fill="none" stroke="{tiling_color}" stroke-width="0.2">
    {cells}</g>
    <g class="map-numbers" text-anchor="middle">
    {numbers}</g>
    {rings(piece.farthest.map(point => point * scale + shift), ring_radius)}
    """
  (map, gutter.y + extent.y * scale + ring_radius)
}

// Returns the rows or the columns to number. That's all of them, unless their numbers would touch.
fn numbered(count: Int, step: F64) -> List<Int> {
  stride = ((number_size + number_gap) / step).ceil().to_int() else panic("a cell has a size")
  List.filled_by(count.ceil_div(stride), i => 1 + i * stride)
}

expect numbered(3, 3.3) == [1, 2, 3] and numbered(7, 1.1) == [1, 4, 7]
