// Draws one tile: a cell of a piece at full size, in the middle of a page.
import markup
import ./drawing { Layers }
import ./geometry { Flat }
import ./grid { Cell, Edge, Grid }
import ./svg
import ./tiling { cell_margin }

// How far a tile shows the piece beyond its cell.
const overlap = 5.0

// The shortest border is 160 mm, so its crosses are 120 mm apart.
const cross_inset = 20.0

// What a piece's pages are drawn from. Its points are as they are in the piece's own SVG.
pub data TiledPiece { number: Int, outline: List<Flat>, layers: Layers, grid: Grid }

// The inner SVG keeps the piece's own coordinates, and clips what's beyond its edges. The pattern
// comes after the joints, so that they can't hide any of it.
pub fn draw_tile(piece: TiledPiece, cell: Cell) -> Html {
  window = piece.grid.bounds(cell).grown(overlap)
  inset = svg.number(cell_margin - overlap)
  (left, top) = (svg.number(window.low.x), svg.number(window.low.y))
  (width, height) = (svg.number(window.size().x), svg.number(window.size().y))
  id_prefix = "piece-{piece.number}-row-{cell.row}-column-{cell.column}-"
  """
    <svg x="{inset}" y="{inset}" width="{width}" height="{height}" viewBox="{left} {top} {width} {height}" overflow="hidden">
    {joints(piece.grid, cell)}
    {piece.layers.draw_part(piece.outline, window, id_prefix)}
    </svg>

    """
}

fn joints(grid: Grid, cell: Cell) -> Html {
  var borders = List<(Flat, Flat)>(), centers = List<Flat>()
  for edge in Edge.all {
    if grid.neighbor(cell, edge) is none { continue }
    (from, to) = grid.border(cell, edge)
    inward = (to - from).normalize_or_zero() * cross_inset
    borders.push((from, to))
    centers.extend([from + inward, to - inward])
  }

  "{trim_lines(borders)}\n{crosses(centers)}"
}

// These are dotted, as no line of the pattern is.
pub fn trim_lines(ends: [(Flat, Flat)]) -> Html {
  """
    <g class="trim" stroke="#9a4fb0" stroke-width="0.6" stroke-linecap="round" stroke-dasharray="0.01 1.5">
    {ends.map(((from, to)) => svg.line(from, to))}</g>
    """
}

// A cross is four wedges that meet at a point. They're diagonal, so that trimming leaves two.
pub fn crosses(centers: [Flat]) -> Html {
  var shapes: Html = ""
  for center in centers {
    var corners = List<Flat>()
    for (x, y) in [(1.0, 1.0), (-1.0, 1.0), (-1.0, -1.0), (1.0, -1.0)] {
      tips = [Flat { x: 4.0 * x, y: 2.8 * y }, Flat { x: 2.8 * x, y: 4.0 * y }]
      corners.extend([center, center + tips[0], center + tips[1]])
    }

    shapes.add(svg.polygon(corners))
  }

  """
    <g class="crosses" fill="#9a4fb0">
    {shapes}</g>
    """
}
