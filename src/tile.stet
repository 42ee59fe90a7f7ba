// Draws one tile: a cell of a piece at full size, in the middle of a page.
import markup
import ./drawing { Layers }
import ./geometry { Flat }
import ./grid { Cell, Grid }
import ./svg
import ./tiling { cell_margin }

// How far a tile shows the piece beyond its cell.
const overlap = 5.0

// What a piece's pages are drawn from. Its points are as they are in the piece's own SVG.
pub data TiledPiece { number: Int, outline: List<Flat>, layers: Layers, grid: Grid }

// The inner SVG keeps the piece's own coordinates, and clips what's beyond its edges.
pub fn draw_tile(piece: TiledPiece, cell: Cell) -> Html {
  window = piece.grid.bounds(cell).grown(overlap)
  inset = svg.number(cell_margin - overlap)
  (left, top) = (svg.number(window.low.x), svg.number(window.low.y))
  (width, height) = (svg.number(window.size().x), svg.number(window.size().y))
  id_prefix = "piece-{piece.number}-row-{cell.row}-column-{cell.column}-"
  """
    <svg x="{inset}" y="{inset}" width="{width}" height="{height}" viewBox="{left} {top} {width} {height}" overflow="hidden">
    {piece.layers.draw_part(piece.outline, window, id_prefix)}
    </svg>

    """
}
