// Draws one tile: a cell of a piece at full size, in the middle of a page.
import markup
import ./geometry { Flat }
import ./grid { Cell, Edge, Grid }
import ./layers { Layers }
import ./svg
import ./tiling { cell_margin }

// How far a tile shows the piece beyond its cell.
const overlap = 5.0

// The shortest border is 160 mm, so its crosses are 120 mm apart.
const cross_inset = 20.0

// This is less than the overlap, so some tile shows the whole ring.
const ring_radius = 4.0

// The margin is from 7 to 15 mm from the paper's edge, which leaves room for two lines of text.
// These are how far their middles are from the edge.
const outer_line = 9.0
const inner_line = 12.9
const text_size = 3.0
const name_size = 3.3

// What's only there for joining the tiles has a color that no line of the pattern has.
pub const tiling_color = "#9a4fb0"

const across = Flat { x: 1.0, y: 0.0 }
const down = Flat { x: 0.0, y: 1.0 }

// What a piece's pages are drawn from. Its points are as they are in the piece's own SVG.
pub data TiledPiece {
  description: Text,
  number: Int,
  outline: List<Flat>,
  layers: Layers,
  grid: Grid,
  farthest: [Flat; 2],  // The ends of the check length.
}

// The inner SVG keeps the piece's own coordinates, and clips what's beyond its edges. The pattern
// comes last, so that nothing hides any of it.
pub fn draw_tile(piece: TiledPiece, cell: Cell, page_size: Flat) -> Html {
  window = piece.grid.bounds(cell).grown(overlap)
  inset = svg.number(cell_margin - overlap)
  (left, top) = (svg.number(window.low.x), svg.number(window.low.y))
  (width, height) = (svg.number(window.size().x), svg.number(window.size().y))
  ringed = piece.farthest.filter(point => window.grown(ring_radius).meets_line(point, point))
  id_prefix = "piece-{piece.number}-row-{cell.row}-column-{cell.column}-"
  """
    <svg x="{inset}" y="{inset}" width="{width}" height="{height}" viewBox="{left} {top} {width} {height}" overflow="hidden">
    {joints(piece.grid, cell)}
    {rings(ringed, ring_radius)}
    {piece.layers.draw_part(piece.outline, window, id_prefix)}
    </svg>
    {margin(piece, cell, page_size)}

    """
}

fn place_name(cell: Cell) -> Text { "row {cell.row}, column {cell.column}" }

fn margin(piece: TiledPiece, cell: Cell, page_size: Flat) -> Html {
  middle = page_size / 2.0
  var neighbors: Html = ""
  for edge in Edge.all {
    neighbor = piece.grid.neighbor(cell, edge) else continue
    (center, along) = match edge {
      :top => (Flat { x: middle.x, y: inner_line }, across)
      :right => (Flat { x: page_size.x - inner_line, y: middle.y }, down)
      :bottom => (Flat { x: middle.x, y: page_size.y - inner_line }, across)
      :left => (Flat { x: inner_line, y: middle.y }, down)
    }

    neighbors.add(svg.label("joins {place_name(neighbor)}", center, text_size, along))
  }

  inset = cell_margin - overlap
  name_start = Flat { x: inset, y: inner_line + svg.baseline_drop(name_size) }
  description_size = svg.size_to_fit(piece.description, text_size, page_size.x - 2.0 * inset)
  bars = [
    (Flat { x: cell_margin, y: page_size.y - outer_line }, across),
    (Flat { x: outer_line, y: cell_margin }, down),
  ]
  """
    <g class="name" font-weight="bold">
    {svg.text("piece {piece.number}, {place_name(cell)}", name_start, name_size)}</g>
    <g class="description" text-anchor="middle">
    {svg.label(piece.description, Flat { x: middle.x, y: outer_line }, description_size)}</g>
    <g class="neighbors" text-anchor="middle">
    {neighbors}</g>
    <g class="bars" stroke="black">
    {bars.map(((start, along)) => bar(start, along))}</g>
    <g class="bar-lengths" text-anchor="middle">
    {bars.map(((start, along)) => svg.label("100 mm", start + along * 108.0, text_size, along))}</g>
    """
}

fn bar(start: Flat, along: Flat) -> Html {
  (end, tick) = (start + along * 100.0, along.perpendicular() * 1.3)
  "{svg.line(start, end)}{svg.line(start - tick, start + tick)}{svg.line(end - tick, end + tick)}"
}

fn joints(grid: Grid, cell: Cell) -> Html {
  var borders = List<(Flat, Flat)>(), centers = List<Flat>()
  for edge in Edge.all {
    if grid.neighbor(cell, edge) is none { continue }
    (from, to) = grid.border(cell, edge)
    inward = (to - from).normalize_or_zero() * cross_inset
    borders.push((from, to))
    centers.extend([from + inward, to - inward])
  }

  "{trim_lines(borders)}\n{crosses(centers)}"
}

// These are dotted, as no line of the pattern is.
pub fn trim_lines(ends: [(Flat, Flat)]) -> Html {
  """
    <g class="trim" stroke="{tiling_color}" stroke-width="0.6" stroke-linecap="round" stroke-dasharray="0.01 1.5">
    {ends.map(((from, to)) => svg.line(from, to))}</g>
    """
}

// A cross is four wedges that meet at a point. They're diagonal, so that trimming leaves two.
// They're pale, so that a label which falls on one can still be read.
pub fn crosses(centers: [Flat]) -> Html {
  var shapes: Html = ""
  for center in centers {
    var corners = List<Flat>()
    for (x, y) in [(1.0, 1.0), (-1.0, 1.0), (-1.0, -1.0), (1.0, -1.0)] {
      tips = [Flat { x: 4.0 * x, y: 2.8 * y }, Flat { x: 2.8 * x, y: 4.0 * y }]
      corners.extend([center, center + tips[0], center + tips[1]])
    }

    shapes.add(svg.polygon(corners))
  }

  """
    <g class="crosses" fill="#bd85d0">
    {shapes}</g>
    """
}

// The small ring says which corner is meant, where several are close together.
pub fn rings(centers: [Flat], radius: F64) -> Html {
  """
    <g class="rings" fill="none" stroke="{tiling_color}" stroke-width="0.4">
    {centers.flat_map(center => [svg.circle(center, radius), svg.circle(center, radius / 4.0)])}</g>
    """
}
