// Lays a grid over a piece, and finds the cells that have metal in them. Here y runs down.
import ./geometry { Flat }
import ./polygon { Bounds }

// Rows and columns count from 1.
pub data Cell { row: Int, column: Int }

// `cells` has those with some of the piece's area in them, row by row.
pub type Grid {
  pub readonly origin: Flat,
  pub readonly cell_size: Flat,
  pub readonly rows: Int,
  pub readonly columns: Int,
  pub readonly cells: List<Cell>,
}
  // No cell gets two tiles, or one that's out of order.
  claim every j, later in @cells {
    every i in 0..j { comes_before(@cells[i], later) }
  }

spec fn comes_before(one: Cell, other: Cell) -> Bool {
  one.row < other.row or one.row == other.row and one.column < other.column
}

// Drawings are rounded to a micron. In whole microns the arithmetic is exact, so an edge that runs
// along a border can't be taken for a sliver beyond it.
type Microns { x: Int, y: Int }

fn Microns.of(point: Flat) -> Microns { Microns { x: microns(point.x), y: microns(point.y) } }

fn microns(length: F64) -> Int {
  (length.round_to(3) * 1000.0).round().to_int() else panic("a length is finite")
}

fn Microns.to_flat(self) -> Flat { Flat { x: F64(@x), y: F64(@y) } / 1000.0 }

// The grid starts at the top left corner of the outline's bounding box.
pub fn Grid.over(outline: [Flat], cell_size: Flat) -> Grid {
  bounds = Bounds.of(outline)
  (low, high, step) = (Microns.of(bounds.low), Microns.of(bounds.high), Microns.of(cell_size))
  corners = outline.map(point => {
    Microns { x: microns(point.x) - low.x, y: microns(point.y) - low.y }
  })

  rows = (high.y - low.y).ceil_div(step.y)
  columns = (high.x - low.x).ceil_div(step.x)
  var cells = List<Cell>()
  for row in 0..rows {
    for column, has_metal in metal_in_row(corners, row * step.y, step, columns) {
      if has_metal { cells.push(Cell { row: row + 1, column: column + 1 }) }
    }
  }

  Grid { origin: low.to_flat(), cell_size: step.to_flat(), rows, columns, cells }
}

// A cell has metal if an edge passes through it, since every edge has metal on one side. Any other
// cell is all metal or all empty, and is metal if an odd number of edges pass to its left.
fn metal_in_row(corners: [Microns], top: Int, step: Microns, columns: Int) -> List<Bool> {
  bottom = top + step.y
  var has_metal = List.filled(columns, false), edges_just_left = List.filled(columns + 1, 0)
  for i, from in corners {
    to = corners[(i + 1) % corners.size]
    (upper, lower) = if from.y <= to.y { (from, to) } else { (to, from) }
    if lower.y <= top or bottom <= upper.y { continue }

    var entry = Borders.of(upper.x, step.x), exit = Borders.of(lower.x, step.x)
    if upper.y < top { entry = Borders.on_edge(upper, lower, top, step.x) }
    if bottom < lower.y { exit = Borders.on_edge(upper, lower, bottom, step.x) }
    for column in min(entry.left, exit.left)..max(entry.right, exit.right) {
      has_metal[column] = true
    }

    // Edges are counted just below the row's top.
    if upper.y <= top { edges_just_left[entry.right] += 1 }
  }

  var edges_left = 0
  for column in 0..columns {
    edges_left += edges_just_left[column]
    if edges_left % 2 == 1 { has_metal[column] = true }
  }

  has_metal
}

// The upright borders on each side of a point, counted from 0. They're equal if it's on one.
type Borders { left: Int, right: Int }

fn Borders.of(x: Int, width: Int) -> Borders {
  Borders { left: x.floor_div(width), right: x.ceil_div(width) }
}

// The point is where the edge passes `y`. Both lengths are scaled up, so that neither is rounded.
fn Borders.on_edge(upper: Microns, lower: Microns, y: Int, width: Int) -> Borders {
  drop = lower.y - upper.y
  Borders.of(upper.x * drop + (lower.x - upper.x) * (y - upper.y), width * drop)
}

pub fn Grid.bounds(self, cell: Cell) -> Bounds {
  Bounds { low: @corner(cell.row - 1, cell.column - 1), high: @corner(cell.row, cell.column) }
}

fn Grid.corner(self, rows_above: Int, columns_left: Int) -> Flat {
  @origin + @cell_size.times(Flat { x: F64(columns_left), y: F64(rows_above) })
}

pub table Edge | rows_down: Int | columns_right: Int {
  top          | -1             | 0
  right        | 0              | 1
  bottom       | 1              | 0
  left         | 0              | -1
}

// Returns the cell beyond an edge, if it has metal too.
pub fn Grid.neighbor(self, cell: Cell, edge: Edge) -> Cell? {
  beyond = Cell { row: cell.row + edge.rows_down, column: cell.column + edge.columns_right }
  if @cells.has(beyond) { beyond } else { none }
}

// Tiles that meet name each other, and have the very same border, from which their crosses are set.
pub proof fn neighbors_agree(grid: Grid, cell: Cell, edge: Edge) {
  require grid.cells.has(cell)

  claim if grid.neighbor(cell, edge) is some(other) {
    grid.neighbor(other, opposite(edge)) == cell
      and identical(grid.border(other, opposite(edge)), grid.border(cell, edge))
  }
}

spec fn opposite(edge: Edge) -> Edge {
  match edge {
    :top => :bottom
    :right => :left
    :bottom => :top
    :left => :right
  }
}

// Returns the ends of a cell's edge, from left to right or from top to bottom.
pub fn Grid.border(self, cell: Cell, edge: Edge) -> (Flat, Flat) {
  Cell { row, column } = cell
  match edge {
    :top => (@corner(row - 1, column - 1), @corner(row - 1, column))
    :right => (@corner(row - 1, column), @corner(row, column))
    :bottom => (@corner(row, column - 1), @corner(row, column))
    :left => (@corner(row - 1, column - 1), @corner(row, column - 1))
  }
}
