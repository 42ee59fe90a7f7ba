// Chooses which way to turn the paper, and which tiles each piece needs.
import ./geometry { Flat }
import ./grid { Grid }
import ./paper { Orientation, Paper }

const max_tiles = 300

// A cell is this far from each edge of its page.
pub const cell_margin = 20.0

// There's a grid for each piece, and a tile for each of its cells.
pub type Tiling {
  pub readonly paper: Paper,
  pub readonly orientation: Orientation,
  pub readonly grids: List<Grid>,
}

pub data TooManyTiles { count: Int, paper: Paper }

pub fn TooManyTiles.message(self) -> Text {
  "that takes {@count} tiles on {@paper} paper, and the most is {max_tiles}: use larger paper"
}

pub fn Tiling.choose(outlines: [List<Flat>], paper: Paper) -> Tiling {
  portrait = Tiling.turned(outlines, paper, :portrait)
  landscape = Tiling.turned(outlines, paper, :landscape)
  best = if landscape.tile_count() < portrait.tile_count() { landscape } else { portrait }
  if best.tile_count() > max_tiles { fail TooManyTiles { count: best.tile_count(), paper } }
  best
}

fn Tiling.turned(outlines: [List<Flat>], paper: Paper, orientation: Orientation) -> Tiling {
  cell_size = paper.size(orientation).map(length => length - 2.0 * cell_margin)
  Tiling { paper, orientation, grids: outlines.map(outline => Grid.over(outline, cell_size)) }
}

pub fn Tiling.tile_count(self) -> Int { @grids.sum(grid => grid.cells.size) }

pub fn Tiling.page_size(self) -> Flat { @paper.size(@orientation) }
