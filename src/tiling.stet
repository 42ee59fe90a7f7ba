// Chooses which way to turn the paper, and which tiles each piece needs.
import ./geometry { Flat }
import ./grid { Grid }
import ./paper { Orientation, Paper }

const max_tiles = 300

// A cell is this far from each edge of its page.
pub const cell_margin = 20.0

// There's a grid for each piece, and a tile for each of its cells.
pub type Tiling {
  pub readonly paper: Paper,
  pub readonly orientation: Orientation,
  pub readonly grids: List<Grid>,
}

pub data TooManyTiles { count: Int, paper: Paper }

pub fn TooManyTiles.message(self) -> Text {
  "that takes {@count} tiles on {@paper} paper, and the most is {max_tiles}: use larger paper"
}

pub fn Tiling.choose(outlines: [List<Flat>], paper: Paper) -> Tiling {
  spec upright = Tiling.turned(outlines, paper, :portrait)
  spec sideways = Tiling.turned(outlines, paper, :landscape)

  // A job is refused just when it needs over 300 tiles either way, and is told the smaller count.
  claim fails == (upright.tile_count() > 300 and sideways.tile_count() > 300)
  claim if fails TooManyTiles { count, .. } {
    count == min(upright.tile_count(), sideways.tile_count())
  }

  // Otherwise it's turned the way that takes fewer, and a tie is portrait.
  claim if succeeds {
    identical(
      result,
      if upright.tile_count() <= sideways.tile_count() { upright } else { sideways },
    )
  }

  portrait = Tiling.turned(outlines, paper, :portrait)
  landscape = Tiling.turned(outlines, paper, :landscape)
  best = if landscape.tile_count() < portrait.tile_count() { landscape } else { portrait }
  if best.tile_count() > max_tiles { fail TooManyTiles { count: best.tile_count(), paper } }
  best
}

fn Tiling.turned(outlines: [List<Flat>], paper: Paper, orientation: Orientation) -> Tiling {
  claim identical(result.paper, paper) and result.orientation == orientation
  claim result.grids.size == outlines.size

  cell_size = paper.size(orientation).map(length => length - 2.0 * cell_margin)
  Tiling { paper, orientation, grids: outlines.map(outline => Grid.over(outline, cell_size)) }
}

pub fn Tiling.tile_count(self) -> Int { @grids.sum(grid => grid.cells.size) }

pub fn Tiling.page_size(self) -> Flat { @paper.size(@orientation) }
