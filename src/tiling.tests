// An A4 cell is 170 by 257 mm.
const a4 = Paper { name: "A4", short: 210.0, long: 297.0 }

fn on_a4(sizes: [(F64, F64)]) -> (Int, Orientation) {
  outlines = sizes.map(((x, y)) => {
    copy [Flat.zero(), Flat { x, y: 0.0 }, Flat { x, y }, Flat { x: 0.0, y }][..]
  })

  tiling = Tiling.choose(outlines, a4)
  (tiling.tile_count(), tiling.orientation)
}

test "the paper is turned whichever way takes fewer tiles, and a tie is portrait" {
  expect on_a4([(170.0, 257.0)]) == (1, :portrait)
  expect on_a4([(257.0, 170.0)]) == (1, :landscape)
  expect on_a4([(100.0, 100.0)]) == (1, :portrait)
  expect on_a4([(257.001, 170.0)]) == (2, :portrait)
}

test "all of a job's pieces are turned the same way" {
  expect on_a4([(257.0, 170.0), (170.0, 257.0)]) == (3, :portrait)
  expect on_a4([(170.0, 257.0), (514.0, 170.0)]) == (4, :landscape)
}

test "300 tiles are allowed, and 301 aren't" {
  expect on_a4([(257.0 * 300.0, 170.0)]) == (300, :landscape)
  expect on_a4([(257.0 * 300.0, 170.0), (1.0, 1.0)]) fails TooManyTiles { count: 301, .. }
}
