import ./job { Job }
import ./samples { one_piece, plain_job }

test "a pattern is refused if the sheet is a micron too small, either way" {
  pattern = one_piece(plain_job())
  narrowest = place(pattern.outline, Rectangle { width: 9000.0, depth: 1.0 }).size.y
  for (spare, fits) in [(0.001, true), (-0.001, false)] {
    for (width, depth) in [(9000.0, narrowest + spare), (narrowest + spare, 9000.0)] {
      expect (Piece.on_sheet(pattern, Rectangle { width, depth }) is not none) == fits
    }
  }
}

test "a pattern that overlaps itself is refused on any sheet" {
  pattern = one_piece(Job { ..plain_job(), height: 10.0 })
  expect Piece.on_sheet(pattern, Rectangle { width: 100_000.0, depth: 100_000.0 }) is none
}
