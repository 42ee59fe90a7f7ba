fn Placement.fits(self, sheet: Rectangle) -> Bool {
  @size.x <= sheet.width and @size.y <= sheet.depth
}

fn strip(length: F64, width: F64) -> List<Flat> {
  corners = [(0.0, 0.0), (length, 0.0), (length, width), (0.0, width)]
  corners.map(((x, y)) => Flat { x, y }.rotate(direction(0.3)))
}

test "a piece is squared up with the sheet if it fits that way" {
  size = place(strip(80.0, 30.0), Rectangle { width: 50.0, depth: 100.0 }).size
  expect size.x.is_near(30.0, 1e-9) and size.y.is_near(80.0, 1e-9)
}

// A strip fits a square's diagonal if its length and width add up to no more than that.
test "a long piece fits only diagonally" {
  sheet = Rectangle { width: 100.0, depth: 100.0 }
  expect place(strip(131.42, 10.0), sheet).fits(sheet)
  expect not place(strip(131.43, 10.0), sheet).fits(sheet)
}

test "a piece fits the tightest sheet at any angle" (points: List<(i8, i8)>, tenths: u16) {
  outline = strip(5.0, 3.0) + points.map(((x, y)) => Flat { x: F64(x), y: F64(y) })
  turn = direction((F64(tenths) / 10.0).to_radians())
  needed = Bounds.of(outline.map(point => point.rotate(turn))).size()
  sheet = Rectangle { width: needed.x + 1e-6, depth: needed.y + 1e-6 }

  placement = place(outline, sheet)
  expect placement.fits(sheet)
  for point in outline {
    placed = placement.apply(point)
    expect 0.0 <= placed.x <= sheet.width and 0.0 <= placed.y <= sheet.depth
  }
}

// The sheet is exactly as wide as the piece is when one of its edges is square, so rounding decides
// whether it fits that way. It mustn't hide another way that fits with room to spare.
test "a tie at one angle doesn't hide an angle that fits" {
  (length, height) = (F64(each(100..140)), F64(each(20..30)))
  corners = [(0.0, 0.0), (length, 0.0), (length, height), (0.0, height)]
  outline = corners.map(((x, y)) => Flat { x, y }.rotate(direction(0.3)))
  sheet = Rectangle { width: length, depth: length - 1.0 }
  expect place(outline, sheet).fits(sheet)
}
