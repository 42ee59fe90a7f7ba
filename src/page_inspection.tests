// Checks the pages of tiles.html against the pieces' own drawings. It works from the sizes in
// NOTES.md and the saved text alone, so don't call the program's geometry.
import ./clipping { cells_with_area }
import ./geometry { Flat, direction }
import ./polygon { Bounds }
import ./printout { Ink, Label, between, group, number_between, read_outline, read_table }

const drawing_error = 0.002

pub fn read_pages(html: Str) -> List<Text> {
  html.split_text("<section>\n").list()[1..].map(page => between(page, "", "</section>"))
}

pub fn is_tile(page: Str) -> Bool { page.contains("<svg x=") }

fn point_in(element: Str, x: Str, y: Str) -> Flat {
  Flat { x: number_between(element, " {x}=\"", `"`), y: number_between(element, " {y}=\"", `"`) }
}

fn numbers_in(text: Str) -> List<F64> {
  text.replace(",", " ").words().map(word => word.to_float() else panic("{word} isn't a number"))
}

fn is_at(point: Flat, wanted: Flat) -> Bool { (point - wanted).length() < drawing_error }

// Here y runs down, as it does on a page.
fn outline_of(drawing: Str) -> List<Flat> {
  read_outline(drawing).map(point => Flat { x: point.x, y: -point.y })
}

fn cell_size(page_size: Flat) -> Flat { page_size.map(length => length - 40.0) }

// Returns the size of the pages, and how many tiles that takes.
pub fn best_turn(drawings: [Text], short: F64, long: F64) -> (Flat, Int) {
  [portrait, landscape] = [Flat { x: short, y: long }, Flat { x: long, y: short }].map(size => {
    (size, drawings.sum(drawing => cells_with_area(outline_of(drawing), cell_size(size)).size))
  }) else panic("there are two ways")

  if portrait.1 <= landscape.1 { portrait } else { landscape }
}

pub fn inspect_pages(html: Str, drawings: [Text], short: F64, long: F64) {
  (size, _) = best_turn(drawings, short, long)
  check_print_style(html, size)
  expect not ["href", "src=", "url(", "<script", "scale(", "matrix("].any(
    word => html.contains(word)
  )

  pages = read_pages(html)
  for page in pages {
    tag = between(page, "<svg ", ">")
    expect tag.contains(
      "width=\"{size.x}mm\" height=\"{size.y}mm\" viewBox=\"0 0 {size.x} {size.y}\""
    )
    expect between(tag, " font-family", ">") == between(drawings[0], " font-family", ">")
    check_ink(page, size)
  }

  var next = 0
  description = between(drawings[0], "<title>", ":")
  for i, drawing in drawings {
    guide_size = pages[next..].find_where(page => is_tile(page)) else panic("a piece has no tiles")
    guide = pages[next..next + guide_size]
    check_guide(guide, drawing)
    next += guide_size

    outline = outline_of(drawing)
    origin = Bounds.of(outline).low
    var tiles = Map<(Int, Int), Tile>()
    for (row, column) in cells_with_area(outline, cell_size(size)) {
      low = origin + cell_size(size).times(Flat { x: F64(column - 1), y: F64(row - 1) })
      tile = Tile { page: pages[next], cell: Bounds { low, high: low + cell_size(size) } }
      check_pattern(tile.page, drawing, check_window(tile.page, tile.cell))
      tiles[(row, column)] = tile
      next += 1
    }

    check_rings(guide[0], tiles.values(), outline, check_map(guide[0], tiles, outline))
    for (row, column), tile in tiles {
      check_joints(tiles, row, column)
      check_neighbors(tiles, row, column, size)
      check_margin(tile.page, "piece {i + 1}, row {row}, column {column}", description)
    }
  }

  expect next == pages.size
}

// Each page is printed in a box that hides whatever is beyond it. The box has to be smaller than
// the paper, so that it can't spill over, but may only trim the 7 mm that have no ink.
fn check_print_style(html: Str, size: Flat) {
  expect html.contains("@page \{ size: {size.x}mm {size.y}mm; margin: 0 }")
  box = between(html, "\nsection \{", "}")
  trimmed_right = size.x - number_between(box, " width: ", "mm")
  trimmed_below = size.y - number_between(box, " height: ", "mm")
  expect 0.0 < trimmed_right <= 7.0 and 0.0 < trimmed_below <= 7.0
}

// Returns a guide's entries as they're read, down each column of each page.
pub fn guide_entries(guide: [Text]) -> List<Ink> {
  guide.flat_map(
    page => ink_in(page, "bends").sorted_by(ink => (ink.bounds.low.x, ink.bounds.low.y))
  )
}

// Each page says whose it is and has some entries, and together they have the drawing's whole
// table.
fn check_guide(guide: [Text], drawing: Str) {
  (description, some(name)) = between(drawing, "<title>", "<").cut_text(": ") else panic("no title")
  for i, page in guide {
    expect texts_in(page, "name") == ["Guide to {name}, page {i + 1} of {guide.size}"]
    expect texts_in(page, "description") == [description] and texts_in(page, "bends") != []
  }

  entries = guide_entries(guide)
  expect entries.map(entry => entry.text) == read_table(drawing).map(entry => entry.text)
  expect entries.all(entry => entry.size >= 3.0)
}

pub fn texts_in(page: Str, class: Str) -> List<Text> { ink_in(page, class).map(ink => ink.text) }

// `cell` is in the coordinates of the piece's own drawing.
data Tile { page: Text, cell: Bounds }

// Returns the elements in a page's group of this class.
pub fn elements(page: Str, class: Str) -> List<Text> {
  between(page, "<g class=\"{class}\"", "</g>").lines()[1..].map(line => copy line)
}

// A cross's corners are evenly placed around its center.
fn Tile.crosses(self) -> List<Flat> {
  elements(@page, "crosses").map(shape => Bounds.of(corners_of(shape)).center())
}

fn Bounds.center(self) -> Flat { (@low + @high) / 2.0 }

// A tile has a trim line on each border that it shares, with two crosses that its neighbor has too,
// and it has no others.
fn check_joints(tiles: Map<(Int, Int), Tile>, row: Int, column: Int) {
  tile = tiles.get((row, column)) else panic("there's no such tile")
  trims = elements(tile.page, "trim").map(line => Bounds.of(corners_of(line)))
  beside = [(row - 1, column), (row, column + 1), (row + 1, column), (row, column - 1)]
  neighbors = beside.filter_map(place => tiles.get(place))
  expect trims.size == neighbors.size and tile.crosses().size == 2 * neighbors.size
  for other in neighbors {
    (from, to) = (tile.cell.low.max(other.cell.low), tile.cell.high.min(other.cell.high))
    expect trims.any(trim => is_at(trim.low, from) and is_at(trim.high, to))

    matching = tile.crosses().filter(cross => other.crosses().any(twin => is_at(cross, twin)))
    [first, second] = matching else panic("{matching.size} crosses match")
    expect (first - second).length() >= 100.0
    expect matching.all(cross => is_at(cross, cross.max(from).min(to)))
  }
}

// The map has the piece on its tiles, at one scale and unmirrored. Each number is in line with its
// row or column, and all are numbered unless there are dozens. This returns the scale and the
// shift.
fn check_map(guide: Str, tiles: Map<(Int, Int), Tile>, outline: [Flat]) -> (F64, Flat) {
  cells = ink_in(guide, "map-tiles").map(ink => ink.bounds)
  whole = Bounds.of(tiles.values().flat_map(tile => [tile.cell.low, tile.cell.high]))
  map = Bounds.of(cells.flat_map(cell => [cell.low, cell.high]))
  scale = map.size().length() / whole.size().length()
  shift = map.low - whole.low * scale
  expect cells.size == tiles.size and scale < 0.5
  for i, tile in tiles.values() {
    expect is_at(cells[i].low, tile.cell.low * scale + shift)
    expect is_at(cells[i].high, tile.cell.high * scale + shift)
  }

  [shape] = elements(guide, "map-piece").map(shape => corners_of(shape)) else panic("one piece")
  expect shape.size == outline.size
  for i, point in outline { expect is_at(shape[i], point * scale + shift) }

  step = tiles.values()[0].cell.size() * scale
  numbers = ink_in(guide, "map-numbers")
  for axis in 0..2 {
    count = (map.size().over(step).component(axis)).round()
    beside =
      numbers.filter(ink => ink.bounds.high.component(1 - axis) < map.low.component(1 - axis))
    for ink in beside {
      place = (ink.bounds.center() - map.low).component(axis)
      number = ink.text.to_float() else panic("{ink.text} isn't a number")
      expect place.is_near((number - 0.5) * step.component(axis), 0.05) and ink.size >= 2.5
    }

    expect F64(beside.size) == count
      or beside.size > 0 and step.component(axis) < 3.21 and tiles.size > 25
  }

  (scale, shift)
}

fn ring_centers(page: Str) -> List<Flat> {
  var centers = elements(page, "rings").map(circle => point_in(circle, "cx", "cy"))
  centers.dedup()
  centers
}

pub fn check_length(guide: Str) -> Text { between(guide, ">Check length: ", " mm") }

// The tiles ring two points of the outline, which are as far apart as any. Each tile that a ring is
// on shows it, the map has the same two, and the guide gives their distance.
fn check_rings(guide: Str, tiles: [Tile], outline: [Flat], map: (F64, Flat)) {
  var ringed = List<Flat>(), longest = 0.0
  for center in tiles.flat_map(tile => ring_centers(tile.page)) { ringed.push_unique(center) }
  for a in outline {
    for b in outline { longest = max(longest, (a - b).length()) }
  }

  [first, second] = ringed else panic("{ringed.size} points are ringed")
  expect (first - second).length().is_near(longest, 2.0 * drawing_error)
  expect check_length(guide).to_float() is some(length)
    and length.is_near(longest, 0.05 + drawing_error)
  expect check_length(guide).cut('.').1?.size == 1 and ring_centers(guide).size == 2
  for point in ringed {
    expect outline.has(point)
    expect ring_centers(guide).any(center => is_at(center, point * map.0 + map.1))
    for tile in tiles {
      nearest = point.max(tile.cell.low).min(tile.cell.high)
      if (point - nearest).max_abs_component() <= 5.0 { expect ring_centers(tile.page).has(point) }
    }
  }
}

// A label is centered on its place, and turned. Any other text is level.
fn Ink.read(element: Str) -> Ink {
  if not element.starts_with("<text ") { return Ink { bounds: Bounds.of(corners_of(element)) } }
  level = Ink.of_text(element)
  if not element.contains("transform") { return level }

  (center, along) = label_place(element)
  half_width = Flat { x: level.bounds.size().x / 2.0, y: 0.0 }
  corners = level.bounds.corners().map(corner => center + (corner - half_width).rotate(along))
  Ink { ..level, bounds: Bounds.of(corners) }
}

pub fn ink_in(page: Str, class: Str) -> List<Ink> {
  elements(page, class).map(element => Ink.read(element))
}

fn Bounds.is_clear_of(self, other: Bounds) -> Bool {
  @high.x < other.low.x or other.high.x < @low.x or @high.y < other.low.y or other.high.y < @low.y
}

// The page isn't blank, no ink is within 7 mm of its edge, and its text is clear of all else.
fn check_ink(page: Str, size: Flat) {
  body = if is_tile(page) {
    between(page, "</svg>\n", "</svg>")
  } else {
    between(page, ">\n", "</svg>")
  }

  var inks = body.lines()
    .filter(line => not line.starts_with("<g ") and line != "</g>")
    .map(line => Ink.read(line))
  expect inks.size > 0
  if is_tile(page) {
    inset = Flat { x: 15.0, y: 15.0 }
    inks.push(Ink { bounds: Bounds { low: inset, high: size - inset } })
  }

  for i, ink in inks {
    Bounds { low, high } = ink.bounds
    clear = if ink.text == "" { 7.5 } else { 7.0 }  // A line has a width.
    expect clear < low.x and clear < low.y and high.x < size.x - clear and high.y < size.y - clear
    for other in inks[..i] {
      expect ink.text == "" and other.text == "" or ink.bounds.is_clear_of(other.bounds)
    }
  }
}

fn check_margin(page: Str, name: Str, description: Str) {
  [shown] = ink_in(page, "name") else panic("a tile has one name")
  expect shown.text == name and shown.size >= 3.0
  expect texts_in(page, "description") == [description]

  lines = ink_in(page, "bars").map(ink => ink.bounds.size())
  expect lines.any(line => is_at(line, Flat { x: 100.0, y: 0.0 }))
  expect lines.any(line => is_at(line, Flat { x: 0.0, y: 100.0 }))
  expect texts_in(page, "bar-lengths") == ["100 mm", "100 mm"]
}

// Each neighbor is named in the margin on its own side, and nothing else is.
fn check_neighbors(tiles: Map<(Int, Int), Tile>, row: Int, column: Int, size: Flat) {
  tile = tiles.get((row, column)) else panic("there's no such tile")
  named = ink_in(tile.page, "neighbors").map(ink => {
    Bounds { low, high } = ink.bounds
    down = if high.y < 15.0 { -1 } else if low.y > size.y - 15.0 { 1 } else { 0 }
    right = if high.x < 15.0 { -1 } else if low.x > size.x - 15.0 { 1 } else { 0 }
    expect ink.text == "joins row {row + down}, column {column + right}" and ink.size >= 3.0
    (row + down, column + right)
  })

  expect named.sorted()
    == tiles.keys().filter(((r, c)) => (r - row).abs() + (c - column).abs() == 1)
}

// The cell is centered and full size, with 5 mm more all round. This returns all that's shown.
fn check_window(page: Str, cell: Bounds) -> Bounds {
  tag = " x=" + between(page, "<svg x=", ">")
  [x, y, width, height] = numbers_in(between(tag, `viewBox="`, `"`)) else panic("a bad viewBox")
  (low, size) = (Flat { x, y }, Flat { x: width, y: height })
  beyond = Flat { x: 5.0, y: 5.0 }
  expect is_at(low, cell.low - beyond) and is_at(low + size, cell.high + beyond)
  expect point_in(tag, "x", "y") == Flat { x: 15.0, y: 15.0 }
  expect point_in(tag, "width", "height") == size and tag.contains(`overflow="hidden"`)
  Bounds { low, high: low + size }
}

// Returns the attributes and the elements of one of the pattern's groups on a tile.
pub fn tile_group(page: Str, id: Str) -> (Text, List<Text>) {
  lines = between(page, "-{id}\"", "</g>").lines()
  (copy lines[0], lines[1..].filter(line => not line.starts_with("<g ")).map(line => copy line))
}

// Whatever of the drawing is in the window is on the tile, in the same place and the same style,
// and nothing else is.
fn check_pattern(page: Str, drawing: Str, window: Bounds) {
  for id in ["cut", "bend-up", "bend-down", "marks", "angles", "letters", "names"] {
    (style, shown) = tile_group(page, id)
    expect style == between(drawing, "<g id=\"{id}\"", "\n")

    whole = if id == "cut" { edges_as_lines(outline_of(drawing)) } else { group(drawing, id) }
    on_tile = Set.of(shown)
    expect whole.filter(element => on_tile.has(element)) == shown
    for element in whole.filter(element => not on_tile.has(element)) {
      corners = corners_of(element)
      for i, from in corners {
        expect not enters(window, from, corners[(i + 1) % corners.size])
      }
    }
  }
}

fn edges_as_lines(outline: [Flat]) -> List<Text> {
  List.filled_by(outline.size, i => {
    (from, to) = (outline[i], outline[(i + 1) % outline.size])
    "<line x1=\"{from.x}\" y1=\"{from.y}\" x2=\"{to.x}\" y2=\"{to.y}\"/>"
  })
}

// Returns a shape's corners, or those of a label in a font that's a quarter larger than
// Helvetica.
fn corners_of(element: Str) -> List<Flat> {
  if element.starts_with("<line ") {
    return [point_in(element, "x1", "y1"), point_in(element, "x2", "y2")]
  }

  if element.starts_with("<circle ") {
    return [-1.0, 1.0].map(way => point_in(element, "cx", "cy") + point_in(element, "r", "r") * way)
  }

  if element.starts_with("<polygon ") {
    numbers = numbers_in(between(element, `points="`, `"`))
    return numbers.chunks(2).map(pair => Flat { x: pair[0], y: pair[1] })
  }

  (center, along) = label_place(element)
  Label {
    text: between(element, ">", "<"),
    center,
    along,
    size: 1.25 * number_between(element, `font-size="`, `"`),
    layer: "",
  }.corners()
}

fn label_place(element: Str) -> (Flat, Flat) {
  [x, y] = numbers_in(between(element, "translate(", ")")) else panic("a label has a place")
  (Flat { x, y }, direction(number_between(element, "rotate(", ")").to_radians()))
}

// This narrows the line down to the share of it that's in the window.
fn enters(window: Bounds, from: Flat, to: Flat) -> Bool {
  var first = 0.0, last = 1.0
  for axis in 0..2 {
    (start, run) = (from.component(axis), (to - from).component(axis))
    (low, high) = (window.low.component(axis), window.high.component(axis))
    if run == 0.0 {
      if start < low or high < start { return false }
    } else {
      first = max(first, min((low - start) / run, (high - start) / run))
      last = min(last, max((low - start) / run, (high - start) / run))
    }
  }

  first <= last
}
