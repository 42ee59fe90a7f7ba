// Reads a drawing back from its SVG, for the tests of other modules.
import ./geometry { Flat, direction }
import ./polygon { Bounds }

pub fn between(text: Str, start: Str, end: Str) -> Text {
  rest = text.cut_text(start).1 else panic("there's no {start}")
  copy rest.cut_text(end).0
}

pub fn number_between(text: Str, start: Str, end: Str) -> F64 {
  between(text, start, end).to_float() else panic("there's no number after {start}")
}

// Returns the elements in one of a drawing's groups.
pub fn group(drawing: Str, id: Str) -> List<Text> {
  between(drawing, "<g id=\"{id}\"", "\n</g>").lines()[1..].map(line => copy line)
}

// A page's y runs down, and this turns it up, as the viewer sees it.
pub fn read_point(text: Str, separator: Str) -> Flat {
  (x, some(y)) = text.cut_text(separator) else panic("{text} isn't a point")
  Flat { x: x.to_float() else panic("bad x"), y: -(y.to_float() else panic("bad y")) }
}

pub fn read_outline(drawing: Str) -> List<Flat> {
  between(drawing, `<polygon points="`, `"`).words().map(pair => read_point(pair, ","))
}

// A line across the piece, between two points of its outline. `layer` is the id of its group.
pub data Line { from: Int, to: Int, layer: Text }

// Reads the line's angle from its label or its entry, whose direction has to match its style.
pub fn Line.degrees_in(self, text: Str) -> F64 {
  match @layer {
    "bend-up" => number_between(text, ": UP ", "°")
    "bend-down" => -number_between(text, ": DOWN ", "°")
    else => number_between(text, ": ", "°")
  }
}

pub data Label { text: Text, center: Flat, along: Flat, size: F64, layer: Text }

// Returns the corners of the ink, by the width of a digit and the height of a capital in Helvetica.
pub fn Label.corners(self) -> List<Flat> {
  half_width = @along * @size * 0.556 * F64(@text.char_count()) / 2.0
  half_height = @along.perpendicular() * @size * 0.72 / 2.0
  [@center - half_width, @center + half_width].flat_map(end => [
    end - half_height,
    end + half_height,
  ])
}

// The lines divide the outline into panels. Each lists its corners counterclockwise, by their
// places in the outline.
pub data Printout {
  outline: List<Flat>,
  lines: List<Line>,
  panels: List<List<Int>>,
  labels: List<Label>,
  specks: List<Label>,  // Bends' labels that are set apart for being under `speck_size`.
}

pub fn Printout.read(drawing: Str, speck_size: F64 = 0.0) -> Printout {
  outline = read_outline(drawing)
  lines = ["bend-up", "bend-down", "marks"].flat_map(layer => {
    group(drawing, layer).map(line => {
      from = read_point(between(line, `x1="`, `" x2`), `" y1="`)
      to = read_point(between(line, `x2="`, `"/>`), `" y2="`)
      Line {
        from: outline.find(from) else panic("a line starts off the outline"),
        to: outline.find(to) else panic("a line ends off the outline"),
        layer,
      }
    })
  })

  var labels = ["angles", "letters", "names"].flat_map(layer => {
    group(drawing, layer).map(label => {
      center = read_point(between(label, "translate(", ")"), " ")
      along = direction(-number_between(label, "rotate(", ")").to_radians())
      size = number_between(label, `font-size="`, `"`)
      Label { text: between(label, ">", "<"), center, along, size, layer }
    })
  })

  specks = labels.filter(label => label.layer == "angles" and label.size < speck_size)
  labels.retain(label => not specks.has(label))
  Printout { panels: divide(outline, lines), outline, lines, labels, specks }
}

// Some text or a shape that isn't part of the pattern. Its bounds are on the page, where y runs
// down. A shape has no text and no size.
pub data Ink { text: Text = "", size: F64 = 0.0, bounds: Bounds }

// Measures level text that starts at its point. It takes a whole line of type, at the width of a
// digit in DejaVu Sans, a wide font.
pub fn Ink.of_text(element: Str, origin: Flat = Flat.zero(), inherited_size: F64? = none) -> Ink {
  text = between(element, ">", "<").replace("&#39;", "'")
  size = attribute(element, "font-size") else inherited_size else panic("{text} has no size")
  start = origin + Flat { x: attribute(element, "x") else 0.0, y: attribute(element, "y") else 0.0 }
  low = start - Flat { x: 0.0, y: 0.93 } * size
  high = start + Flat { x: 0.636 * F64(text.char_count()), y: 0.24 } * size
  Ink { text, size, bounds: Bounds { low, high } }
}

fn attribute(element: Str, name: Str) -> F64? {
  start = " {name}=\""
  if element.contains(start) { number_between(element, start, `"`) } else { none }
}

// Returns the table's entries as they're read, down each column.
pub fn read_table(drawing: Str) -> List<Ink> {
  entries = group(drawing, "bends").map(element => Ink.of_text(element))
  entries.sorted_by(entry => (entry.bounds.low.x, entry.bounds.low.y))
}

// Returns the bounds of each text and path in the footer.
pub fn read_footer(drawing: Str) -> List<Bounds> {
  tag = between(drawing, `<g id="footer"`, ">")
  shift = read_point(between(tag, "translate(", ")"), " ")
  origin = Flat { x: shift.x, y: -shift.y }
  var parts = List<Bounds>()
  for line in group(drawing, "footer") {
    text = between(line, "<text", "</text>")
    parts.push(Ink.of_text(text, origin, attribute(tag, "font-size")).bounds)
    if line.contains("<path") { parts.push(path_bounds(between(line, `d="M`, `"`), origin)) }
  }

  parts
}

// Reads a start and the steps across and down from it, such as "0 22v4h100".
fn path_bounds(path: Str, origin: Flat) -> Bounds {
  spaced = path.replace("h", ",h").replace("v", ",v")
  steps = spaced.split(',').list()
  start = read_point(steps[0], " ")
  var points: List<Flat> = [origin + Flat { x: start.x, y: -start.y }]
  for i, step in steps[1..] {
    length = step[1..].to_float() else panic("{step} isn't a step")
    move = if step.starts_with("h") {
      Flat { x: length, y: 0.0 }
    } else {
      Flat { x: 0.0, y: length }
    }

    points.push(points[i] + move)
  }

  Bounds.of(points)
}

fn Line.borders(self, corners: [Int]) -> Bool { corners.has(@from) and corners.has(@to) }

pub fn Printout.lines_of(self, panel: Int) -> List<Line> {
  @lines.filter(line => line.borders(@panels[panel]))
}

pub fn Printout.panels_beside(self, line: Line) -> List<Int> {
  List.filled_by(@panels.size, i => i).filter(i => line.borders(@panels[i]))
}

pub fn Printout.distance(self, line: Line, point: Flat) -> F64 {
  from = @outline[line.from]
  along = @outline[line.to] - from
  share = ((point - from).dot(along) / along.length_squared()).clamp(0.0, 1.0)
  (from + along * share - point).length()
}

fn divide(outline: [Flat], lines: [Line]) -> List<List<Int>> {
  whole = List.filled_by(outline.size, i => i)
  var panels: List<List<Int>> = [if area(outline) > 0.0 { whole } else { whole.reversed() }]
  for line in lines {
    at = panels.find_where(panel => panel.has(line.from) and panel.has(line.to))
      else panic("two lines cross")
    panel = panels.swap_remove(at)
    (some(from), some(to)) = (panel.find(line.from), panel.find(line.to)) else panic("it has both")
    (first, last) = (min(from, to), max(from, to))
    panels.push(copy panel[first..last + 1])
    panels.push(panel[last..] + panel[..first + 1])
  }

  if panels.any(panel => panel.size < 3) { panic("a line is drawn twice, or along the outline") }
  panels
}

// This is negative if the points run clockwise.
pub fn area(points: [Flat]) -> F64 {
  var total = 0.0
  for i, point in points { total += point.cross(points[(i + 1) % points.size]) / 2.0 }
  total
}

// A ray from a point that's inside crosses an odd number of edges.
pub fn is_inside(point: Flat, corners: [Flat]) -> Bool {
  var is_odd = false
  for i, a in corners {
    b = corners[(i + 1) % corners.size]
    if (a.y > point.y) == (b.y > point.y) { continue }
    if point.x < a.x + (b.x - a.x) * (point.y - a.y) / (b.y - a.y) { is_odd = not is_odd }
  }

  is_odd
}
