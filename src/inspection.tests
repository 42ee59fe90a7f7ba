// Checks a job's drawings against what was asked for, as an inspector would.
//
// The program only proposes where each point of an outline ends up on the adapter, and which seam
// the summary names first. Everything else is read from the SVG or worked out here from the job's
// fields, so don't call its geometry.
import math { tau }
import ./geometry { Flat, Solid }
import ./job { Job }
import ./pattern { Pattern }
import ./piece { Piece }
import ./polygon { Bounds }
import ./printout {
  Label, Line, Printout, area, between, is_inside, number_between, read_footer, read_table,
}
import ./seams { SeamEdge }

// Coordinates are written to a micron.
const drawing_error = 0.002
const arithmetic_error = 1e-6

// A bend's number that's under `speck_size` has to be there, but its position isn't judged.
pub fn inspect(job: Job, drawings: [Text], pieces: [Piece], speck_size: F64 = 0.0) {
  expect drawings.size == pieces.size

  adapter = Adapter.of(job)
  var panels = List<Panel>()
  for i, drawing in drawings {
    printout = Printout.read(drawing, speck_size)
    solids = proposed_solids(pieces[i].pattern)
    expect printout.outline.size == solids.size
    own = printout.panels.map(corners => Panel.of(i + 1, printout, corners, solids, adapter))
    expect own.count(panel => panel.texts("names").has("piece {i + 1} of {pieces.size}")) == 1
    expect own.sum(panel => panel.labels.size) == printout.labels.size
    check_page(job, drawing, printout)
    check_no_overlap(own)
    check_table(drawing, printout)
    lines = numbered_lines(printout, own, pieces[i].pattern.span.start)
    entries = read_table(drawing).map(entry => entry.text)
    check_bends(job, printout, own, lines, entries)
    check_tabs_add_up(job, printout, own, lines, entries)
    panels.append(own)
  }

  for panel in panels {
    check_lengths(panel)
    check_labels_fit(panel)
    check_lettering(panel)
  }

  check_body(job, adapter, panels)
  check_shows_inside(adapter, panels)
  check_side_names(adapter, panels)
  check_seams(panels)
  check_flaps(job, adapter, panels)
}

// Returns where the program says that each point of the outline ends up.
pub fn proposed_solids(pattern: Pattern) -> List<Solid> {
  points = pattern.faces().flat_map(face => face.points)
  pattern.outline.map(flat => {
    (points.first_where(point => point.flat == flat) else panic("a stray point")).solid
  })
}

// The two openings, at the middle of the metal.
data Adapter { half_width: F64, half_depth: F64, center: Solid, axis: Solid, radius: F64 }

fn Adapter.of(job: Job) -> Adapter {
  (tilt, toward) = (job.tilt.to_radians(), job.toward.degrees.to_radians())
  Adapter {
    half_width: job.rect.width / 2.0 + job.thickness / 2.0,
    half_depth: job.rect.depth / 2.0 + job.thickness / 2.0,
    center: Solid { x: job.offset.right, y: job.offset.back, z: job.height },
    axis: Solid { x: tilt.sin() * toward.cos(), y: tilt.sin() * toward.sin(), z: tilt.cos() },
    radius: job.round / 2.0 + job.thickness / 2.0,
  }
}

fn is_zero(length: F64) -> Bool { length.abs() < arithmetic_error }

// Returns the side of the rectangle that a line runs along, if it does.
fn Adapter.side_of(self, line: Stretch) -> Text? {
  ends = [line.from, line.to]
  is_within = ends.all(end => {
    is_zero(end.z) and is_zero(max(end.x.abs() - @half_width, end.y.abs() - @half_depth))
  })

  if not is_within { return none }
  if ends.all(end => is_zero(end.y + @half_depth)) { return "FRONT" }
  if ends.all(end => is_zero(end.x - @half_width)) { return "RIGHT" }
  if ends.all(end => is_zero(end.y - @half_depth)) { return "BACK" }
  if ends.all(end => is_zero(end.x + @half_width)) { return "LEFT" }
  none
}

fn Adapter.past_round(self, point: Solid) -> F64 { (point - @center).dot(@axis) }

fn Adapter.is_on_round(self, line: Stretch) -> Bool {
  [line.from, line.to].all(end => {
    is_zero(@past_round(end)) and is_zero((end - @center).length() - @radius)
  })
}

// An edge of a panel, on the finished adapter.
data Stretch { from: Solid, to: Solid }

fn Stretch.length(self) -> F64 { (@to - @from).length() }

// Two panels that meet face the same way if they go along their edge in opposite directions.
fn Stretch.meets(self, other: Stretch) -> Bool {
  is_zero((@from - other.to).length()) and is_zero((@to - other.from).length())
}

type Role = body | rect_collar | round_collar | lap

// A part of a drawing that stays flat. Its corners run counterclockwise on the page.
data Panel { piece: Int, role: Role, drawn: List<Flat>, solid: List<Solid>, labels: List<Label> }

fn Panel.of(
  piece: Int,
  printout: Printout,
  corners: [Int],
  solids: [Solid],
  adapter: Adapter,
) -> Panel {
  drawn = corners.map(i => printout.outline[i])
  solid = corners.map(i => solids[i])
  labels = printout.labels.filter(label => is_inside(label.center, drawn))
  role: Role = if labels.any(label => label.text == "LAP") {
    :lap
  } else if solid.any(point => point.z < -arithmetic_error) {
    :rect_collar
  } else if solid.any(point => adapter.past_round(point) > arithmetic_error) {
    :round_collar
  } else {
    :body
  }

  Panel { piece, role, drawn, solid, labels }
}

fn Panel.edges(self) -> List<Stretch> {
  List.filled_by(@solid.size, i => Stretch { from: @solid[i], to: @solid[(i + 1) % @solid.size] })
}

fn Panel.texts(self, layer: Str) -> List<Text> {
  @labels.filter(label => label.layer == layer).map(label => label.text)
}

fn page_size(drawing: Str) -> (F64, F64) {
  (number_between(drawing, ` width="`, `mm"`), number_between(drawing, ` height="`, `mm"`))
}

// A unit is a millimeter. The piece fits the sheet as it's drawn, and is clear of the page's edges
// and the footer. Everything else is on the page too.
fn check_page(job: Job, drawing: Str, printout: Printout) {
  (width, height) = page_size(drawing)
  expect between(drawing, `viewBox="`, `"`) == "0 0 {width} {height}"

  footer_top = number_between(drawing, `id="footer" transform="translate(10 `, `)"`)
  expect footer_top < height
  for point in printout.outline {
    (across, down) = (point.x - 10.0, -point.y - 10.0)
    expect 0.0 <= across <= min(job.sheet.width, width - 20.0) + drawing_error
    expect 0.0 <= down <= min(job.sheet.depth, footer_top - 20.0) + drawing_error
  }

  for corner in printout.labels.flat_map(label => label.corners()) {
    expect 0.0 < corner.x < width and 0.0 < -corner.y < height
  }

  for part in read_footer(drawing) {
    expect 0.0 < part.low.x and part.high.x < width
    expect footer_top - 10.0 < part.low.y and part.high.y < height
  }
}

// The table is readable, on the page, and below everything else. Its entries are apart, it leaves
// no room for another column, and it doesn't widen the page.
fn check_table(drawing: Str, printout: Printout) {
  (width, height) = page_size(drawing)
  piece_width = Bounds.of(printout.outline).size().x
  expect width.is_near(max(piece_width, 220.0) + 20.0, drawing_error)

  footer_bottom = Bounds.of(read_footer(drawing).map(part => part.high)).high.y
  entries = read_table(drawing)
  var earlier_columns_end = 0.0, end = 0.0, widest = 0.0, columns = 0
  for i, entry in entries {
    Bounds { low, high } = entry.bounds
    if i > 0 and entries[i - 1].bounds.low.x == low.x {
      expect entries[i - 1].bounds.high.y < low.y
    } else {
      earlier_columns_end = end
      columns += 1
    }

    expect entry.size >= 3.0
    expect earlier_columns_end < low.x and high.x < width
    expect footer_bottom < low.y and high.y < height
    end = max(end, high.x)
    widest = max(widest, high.x - low.x)
  }

  last_start = entries[entries.size - 1].bounds.low.x
  expect columns == entries.size or last_start + 2.0 * widest + 4.0 > width - 10.0
}

// Panels are convex, so two that don't overlap are on opposite sides of an edge of one of them.
fn check_no_overlap(panels: [Panel]) {
  for i, one in panels {
    for other in panels[..i] { expect one.shuts_out(other) or other.shuts_out(one) }
  }
}

fn Panel.shuts_out(self, other: Panel) -> Bool {
  for i, from in @drawn {
    along = (@drawn[(i + 1) % @drawn.size] - from).normalize() else continue
    if other.drawn.all(corner => along.cross(corner - from) < drawing_error) { return true }
  }

  false
}

// Every edge and diagonal is as long on the page as on the adapter.
fn check_lengths(panel: Panel) {
  for i, a in panel.solid {
    for j, b in panel.solid[..i] {
      expect (panel.drawn[i] - panel.drawn[j]).length().is_near((a - b).length(), drawing_error)
    }
  }
}

// No label runs over a cut or a bend.
fn check_labels_fit(panel: Panel) {
  for label in panel.labels {
    expect label.corners().all(corner => is_inside(corner, panel.drawn))
  }
}

pub fn is_side_name(text: Str) -> Bool { text is "FRONT" | "RIGHT" | "BACK" | "LEFT" }

// A seam's letter and a side's name are easy to read, on a triangle that holds a 40 mm circle.
fn check_lettering(panel: Panel) {
  perimeter = panel.edges().sum(edge => edge.length())
  if panel.role is not :body or 4.0 * area(panel.drawn) / perimeter < 40.0 { return }
  for label in panel.labels {
    if label.layer == "letters" { expect label.size >= 10.0 }
    if is_side_name(label.text) { expect label.size >= 3.0 }
  }
}

// The body has no gap and no second layer: each edge of a triangle meets just one other, or else
// is on an opening, and those go once around.
fn check_body(job: Job, adapter: Adapter, panels: [Panel]) {
  body = panels.filter(panel => panel.role is :body)
  expect body.all(panel => panel.solid.size == 3)

  edges = body.flat_map(panel => panel.edges())
  var around_rect = 0.0, around_round = 0.0, round_edges = 0
  for edge in edges {
    neighbors = edges.count(other => other.meets(edge))
    if adapter.side_of(edge) is not none {
      around_rect += edge.length()
      expect neighbors == 0
    } else if adapter.is_on_round(edge) {
      around_round += edge.length()
      round_edges += 1
      expect neighbors == 0
    } else {
      expect neighbors == 1
    }
  }

  expect is_zero(around_rect - 4.0 * (adapter.half_width + adapter.half_depth))
  expect around_round.is_near(tau * adapter.radius, job.tolerance) and round_edges >= 24
}

// Returns the way that the side of the panel which is drawn faces, on the adapter.
fn Panel.facing(self) -> Solid {
  [a, b, c, ..] = @solid else panic("a panel has three corners")
  last = @solid[@solid.size - 1]
  (c - a).cross(last - b).normalize() else panic("a panel has an area")
}

// The adapter is convex, so it holds the point halfway between its openings.
fn check_shows_inside(adapter: Adapter, panels: [Panel]) {
  for panel in panels.filter(panel => panel.role is :body) {
    expect (adapter.center / 2.0 - panel.solid[0]).dot(panel.facing()) > 0.0
  }
}

fn hinge_between(one: Panel, other: Panel) -> Stretch {
  one.edges().first_where(edge => other.edges().any(facing => facing.meets(edge)))
    else panic("the panels don't meet")
}

// Returns how far to bend the line between two panels, toward the viewer.
fn degrees_between(one: Panel, other: Panel) -> F64 {
  hinge = hinge_between(one, other)
  sine = other.facing().cross(one.facing()).dot(hinge.to - hinge.from) / hinge.length()
  sine.atan2(one.facing().dot(other.facing())).to_degrees()
}

// Counts the lines as a worker would, from one triangle to the next, starting at this seam. Returns
// each line with its number, in the table's order.
fn numbered_lines(printout: Printout, panels: [Panel], start: SeamEdge) -> List<(Text, Line)> {
  var next = panels.find_where(panel => {
    panel.texts("letters") == [start.letter.capital()]
      and start.has_lap == panels.any(lap => lap.role is :lap and lap.is_hinged_to(panel))
  })

  var body = List<(Text, Line)>(), collars = List<(Text, Line)>(), tabs = List<(Text, Line)>()
  while next.take() is some(at) {
    for line in printout.lines_of(at) {
      if body.any(pair => pair.1 == line) { continue }
      [beyond] =
        printout.panels_beside(line).filter(i => i != at) else panic("a line has two sides")
      match panels[beyond].role {
        :body => {
          body.push(("{body.size + 1}", line))
          next = beyond
        }
        :rect_collar => collars.push(("C{collars.size + 1}", line))
        :round_collar => tabs.push(("T{tabs.size + 1}", line))
        :lap => {}
      }
    }
  }

  body + collars + tabs
}

// A label belongs to the nearest line of the panel that it's on. Each line but a lap's has one, and
// one entry in the table. Its style and its entry say how it's bent on the adapter. Its label says
// the same in readable type, or else is just its number.
fn check_bends(
  job: Job,
  printout: Printout,
  panels: [Panel],
  numbered: [(Text, Line)],
  entries: [Text],
) {
  expect entries.map(entry => between(entry, "", ": ")) == numbered.map(pair => pair.0)

  var labeled = List<(Line, Label)>()
  for i, panel in panels {
    lines = printout.lines_of(i)
    for label in panel.labels.filter(label => label.layer == "angles") {
      line = lines.min_by(line => printout.distance(line, label.center)) else panic("no line")
      labeled.push((line, label))
    }
  }

  for line in printout.lines {
    (from, to) = (printout.outline[line.from], printout.outline[line.to])
    [one, other] = panels.filter(panel => panel.drawn.has(from) and panel.drawn.has(to))
      else panic("a line has two sides")
    degrees = degrees_between(one, other)
    labels = labeled.filter(pair => pair.0 == line).map(pair => pair.1)
    if one.role is :lap or other.role is :lap {
      expect line.layer == "marks" and degrees.abs() < 1e-4 and labels == []
      continue
    }

    at = numbered.find_where(pair => pair.1 == line) else panic("a line wasn't counted")
    entry = entries[at]
    marked = line.degrees_in(entry)
    expect (marked == 0.0) == (line.layer == "marks")
    is_in_body = one.role is :body and other.role is :body
    expect marked.is_near(degrees, if is_in_body { 0.0101 } else { 0.0051 })
    is_tab = one.role is :round_collar or other.role is :round_collar
    length = number_between(entry, "· ", "<")
    expect length.is_near((to - from).length(), (if is_tab { 0.1 } else { 0.05 }) + drawing_error)
    expect length.is_near(hinge_between(one, other).length(), job.tolerance)

    whole = if is_tab { between(entry, "", " · ") } else { entry }
    specks = printout.specks.filter(speck => speck.text == numbered[at].0)
    [label] = (labels + specks) else panic("{entry} has {labels.size} labels")
    expect label.text == whole and label.size >= 2.5 or label.text == numbered[at].0
  }
}

// Stepping off the tabs by their figures stays within half a last digit of the true total.
fn check_tabs_add_up(
  job: Job,
  printout: Printout,
  panels: [Panel],
  numbered: [(Text, Line)],
  entries: [Text],
) {
  last_digit = if job.tolerance < 0.1 { 0.01 } else { 0.1 }
  var stepped = 0.0, total = 0.0
  for i, (name, line) in numbered {
    if not name.starts_with("T") { continue }
    [one, other] = printout.panels_beside(line) else panic("a line has two sides")
    total += hinge_between(panels[one], panels[other]).length()
    stepped += number_between(entries[i], "· ", "<")
    expect stepped.is_near(total, last_digit / 2.0 + arithmetic_error)
    expect is_zero(stepped - (stepped / last_digit).round() * last_digit)
  }
}

// Each panel that stands on a side of the rectangle has that side's name, and no other has one.
fn check_side_names(adapter: Adapter, panels: [Panel]) {
  for panel in panels {
    names = panel.texts("names").filter(name => is_side_name(name))
    sides = panel.edges().filter_map(edge => adapter.side_of(edge))
    expect names == if panel.role is :body { sides } else { [] }
  }
}

// Returns whether the two panels meet on the adapter, and are already joined there on the sheet.
fn Panel.is_hinged_to(self, other: Panel) -> Bool {
  @piece == other.piece and @drawn.count(corner => other.drawn.has(corner)) == 2
}

fn Panel.meets(self, other: Panel) -> Bool {
  @edges().any(edge => other.edges().any(other_edge => other_edge.meets(edge)))
}

// A seam is wherever two panels of the body meet on the adapter but not on the sheet. Both have its
// letter, and just one has a lap there. There are no other letters or laps.
fn check_seams(panels: [Panel]) {
  body = panels.filter(panel => panel.role is :body)
  laps = panels.filter(panel => panel.role is :lap)
  var seams = List<(F64, Text)>()
  for i, one in body {
    for other in body[..i] {
      if one.is_hinged_to(other) or not one.meets(other) { continue }
      [letter] = one.texts("letters") else panic("an edge of a seam needs one letter")
      expect other.texts("letters") == [letter]

      seam = one.edges().first_where(edge => other.edges().any(facing => facing.meets(edge)))
        else panic("they meet")
      back = Stretch { from: seam.to, to: seam.from }
      on_one =
        laps.count(lap => lap.is_hinged_to(one) and lap.edges().any(edge => edge.meets(seam)))
      on_other =
        laps.count(lap => lap.is_hinged_to(other) and lap.edges().any(edge => edge.meets(back)))
      expect on_one + on_other == 1

      foot = if seam.from.z < seam.to.z { seam.from } else { seam.to }
      seams.push(((foot.x.atan2(-foot.y) + 0.1).floor_mod(tau), letter))
    }
  }

  // The letters go counterclockwise from the front, and there's a seam for each piece.
  count = panels.map(panel => panel.piece).max() else 0
  expect seams.sorted_by(seam => seam.0).map(seam => seam.1).join("") == "ABCD"[..count]
  expect panels.sum(panel => panel.texts("letters").size) == 2 * count
  expect laps.size == count
}

// Each edge of an opening has a collar that runs along its duct, unless none was wanted. Collars
// and laps are as deep as was asked.
fn check_flaps(job: Job, adapter: Adapter, panels: [Panel]) {
  edges = panels.filter(panel => panel.role is :body).flat_map(panel => panel.edges())
  rect_edges = edges.filter(edge => adapter.side_of(edge) is not none)
  round_edges = edges.filter(edge => adapter.is_on_round(edge))
  for (role, hinges, along_duct, depth) in [
    (Role.rect_collar, rect_edges, Solid { x: 0.0, y: 0.0, z: -1.0 }, job.rect_collar),
    (Role.round_collar, round_edges, adapter.axis, job.round_collar),
  ] {
    collars = panels.filter(panel => panel.role == role)
    expect collars.size == if depth == 0.0 { 0 } else { hinges.size }
    if depth == 0.0 { continue }
    for hinge in hinges {
      collar = collars.first_where(collar => collar.has_hinge(hinge)) else panic("no collar")
      for reach in check_depth(collar, hinge, depth) {
        expect is_zero((reach - along_duct * reach.length()).length())
      }
    }
  }

  for lap in panels.filter(panel => panel.role is :lap) {
    [flat] = panels.filter(panel => lap.is_hinged_to(panel)) else panic("a lap has one hinge")
    hinge = flat.edges().first_where(edge => lap.has_hinge(edge)) else panic("a lap has no seam")
    _ = check_depth(lap, hinge, job.lap)
  }
}

fn Panel.has_hinge(self, hinge: Stretch) -> Bool { @edges().any(edge => edge.meets(hinge)) }

// A flap has its full depth, or else comes to a point before that. This returns how each of its
// tips stands off from the hinge.
fn check_depth(flap: Panel, hinge: Stretch, depth: F64) -> List<Solid> {
  along = (hinge.to - hinge.from) / hinge.length()
  reaches = flap.solid
    .map(point => point - hinge.from - along * (point - hinge.from).dot(along))
    .filter(reach => not is_zero(reach.length()))
  match reaches {
    [one, other] => expect is_zero(one.length() - depth) and is_zero(other.length() - depth)
    [point] => expect point.length() < depth + arithmetic_error
    else => panic("a flap has one tip or two")
  }

  reaches
}
