// These tests do what a worker would: they cut along the outline, fold, and measure the result.
import ./geometry { Solid }
import ./inspection { inspect, is_side_name, proposed_solids }
import ./measures { Heading, Length, Offset, Rectangle, Tilt }
import ./pattern { Pattern }
import ./polygon { Bounds, crosses_itself }
import ./printout {
  Label, Printout, between, group, is_inside, number_between, read_outline, read_table,
}
import ./samples { Dials, hood_job, plain_job, skewed_job, thin_job }
import ./seams { Plan }
import ./split { split }
import ./surface { Surface }

// A positive angle folds toward the viewer, for whom y is up.
data Crease { from: Flat, to: Flat, angle: F64 }

// Returns where each point of the outline ends up. A crease joins two of them, and turns those
// between. The creases with the fewest between go first, so each is still flat when it's folded.
fn fold(outline: [Flat], creases: [Crease]) -> List<Solid> {
  index = Map.of_pairs(List.filled_by(outline.size, i => (svg.points([outline[i]]), i)))
  hinges = creases.map(crease => {
    a = index.get(svg.points([crease.from])) else panic("a crease starts off the outline")
    b = index.get(svg.points([crease.to])) else panic("a crease ends off the outline")
    (min(a, b), max(a, b), crease.angle)
  })

  var twice_area = 0.0
  for i, point in outline { twice_area += point.cross(outline[(i + 1) % outline.size]) }

  var points = outline.map(point => Solid.of(point, 0.0))
  for (first, last, lift) in hinges.sorted_by(hinge => hinge.1 - hinge.0) {
    origin = points[first]
    axis = (points[last] - origin).normalize_or_zero()
    angle = if twice_area < 0.0 { lift } else { -lift }
    for edit point in points[first + 1..last] {
      arm = point - origin
      point = origin
        + arm * angle.cos()
        + axis.cross(arm) * angle.sin()
        + axis * axis.dot(arm) * (1.0 - angle.cos())
    }
  }

  points
}

// Moves and turns the points to a standard position, without mirroring them.
fn aligned(points: [Solid], anchors: [Int]) -> List<Solid> {
  origin = points[anchors[0]]
  x = (points[anchors[1]] - origin).normalize_or_zero()
  z = x.cross(points[anchors[2]] - origin).normalize_or_zero()
  points.map(point => {
    Solid {
      x: (point - origin).dot(x),
      y: (point - origin).dot(z.cross(x)),
      z: (point - origin).dot(z),
    }
  })
}

// Returns how far the worst point of a folded outline is from its place on the adapter.
fn worst_miss(pattern: Pattern, folded: [Solid]) -> F64 {
  wanted = proposed_solids(pattern)
  anchors = pattern.body.faces[0].points.map(point => {
    pattern.outline.find(point.flat) else panic("an inner point")
  })

  (have, want) = (aligned(folded, anchors), aligned(wanted, anchors))
  var worst = 0.0
  for i, point in have { worst = max(worst, (point - want[i]).length()) }
  worst
}

test "the offset and the tilt go the way that the help says" {
  job = Job {
    ..plain_job(),
    offset: Offset { right: 30.0, back: 40.0 },
    tilt: 30.0,
    toward: Heading { degrees: 90.0 },
  }

  expect job.center() == Solid { x: 30.0, y: 40.0, z: 300.0 }
  expect (job.axis() - Solid { x: 0.0, y: 0.5, z: 0.75.sqrt() }).length() < 1e-12
}

test "any piece folds into its part of the adapter" (dials: Dials, plan: Plan) {
  job = dials.job() else return
  for span in plan.spans() {
    pattern = Pattern(job, Surface(job), span)
    creases = (pattern.body.bends + pattern.flaps.map(flap => flap.bend)).map(bend => {
      Crease { from: bend.from.flat, to: bend.to.flat, angle: bend.angle }
    })

    expect worst_miss(pattern, fold(pattern.outline, creases)) < 1e-5
  }
}

// Each bend's way comes from the style of its line, and its angle from the label beside it, or
// from the table if that's only a number.
fn read_creases(drawing: Str) -> List<Crease> {
  printout = Printout.read(drawing)
  entries = Map.of(read_table(drawing), entry => (between(entry.text, "", ":"), entry.text))
  printout.labels.filter(label => label.layer == "angles").map(shown => {
    text = entries.get(shown.text) else shown.text
    line = printout.lines.min_by(line => printout.distance(line, shown.center))
      else panic("there are no lines")
    (from, to) = (printout.outline[line.from], printout.outline[line.to])
    if text.contains("·") {
      rounding = if text.starts_with("T") { 0.102 } else { 0.052 }
      expect number_between(text, "· ", "<").is_near((to - from).length(), rounding)
    }

    Crease { from, to, angle: line.degrees_in(text).to_radians() }
  })
}

fn drawings(job: Job) -> List<(Piece, Text)> {
  pieces = split(job).pieces
  pieces.map(piece => (piece, draw_piece(job, piece, 1, pieces.size).xml()))
}

test "a drawing that's folded by its labels makes the adapter, and its mirror image doesn't" {
  (width, depth, count) = each((2000.0, 1000.0, 1), (1000.0, 500.0, 2), (560.0, 480.0, 4))
  all = drawings(Job { ..skewed_job(), sheet: Rectangle { width, depth } })
  expect all.size == count
  for (piece, drawing) in all {
    folded = fold(read_outline(drawing), read_creases(drawing))
    expect worst_miss(piece.pattern, folded) < 0.5
    expect worst_miss(piece.pattern, folded.map(point => Solid { ..point, z: -point.z })) > 100.0
  }
}

// Its bends are nearly equal, so rounding each by itself would err the same way every time.
test "a tall adapter that's folded by its labels closes" {
  sheet = Rectangle { width: 9000.0, depth: 9000.0 }
  [(piece, drawing)] = drawings(Job { ..plain_job(), round: 1000.0, height: 2000.0, sheet })
    else panic("expected one piece")
  expect worst_miss(piece.pattern, fold(read_outline(drawing), read_creases(drawing))) < 0.5
}

test "any drawing that's folded by its labels is within a millimeter of the adapter" (
  dials: Dials,
) {
  job = Job { ..dials.job() else return, sheet: Rectangle { width: 9000.0, depth: 9000.0 } }
  for (piece, drawing) in drawings(job) catch _ { return } {
    expect worst_miss(piece.pattern, fold(read_outline(drawing), read_creases(drawing))) < 1.0
  }
}

test "a drawing is full size, fits the sheet, and has every length right" (dials: Dials) {
  job = dials.job() else return
  for (piece, drawing) in drawings(job) catch _ { return } {
    (width, height) = (between(drawing, ` width="`, `mm"`), between(drawing, ` height="`, `mm"`))
    expect between(drawing, `viewBox="`, `"`) == "0 0 {width} {height}"

    outline = read_outline(drawing)
    size = Bounds.of(outline).size()
    expect size.x <= job.sheet.width + 0.001 and size.y <= job.sheet.depth + 0.001
    expect not crosses_itself(outline)
    for face in piece.pattern.faces() {
      drawn =
        face.points.map(point => outline[piece.pattern.outline.find(point.flat) else panic("lost")])
      for i, a in face.points {
        for j, b in face.points {
          expect (drawn[i] - drawn[j]).length().is_near((a.solid - b.solid).length(), 0.002)
        }
      }
    }
  }
}

pub fn draw_all(job: Job, pieces: [Piece]) -> List<Text> {
  List.filled_by(pieces.size, i => draw_piece(job, pieces[i], i + 1, pieces.size).xml())
}

// The sheet is large, so that this tries plans which the search seldom chooses.
test "the drawings of any plan make the adapter" (dials: Dials, plan: Plan) {
  if plan.piece_count() == 0 { return }
  job = Job { ..dials.job() else return, sheet: Rectangle { width: 9000.0, depth: 9000.0 } }
  pieces =
    plan.spans().filter_map(span => Piece.on_sheet(Pattern(job, Surface(job), span), job.sheet))
  if pieces.size < plan.piece_count() { return }
  inspect(job, draw_all(job, pieces), pieces)
}

// Far offsets make slanted triangles, which have little room at the end of a bend.
test "each bend's label is beside it on a low adapter with a far offset" {
  job = Job {
    ..plain_job(),
    height: each(40.0, 150.0),
    offset: Offset { right: each(300.0, 600.0), back: 0.0 },
    sheet: Rectangle { width: 9000.0, depth: 9000.0 },
  }

  pieces = split(job).pieces
  inspect(job, draw_all(job, pieces), pieces)
}

test "the labels of tapered tabs stay on the metal" {
  (tolerance, count) = each((0.45, 1), (0.5, 2))
  all = drawings(Job { ..plain_job(), round: 50.0, height: 120.0, tolerance })
  expect all.size == count
  for (_, drawing) in all {
    printout = Printout.read(drawing)
    for label in printout.labels {
      expect label.corners().all(corner => is_inside(corner, printout.outline))
    }
  }
}

// A deep collar on a small opening tapers, or comes to a point.
test "the drawings make the adapter when its collars are crowded" (dials: Dials) {
  small = each(
    Dials { ..dials, round: dials.round / 16, round_collar: 120 },
    Dials { ..dials, width: 0, depth: 0, rect_collar: 255 },
  )
  job = Job { ..small.job() else return, sheet: Rectangle { width: 9000.0, depth: 9000.0 } }
  pieces = split(job).pieces catch _ { return }
  inspect(job, draw_all(job, pieces), pieces)
}

test "a marked length is within a fine tolerance" {
  [(_, drawing)] = drawings(Job { ..plain_job(), thickness: 0.75, tolerance: 0.02 })
    else panic("expected one piece")
  texts = group(drawing, each("angles", "bends"))
  expect texts.count(text => text.contains("· 300.75<")) == 2  // The left and right collars.
}

// The round opening is small, so that there aren't too many triangles to inspect.
test "the drawings make the adapter at a fine tolerance" (dials: Dials) {
  job = Job {
    ..Dials { ..dials, round: 0 }.job() else return,
    round_collar: 0.0,
    tolerance: 0.01 + F64(dials.tolerance) / 2000.0,
  }

  pieces = split(job).pieces catch _ { return }
  inspect(job, draw_all(job, pieces), pieces)
}

test "the tabs' figures add up on either side of the tolerance that adds a digit" (dials: Dials) {
  job = Job {
    ..Dials { ..dials, round: 0 }.job() else return,
    round_collar: 5.0,
    tolerance: each(0.099, 0.1),
  }

  pieces = split(job).pieces catch _ { return }
  inspect(job, draw_all(job, pieces), pieces)
}

test "the drawings show two letters and one lap for each seam" (dials: Dials) {
  all = drawings(dials.job() else return) catch _ { return }
  letters =
    all.flat_map(((_, drawing)) => group(drawing, "letters").map(text => between(text, ">", "<")))
  expect letters.sorted().join("") == "AABBCCDD"[..2 * all.size]
  expect all.sum(((_, drawing)) => drawing.count(">LAP<")) == all.size
}

fn bend_labels(job: Job) -> List<Label> {
  labels = drawings(job).flat_map(((_, drawing)) => Printout.read(drawing).labels)
  labels.filter(label => label.layer == "angles")
}

test "labels with room are whole and readable" {
  (rect_collar, round_collar, count) = each((0.0, 0.0, 56), (25.0, 50.0, 113))
  labels = bend_labels(Job { ..thin_job(), rect_collar, round_collar })
  expect labels.size == count
  expect labels.all(label => label.text.contains("°") and label.size >= 2.5)
}

test "a number alone uses the room that its whole label lacked" {
  labels = bend_labels(Job { ..plain_job(), round_collar: 15.0 })
  tabs = labels.filter(label => label.text.starts_with("T"))
  expect tabs.size == 52
  expect tabs.all(label => not label.text.contains(":") and label.size >= 4.0)
}

// On the 5 mm tab, a bare 0° has room for a size of 4.167. On the 8 mm one it has room for 6, at
// which T36 is too long.
test "an unbent tab's number is as large as its bare angle would be, unless it would leave the tab" {
  roomy = Job {
    ..plain_job(),
    rect: Rectangle { width: 250.0, depth: 150.0 },
    round: 125.0,
    height: 600.0,
    offset: Offset { right: 0.0, back: 100.0 },
    thickness: 0.8,
    sheet: Rectangle { width: 2500.0, depth: 1250.0 },
    round_collar: 5.0,
  }

  expect bend_labels(roomy).any(label => label.text == "T36" and label.size == 4.167)

  cramped = Job { ..roomy, round_collar: 8.0 }
  expect bend_labels(cramped).any(label => label.text == "T36" and 4.167 < label.size < 6)
  pieces = split(cramped).pieces
  inspect(cramped, draw_all(cramped, pieces), pieces)
}

// The round opening passes just over each corner, so the bends there are short for their triangles.
fn stubby_job() -> Job {
  Job {
    ..plain_job(),
    rect: Rectangle { width: 100.0, depth: 100.0 },
    round: 140.0,
    height: 4.0,
    round_collar: 0.0,
    tolerance: 5.0,
  }
}

test "numbers stay by their lines on stubby triangles" {
  job = stubby_job()
  pieces = split(job).pieces
  inspect(job, draw_all(job, pieces), pieces)
}

test "numbers stay by their lines on slanted slivers" {
  job = Job {
    ..plain_job(),
    rect: Rectangle { width: 2.0, depth: 2.0 },
    round: 1.5,
    height: 0.25,
    offset: Offset { right: 0.0, back: -6.0 },
    thickness: 0.01078125,
    sheet: Rectangle { width: 400.0, depth: 300.0 },
    rect_collar: 0.0,
    round_collar: 0.0,
  }

  pieces = split(job).pieces
  inspect(job, draw_all(job, pieces), pieces)
}

// The sizes are those that these bends' angles and lengths would have room for, with no number.
test "a bend's number alone is no smaller than the rest of its label would be" {
  narrow = Job {
    ..plain_job(),
    rect: Rectangle { width: 500.0, depth: 300.0 },
    round: 200.0,
    height: 120.0,
    offset: Offset { right: 350.0, back: 100.0 },
    thickness: 0.8,
  }

  expect bend_labels(narrow).any(label => label.text == "15" and label.size >= 1.159)
  expect bend_labels(stubby_job()).any(label => label.text == "1" and label.size >= 2.05)
}

test "numbers stay by their lines on an adapter of a few millimeters" (dials: Dials) {
  full = dials.job() else return
  job = Job {
    ..full,
    rect: Rectangle { width: full.rect.width / 40.0, depth: full.rect.depth / 40.0 },
    round: full.round / 40.0,
    height: full.height / 40.0,
    offset: Offset { right: full.offset.right / 40.0, back: full.offset.back / 40.0 },
    thickness: full.thickness / 40.0,
    round_collar: 0.0,
  }

  // Coordinates are rounded to a micron, which is more than a label of a few microns has to spare.
  pieces = split(job).pieces catch _ { return }
  inspect(job, draw_all(job, pieces), pieces, speck_size: 0.01)
}

test "seam letters and side names are large on roomy flats" {
  job = Job { ..hood_job(), sheet: Rectangle { width: 1000.0, depth: 600.0 } }
  labels = drawings(job).flat_map(((_, drawing)) => Printout.read(drawing).labels)
  expect labels.count(label => label.layer == "letters" and label.size >= 10.0) == 4
  expect labels.count(label => is_side_name(label.text) and label.size >= 3.0) == 6
}

fn plain_drawing() -> Text { drawings(plain_job())[0].1 }

// Returns the attributes of the path that this text explains in the footer.
fn path_for(drawing: Str, text: Str) -> Text {
  line =
    drawing.lines().first_where(line => line.contains(">{text}</text>")) else panic("no {text}")
  between(line, "<path ", "/>")
}

test "the bar that checks a print is 100 mm long" {
  drawing = plain_drawing()
  expect between(path_for(drawing, "100 mm: check this on a print"), `d="`, `"`) == "M0 22v4h100v-4"
}

test "nothing in a drawing is scaled or mirrored" {
  for transform in plain_drawing().split_text(`transform="`).list()[1..] {
    steps = transform.cut('"').0.split(')').map(step => copy step.cut('(').0.trim())
    expect steps.all(step => step is "translate" | "rotate" | "")
  }

  expect plain_drawing().count("transform") == plain_drawing().count("<text transform") + 1
}

test "each kind of line looks as the key and the README say" {
  (id, meaning, color, dashes) = each(
    ("cut", "cut", "black", ""),
    ("bend-up", "bend up, toward you", "#1558c0", "6 2"),  // Blue.
    ("bend-down", "bend down", "#c02a1a", "4 1 1 1"),      // Red.
    ("marks", "mark, don't bend", "#18803a", ""),          // Green.
  )
  drawing = plain_drawing()
  for tag in [between(drawing, "<g id=\"{id}\"", ">"), path_for(drawing, meaning)] {
    expect between(tag, `stroke="`, `"`) == color
    expect (tag.cut_text(`stroke-dasharray="`).1 else "").cut('"').0 == dashes
  }
}

table Scale | length: Length {
  least     | 0.01
  tiny      | 0.7
  usual     | 230.0
  huge      | 9000.0
  most      | 100_000.0
}

// The finest tolerance is left to test/largest.sh, since it only adds triangles.
test "the most lopsided jobs are drawn or refused" (
  scales: [Scale; 8],
  tilt: Tilt,
  toward: Heading,
) {
  job = Job {
    rect: Rectangle { width: scales[0].length, depth: scales[1].length },
    round: scales[2].length,
    height: scales[3].length,
    offset: Offset { right: scales[4].length, back: 0.0 },
    tilt,
    toward,
    thickness: 0.01,
    sheet: Rectangle { width: 100_000.0, depth: 100_000.0 },
    rect_collar: scales[5].length,
    round_collar: scales[6].length,
    lap: scales[7].length,
    tolerance: 100.0,
  }

  if job.obstacle() is not none { return }
  for (piece, drawing) in drawings(job) catch _ { return } {
    expect read_outline(drawing).all(point => point.is_finite())
    expect not drawing.contains("NaN") and not drawing.lower_ascii().contains("inf")
    expect piece.pattern.body.bends.all(bend => bend.angle > -1e-6)
  }
}
