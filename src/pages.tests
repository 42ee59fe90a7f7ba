import ./drawing { draw_all }
import ./measures { Heading, Offset, Rectangle }
import ./page_inspection { best_turn, ink_in, inspect_pages, read_pages, texts_in, tile_group }
import ./paper { Paper }
import ./printout { between }
import ./samples { Dials, plain_job, skewed_job }
import ./split { split }

fn inspect_on(job: Job, paper: Paper) {
  pieces = split(job).pieces catch _ { return }
  drawings = draw_all(job, pieces)
  tiling = Tiling.choose(pieces.map(piece => outline_on_page(piece)), paper) catch excess {
    expect excess.count == best_turn(drawings, paper.short, paper.long).1 and excess.count > 300
    return
  }

  inspect_pages(draw_pages(job, pieces, tiling).text(), drawings, paper.short, paper.long)
}

fn pages_on(job: Job, paper: Paper) -> Text {
  pieces = split(job).pieces
  draw_pages(job, pieces, Tiling.choose(pieces.map(piece => outline_on_page(piece)), paper)).text()
}

fn paper(text: Str) -> Paper { Paper.read(text) else panic("{text} isn't a paper") }

test "the pages make the pattern, on the smallest, the largest and the usual paper" {
  inspect_on(skewed_job(), paper(each("A4", "A3", "letter", "200x200", "200x2000", "2000x2000")))
}

test "the pages make any job's patterns, on any paper" (dials: Dials, width: u8, depth: u8) {
  inspect_on(dials.job() else return, paper("{200 + Int(width)}x{200.0 + 2.5 * F64(depth)}"))
}

// The first needs a long row of tiles, and the second a long column.
test "the map of a long, thin piece stays on the page" {
  (width, depth) = each((30_000.0, 1000.0), (1000.0, 30_000.0))
  job = Job {
    ..plain_job(),
    rect: Rectangle { width: 30.0, depth: 30.0 },
    round: 30.0,
    height: 29_000.0,
    sheet: Rectangle { width, depth },
  }

  expect read_pages(pages_on(job, paper("200x200"))).size > 180
  inspect_on(job, paper("200x200"))
}

test "the longest description stays on the smallest page" {
  third = 1.0 / 3.0
  job = Job {
    rect: Rectangle { width: 400.0 + third, depth: 300.0 + third },
    round: 250.0 + third,
    height: 300.0 + third,
    offset: Offset { right: -third / 1e5, back: -third / 1e5 },
    tilt: -third / 1e5,
    toward: Heading { degrees: -third / 1e5 },
    thickness: third / 10.0,
    sheet: Rectangle { width: 2000.0, depth: 1000.0 },
  }

  inspect_on(job, paper("200x200"))
}

// The pattern's lines are solid, or have dashes of at least 1 mm, and none of its shapes is filled.
test "trim lines are dotted and crosses are filled, so they don't rely on color" {
  html = pages_on(skewed_job(), paper("A4"))
  expect between(html, `<g class="trim"`, ">").contains(`"round" stroke-dasharray="0.01 1.5"`)
  expect between(html, `<g class="crosses"`, ">") == ` fill="#bd85d0"`
}

test "the guide's key shows each line as the tiles do, beside its meaning" {
  [guide, .., tile] = read_pages(pages_on(skewed_job(), paper("A4"))) else panic("too few pages")
  (class, meaning) = each(
    ("cut", "cut"),
    ("bend-up", "bend up, toward you"),
    ("bend-down", "bend down"),
    ("marks", "mark, don't bend"),
    ("trim", "trim the paper"),
    ("crosses", "match the tiles"),
  )
  style = between(guide, "class=\"{class}\"", ">")
  on_tile = between(tile, "{class}\"", ">")
  expect style == on_tile.replace(` fill="none"`, "").replace(` stroke-linejoin="round"`, "")

  [sample] = ink_in(guide, class) else panic("expected one sample")
  words = ink_in(guide, "key").min_by(ink => (ink.bounds.low - sample.bounds.high).length())
  expect words?.text == meaning
  expect texts_in(guide, "steps").any(step => step.contains("inside face"))
}
