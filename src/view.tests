import ./measures { Heading, Offset, Rectangle }
import ./printout { between, read_point }
import ./samples { Dials, plain_job }
import ./split { split }

fn facets_of(job: Job) -> List<Facet> {
  split(job).pieces.flat_map(piece => piece.pattern.faces()).map(face => Facet { face, hue: 0 })
}

test "from above, the right is to the right and the back is at the top" {
  camera = Camera(facets_of(plain_job()), plan_center, bearing: -90.0, elevation: 90.0)
  corner = camera.project(plain_job().corner(:right)) - plan_center
  expect corner.x.is_near(picture_size / 2.0, 1e-9) and corner.y < -90.0
}

test "a round collar that faces away is painted behind the body" {
  job = Job {
    ..plain_job(),
    offset: Offset { right: 0.0, back: 250.0 },
    tilt: 80.0,
    toward: Heading { degrees: 90.0 },
  }

  for (shown, is_collar_last) in [(job, false), (plain_job(), true)] {
    facets = facets_of(shown)
    camera = Camera(facets, corner_center, bearing: -58.0, elevation: 24.0)
    nearest = facets.max_by(facet => camera.layer(shown, facet)) else panic("there are no facets")
    expect (nearest.face.kind is :round_collar) == is_collar_last
  }
}

test "the view names each seam on its side" {
  job = Job { ..plain_job(), sheet: Rectangle { width: 1000.0, depth: 500.0 } }
  view = draw_view(job, split(job).pieces).xml()
  expect [">FRONT, seam A<", ">RIGHT<", ">BACK, seam B<", ">LEFT<"].all(name => view.contains(name))
}

fn four_piece_view() -> Text {
  job = Job { ..plain_job(), sheet: Rectangle { width: 500.0, depth: 450.0 } }
  draw_view(job, split(job).pieces).xml()
}

// Returns where this text is in one picture, from its center and with y up.
fn place_of(text: Str, view: Str, center: Flat) -> Flat {
  [place] = view.lines()
      .filter(line => line.contains(">{text}</text>"))
      .map(
        line => read_point(between(line, "translate(", ")"), " ") - Flat { ..center, y: -center.y }
      )
      .filter(offset => offset.x.abs() < 165.0)
    else panic("{text} should be in the picture once")
  place
}

test "from above, each side's name and letter are on that side" {
  (name, letter, x, y) = each(
    ("FRONT", "A", 0.0, -1.0),
    ("RIGHT", "B", 1.0, 0.0),
    ("BACK", "C", 0.0, 1.0),
    ("LEFT", "D", -1.0, 0.0),
  )
  for text in ["{name}, seam {letter}", letter] {
    way = place_of(text, four_piece_view(), plan_center).normalize_or_zero()
    expect (way - Flat { x, y }).length() < 1e-3
  }
}

test "from the corner, the near sides are named below their seams" {
  (name, letter, way) = each(("FRONT", "A", -1.0), ("RIGHT", "B", 1.0))
  view = four_piece_view()
  (at_name, at_letter) =
    (place_of(name, view, corner_center), place_of(letter, view, corner_center))
  expect at_name.x * way > 0.0 and at_letter.x * way > 0.0 and at_name.y < at_letter.y
}

test "each piece has the color that the key gives it" {
  view = four_piece_view()
  keys = view.split_text(`height="14" fill="hsl(`).list()[1..]
  expect keys.size == 4
  for i, key in keys {
    expect key.contains(">piece {i + 1}<")

    // Both pictures show a quarter's 13 narrow triangles and their tabs, and two half flats and
    // their collars.
    expect view.count("stroke=\"hsl({key.cut(',').0},") == 2 * (2 * 13 + 2 * 2)
  }
}

test "the adapter stays within its picture" (dials: Dials) {
  facets = facets_of(dials.job() else return) catch _ { return }
  bounds = Camera(facets, corner_center, bearing: -58.0, elevation: 24.0).bounds(facets)
  expect (bounds.low - corner_center).max_abs_component().is_near(picture_size / 2.0, 1e-6)
  expect (bounds.high - corner_center).max_abs_component().is_near(picture_size / 2.0, 1e-6)
}
