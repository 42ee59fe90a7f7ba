import ./measures { Heading, Offset, Rectangle }
import ./samples { Dials, plain_job }
import ./split { split }

fn facets_of(job: Job) -> List<Facet> {
  split(job).flat_map(piece => piece.pattern.faces()).map(face => Facet { face, hue: 0 })
}

test "from above, the right is to the right and the back is at the top" {
  camera = Camera(facets_of(plain_job()), plan_center, bearing: -90.0, elevation: 90.0)
  corner = camera.project(plain_job().corner(:right)) - plan_center
  expect corner.x.is_near(picture_size / 2.0, 1e-9) and corner.y < -90.0
}

test "a round collar that faces away is painted behind the body" {
  job = Job {
    ..plain_job(),
    offset: Offset { right: 0.0, back: 250.0 },
    tilt: 80.0,
    toward: Heading { degrees: 90.0 },
  }

  for (shown, is_collar_last) in [(job, false), (plain_job(), true)] {
    facets = facets_of(shown)
    camera = Camera(facets, corner_center, bearing: -58.0, elevation: 24.0)
    nearest = facets.max_by(facet => camera.layer(shown, facet)) else panic("there are no facets")
    expect (nearest.face.kind is :round_collar) == is_collar_last
  }
}

test "the view names each seam on its side" {
  job = Job { ..plain_job(), sheet: Rectangle { width: 1000.0, depth: 500.0 } }
  view = draw_view(job, split(job)).xml()
  expect [">FRONT, seam A<", ">RIGHT<", ">BACK, seam B<", ">LEFT<"].all(name => view.contains(name))
}

test "the adapter stays within its picture" (dials: Dials) {
  facets = facets_of(dials.job() else return) catch _ { return }
  bounds = Camera(facets, corner_center, bearing: -58.0, elevation: 24.0).bounds(facets)
  expect (bounds.low - corner_center).max_abs_component().is_near(picture_size / 2.0, 1e-6)
  expect (bounds.high - corner_center).max_abs_component().is_near(picture_size / 2.0, 1e-6)
}
