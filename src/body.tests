import ./samples { Dials, plain_job }
import ./seams { Plan }

fn Edge.length(self) -> F64 { (@to.flat - @from.flat).length() }

fn area(bodies: [Body]) -> F64 {
  var total = 0.0
  for body in bodies {
    for edge in body.edges { total += edge.to.flat.cross(edge.from.flat) / 2.0 }
  }

  total
}

test "the lengths are those worked out by hand" {
  body = Body(Surface(plain_job()), Plan { front: :lap_on_end }.spans()[0])
  for i, length in [200.5, 301.0, 401.0, 301.0, 200.5, 25.0.hypot(300.0)] {
    expect body.edges[i].length().is_near(length, 1e-9)
  }

  first = body.bends[0]
  true_length = (200.5 * 200.5 + 25.0 * 25.0 + 300.0 * 300.0).sqrt()
  expect (first.to.flat - first.from.flat).length().is_near(true_length, 1e-9)
  expect body.faces.size == 52 + 5 and body.bends.size == 52 + 4
}

test "the edges close, and every bend is inward" (dials: Dials, plan: Plan) {
  surface = Surface(dials.job() else return)
  for span in plan.spans() {
    body = Body(surface, span)
    for i, edge in body.edges { expect edge.to == body.edges[(i + 1) % body.edges.size].from }
    expect body.bends.all(bend => bend.angle > 0.0)
  }
}

test "the pieces have the same area however the adapter is cut" (dials: Dials, plan: Plan) {
  if plan.piece_count() == 0 { return }
  surface = Surface(dials.job() else return)
  whole = area([Body(surface, Plan { front: :lap_on_end }.spans()[0])])
  expect whole > 0.0
  expect area(plan.spans().map(span => Body(surface, span))).is_near(whole, 0.001)
}
