import ./geometry { direction }
import ./measures { Offset, Rectangle }
import ./polygon { Bounds }
import ./samples { Dials, plain_job }

fn on_sheet(width: F64, depth: F64) -> Job {
  Job { ..plain_job(), sheet: Rectangle { width, depth } }
}

fn quarter_counts(job: Job) -> List<Int> {
  split(job).map(piece => piece.pattern.span.quarter_count())
}

test "a smaller sheet takes more pieces" {
  expect quarter_counts(on_sheet(2000.0, 1000.0)) == [4]
  expect quarter_counts(on_sheet(1000.0, 500.0)) == [2, 2]
  expect quarter_counts(on_sheet(500.0, 450.0)) == [1, 1, 1, 1]
  expect split(on_sheet(300.0, 300.0)) fails :needs_sheet(_)
}

test "the seam goes on the shortest side" {
  job = Job { ..plain_job(), offset: Offset { right: -75.0, back: 0.0 } }
  expect split(job)[0].pattern.span.start.side == :left
}

test "a piece that would overlap itself is split, however large the sheet" {
  job = Job { ..on_sheet(9000.0, 9000.0), height: 10.0 }
  expect quarter_counts(job) == [2, 2]
}

test "the sheet that a refusal suggests is large enough" {
  _ = split(on_sheet(300.0, 300.0)) catch misfit {
    :needs_sheet(size) = misfit else panic("expected a size")
    expect split(on_sheet(size.x, size.y)).size == 4
    return
  }

  expect false
}

// A tab beside a seam has one square end, so a plan with fewer seams can have room for deeper tabs.
test "a small sheet isn't blamed on a collar that a larger sheet has room for" {
  job = Job {
    ..on_sheet(2000.0, 2000.0),
    rect: Rectangle { width: 580.0, depth: 520.0 },
    round: 230.0,
    height: 180.0,
    offset: Offset { right: 40.0, back: -30.0 },
    round_collar: 138.0,
  }

  expect split(job).size == 1
  expect split(Job { ..job, sheet: Rectangle { width: 400.0, depth: 400.0 } }) fails :needs_sheet(_)
}

test "any refusal for the sheet's size suggests one that's large enough" (dials: Dials) {
  job = Job { ..dials.job() else return, sheet: Rectangle { width: 90.0, depth: 60.0 } }
  _ = split(job) catch misfit {
    :needs_sheet(size) = misfit else return
    expect split(Job { ..job, sheet: Rectangle { width: size.x, depth: size.y } }) succeeds
    return
  }
}

// The sheet is drawn tightly around the pieces of some plan, each turned by some angle.
test "there are no more pieces than in a plan that's known to fit" (
  dials: Dials,
  plan: Plan,
  turns: [u8; 4],
) {
  if plan.piece_count() is 0 | 3 { return }
  job = dials.job() else return
  var needed = Flat.zero()
  for i, span in plan.spans() {
    outline = Pattern(job, Surface(job), span).outline
    if crosses_itself(outline) { return }
    needed =
      needed.max(Bounds.of(outline.map(point => point.rotate(direction(F64(turns[i]))))).size())
  }

  sheet = Rectangle { width: needed.x + 1e-6, depth: needed.y + 1e-6 }
  pieces = split(Job { ..job, sheet })
  expect pieces.size <= plan.piece_count() and pieces.size is 1 | 2 | 4
  for piece in pieces {
    for point in piece.pattern.outline {
      placed = piece.placement.apply(point)
      expect 0.0 <= placed.x <= sheet.width and 0.0 <= placed.y <= sheet.depth
    }
  }
}
