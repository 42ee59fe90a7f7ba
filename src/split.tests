import ./geometry { Flat, direction }
import ./measures { Offset, Rectangle }
import ./misfit { size_needed }
import ./polygon { Bounds, crosses_itself }
import ./samples { Dials, plain_job, skewed_job }
import ./seams { Joint }

fn on_sheet(width: F64, depth: F64) -> Job {
  Job { ..plain_job(), sheet: Rectangle { width, depth } }
}

fn quarter_counts(job: Job) -> List<Int> {
  split(job).pieces.map(piece => piece.pattern.span.quarter_count())
}

test "a smaller sheet takes more pieces" {
  expect quarter_counts(on_sheet(2000.0, 1000.0)) == [4]
  expect quarter_counts(on_sheet(1000.0, 500.0)) == [2, 2]
  expect quarter_counts(on_sheet(500.0, 450.0)) == [1, 1, 1, 1]
  expect split(on_sheet(300.0, 300.0)) fails :needs_sheet(_)
}

test "the seam goes on the shortest side" {
  job = Job { ..plain_job(), offset: Offset { right: -75.0, back: 0.0 } }
  expect split(job).pieces[0].pattern.span.start.side == :left
}

test "a piece that would overlap itself is split, however large the sheet" {
  job = Job { ..on_sheet(9000.0, 9000.0), height: 10.0 }
  expect quarter_counts(job) == [2, 2]
}

test "the sheet that a refusal suggests is large enough" {
  _ = split(on_sheet(300.0, 300.0)) catch misfit {
    :needs_sheet(size) = misfit else panic("expected a size")
    expect split(on_sheet(size.x, size.y)).pieces.size == 4
    return
  }

  expect false
}

// A tab beside a seam has one square end, so a plan with fewer seams can have room for deeper tabs.
test "a small sheet isn't blamed on a collar that a larger sheet has room for" {
  job = Job {
    ..on_sheet(2000.0, 2000.0),
    rect: Rectangle { width: 580.0, depth: 520.0 },
    round: 230.0,
    height: 180.0,
    offset: Offset { right: 40.0, back: -30.0 },
    round_collar: 138.0,
  }

  expect split(job).pieces.size == 1
  expect split(Job { ..job, sheet: Rectangle { width: 400.0, depth: 400.0 } }) fails :needs_sheet(_)
}

test "any refusal for the sheet's size suggests one that's large enough" (dials: Dials) {
  job = Job { ..dials.job() else return, sheet: Rectangle { width: 90.0, depth: 60.0 } }
  _ = split(job) catch misfit {
    :needs_sheet(size) = misfit else return
    expect split(Job { ..job, sheet: Rectangle { width: size.x, depth: size.y } }) succeeds
    return
  }
}

// The sheet is drawn tightly around the pieces of some plan, each turned by some angle.
test "there are no more pieces than in a plan that's known to fit" (
  dials: Dials,
  plan: Plan,
  turns: [u8; 4],
) {
  if plan.piece_count() is 0 | 3 { return }
  job = dials.job() else return
  var needed = Flat.zero()
  for i, span in plan.spans() {
    outline = Pattern(job, Surface(job), span).outline
    if crosses_itself(outline) { return }
    needed =
      needed.max(Bounds.of(outline.map(point => point.rotate(direction(F64(turns[i]))))).size())
  }

  sheet = Rectangle { width: needed.x + 1e-6, depth: needed.y + 1e-6 }
  pieces = split(Job { ..job, sheet }).pieces
  expect pieces.size <= plan.piece_count() and pieces.size is 1 | 2 | 4
  for piece in pieces {
    for point in piece.pattern.outline {
      placed = piece.placement.apply(point)
      expect 0.0 <= placed.x <= sheet.width and 0.0 <= placed.y <= sheet.depth
    }
  }
}

fn spans_of(pieces: [Piece]) -> List<Span> { pieces.map(piece => piece.pattern.span) }

fn seam_sides(pieces: [Piece]) -> List<Side> { spans_of(pieces).map(span => span.start.side) }

test "one piece has its seam on the side that's asked for, even if another is shorter" {
  side = each(Side.all)
  expect seam_sides(split(skewed_job(), side).pieces) == [side]
}

test "two pieces have a seam on the side that's asked for, and are still counted from the front" {
  job = on_sheet(1000.0, 500.0)
  expect seam_sides(split(job, each(Side.front, Side.back)).pieces) == [:front, :back]
  expect seam_sides(split(job, each(Side.right, Side.left)).pieces) == [:right, :left]
}

fn has_a_lap_each(spans: [Span]) -> Bool {
  spans.all(span => [span.start, span.end].count(edge => edge.has_lap) == 1)
}

// This tries every plan, and ranks those that fit as NOTES.md does.
fn best_plan(job: Job, side: Side) -> Plan? {
  surface = Surface(job)
  fitting =
    all_plans().filter(plan => plan.piece_count() is 1 | 2 | 4 and can_cut(job, surface, plan))
  fitting.min_by(plan => {
    seams = Side.all.filter(seam => plan.joint(seam) is not :uncut)
    is_uneven = seams is [one, other] and other != one.opposite()
    length = seams.sum(seam => surface.seam_length(seam)).round()
    laps_on_starts = seams.count(seam => plan.joint(seam) is :lap_on_start)
    (
      seams.size,
      not seams.has(side),
      is_uneven,
      length,
      not has_a_lap_each(plan.spans()),
      laps_on_starts,
    )
  })
}

// The sheet only just holds some plan's pieces, so that other sides' seams often don't fit.
test "the side that's asked for ranks below the number of pieces, and above all else" (
  dials: Dials,
  plan: Plan,
  side: Side,
) {
  roomy = Job { ..dials.job() else return, tolerance: 9.0 }
  if plan.piece_count() is 0 | 3 { return }
  size = size_needed(roomy, Surface(roomy), plan) else return
  job = Job { ..roomy, sheet: Rectangle { width: size.x + 1.0, depth: size.y + 1.0 } }
  best = best_plan(job, side) else panic("the sheet was made for a plan")
  (usual, chosen) = (split(job).pieces, split(job, side))
  pieces = chosen.pieces
  expect spans_of(chosen.usual_pieces() else pieces) == spans_of(usual)
  expect spans_of(pieces) == best.spans()
  expect pieces.size == usual.size
  if seam_sides(usual).has(side) or not best.is_cut(side) {
    expect spans_of(pieces) == spans_of(usual)
  }
}

// The sheet only just holds a plan with a lap on each piece, so that the other end often doesn't
// fit.
test "each piece gets one lap whenever that fits, and at its to end if it can" (
  dials: Dials,
  is_cut: [Bool; 4],
  seam: Side?,
) {
  roomy = Job { ..dials.job() else return, tolerance: 9.0 }
  known = with_laps(Side.all.filter(side => is_cut[Int(side)]), each(:lap_on_start, :lap_on_end))
  if known.piece_count() is 0 | 3 { return }
  size = size_needed(roomy, Surface(roomy), known) else return
  job = Job { ..roomy, sheet: Rectangle { width: size.x + 0.1, depth: size.y + 0.1 } }
  pieces = split(job, seam).pieces
  plans = [Joint.lap_on_end, :lap_on_start].map(joint => with_laps(seam_sides(pieces), joint))
  if plans.first_where(plan => can_cut(job, Surface(job), plan)) is some(plan) {
    expect spans_of(pieces) == plan.spans()
  }
}

fn with_laps(sides: [Side], joint: Joint) -> Plan {
  joints = Side.all.map(side => if sides.has(side) { joint } else { Joint.uncut })
  Plan { front: joints[0], right: joints[1], back: joints[2], left: joints[3] }
}
