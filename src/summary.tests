import ./measures { Offset, Rectangle }
import ./pattern { Pattern }
import ./printout { between }
import ./samples { Dials, plain_job, thin_job }
import ./seams { Joint, Plan }
import ./split { split }
import ./surface { Surface }

fn flap_notes_for(job: Job) -> List<Text> { flap_notes(job, split(job).pieces) }

test "a lap or a collar that's cut short gets a note" {
  expect flap_notes_for(plain_job()) == []
  expect flap_notes_for(Job { ..plain_job(), rect_collar: 0.0, round_collar: 0.0 }) == []

  [lap] = flap_notes_for(Job { ..plain_job(), lap: 200.0 }) else panic("expected one note")
  expect lap.starts_with("note: a lap has room for only ") and lap.contains("of its 200 mm")

  flaring = Job { ..plain_job(), rect: Rectangle { width: 60.0, depth: 60.0 }, rect_collar: 250.0 }
  [collar] = flap_notes_for(flaring) else panic("expected one note")
  expect collar.starts_with("note: a rectangular collar has room for only ")
}

test "there's a note for just those flaps that come to a point" (dials: Dials) {
  job = dials.job() else return
  pieces = split(job).pieces catch _ { return }
  faces = pieces.flat_map(piece => piece.pattern.faces())
  for (kind, start) in [
    (FaceKind.lap, "note: a lap "),
    (FaceKind.rect_collar, "note: a rectangular collar "),
    (FaceKind.round_collar, "note: a tab of the round collar "),
  ] {
    is_pointed = faces.any(face => face.kind == kind and face.points.size == 3)
    expect summary(job, pieces).any(line => line.starts_with(start)) == is_pointed
  }
}

// Returns the smallest sheet that holds each size that the summary gives.
fn printed_sheet(job: Job, pieces: [Piece]) -> Rectangle {
  var sheet = Rectangle { width: 1.0, depth: 1.0 }
  for line in summary(job, pieces)[2..2 + pieces.size] {
    size = Rectangle.read(between(line, ".svg  ", ",")) else panic("{line} has no size")
    sheet = Rectangle { width: max(sheet.width, size.width), depth: max(sheet.depth, size.depth) }
  }

  sheet
}

test "an offcut of the size that's printed makes the adapter in one piece" {
  job = thin_job()
  expect split(job).pieces.size == 1
  expect split(Job { ..job, sheet: printed_sheet(job, split(job).pieces) }).pieces.size == 1
}

test "any job's pieces fit the sizes that are printed for them" (dials: Dials) {
  job = dials.job() else return
  pieces = split(job).pieces catch _ { return }
  sheet = printed_sheet(job, pieces)
  expect split(Job { ..job, sheet }).pieces.size <= pieces.size
  expect pieces.any(piece => piece.placement.size.x.is_near(sheet.width, 0.101))
  expect pieces.any(piece => piece.placement.size.y.is_near(sheet.depth, 0.101))
}

// Returns the plans that a worker could cut from the largest sheet, by trying each.
fn plans_for_any_sheet(job: Job) -> List<Plan> {
  surface = Surface(job)
  sheet = Rectangle { width: 100_000.0, depth: 100_000.0 }
  plans = Joint.all.flat_map(left => Joint.all.flat_map(back => Joint.all.flat_map(right => {
    Joint.all.map(front => Plan { front, right, back, left })
  })))

  plans.filter(plan => {
    plan.piece_count() is 1 | 2 | 4
      and plan.spans().all(span => Piece.on_sheet(Pattern(job, surface, span), sheet) is not none)
  })
}

fn check_notes_on_sheets(job: Job) {
  possible = plans_for_any_sheet(job)
  seams: List<Side?> = [none, :front, :right, :back, :left]
  for seam in seams {
    pieces = split(job, seam).pieces catch _ { return }
    var wanted = List<Text>()
    if pieces.size > 1 and not possible.any(plan => plan.piece_count() < pieces.size) {
      wanted.push("note: no sheet would allow fewer pieces, since one would overlap itself")
    }

    if seam is some(side) and pieces.all(piece => piece.pattern.span.start.side != side) {
      would_help = possible.any(plan => plan.piece_count() == pieces.size and plan.is_cut(side))
      reason = if would_help {
        "it can't be made in {pieces.size.with_noun("piece", "pieces")} for this sheet"
      } else {
        "a piece would overlap itself"
      }

      wanted.push("note: no seam is on the {side.name}, since with one there {reason}")
    }

    expect summary(job, pieces, seam)[3 + pieces.size..] == wanted + flap_notes(job, pieces)
  }
}

// A low adapter with its round opening over the rectangle is nearly a flat ring, so its ends often
// run into each other.
test "the summary says that no sheet would help just when none would" (dials: Dials) {
  low = Dials { ..dials, right: dials.right / 4, back: dials.back / 4, height: 0, tilt: 0 }
  job = Job {
    ..low.job() else return,
    rect: Rectangle { width: 500.0 + F64(dials.width), depth: 500.0 + F64(dials.depth) },
    round: 160.0,
    height: 10.0 + F64(dials.height) / 2.0,
    tolerance: 9.0,
  }

  check_notes_on_sheets(job)
}

test "the notes on fewer pieces, the seam and a collar come in that order" {
  job = Job {
    ..plain_job(),
    rect: Rectangle { width: 200.0, depth: 100.0 },
    round: 1200.0,
    height: 50.0,
    offset: Offset { right: 100.0, back: -300.0 },
    sheet: Rectangle { width: 9000.0, depth: 9000.0 },
    rect_collar: 60.0,
  }

  expect summary(job, split(job, :front).pieces, :front).count(line => line.starts_with("note: "))
    == 3
  check_notes_on_sheets(job)
}

// Its tabs are so crowded that every half has an overlap.
test "four pieces get the note too, if no sheet would make them two" {
  job = Job {
    ..plain_job(),
    rect: Rectangle { width: 1050.0, depth: 850.0 },
    round: 80.0,
    height: 110.0,
    offset: Offset { right: 70.0, back: 80.0 },
    round_collar: 41.0,
  }

  lines = summary(job, split(job).pieces)
  expect lines[1].starts_with("4 pieces") and lines[7].starts_with("note: no sheet would allow")
  check_notes_on_sheets(job)
}
