import ./measures { Rectangle }
import ./printout { between }
import ./samples { Dials, plain_job }
import ./split { split }

fn notes_for(job: Job) -> List<Text> { notes(job, split(job)) }

test "a lap or a collar that's cut short gets a note" {
  expect notes_for(plain_job()) == []
  expect notes_for(Job { ..plain_job(), rect_collar: 0.0, round_collar: 0.0 }) == []

  [lap] = notes_for(Job { ..plain_job(), lap: 200.0 }) else panic("expected one note")
  expect lap.starts_with("note: a lap has room for only ") and lap.contains("of its 200 mm")

  flaring = Job { ..plain_job(), rect: Rectangle { width: 60.0, depth: 60.0 }, rect_collar: 250.0 }
  [collar] = notes_for(flaring) else panic("expected one note")
  expect collar.starts_with("note: a rectangular collar has room for only ")
}

test "there's a note for just those flaps that come to a point" (dials: Dials) {
  job = dials.job() else return
  pieces = split(job) catch _ { return }
  faces = pieces.flat_map(piece => piece.pattern.faces())
  for (kind, start) in [
    (FaceKind.lap, "note: a lap "),
    (FaceKind.rect_collar, "note: a rectangular collar "),
    (FaceKind.round_collar, "note: a tab of the round collar "),
  ] {
    is_pointed = faces.any(face => face.kind == kind and face.points.size == 3)
    expect summary(job, pieces).any(line => line.starts_with(start)) == is_pointed
  }
}

// Returns the smallest sheet that holds each size that the summary gives.
fn printed_sheet(job: Job, pieces: [Piece]) -> Rectangle {
  var sheet = Rectangle { width: 1.0, depth: 1.0 }
  for line in summary(job, pieces)[2..2 + pieces.size] {
    size = Rectangle.read(between(line, ".svg  ", ",")) else panic("{line} has no size")
    sheet = Rectangle { width: max(sheet.width, size.width), depth: max(sheet.depth, size.depth) }
  }

  sheet
}

test "an offcut of the size that's printed makes the adapter in one piece" {
  job = Job { ..plain_job(), thickness: 0.8 }
  expect split(job).size == 1
  expect split(Job { ..job, sheet: printed_sheet(job, split(job)) }).size == 1
}

test "any job's pieces fit the sizes that are printed for them" (dials: Dials) {
  job = dials.job() else return
  pieces = split(job) catch _ { return }
  sheet = printed_sheet(job, pieces)
  expect split(Job { ..job, sheet }).size <= pieces.size
  expect pieces.any(piece => piece.placement.size.x.is_near(sheet.width, 0.101))
  expect pieces.any(piece => piece.placement.size.y.is_near(sheet.depth, 0.101))
}
