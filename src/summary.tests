import ./measures { Rectangle }
import ./samples { Dials, plain_job }
import ./split { split }

fn notes_for(job: Job) -> List<Text> { notes(job, split(job)) }

test "a lap or a collar that's cut short gets a note" {
  expect notes_for(plain_job()) == []
  expect notes_for(Job { ..plain_job(), rect_collar: 0.0, round_collar: 0.0 }) == []

  [lap] = notes_for(Job { ..plain_job(), lap: 200.0 }) else panic("expected one note")
  expect lap.starts_with("note: a lap has room for only ") and lap.contains("of its 200 mm")

  flaring = Job { ..plain_job(), rect: Rectangle { width: 60.0, depth: 60.0 }, rect_collar: 250.0 }
  [collar] = notes_for(flaring) else panic("expected one note")
  expect collar.starts_with("note: a rectangular collar has room for only ")
}

test "there's a note for just those flaps that come to a point" (dials: Dials) {
  job = dials.job() else return
  pieces = split(job) catch _ { return }
  faces = pieces.flat_map(piece => piece.pattern.faces())
  for (kind, start) in [
    (FaceKind.lap, "note: a lap "),
    (FaceKind.rect_collar, "note: a rectangular collar "),
    (FaceKind.round_collar, "note: a tab of the round collar "),
  ] {
    is_pointed = faces.any(face => face.kind == kind and face.points.size == 3)
    expect summary(job, pieces).any(line => line.starts_with(start)) == is_pointed
  }
}
