// Numbers the lines that a worker folds. The labels and the table are both made from this list.
import ./body { Body }
import ./faces { Bend, Face }
import ./pattern { Flap, Pattern }

pub table Series | prefix: Str {
  body           | ""
  rect_collar    | "C"
  round_collar   | "T"
}

// A bend of the body is between two triangles, in the order of the numbers.
pub type Place = between(Face, Face) | flap(Flap)

// `degrees` is the angle as it's marked.
pub data Fold { series: Series, number: Int, bend: Bend, degrees: F64, place: Place }

pub fn Fold.name(self) -> Text { "{@series.prefix}{@number}" }

spec fn Fold.is_for(self, bend: Bend, series: Series, number: Int) -> Bool {
  identical(@bend, bend) and @series == series and @number == number
}

// Each series runs from the piece's first seam to its last. The flaps follow the outline, which
// comes back along the round opening, so the tabs are reversed.
pub fn number_folds(pattern: Pattern) -> List<Fold> {
  spec bends = pattern.body.bends
  spec on_rect = pattern.flaps.filter(flap => flap.face.kind is :rect_collar)
  spec on_round = pattern.flaps.filter(flap => flap.face.kind is :round_collar)

  // Each bend and each collar's fold is listed, in order, and nothing else is.
  claim result.size == bends.size + on_rect.size + on_round.size
  claim every i, bend in bends { result[i].is_for(bend, :body, i + 1) }
  claim every i, flap in on_rect {
    result[bends.size + i].is_for(flap.bend, :rect_collar, i + 1)
  }

  claim every i, flap in on_round {
    result[result.size - 1 - i].is_for(flap.bend, :round_collar, on_round.size - i)
  }

  // A number never leads to two entries.
  claim every j, later in result {
    every i in 0..j {
      result[i].series != later.series or result[i].number != later.number
    }
  }

  // A number is never put on another line's flap.
  claim every fold in result {
    if fold.place is :flap(flap) { identical(flap.bend, fold.bend) }
  }

  collars = pattern.flaps.filter(flap => flap.face.kind is :rect_collar)
  tabs = pattern.flaps.filter(flap => flap.face.kind is :round_collar)
  body_folds(pattern.body)
    + flap_folds(:rect_collar, collars)
    + flap_folds(:round_collar, tabs.reversed())
}

fn body_folds(body: Body) -> List<Fold> {
  var folds = List<Fold>(), turned = 0.0
  for i, bend in body.bends {
    degrees = marked_degrees(bend, turned)
    place = Place.between(body.faces[i], body.faces[i + 1])
    folds.push(Fold { series: :body, number: i + 1, bend, degrees, place })
    turned += bend.angle
  }

  folds
}

fn flap_folds(series: Series, flaps: [Flap]) -> List<Fold> {
  List.filled_by(flaps.size, i => {
    bend = flaps[i].bend
    Fold { series, number: i + 1, bend, degrees: marked_degrees(bend), place: :flap(flaps[i]) }
  })
}

// Returns the degrees to mark on a bend, when the bends before it add up to `turned`.
pub fn marked_degrees(bend: Bend, turned: F64 = 0.0) -> F64 {
  marked_step(turned.to_degrees(), (turned + bend.angle).to_degrees(), places: 2)
}

// Returns the figure to mark for a step from one running total to the next. It's the totals that
// are rounded, so that errors don't add up around the adapter.
pub fn marked_step(before: F64, after: F64, places: Int) -> F64 {
  (after.round_to(places) - before.round_to(places)).round_to(places)
}
