// Numbers the lines that a worker folds, and works out the figures that they're marked with. The
// labels and the table are both made from this list.
import ./faces { Bend, Face }
import ./page_points { length_on_page }
import ./pattern { Flap }
import ./piece { Piece }

// The body's angles add up as it closes, and a worker steps off the tabs one after another. So
// those figures keep a running total, and the rest are each rounded by themselves.
pub table Series | prefix: Str | totals_angles: Bool | totals_lengths: Bool {
  body           | ""          | true                | false
  rect_collar    | "C"         | false               | false
  round_collar   | "T"         | false               | true
}

// A bend of the body is between two triangles, in the order of the numbers.
pub type Place = between(Face, Face) | flap(Flap)

// `degrees` and `length` are the figures as they're marked.
pub data Fold { series: Series, number: Int, bend: Bend, place: Place, degrees: F64, length: F64 }

pub fn Fold.name(self) -> Text { "{@series.prefix}{@number}" }

pub fn Fold.angle_text(self) -> Text {
  if @degrees > 0.0 { return "UP {@degrees}°" }
  if @degrees < 0.0 { return "DOWN {-@degrees}°" }
  "0°"
}

pub fn Fold.name_and_angle(self) -> Text { "{@name()}: {@angle_text()}" }

// Returns its entry in the table of bends.
pub fn Fold.entry(self) -> Text { "{@name_and_angle()} · {@length}" }

spec fn Fold.is_for(self, bend: Bend, series: Series, number: Int) -> Bool {
  identical(@bend, bend) and @series == series and @number == number
}

// Each series runs from the piece's first seam to its last. The flaps follow the outline, which
// comes back along the round opening, so the tabs are reversed.
pub fn number_folds(piece: Piece, tolerance: F64) -> List<Fold> {
  spec bends = piece.pattern.body.bends
  spec on_rect = piece.pattern.flaps.filter(flap => flap.face.kind is :rect_collar)
  spec on_round = piece.pattern.flaps.filter(flap => flap.face.kind is :round_collar)

  // Each bend and each collar's fold is listed, in order, and nothing else is.
  claim result.size == bends.size + on_rect.size + on_round.size
  claim every i, bend in bends { result[i].is_for(bend, :body, i + 1) }
  claim every i, flap in on_rect {
    result[bends.size + i].is_for(flap.bend, :rect_collar, i + 1)
  }

  claim every i, flap in on_round {
    result[result.size - 1 - i].is_for(flap.bend, :round_collar, on_round.size - i)
  }

  // A number never leads to two entries.
  claim every j, later in result {
    every i in 0..j {
      result[i].series != later.series or result[i].number != later.number
    }
  }

  // A number is never put on another line's flap.
  claim every fold in result {
    if fold.place is :flap(flap) { identical(flap.bend, fold.bend) }
  }

  body = piece.pattern.body
  in_body = List.filled_by(body.bends.size, i => {
    (body.bends[i], Place.between(body.faces[i], body.faces[i + 1]))
  })

  collars = piece.pattern.flaps.filter(flap => flap.face.kind is :rect_collar)
  tabs = piece.pattern.flaps.filter(flap => flap.face.kind is :round_collar)
  mark_series(piece, :body, in_body, tolerance)
    + mark_series(piece, :rect_collar, hinges(collars), tolerance)
    + mark_series(piece, :round_collar, hinges(tabs.reversed()), tolerance)
}

fn hinges(flaps: [Flap]) -> List<(Bend, Place)> { flaps.map(flap => (flap.bend, Place.flap(flap))) }

fn mark_series(piece: Piece, series: Series, lines: [(Bend, Place)], tolerance: F64) -> List<Fold> {
  claim result.size == lines.size
  claim every i, fold in result {
    fold.is_for(lines[i].0, series, i + 1) and identical(fold.place, lines[i].1)
  }

  places = if tolerance < 0.1 { 2 } else { 1 }
  var folds = List<Fold>(), turned = 0.0, stepped = 0.0
  for i, (bend, place) in lines {
    true_length = length_on_page(piece, bend)
    degrees = marked_degrees(bend, turned)
    length = marked_step(stepped, stepped + true_length, places)
    folds.push(Fold { series, number: i + 1, bend, place, degrees, length })
    if series.totals_angles { turned += bend.angle }
    if series.totals_lengths { stepped += true_length }
  }

  folds
}

// Returns the degrees to mark on a bend, when the bends before it add up to `turned`.
pub fn marked_degrees(bend: Bend, turned: F64) -> F64 {
  marked_step(turned.to_degrees(), (turned + bend.angle).to_degrees(), places: 2)
}

// Returns the figure to mark for a step from one running total to the next. It's the totals that
// are rounded, so that errors don't add up around the adapter.
fn marked_step(before: F64, after: F64, places: Int) -> F64 {
  (after.round_to(places) - before.round_to(places)).round_to(places)
}
