// Numbers the lines that a worker folds. The labels and the table are both made from this list.
import ./body { Body }
import ./faces { Bend, Face }
import ./pattern { Flap, Pattern }

pub table Series | prefix: Str {
  body           | ""
  rect_collar    | "C"
  round_collar   | "T"
}

// A bend of the body is between two triangles, in the order of the numbers.
pub type Place = between(Face, Face) | flap(Flap)

// `degrees` is the angle as it's marked.
pub data Fold { series: Series, number: Int, bend: Bend, degrees: F64, place: Place }

pub fn Fold.name(self) -> Text { "{@series.prefix}{@number}" }

// Each series runs from the piece's first seam to its last. The flaps follow the outline, which
// comes back along the round opening, so the tabs are reversed.
pub fn number_folds(pattern: Pattern) -> List<Fold> {
  collars = pattern.flaps.filter(flap => flap.face.kind is :rect_collar)
  tabs = pattern.flaps.filter(flap => flap.face.kind is :round_collar)
  body_folds(pattern.body)
    + flap_folds(:rect_collar, collars)
    + flap_folds(:round_collar, tabs.reversed())
}

fn body_folds(body: Body) -> List<Fold> {
  var folds = List<Fold>(), turned = 0.0
  for i, bend in body.bends {
    degrees = marked_degrees(bend, turned)
    place = Place.between(body.faces[i], body.faces[i + 1])
    folds.push(Fold { series: :body, number: i + 1, bend, degrees, place })
    turned += bend.angle
  }

  folds
}

fn flap_folds(series: Series, flaps: [Flap]) -> List<Fold> {
  List.filled_by(flaps.size, i => {
    bend = flaps[i].bend
    Fold { series, number: i + 1, bend, degrees: marked_degrees(bend), place: :flap(flaps[i]) }
  })
}

// Returns the degrees to mark on a bend, when the bends before it add up to `turned`. It's the
// total that's rounded, so that errors don't add up around the adapter.
pub fn marked_degrees(bend: Bend, turned: F64 = 0.0) -> F64 {
  before = turned.to_degrees().round_to(2)
  after = (turned + bend.angle).to_degrees().round_to(2)
  (after - before).round_to(2)
}
