// What's printed once the drawings are saved.
import ./faces { FaceKind }
import ./geometry { short }
import ./job { Job }
import ./measures { Side }
import ./misfit { overlaps_in_fewer, overlaps_with_seam }
import ./output { piece_file, tiles_file, view_file }
import ./seams { SeamEdge }
import ./piece { Piece }
import ./sheet { rounded_up }
import ./tiling { Tiling }

pub fn summary(
  job: Job,
  pieces: [Piece],
  seam: Side? = none,
  tiling: Tiling? = none,
) -> List<Text> {
  var lines: List<Text> = [job.description(), "{piece_count(pieces)} for a {job.sheet} sheet"]
  for i, piece in pieces {
    size = rounded_up(piece.placement.size, steps_per_mm: 10.0)
    span = piece.pattern.span
    bends = piece.pattern.body.bends.size
    lines.push(
      "  {piece_file(i + 1)}  {size.x}x{size.y}, {bends} bends, from {edge_text(span.start)} to {edge_text(span.end)}"
    )
  }

  lines.push("  {view_file}     the finished adapter")
  if tiling is some(tiles) {
    count = tiles.tile_count().with_noun("tile", "tiles")
    lines.push("  {tiles_file}   {count} on {tiles.paper} paper, {tiles.orientation.name}")
  }

  lines + notes(job, pieces, seam)
}

fn piece_count(pieces: [Piece]) -> Text { pieces.size.with_noun("piece", "pieces") }

fn edge_text(edge: SeamEdge) -> Text {
  "{edge.letter.capital()} ({edge.side.name}{if edge.has_lap { ", lap" } else { "" }})"
}

fn notes(job: Job, pieces: [Piece], seam: Side?) -> List<Text> {
  var lines = List<Text>()
  if count_note(job, pieces) is some(note) { lines.push(note) }
  if seam_note(job, pieces, seam) is some(note) { lines.push(note) }
  lines + flap_notes(job, pieces)
}

// Says when it's an overlap, and not the sheet, that rules out fewer pieces.
fn count_note(job: Job, pieces: [Piece]) -> Text? {
  if pieces.size == 1 or not overlaps_in_fewer(job, pieces.size) { return none }
  "note: no sheet would allow fewer pieces, since one would overlap itself"
}

// Says why there's no seam on the side that was asked for.
fn seam_note(job: Job, pieces: [Piece], seam: Side?) -> Text? {
  side = try seam
  if pieces.any(piece => piece.pattern.span.start.side == side) { return none }
  reason = if overlaps_with_seam(job, pieces.size, side) {
    "a piece would overlap itself"
  } else {
    "it can't be made in {piece_count(pieces)} for this sheet"
  }

  "note: no seam is on the {side.name}, since with one there {reason}"
}

// Says where the pattern had no room for all that was asked for.
fn flap_notes(job: Job, pieces: [Piece]) -> List<Text> {
  flaps = pieces.flat_map(piece => piece.pattern.flaps)
  var lines = List<Text>()
  for (kind, name, wanted) in [
    (FaceKind.lap, "a lap", job.lap),
    (FaceKind.rect_collar, "a rectangular collar", job.rect_collar),
    (FaceKind.round_collar, "a tab of the round collar", job.round_collar),
  ] {
    least =
      flaps.filter(flap => flap.face.kind == kind).min_by(flap => flap.depth)?.depth else continue
    if least < wanted {
      lines.push(
        "note: {name} has room for only {short(least, 2)} of its {wanted} mm, and comes to a point"
      )
    }
  }

  lines
}
