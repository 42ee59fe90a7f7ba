// Saves a job's drawings.
import io
import markup

const max_pieces = 4
pub const view_file = "view.svg"

pub fn piece_file(number: Int) -> Text { "piece-{number}.svg" }

// An earlier job's drawings are all removed before any is written. So a leftover piece can't be
// taken for part of this job, even if this run is cut short.
pub fn save(folder: Path, pieces: [Html], view: Html) {
  require pieces.size <= max_pieces

  io.make_folders(folder)
  _lock = io.lock("{folder}/")
  io.remove("{folder}/{view_file}")
  for number in 1..=max_pieces { io.remove("{folder}/{piece_file(number)}") }
  for i, piece in pieces { io.save("{folder}/{piece_file(i + 1)}", piece.xml()) }
  io.save("{folder}/{view_file}", view.xml())
}
