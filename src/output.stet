// Saves a job's drawings, and spells the paths of their folder and their files.
import cli
import file_changes
import io
import markup
import system

const max_pieces = 4
pub const view_file = "view.svg"
pub const tiles_file = "tiles.html"

pub fn piece_file(number: Int) -> Text { "piece-{number}.svg" }

// A file's name can't be joined to a path that ends in /., so this leaves that ending off.
pub fn folder_path(folder: cli.File) -> Path {
  claim if not folder.text().ends_with("/.") { result == folder.path() }

  if not folder.text().ends_with("/.") { return folder.path() }
  var names = folder.setting().split_settings("/")
  while names is [_, .., last] and last == "." { _ = names.pop() }
  var path: system.Setting = names[0]
  for name in names[1..] { path = "{path}/{name}" }
  if path.is_empty() { path = "{path}/" }  // The root keeps its slash.
  "{path}"
}

fn file_in(folder: Path, name: Str) -> Path { "{folder}/{name}" }

// The slash says that it's a folder. Without it, if the folder had just been removed, the lock
// would make a file in its place.
fn lock_path(folder: Path) -> Path { "{folder}/" }

// An earlier job's drawings are all removed before any is written. So a leftover piece can't be
// taken for part of this job, even if this run is cut short.
pub fn save(folder: Path, pieces: [Html], view: Html, tiles: Html?) {
  require pieces.size <= max_pieces

  // It first locks the folder and removes every earlier drawing, in a way that outlasts a power
  // cut.
  claim before io.save(_, _, _) {
    any io.lock(path, _, is_shared) returned _ { not is_shared and path == lock_path(folder) }
      and file_changes.remove_temps returned _
      and any io.remove(path, durable) returned _ { durable and path == file_in(folder, view_file) }
      and any io.remove(path, durable) returned _ {
        durable and path == file_in(folder, tiles_file)
      }
      and every number in 1..=4 {
        any io.remove(path, durable) returned _ {
          durable and path == file_in(folder, piece_file(number))
        }
      }
  }

  // If it succeeds, each drawing was saved under its own number.
  claim if succeeds {
    every i, piece in pieces {
      any io.save(path, contents, _) returned _ {
        path == file_in(folder, piece_file(i + 1)) and contents == piece.xml().bytes
      }
    }
  }

  // So were the view and any tiles, and nothing else is written.
  claim if succeeds {
    any io.save(path, contents, _) returned _ {
      path == file_in(folder, view_file) and contents == view.xml().bytes
    }
  }

  claim if succeeds and tiles is some(pages) {
    any io.save(path, contents, _) returned _ {
      path == file_in(folder, tiles_file) and contents == pages.text().bytes
    }
  }

  claim io.save.calls.size <= pieces.size + if tiles is none { 1 } else { 2 }

  claim never uses files except [
    io.make_folders,
    io.lock,
    io.remove,
    io.save,
    file_changes.remove_temps,
  ]

  io.make_folders(folder)
  _lock = io.lock(lock_path(folder))
  _ = file_changes.remove_temps(folder)  // A killed run can leave a drawing under a hidden name.
  io.remove(file_in(folder, view_file))
  io.remove(file_in(folder, tiles_file))
  for number in 1..=max_pieces { io.remove(file_in(folder, piece_file(number))) }
  for i, piece in pieces { io.save(file_in(folder, piece_file(i + 1)), piece.xml()) }
  io.save(file_in(folder, view_file), view.xml())
  if tiles is some(pages) { io.save(file_in(folder, tiles_file), pages.text()) }
}
