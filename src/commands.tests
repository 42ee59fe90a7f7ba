// Command lines for the tests that run main, and ways to read what it saved in the folder out.
import server/scenarios { main_host, read_file }
import ./printout { between }

// These are `thin_job` and `hood_job` of samples.tests. An option that's added to one replaces its
// own.
pub const thin_options = "--rect 400x300 --round 250 --height 300 --thickness 0.8 --sheet 2000x1000"
pub const thin = "out {thin_options}"
pub const hood = "{thin} --offset 120,-45 --tilt 20 --toward back"

// This is the README's example.
pub const halved_hood = "{hood} --sheet 1000x600"
pub const halved_hood_summary = """
  400x300 to Ø250, height 300, offset 120,-45, tilt 20° toward back, 0.8 mm metal
  2 pieces for a 1000x600 sheet
    piece-1.svg  700.1x394.5, 29 bends, from A (front) to B (back, lap)
    piece-2.svg  601.5x496.3, 29 bends, from B (back) to A (front, lap)
    view.svg     the finished adapter

  """

// On paper of about 205 mm, this is close to the limit of 300 tiles.
pub const large =
  "out --rect 2000x1500 --round 1000 --height 1200 --offset 500,200 --thickness 1 --sheet 9000x9000"

fn saved_pieces() -> List<Text?> { List.filled_by(4, i => read_file("out/piece-{i + 1}.svg")) }

// These two have a place for each file that a run may save, which is none if the file is missing.
pub fn saved_svgs() -> List<Text?> { saved_pieces() + [read_file("out/view.svg")] }
pub fn saved_files() -> List<Text?> { saved_svgs() + [read_file("out/tiles.html")] }

pub fn saved_drawings() -> List<Text> { saved_pieces().filter_map(drawing => drawing) }

pub fn piece_titles() -> List<Text> {
  saved_drawings().map(drawing => between(drawing, "<title>", "<"))
}

pub fn saved_tiles() -> Text { read_file("out/tiles.html") else panic("there are no tiles") }

// This finds hidden files too, and any that the program didn't make.
pub fn all_in_folder() -> List<Text> {
  main_host().edit_disk(disk => disk.files.keys()).filter(path => path.contains("out/")).sorted()
}

pub fn has_folder() -> Bool { main_host().edit_disk(disk => disk.folders.has("out")) }

// Returns names such as T1, T2 and T3.
pub fn numbers(prefix: Str, count: Int) -> List<Text> {
  List.filled_by(count, i => "{prefix}{i + 1}")
}
