// duct: develops a square-to-round adapter into flat patterns.
import cli
import io
import system
import ./drawing { draw_piece }
import ./geometry { Flat }
import ./job { Job }
import ./measures { Side }
import ./output { folder_path }
import ./page_points { outline_on_page }
import ./pages { draw_pages }
import ./paper { Paper }
import ./piece { Piece }
import ./split { Split, split }
import ./summary { summary }
import ./tiling { Tiling }
import ./view { draw_view }

// Develops a square-to-round duct adapter into flat patterns. Lengths are in millimeters.
data Options {
  folder: cli.File,  // where to write the drawings
  job: Job,
  seam: Side?,    // put a seam on this side, unless that takes more pieces
  paper: Paper?,  // also save tiles to print on A4, A3, letter, or a size such as 610x914
}

Options is cli.Cli {
  folder as "FOLDER", seam as "--seam SIDE", paper as "--paper SIZE"
}

// What's saved is a drawing of each piece that `split` made for the job and the seam on the command
// line, in order, and a view of them all. So a job that's refused saves nothing.
claim before output.save(folder, drawings, view, _) {
  any cli.read<Options>(_, _, _, _, _) returned options {
    any split(job, seam) returned chosen {
      pieces = chosen.pieces
      identical(job, options.job)
        and seam == options.seam
        and folder == folder_path(options.folder)
        and view == draw_view(job, pieces)
        and drawings.size == pieces.size
        and every i, piece in pieces { drawings[i] == draw_piece(job, piece, i + 1, pieces.size) }
    }
  }
}

// Tiles are saved just when paper was given, and they're those of the same pieces on that paper. So
// a job with too many tiles saves nothing.
claim before output.save(_, _, _, tiles) {
  any cli.read<Options>(_, _, _, _, _) returned options {
    (tiles is none) == (options.paper is none)
      and if tiles is some(pages) {
        any split(job, seam) returned chosen {
          pieces = chosen.pieces
          any Tiling.choose(outlines, paper) returned tiling {
            identical(job, options.job)
              and seam == options.seam
              and options.paper is some(given)
              and identical(paper, given)
              and outlines.size == pieces.size
              and (every i, piece in pieces { identical(outlines[i], outline_on_page(piece)) })
              and pages == draw_pages(job, pieces, tiling)
          }
        }
      }
  }
}

claim never uses files except [output.save]

fn report(exit_code: u8, message: Str) -> u8 {
  io.report(exit_code, "duct: {system.unquoted_line(message)}")
}

// A job that has too many tiles without --seam is refused with that count, even if it has fewer
// with it.
fn tile(chosen: Split, paper: Paper) -> Tiling {
  if chosen.usual_pieces() is some(usual) { _ = Tiling.choose(outlines_of(usual), paper) }
  Tiling.choose(outlines_of(chosen.pieces), paper)
}

fn outlines_of(pieces: [Piece]) -> List<List<Flat>> { pieces.map(piece => outline_on_page(piece)) }

fn main() -> u8 {
  // Once a job has been read, the run only reports success if its drawings were saved.
  claim if result == 0 {
    output.save returned _ or not (cli.read<Options>(_, _, _, _, _) returned _)
  }

  options = cli.read<Options>("duct") catch e { return cli.report(e) }
  job = options.job
  if job.obstacle() is some(obstacle) { return report(1, obstacle.message) }
  chosen = split(job, options.seam) catch misfit { return report(1, misfit.message()) }
  var tiling: Tiling? = none
  if options.paper is some(paper) {
    tiling = tile(chosen, paper) catch excess { return report(1, excess.message()) }
  }

  pieces = chosen.pieces
  drawings = List.filled_by(pieces.size, i => draw_piece(job, pieces[i], i + 1, pieces.size))
  tiles = tiling.map(layout => draw_pages(job, pieces, layout))
  output.save(folder_path(options.folder), drawings, draw_view(job, pieces), tiles) catch e {
    return report(3, "{e}")
  }

  for line in summary(job, pieces, options.seam, tiling) { Console.print(line) }
  0
}
