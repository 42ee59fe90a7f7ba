// Puts the pages for office paper into one file, for a browser to print.
import markup
import ./drawing { piece_name }
import ./folds { number_folds }
import ./geometry { Flat }
import ./guide { draw_guide }
import ./job { Job }
import ./layers { Layers }
import ./page_points { outline_on_page }
import ./piece { Piece }
import ./polygon { farthest_pair }
import ./svg
import ./tile { TiledPiece, draw_tile }
import ./tiling { Tiling }

pub fn draw_pages(job: Job, pieces: [Piece], tiling: Tiling) -> Html {
  size = tiling.page_size()
  var pages: Html = ""
  for i, piece in pieces {
    name = piece_name(i + 1, pieces.size)
    outline = outline_on_page(piece)
    folds = number_folds(piece, job.tolerance)
    tiled = TiledPiece {
      description: job.description(),
      number: i + 1,
      outline,
      layers: Layers(piece, folds, name),
      grid: tiling.grids[i],
      farthest: farthest_pair(outline),
    }

    for part in draw_guide(tiled, name, folds.map(fold => fold.entry()), size) {
      pages.add(page(size, part))
    }

    for cell in tiled.grid.cells { pages.add(page(size, draw_tile(tiled, cell, size))) }
  }

  """
    <!doctype html>
    <html lang="en">
    <meta charset="utf-8">
    <title>{job.description()}: tiles</title>
    {print_style(size)}
    {pages}</html>

    """
}

// A browser rounds the paper's size, and a page that's a hair too large would be shrunk, or spill
// onto a blank one. So each is in a box that trims 1 mm of its empty margin.
//
// A template can't put a value in a style, so this opts out of escaping. Only numbers go in.
fn print_style(size: Flat) -> Html {
  markup.any_html("""
    <style>
    @page \{ size: {svg.number(size.x)}mm {svg.number(size.y)}mm; margin: 0 }
    body \{ margin: 0 }
    section \{ width: {svg.number(size.x - 1.0)}mm; height: {svg.number(size.y - 1.0)}mm; overflow: hidden }
    section + section \{ break-before: page }
    section > svg \{ display: block }
    </style>
    """)
}

fn page(size: Flat, content: Html) -> Html { "<section>\n{svg.page(size, content)}</section>\n" }
