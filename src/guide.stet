// Draws a piece's guide: how to read and join its tiles, and its table of bends.
import markup
import ./bend_table { BendTable }
import ./geometry { Flat }
import ./line_kind { LineKind }
import ./svg
import ./tile { TiledPiece, crosses, trim_lines }
import ./tile_map { draw_map }

// Everything is laid out to fit the smallest page, which is 200 mm each way.
const margin = 10.0
const text_size = 3.5
const line_height = 5.0
const heading_bottom = 25.0
const steps_top = 43.0
const table_heading_height = 8.0

// The map leaves this much of the first page for the check length and the start of the table.
const below_map = 45.0

const steps: List<Text> = [
  "1. Print at 100%, with no added margins, and check each tile's 100 mm bars.",
  "2. Lay the tiles out as on the map. They show the inside face of the piece.",
  "3. Where two tiles meet, cut one of them along its dotted trim line.",
  "4. Lay it over the other so that both crosses match, and tape it down.",
]

// Returns what's on each of the guide's pages.
pub fn draw_guide(piece: TiledPiece, name: Str, entries: [Text], page_size: Flat) -> List<Html> {
  width = page_size.x - 2.0 * margin
  (front, front_bottom) = front_matter(piece, page_size)
  last_top = page_size.y - margin - table_heading_height
  tables = BendTable.paged(entries, width, last_top - front_bottom, last_top - heading_bottom)
  List.filled_by(tables.size, i => {
    title = heading("Guide to {name}, page {i + 1} of {tables.size}", piece.description, width)
    if i == 0 {
      "{title}{front}{bends(tables[i], front_bottom)}"
    } else {
      "{title}{bends(tables[i], heading_bottom)}"
    }
  })
}

// Returns what comes before the table, and how far down the page it ends.
fn front_matter(piece: TiledPiece, page_size: Flat) -> (Html, F64) {
  map_corner = Flat { x: margin, y: steps_top + line_height * F64(steps.size) + 1.0 }
  room = page_size - map_corner - Flat { x: margin, y: below_map }
  (map, map_height) = draw_map(piece, map_corner, room, usual_height: 0.3 * page_size.y)

  length = (piece.farthest[1] - piece.farthest[0]).length()
  check_top = map_corner.y + map_height + 1.0
  check: List<Text> = [
    "Check length: {length.to_fixed(1)} mm between the centers of the rings.",
    "Taping errors add up, so measure it on the joined tiles before you cut.",
  ]
  front: Html = """
    {key()}
    <g class="steps">
    {paragraph(steps, steps_top)}</g>
    {map}
    <g class="check">
    {paragraph(check, check_top)}</g>

    """
  (front, check_top + line_height * F64(check.size))
}

fn heading(title: Str, description: Str, width: F64) -> Html {
  """
    <g class="name" font-weight="bold">
    {svg.text(title, Flat { x: margin, y: 15.0 }, 5.0)}</g>
    <g class="description">
    {svg.text(description, Flat { x: margin, y: 22.0 }, svg.size_to_fit(description, 4.0, width))}</g>

    """
}

fn paragraph(lines: [Text], top: F64) -> List<Html> {
  List.filled_by(lines.size, i => {
    svg.text(lines[i], Flat { x: margin, y: top + text_size + line_height * F64(i) }, text_size)
  })
}

// The key has two rows of three. This returns the ends of a sample line.
fn key_sample(index: Int) -> (Flat, Flat) {
  start = Flat { x: margin + 62.0 * F64(index % 3), y: 29.0 + 7.0 * F64(index / 3) }
  (start, start + Flat { x: 14.0, y: 0.0 })
}

// The pattern's lines come first, and then the marks for joining tiles.
fn key() -> Html {
  meanings =
    LineKind.all.map(kind => copy kind.meaning.text()) + ["trim the paper", "match the tiles"]
  words = List.filled_by(meanings.size, i => {
    svg.text(meanings[i], key_sample(i).1 + Flat { x: 2.0, y: 1.2 }, text_size)
  })

  (trim, cross) = (key_sample(LineKind.all.size), key_sample(LineKind.all.size + 1))
  """
    {LineKind.all.map(kind => key_line(kind))}{trim_lines([trim])}
    {crosses([cross.0.mix(cross.1, 0.5)])}
    <g class="key">
    {words}</g>
    """
}

fn key_line(kind: LineKind) -> Html {
  (from, to) = key_sample(Int(kind))
  """
    <g class="{kind.id}" stroke="{kind.color}" stroke-width="{kind.width}" stroke-dasharray="{kind.dashes}">
    {svg.line(from, to)}</g>

    """
}

fn bends(part: BendTable, top: F64) -> Html {
  title = "Bends: number, direction, angle from flat, and length in mm"
  """
    <g class="bends-heading" font-weight="bold">
    {svg.text(title, Flat { x: margin, y: top + 6.0 }, text_size)}</g>
    <g class="bends">
    {part.draw(Flat { x: margin, y: top + table_heading_height })}</g>

    """
}
