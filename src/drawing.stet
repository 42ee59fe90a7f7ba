// Lays out a piece's page: the piece at full size, as it's seen from inside the adapter, then the
// footer, and then the table of bends.
import markup
import ./bend_table { BendTable }
import ./folds { number_folds }
import ./geometry { Flat }
import ./job { Job }
import ./layers { Layers }
import ./page_points { margin, outline_on_page }
import ./piece { Piece }
import ./svg

const footer_width = 220.0
const footer_height = 36.0

pub fn draw_piece(job: Job, piece: Piece, number: Int, count: Int) -> Html {
  name = piece_name(number, count)
  folds = number_folds(piece, job.tolerance)
  layers = Layers(piece, folds, name)
  size = piece.placement.size
  inner_width = max(size.x, footer_width)
  bends = BendTable(folds.map(fold => fold.entry()), inner_width)
  footer_top = size.y + 2.0 * margin
  table_top = footer_top + footer_height
  width = svg.number(inner_width + 2.0 * margin)
  height = svg.number(table_top + bends.height() + margin)
  """
    <svg xmlns="http://www.w3.org/2000/svg" width="{width}mm" height="{height}mm" viewBox="0 0 {width} {height}" font-family="sans-serif" stroke-width="0.3">
    <title>{job.description()}: {name}</title>
    {layers.draw(svg.polygon(outline_on_page(piece)), id_prefix: "")}
    {footer(job, name, footer_top)}
    <g id="bends">
    {bends.draw(Flat { x: margin, y: table_top })}</g>
    </svg>

    """
}

pub fn piece_name(number: Int, count: Int) -> Text { "piece {number} of {count}" }

fn footer(job: Job, name: Str, top: F64) -> Html {
  description = job.description()
  size = min(4.0, footer_width / svg.width_per_size(description))
  """
    <g id="footer" transform="translate({margin} {svg.number(top)})" font-size="4">
    <text y="4" font-size="5" font-weight="bold">Inside face of {name}</text>
    <text y="10" font-size="{svg.number(size)}">{description}</text>
    <path d="M0 15h12" stroke="black" stroke-width="0.5"/><text x="14" y="16.5">cut</text>
    <path d="M30 15h14" stroke="#1558c0" stroke-dasharray="6 2"/><text x="46" y="16.5">bend up, toward you</text>
    <path d="M96 15h14" stroke="#c02a1a" stroke-dasharray="4 1 1 1"/><text x="112" y="16.5">bend down</text>
    <path d="M144 15h12" stroke="#18803a"/><text x="158" y="16.5">mark, don't bend</text>
    <path d="M0 22v4h100v-4" fill="none" stroke="black"/><text x="104" y="26">100 mm: check this on a print</text>
    </g>
    """
}
