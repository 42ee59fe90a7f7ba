// Lays out a piece's page: the piece at full size, as it's seen from inside the adapter, then the
// footer, and then the table of bends.
import markup
import ./bend_table { BendTable }
import ./folds { number_folds }
import ./geometry { Flat }
import ./job { Job }
import ./layers { Layers }
import ./line_kind { LineKind }
import ./page_points { margin, outline_on_page }
import ./piece { Piece }
import ./svg

const footer_width = 220.0
const footer_height = 36.0

pub fn draw_piece(job: Job, piece: Piece, number: Int, count: Int) -> Html {
  name = piece_name(number, count)
  folds = number_folds(piece, job.tolerance)
  layers = Layers(piece, folds, name)
  size = piece.placement.size
  inner_width = max(size.x, footer_width)
  bends = BendTable(folds.map(fold => fold.entry()), inner_width)
  footer_top = size.y + 2.0 * margin
  table_top = footer_top + footer_height
  page_size = Flat { x: inner_width + 2.0 * margin, y: table_top + bends.height() + margin }
  svg.page(page_size, """
    <title>{job.description()}: {name}</title>
    {layers.draw(svg.polygon(outline_on_page(piece)), id_prefix: "")}
    {footer(job, name, footer_top)}
    <g id="bends">
    {bends.draw(Flat { x: margin, y: table_top })}</g>

    """)
}

pub fn piece_name(number: Int, count: Int) -> Text { "piece {number} of {count}" }

fn footer(job: Job, name: Str, top: F64) -> Html {
  description = job.description()
  size = min(4.0, footer_width / svg.width_per_size(description))
  """
    <g id="footer" transform="translate({margin} {svg.number(top)})" font-size="4">
    <text y="4" font-size="5" font-weight="bold">Inside face of {name}</text>
    <text y="10" font-size="{svg.number(size)}">{description}</text>
    {key_entry(:cut, left: 0, length: 12)}
    {key_entry(:bend_up, left: 30, length: 14)}
    {key_entry(:bend_down, left: 96, length: 14)}
    {key_entry(:mark, left: 144, length: 12)}
    <path d="M0 22v4h100v-4" fill="none" stroke="black"/><text x="104" y="26">100 mm: check this on a print</text>
    </g>
    """
}

// Draws a sample of the line, and then its meaning.
fn key_entry(kind: LineKind, left: Int, length: Int) -> Html {
  """
    <path d="M{left} 15h{length}" stroke="{kind.color}" stroke-width="{kind.width}" stroke-dasharray="{kind.dashes}"/><text x="{left + length + 2}" y="16.5">{kind.meaning}</text>
    """
}
