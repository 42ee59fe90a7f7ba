// Sorts the lines and labels within a piece's outline into groups, and draws them.
import markup
import ./faces { Bend }
import ./folds { Fold, marked_degrees }
import ./geometry { Flat }
import ./labels { Label, flat_labels, fold_label, lap_label }
import ./line_kind { LineKind }
import ./page_points { ends_on_page }
import ./piece { Piece }
import ./polygon { Bounds }
import ./svg

pub type Layers {
  up: List<Line> = [],
  down: List<Line> = [],
  marks: List<Line> = [],
  angles: List<Label> = [],
  letters: List<Label> = [],
  names: List<Label> = [],
}

type Line { from: Flat, to: Flat }

pub fn Layers.new(piece: Piece, folds: [Fold], name: Str) -> Layers {
  var layers = Layers { angles: folds.map(fold => fold_label(piece, fold)) }
  for fold in folds {
    if fold.series is :body { layers.add_line(piece, fold.bend, fold.degrees) }
  }

  // A lap has a line too, though it isn't one of the folds.
  for flap in piece.pattern.flaps {
    layers.add_line(piece, flap.bend, marked_degrees(flap.bend, turned: 0.0))
    if flap.face.kind is :lap { layers.names.push(lap_label(piece, flap)) }
  }

  for i, face in piece.pattern.body.faces {
    on_flat = flat_labels(piece, face, if i == 0 { [name, "inside"] } else { [] }) else continue
    if on_flat.letter is some(letter) { layers.letters.push(letter) }
    layers.names.extend(on_flat.names)
  }

  layers
}

fn Layers.add_line(edit self, piece: Piece, bend: Bend, degrees: F64) {
  (from, to) = ends_on_page(piece, bend)
  edit layer = if degrees > 0.0 { @up } else if degrees < 0.0 { @down } else { @marks }
  layer.push(Line { from, to })
}

// Each kind of line is in a group of its own, so that a cutter can be given just the outline.
pub fn Layers.draw(self, cut: Html, id_prefix: Str) -> Html {
  """
    {line_group(:cut, cut, id_prefix)}
    {line_group(:bend_up, draw_lines(@up), id_prefix)}
    {line_group(:bend_down, draw_lines(@down), id_prefix)}
    {line_group(:mark, draw_lines(@marks), id_prefix)}
    <g id="{id_prefix}angles" text-anchor="middle" fill="#333">
    {draw_labels(@angles)}</g>
    <g id="{id_prefix}letters" text-anchor="middle" font-weight="bold" fill="{LineKind.mark.color}">
    {draw_labels(@letters)}</g>
    <g id="{id_prefix}names" text-anchor="middle" fill="#555">
    {draw_labels(@names)}</g>
    """
}

// Only the outline has an inside to leave empty, and corners to join.
fn line_group(kind: LineKind, lines: Html, id_prefix: Str) -> Html {
  (fill, join): (Str?, Str?) = if kind is :cut { ("none", "round") } else { (none, none) }
  """
    <g id="{id_prefix}{kind.id}" fill="{fill}" stroke="{kind.color}" stroke-width="{kind.width}" stroke-dasharray="{kind.dashes}" stroke-linejoin="{join}">
    {lines}</g>
    """
}

// Draws the outline's edges, the lines and the labels that may show in `window`, for the caller to
// clip. Each is whole, so that its dashes go on from one tile to the next.
pub fn Layers.draw_part(self, outline: [Flat], window: Bounds, id_prefix: Str) -> Html {
  edges = List.filled_by(outline.size, i => {
    Line { from: outline[i], to: outline[(i + 1) % outline.size] }
  })

  shown = Layers {
    up: lines_in(window, @up),
    down: lines_in(window, @down),
    marks: lines_in(window, @marks),
    angles: labels_in(window, @angles),
    letters: labels_in(window, @letters),
    names: labels_in(window, @names),
  }

  cut: Html = """
    <g stroke-linecap="round">
    {draw_lines(lines_in(window, edges))}</g>
    """
  shown.draw(cut, id_prefix)
}

// A line that's just outside can still show, by its width.
fn lines_in(window: Bounds, lines: [Line]) -> List<Line> {
  lines.filter(line => window.grown(0.5).meets_line(line.from, line.to))
}

// The font is the viewer's own, so this allows for one that's much wider than expected.
fn labels_in(window: Bounds, labels: [Label]) -> List<Label> {
  labels.filter(label => {
    half = label.along.normalize_or_zero() * label.size * svg.width_per_size(label.text) * 0.75
    window.grown(label.size).meets_line(label.center - half, label.center + half)
  })
}

fn draw_lines(lines: [Line]) -> Html { Html.join(lines.map(line => svg.line(line.from, line.to))) }

fn draw_labels(labels: [Label]) -> List<Html> {
  labels.map(label => svg.label(label.text, label.center, label.size, label.along))
}
