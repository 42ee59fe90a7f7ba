// Small parts of an SVG file. Points here are on the page, where y is down.
import markup
import ./geometry { Flat, short }

// Patterns are in millimeters, so this keeps a micron.
pub fn number(value: F64) -> Text { short(value, 3) }

// Makes a page on which a unit is a millimeter, so that it prints at full size.
pub fn page(size: Flat, content: Html) -> Html {
  (width, height) = (number(size.x), number(size.y))
  """
    <svg xmlns="http://www.w3.org/2000/svg" width="{width}mm" height="{height}mm" viewBox="0 0 {width} {height}" font-family="sans-serif" stroke-width="0.3">
    {content}</svg>

    """
}

pub fn points(corners: [Flat]) -> Text {
  corners.map(corner => "{number(corner.x)},{number(corner.y)}").join(" ")
}

pub fn line(from: Flat, to: Flat) -> Html {
  """
    <line x1="{number(from.x)}" y1="{number(from.y)}" x2="{number(to.x)}" y2="{number(to.y)}"/>

    """
}

pub fn polygon(corners: [Flat]) -> Html {
  """
    <polygon points="{points(corners)}"/>

    """
}

pub fn circle(center: Flat, radius: F64) -> Html {
  """
    <circle cx="{number(center.x)}" cy="{number(center.y)}" r="{number(radius)}"/>

    """
}

// Writes level text whose baseline begins at `start`.
pub fn text(words: Str, start: Flat, size: F64) -> Html {
  """
    <text x="{number(start.x)}" y="{number(start.y)}" font-size="{number(size)}">{words}</text>

    """
}

// Writes text whose capitals are centered on `center`, parallel to `along` and never upside down.
pub fn label(text: Str, center: Flat, size: F64, along: Flat = Flat { x: 1.0, y: 0.0 }) -> Html {
  degrees = (along.y.atan2(along.x).to_degrees() + 90.0).floor_mod(180.0) - 90.0
  transform = "translate({number(center.x)} {number(center.y)}) rotate({short(degrees)})"
  """
    <text transform="{transform}" y="{number(baseline_drop(size))}" font-size="{number(size)}">{text}</text>

    """
}

// Returns how far a baseline is below the middle of its capitals, which are about 0.72 of the
// text's size tall.
pub fn baseline_drop(size: F64) -> F64 { 0.36 * size }

// Returns about how wide a label is for each unit of its size.
pub fn width_per_size(text: Str) -> F64 { 0.62 * F64(text.char_count()) }

// Returns `size`, or less if the text needs that to fit in `width` with a little to spare.
pub fn size_to_fit(text: Str, size: F64, width: F64) -> F64 {
  min(size, 0.95 * width / width_per_size(text))
}

test "a label that points left is turned to be read" {
  expect label("A<", Flat { x: 1.0, y: 2.0 }, 10.0, Flat { x: -1.0, y: -1.0 }).text()
    == `<text transform="translate(1 2) rotate(45)" y="3.6" font-size="10">A&lt;</text>` + "\n"
}
