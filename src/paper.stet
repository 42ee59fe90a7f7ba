// The paper that tiles are printed on.
import ./geometry { Flat }
import ./measures { Rectangle }

pub type PaperLength = F64 where 200.0 <= it <= 2000.0

pub data Paper { name: Text, short: PaperLength, long: PaperLength }

pub type Orientation = portrait | landscape

const named_papers: List<Paper> = [
  Paper { name: "A4", short: 210.0, long: 297.0 },
  Paper { name: "A3", short: 297.0, long: 420.0 },
  Paper { name: "letter", short: 215.9, long: 279.4 },
]

pub Paper is Shown {
  fn text(self) -> Text { @name }
}

pub Paper is FromText {
  misfit = "has to be A4, A3, letter, or two lengths from 200 to 2000 mm, such as 610x914"

  fn read(text: Str) -> Paper? {
    if named_papers.first_where(paper => paper.name.equals_no_case_ascii(text)) is some(paper) {
      return paper
    }

    size = try Rectangle.read(text)
    short = try PaperLength.of(min(size.width, size.depth))
    long = try PaperLength.of(max(size.width, size.depth))
    Paper { name: "{short}x{long}", short, long }
  }
}

// Returns a page's width and height.
pub fn Paper.size(self, orientation: Orientation) -> Flat {
  match orientation {
    :portrait => Flat { x: @short, y: @long }
    :landscape => Flat { x: @long, y: @short }
  }
}

test "paper is read by its name in either case, or by its lengths in either order" {
  (text, name, short, long) = each(
    ("A4", "A4", 210.0, 297.0),
    ("a3", "A3", 297.0, 420.0),
    ("letter", "letter", 215.9, 279.4),
    ("LETTER", "letter", 215.9, 279.4),
    ("914x610", "610x914", 610.0, 914.0),
    ("210X297.0", "210x297", 210.0, 297.0),
    ("200x2000", "200x2000", 200.0, 2000.0),
  )
  expect Paper.read(text) == Paper { name, short, long }
}

test "any other paper is refused" {
  expect Paper.read(each("", "A5", "legal", " A4", "300", "300x", "300x300x300")) is none
  expect Paper.read(each("199x297", "297x199.99", "300x2000.01", "nanx300", "300xinf")) is none
}
