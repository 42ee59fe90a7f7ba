// The measurements that a user gives, and how they're written on the command line.

// Between these limits, arithmetic keeps the micron to which patterns are drawn.
const min_length = 0.01
const max_length = 100_000.0

pub type Length = F64 where min_length <= it <= max_length, "has to be from 0.01 to 100000 mm"

pub type CollarDepth = F64
  where it == 0.0 or min_length <= it <= max_length, "has to be 0, or from 0.01 to 100000 mm"

pub type Shift = F64 where -max_length <= it <= max_length
pub type Tilt = F64 where -90.0 <= it <= 90.0, "has to be from -90 to 90 degrees"
pub type Degrees = F64 where -360.0 <= it <= 360.0

pub data Rectangle { width: Length, depth: Length }
pub data Offset { right: Shift = 0.0, back: Shift = 0.0 }

// A direction as seen from above, counterclockwise from the right.
pub data Heading { degrees: Degrees = 0.0 }

// The sides of the adapter, counterclockwise as seen from above.
pub table Side | heading: Degrees {
  front        | 270.0
  right        | 0.0
  back         | 90.0
  left         | 180.0
}

pub table Side.next(self) -> Side {
  :front => :right
  :right => :back
  :back  => :left
  :left  => :front
}

pub fn Side.opposite(self) -> Side { @next().next() }
pub fn Side.previous(self) -> Side { @opposite().next() }

// Returns how many quarter turns counterclockwise the other side is, from 0 to 3.
pub fn Side.turns_to(self, other: Side) -> Int {
  if other == self {
    0
  } else if other == @next() {
    1
  } else if other == @opposite() {
    2
  } else {
    3
  }
}

fn read_pair(text: Str, separator: Str) -> (F64, F64)? {
  (first, second) = text.cut_text(separator)
  (try first.to_float(), try (try second).to_float())
}

pub Rectangle is Shown {
  fn text(self) -> Text { "{@width}x{@depth}" }
}

pub Rectangle is FromText {
  misfit = "has to be two lengths from 0.01 to 100000 mm, such as 400x300"

  fn read(text: Str) -> Rectangle? {
    (width, depth) = try read_pair(text.lower_ascii(), "x")
    Rectangle { width: try Length.of(width), depth: try Length.of(depth) }
  }
}

pub Offset is Shown {
  fn text(self) -> Text { "{@right},{@back}" }
}

pub Offset is FromText {
  misfit = "has to be two distances from -100000 to 100000 mm, such as 50,-20"

  fn read(text: Str) -> Offset? {
    (right, back) = try read_pair(text, ",")
    Offset { right: try Shift.of(right), back: try Shift.of(back) }
  }
}

pub Heading is Shown {
  fn text(self) -> Text {
    side = Side.all.first_where(side => side.heading == @degrees) else return "{@degrees}"
    side.name
  }
}

pub Heading is FromText {
  misfit = "has to be front, right, back, left, or from -360 to 360 degrees"

  fn read(text: Str) -> Heading? {
    if Side.from_name(text) is some(side) { return Heading { degrees: side.heading } }
    Heading { degrees: try Degrees.of(try text.to_float()) }
  }
}

test "measurements are read as they're written" {
  expect Rectangle.read("400X300.5") == Rectangle { width: 400.0, depth: 300.5 }
  expect Offset.read("-50,20") == Offset { right: -50.0, back: 20.0 }
  expect Heading.read("back") == Heading { degrees: 90.0 }
  expect Heading.read("-30") == Heading { degrees: -30.0 }
}

test "malformed and out-of-range measurements are refused" {
  expect Rectangle.read(each("", "400", "400x", "0x3", "3x-1", "1x2x3", "nanx1", "1x1e6")) is none
  expect Offset.read(each("", "5", "5,", "1,2,3", "inf,0", "0,nan")) is none
  expect Heading.read(each("", "up", "361", "nan")) is none
}
