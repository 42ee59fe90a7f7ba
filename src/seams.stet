// The ways to cut the adapter into pieces, and which edges get laps and letters.
import ./measures { Side }

// What happens in the middle of a side. A seam's lap belongs to the piece that starts there or to
// the piece that ends there, going counterclockwise.
pub type Joint = uncut | lap_on_start | lap_on_end

pub data Plan {
  front: Joint = :uncut,
  right: Joint = :uncut,
  back: Joint = :uncut,
  left: Joint = :uncut,
}

pub type Letter = a | b | c | d

// One of the two edges that meet in a seam.
pub data SeamEdge { side: Side, letter: Letter, has_lap: Bool }

// The part of the adapter that one piece covers, counterclockwise from one seam to the next.
pub data Span { start: SeamEdge, end: SeamEdge }

pub fn Letter.capital(self) -> Text { @name.upper_ascii() }

// Returns from 1 to 4. A piece that ends where it starts goes all the way around.
pub fn Span.quarter_count(self) -> Int { @start.side.next().turns_to(@end.side) + 1 }

spec fn Span.covers(self, quarter: Side) -> Bool {
  @start.side.turns_to(quarter) < @quarter_count()
}

// Returns the sides at which the piece's quarters start, in order.
pub fn Span.quarters(self) -> List<Side> {
  claim every side: Side { result.has(side) == @covers(side) }
  claim result.size == @quarter_count()

  side = @start.side
  copy [side, side.next(), side.opposite(), side.previous()][..@quarter_count()]
}

pub fn Plan.joint(self, side: Side) -> Joint {
  match side {
    :front => @front
    :right => @right
    :back => @back
    :left => @left
  }
}

// Each side's joint can be chosen by itself, so a claim about every Plan covers every way to cut.
claim every plan: Plan {
  plan == Plan {
    front: plan.joint(:front),
    right: plan.joint(:right),
    back: plan.joint(:back),
    left: plan.joint(:left),
  }
}

pub fn Plan.is_cut(self, side: Side) -> Bool { @joint(side) is not :uncut }

fn Plan.seams_in(self, side: Side) -> Int {
  if @is_cut(side) { 1 } else { 0 }
}

// A ring has as many pieces as it has seams.
pub fn Plan.piece_count(self) -> Int {
  @seams_in(:front) + @seams_in(:right) + @seams_in(:back) + @seams_in(:left)
}

pub spec fn is_allowed(plan: Plan) -> Bool { plan.piece_count() is 1 | 2 | 4 }

pub fn all_plans() -> List<Plan> {
  claim every plan: Plan { result.has(plan) }

  Joint.all.flat_map(left => Joint.all.flat_map(back => Joint.all.flat_map(right => {
    Joint.all.map(front => Plan { front, right, back, left })
  })))
}

spec fn edges_at(spans: [Span], side: Side) -> Int {
  spans.count(span => span.start.side == side) + spans.count(span => span.end.side == side)
}

spec fn laps_at(spans: [Span], side: Side) -> Int {
  spans.count(span => span.start.side == side and span.start.has_lap)
    + spans.count(span => span.end.side == side and span.end.has_lap)
}

spec fn letters_agree(one: SeamEdge, other: SeamEdge) -> Bool {
  (one.letter == other.letter) == (one.side == other.side)
}

pub fn Plan.spans(self) -> List<Span> {
  claim result.size == @piece_count()
  claim every side: Side {
    @is_cut(side) == any span in result { span.start.side == side }
  }

  // Each seam has two edges and exactly one lap, and a side that isn't cut has neither.
  claim every side: Side {
    edges_at(result, side) == if @is_cut(side) { 2 } else { 0 }
  }

  claim every side: Side {
    laps_at(result, side) == if @is_cut(side) { 1 } else { 0 }
  }

  // Two edges have the same letter just when they meet.
  claim every one in result {
    every other in result {
      letters_agree(one.start, other.start)
        and letters_agree(one.start, other.end)
        and letters_agree(one.end, other.end)
    }
  }

  // No part of the adapter is missing, or made twice.
  claim if @piece_count() > 0 {
    every side: Side { result.count(span => span.covers(side)) == 1 }
  }

  var spans = List<Span>()
  if @is_cut(:front) { spans.push(@span_from(:front)) }
  if @is_cut(:right) { spans.push(@span_from(:right)) }
  if @is_cut(:back) { spans.push(@span_from(:back)) }
  if @is_cut(:left) { spans.push(@span_from(:left)) }
  spans
}

fn Plan.span_from(self, side: Side) -> Span {
  Span { start: @edge(side, :lap_on_start), end: @edge(@next_seam(side), :lap_on_end) }
}

fn Plan.edge(self, side: Side, lap_if: Joint) -> SeamEdge {
  SeamEdge { side, letter: @letter(side), has_lap: @joint(side) == lap_if }
}

// Seams are lettered in order, starting at the front.
fn Plan.letter(self, side: Side) -> Letter {
  earlier_seams = match side {
    :front => 0
    :right => @seams_in(:front)
    :back => @seams_in(:front) + @seams_in(:right)
    :left => @seams_in(:front) + @seams_in(:right) + @seams_in(:back)
  }

  Letter.all[earlier_seams]
}

// Returns the same side if it has the only seam.
fn Plan.next_seam(self, side: Side) -> Side {
  if @is_cut(side.next()) { return side.next() }
  if @is_cut(side.opposite()) { return side.opposite() }
  if @is_cut(side.previous()) { return side.previous() }
  side
}

test "one seam makes one piece, with the lap at one end" {
  [span] = Plan { back: :lap_on_end }.spans() else panic("expected one piece")
  expect span.start == SeamEdge { side: :back, letter: :a, has_lap: false }
  expect span.end == SeamEdge { side: :back, letter: :a, has_lap: true }
  expect span.quarters() == [:back, :left, :front, :right]
}

test "seams on neighboring sides make a small piece and a large one" {
  spans = Plan { right: :lap_on_end, back: :lap_on_start }.spans()
  expect spans.map(span => span.quarters()) == [[:right], [:back, :left, :front]]
  expect spans.map(span => (span.start.letter, span.end.letter)) == [(:a, :b), (:b, :a)]
  expect spans.map(span => (span.start.has_lap, span.end.has_lap)) == [(false, false), (true, true)]
}
