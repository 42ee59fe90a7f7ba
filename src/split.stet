// Chooses how many pieces to make, and where the seams go.
import ./job { Job }
import ./pattern { Pattern }
import ./polygon { crosses_itself }
import ./geometry { Flat }
import ./seams { Joint, Plan, Span }
import ./sheet { Placement, place }
import ./surface { Surface }

pub data Piece { pattern: Pattern, placement: Placement }

// Why even four pieces won't do.
pub type Misfit = needs_sheet(Flat) | overlaps_itself

pub fn Misfit.message(self) -> Text {
  match self {
    :needs_sheet(size) =>
      "the sheet is too small even for four pieces, which would fit {size.x}x{size.y}"
    :overlaps_itself => "even in four pieces, one overlaps itself: use a shallower --round-collar"
  }
}

// Returns the fewest pieces that can each be cut from the job's sheet.
pub fn split(job: Job) -> List<Piece> {
  surface = Surface(job)
  plan = fewest_pieces(plans_by_preference(surface), plan => {
    plan.spans().all(span => Piece(job, surface, span).can_be_cut(job))
  }) else fail misfit(job, surface)

  plan.spans().map(span => Piece(job, surface, span))
}

fn Piece.new(job: Job, surface: Surface, span: Span) -> Piece {
  pattern = Pattern(job, surface, span)
  Piece { placement: place(pattern.outline, job.sheet), pattern }
}

fn Piece.can_be_cut(self, job: Job) -> Bool {
  @placement.fits(job.sheet) and not crosses_itself(@pattern.outline)
}

fn misfit(job: Job, surface: Surface) -> Misfit {
  plan = Plan { front: :lap_on_end, right: :lap_on_end, back: :lap_on_end, left: :lap_on_end }
  var needed = Flat.zero()
  for span in plan.spans() {
    piece = Piece(job, surface, span)
    if crosses_itself(piece.pattern.outline) { return :overlaps_itself }
    needed = needed.max(piece.placement.size)
  }

  :needs_sheet(needed.map(length => length.floor() + 1.0))
}

spec fn is_allowed(plan: Plan) -> Bool { plan.piece_count() is 1 | 2 | 4 }

// Returns the first of the plans that work with the fewest pieces.
fn fewest_pieces(plans: [Plan], works: pure fn(Plan) -> Bool) -> Plan? {
  proved require every plan: Plan { plans.has(plan) }

  claim if result is some(chosen) { is_allowed(chosen) and works(chosen) }
  claim every plan: Plan {
    if is_allowed(plan) and works(plan) {
      result is some(chosen) and chosen.piece_count() <= plan.piece_count()
    }
  }

  plans.first_where(plan => plan.piece_count() == 1 and works(plan))
    else plans.first_where(plan => plan.piece_count() == 2 and works(plan))
    else plans.first_where(plan => plan.piece_count() == 4 and works(plan))
}

// Even halves come first, then short seams, and then one lap on each piece.
fn plans_by_preference(surface: Surface) -> List<Plan> {
  claim every plan: Plan { result.has(plan) }

  all_plans().sorted_by(plan => {
    spans = plan.spans()
    is_uneven = spans.any(span => span.quarter_count() == 3)
    seam_length = spans.sum(span => surface.seam_length(span.start.side)).round()
    (is_uneven, seam_length, spans.count(span => span.start.has_lap))
  })
}

fn all_plans() -> List<Plan> {
  claim every plan: Plan { result.has(plan) }

  Joint.all.flat_map(left => Joint.all.flat_map(back => Joint.all.flat_map(right => {
    Joint.all.map(front => Plan { front, right, back, left })
  })))
}
