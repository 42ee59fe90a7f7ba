// Chooses how many pieces to make, and where the seams go.
import ./job { Job }
import ./measures { Side }
import ./misfit { Misfit, always_overlaps, misfit }
import ./pattern { Pattern }
import ./piece { Piece, can_be_cut }
import ./seams { Plan, Span, all_plans, is_allowed }
import ./sheet { place }
import ./surface { Surface }

// `passed_over` is the usual plan, if another was chosen to get the seam that was asked for.
pub type Split { pub readonly pieces: List<Piece>, job: Job, passed_over: Plan? }

// Returns the pieces that the job has without its seam, or none if they're the same.
pub fn Split.usual_pieces(self) -> List<Piece>? {
  @passed_over.map(plan => cut_all(@job, Surface(@job), plan))
}

// Returns the fewest pieces that can each be cut from the job's sheet. They have a seam on the side
// `seam`, unless that would take more pieces.
pub fn split(job: Job, seam: Side? = none) -> Split {
  // No plan whose pieces can all be cut has fewer, and the job is refused only if there's none.
  claim every plan: Plan {
    if is_allowed(plan) and can_cut(job, Surface(job), plan) {
      succeeds and result.pieces.size <= plan.piece_count()
    }
  }

  // The seam is where it was asked for, if any plan with that many pieces can be cut with one
  // there.
  claim if succeeds and seam is some(side) {
    every plan: Plan {
      if plan.is_cut(side)
          and plan.piece_count() == result.pieces.size
          and can_cut(job, Surface(job), plan) {
        has_seam(result.pieces, side)
      }
    }
  }

  // The seams and laps are the usual ones, unless that's changed to get the seam that was asked
  // for.
  claim if succeeds and usual_plan(job, Surface(job)) is some(plan) {
    result.pieces.map(piece => piece.pattern.span) == plan.spans()
      or seam is some(side) and not plan.is_cut(side) and has_seam(result.pieces, side)
  }

  // Whether a job is refused, and why, doesn't depend on the seam.
  claim fails == (usual_plan(job, Surface(job)) is none)
  claim if fails Misfit(reason) { identical(reason, misfit(job, Surface(job))) }

  // It's only said to overlap if no sheet would help.
  claim if fails :overlaps_itself { always_overlaps(job, Surface(job)) }

  claim if succeeds { result.pieces.size is 1 | 2 | 4 }

  // The pieces are those of one plan, in order, so what `Plan.spans` claims is true of them.
  claim if succeeds {
    any plan: Plan {
      result.pieces.map(piece => piece.pattern.span) == plan.spans()
    }
  }

  // Each is this job's pattern for its span, and is on this job's sheet.
  claim if succeeds {
    every piece in result.pieces {
      identical(piece.pattern, Pattern(job, Surface(job), piece.pattern.span))
        and identical(piece.sheet, job.sheet)
    }
  }

  surface = Surface(job)
  usual = usual_plan(job, surface) else fail misfit(job, surface)
  plan = move_seam(usual, seam, plans_by_preference(surface), plan => can_cut(job, surface, plan))
  passed_over: Plan? = if plan == usual { none } else { usual }
  Split { pieces: cut_all(job, surface, plan), job, passed_over }
}

spec fn has_seam(pieces: [Piece], side: Side) -> Bool {
  any piece in pieces { piece.pattern.span.start.side == side }
}

// Returns the plan that's used when no side is asked for.
fn usual_plan(job: Job, surface: Surface) -> Plan? {
  fewest_pieces(plans_by_preference(surface), plan => can_cut(job, surface, plan))
}

// Unless the usual plan has a seam on that side, returns the first that has one and works with as
// few pieces. If there's none, the usual plan stays.
fn move_seam(usual: Plan, seam: Side?, plans: [Plan], works: pure fn(Plan) -> Bool) -> Plan {
  proved require every plan: Plan { plans.has(plan) }

  claim result.piece_count() == usual.piece_count()
  claim if result != usual {
    works(result) and seam is some(side) and result.is_cut(side) and not usual.is_cut(side)
  }

  claim if seam is some(side) {
    every plan: Plan {
      if plan.is_cut(side) and plan.piece_count() == usual.piece_count() and works(plan) {
        result.is_cut(side)
      }
    }
  }

  side = seam else return usual
  if usual.is_cut(side) { return usual }

  plans.first_where(plan => {
    plan.is_cut(side) and plan.piece_count() == usual.piece_count() and works(plan)
  }) else usual
}

fn cut(job: Job, surface: Surface, span: Span) -> Piece? {
  claim if result is some(piece) {
    piece.pattern.span == span
      and identical(piece.pattern, Pattern(job, surface, span))
      and identical(piece.sheet, job.sheet)
  }

  Piece.on_sheet(Pattern(job, surface, span), job.sheet)
}

fn cut_all(job: Job, surface: Surface, plan: Plan) -> List<Piece> {
  plan.spans().map(span => cut(job, surface, span) else panic("the plan has been tried"))
}

fn can_cut(job: Job, surface: Surface, plan: Plan) -> Bool {
  claim result == every span in plan.spans() {
    outline = Pattern(job, surface, span).outline
    can_be_cut(outline, place(outline, job.sheet), job.sheet)
  }

  plan.spans().all(span => cut(job, surface, span) is not none)
}

// Returns the first of the plans that work with the fewest pieces.
fn fewest_pieces(plans: [Plan], works: pure fn(Plan) -> Bool) -> Plan? {
  proved require every plan: Plan { plans.has(plan) }

  claim if result is some(chosen) { is_allowed(chosen) and works(chosen) }
  claim every plan: Plan {
    if is_allowed(plan) and works(plan) {
      result is some(chosen) and chosen.piece_count() <= plan.piece_count()
    }
  }

  plans.first_where(plan => plan.piece_count() == 1 and works(plan))
    else plans.first_where(plan => plan.piece_count() == 2 and works(plan))
    else plans.first_where(plan => plan.piece_count() == 4 and works(plan))
}

// Even halves come first, then short seams, then one lap on each piece, and then laps at the
// pieces' ends.
fn plans_by_preference(surface: Surface) -> List<Plan> {
  claim every plan: Plan { result.has(plan) }

  all_plans().sorted_by(plan => {
    spans = plan.spans()
    is_uneven = spans.any(span => span.quarter_count() == 3)
    seam_length = spans.sum(span => surface.seam_length(span.start.side)).round()
    has_two_laps = spans.any(span => span.start.has_lap and span.end.has_lap)
    (is_uneven, seam_length, has_two_laps, spans.count(span => span.start.has_lap))
  })
}
