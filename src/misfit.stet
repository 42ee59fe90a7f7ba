// Explains why plans can't be used: a piece is too large for the sheet, or would overlap itself.
import ./geometry { Flat }
import ./job { Job }
import ./measures { Side }
import ./pattern { Pattern }
import ./polygon { crosses_itself }
import ./seams { Plan, all_plans, is_allowed }
import ./sheet { place, rounded_up }
import ./surface { Surface }

// Why no plan will do.
pub type Misfit = needs_sheet(Flat) | overlaps_itself

pub fn Misfit.message(self) -> Text {
  match self {
    :needs_sheet(size) => "the sheet is too small even for four pieces: {size.x}x{size.y} is enough"
    :overlaps_itself => "even in four pieces, one overlaps itself: use a shallower --round-collar"
  }
}

spec fn overlaps(job: Job, surface: Surface, plan: Plan) -> Bool {
  any span in plan.spans() { crosses_itself(Pattern(job, surface, span).outline) }
}

pub spec fn always_overlaps(job: Job, surface: Surface) -> Bool {
  every plan: Plan {
    if is_allowed(plan) { overlaps(job, surface, plan) }
  }
}

// An adapter is never left whole, or made in three pieces.
fn allowed_plans() -> List<Plan> {
  claim every plan: Plan { result.has(plan) == is_allowed(plan) }

  all_plans().filter(plan => plan.piece_count() is not 0 | 3)
}

// Returns why a job is refused, when none of its plans can be cut.
pub fn misfit(job: Job, surface: Surface) -> Misfit {
  claim (result is :overlaps_itself) == always_overlaps(job, surface)

  sizes = allowed_plans().filter_map(plan => size_needed(job, surface, plan))
  closest = sizes.min_by(size => max(size.x / job.sheet.width, size.y / job.sheet.depth))
    else return :overlaps_itself
  :needs_sheet(rounded_up(closest, steps_per_mm: 1.0))
}

// Returns a size that each of the plan's pieces fits, or none if one would overlap itself.
pub fn size_needed(job: Job, surface: Surface, plan: Plan) -> Flat? {
  claim (result is none) == overlaps(job, surface, plan)

  var needed = Flat.zero()
  for span in plan.spans() {
    outline = Pattern(job, surface, span).outline
    if crosses_itself(outline) { return none }
    needed = needed.max(place(outline, job.sheet).size)
  }

  needed
}

// Returns whether every way to make fewer than `count` pieces has an overlap, on any sheet.
pub fn overlaps_in_fewer(job: Job, count: Int) -> Bool {
  claim result == every plan: Plan {
    if is_allowed(plan) and plan.piece_count() < count { overlaps(job, Surface(job), plan) }
  }

  all_overlap(job, plan => plan.piece_count() < count)
}

// Returns whether every way to make `count` pieces with a seam on this side has an overlap.
pub fn overlaps_with_seam(job: Job, count: Int, side: Side) -> Bool {
  claim result == every plan: Plan {
    if is_allowed(plan) and plan.piece_count() == count and plan.is_cut(side) {
      overlaps(job, Surface(job), plan)
    }
  }

  all_overlap(job, plan => plan.piece_count() == count and plan.is_cut(side))
}

fn all_overlap(job: Job, is_wanted: pure fn(Plan) -> Bool) -> Bool {
  claim result == every plan: Plan {
    if is_allowed(plan) and is_wanted(plan) { overlaps(job, Surface(job), plan) }
  }

  surface = Surface(job)
  allowed_plans().filter(is_wanted).all(plan => has_overlap(job, surface, plan))
}

fn has_overlap(job: Job, surface: Surface, plan: Plan) -> Bool {
  claim result == overlaps(job, surface, plan)

  plan.spans().any(span => crosses_itself(Pattern(job, surface, span).outline))
}
