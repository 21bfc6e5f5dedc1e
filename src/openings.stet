// Finds the cuts that could still be added to a plan, after each bed's last one.
import time { Date, days_between }
import ./bags { round_down }
import ./cuts { Cut, bed_position, cuts_by_bed, cuts_of, fits_shore, is_light_enough, taken_on }
import ./limits { Cause, causes_on, holds_back, left_on }
import ./projection { project_bed }
import ./request { Request }
import ./safety { is_grouping }
import ./shore { Bed, Shore }
import ./weight { Weight }
import ./workload { Workload, is_workload_of }

// Whether something holds back every bed on each of the dates from its last cut on, which is all of
// them if it isn't cut. Before its last cut, a bed may just be growing for it.
pub spec fn is_closed(shore: Shore, request: Request, cuts: [Cut], dates: [Date]) -> Bool {
  every bed in shore.beds { is_bed_closed(shore, request, cuts, dates, bed) }
}

spec fn is_bed_closed(
  shore: Shore,
  request: Request,
  cuts: [Cut],
  dates: [Date],
  bed: Bed,
) -> Bool {
  every date in dates {
    (any cut in cuts_of(cuts, bed.name) { cut.date > date })
      or any cause: Cause { holds_back(shore, request, cuts, bed, cause, date) }
  }
}

pub fn has_opening(shore: Shore, request: Request, cuts: [Cut]) -> Bool {
  require request.first_day >= shore.surveyed_on
  claim never panics
  claim succeeds == fits_shore(shore, cuts)
  claim if succeeds {
    result == not is_closed(shore, request, cuts, request.dates())
  }

  by_bed = cuts_by_bed(shore, cuts)
  workload = Workload(cuts)
  for at in 0..shore.beds.size {
    invariant every done in 0..at {
      is_bed_closed(shore, request, cuts, request.dates(), shore.beds[done])
    }

    if best_opening(shore, request, by_bed, workload, at, proof_only(cuts)) is not none {
      return true
    }
  }

  false
}

// Takes each bed's last cut down to its floor, as far as its day's capacity, the target and whole
// bags allow.
pub fn deepen_last_cuts(shore: Shore, request: Request, edit cuts: List<Cut>) {
  claim never panics

  by_bed = cuts_by_bed(shore, cuts)
  var workload = Workload(cuts)
  for edit cut in cuts {
    at = bed_position(shore, cut)
    if by_bed[at].any(other => other.date > cut.date) { continue }
    mornings = project_bed(shore.beds[at], shore.surveyed_on, by_bed[at], cut.date)
    spare = mornings[mornings.size - 1] - cut.kg - shore.beds[at].floor
    most =
      min(spare, min(workload.room_on(request.crew, cut.date), request.target - workload.total))
    if most > 0 {
      extra = round_down(most, request.bag)
      cut.kg += extra
      workload.add(cut.date, extra)
    }
  }
}

// Adds cuts to the end of the list, until they reach the target or there's no opening left. With a
// bag, the target has to be a whole number of them.
pub fn fill_openings(shore: Shore, request: Request, edit cuts: List<Cut>) {
  require request.first_day >= shore.surveyed_on
  claim never panics

  var by_bed = cuts_by_bed(shore, cuts)
  var workload = Workload(cuts)

  // A cut never opens another bed, so one pass is enough.
  for at in open_beds(shore, request, by_bed, workload, proof_only(cuts)) {
    invariant is_grouping(shore, cuts, by_bed) and is_workload_of(cuts, workload)

    while workload.total < request.target {
      invariant is_grouping(shore, cuts, by_bed) and is_workload_of(cuts, workload)
      decreases (request.target - workload.total).units

      opening = best_opening(shore, request, by_bed, workload, at, proof_only(cuts)) else break
      added = Cut { ..opening, kg: min(opening.kg, request.target - workload.total) }
      add_cut(shore, edit cuts, edit by_bed, at, added)
      workload.add(added.date, added.kg)
    }
  }
}

fn add_cut(shore: Shore, edit cuts: List<Cut>, edit by_bed: List<List<Cut>>, at: Size, added: Cut) {
  proved require at < shore.beds.size and added.bed == shore.beds[at].name
  proved require is_grouping(shore, cuts, by_bed) and is_light_enough(cuts + [added])
  claim cuts == old cuts + [added] and is_grouping(shore, cuts, by_bed)

  cuts.push(added)
  by_bed[at].push(added)
  prove is_light_enough(cuts_of(cuts, added.bed))
}

// Returns the positions of the beds that have an opening, the richest first.
fn open_beds(
  shore: Shore,
  request: Request,
  by_bed: [List<Cut>],
  workload: Workload,
  cuts: ProofOnly<[Cut]>,
) -> List<Size> {
  proved require is_grouping(shore, cuts, by_bed) and is_workload_of(cuts, workload)
  proved require request.first_day >= shore.surveyed_on
  claim every at in result { at < shore.beds.size }

  var open = List<(Size, Weight)>()
  for at in 0..shore.beds.size {
    if best_opening(shore, request, by_bed, workload, at, cuts) is some(cut) {
      open.push((at, cut.kg))
    }
  }

  open.sorted_by(((_, kg)) => -kg).map(((at, _)) => at)
}

// Returns the heaviest cut that nothing holds back after a bed's last one, on its earliest day.
fn best_opening(
  shore: Shore,
  request: Request,
  by_bed: [List<Cut>],
  workload: Workload,
  at: Size,
  cuts: ProofOnly<[Cut]>,
) -> Cut? {
  proved require at < shore.beds.size and is_grouping(shore, cuts, by_bed)
  proved require is_workload_of(cuts, workload) and request.first_day >= shore.surveyed_on
  claim never panics
  claim (result is none) == is_bed_closed(shore, request, cuts, request.dates(), shore.beds[at])
  claim if result is some(cut) { cut.bed == shore.beds[at].name and cut.kg > 0 }

  bed = shore.beds[at]
  mornings = project_bed(bed, shore.surveyed_on, by_bed[at], request.last_day)
  dates = request.dates()
  var best: Cut? = none
  for done, date in dates {
    invariant (best is none) == is_bed_closed(shore, request, cuts, dates[..done], bed)
    invariant if best is some(cut) { cut.bed == bed.name and cut.kg > 0 }

    if by_bed[at].any(cut => cut.date > date) { continue }
    left = mornings[days_between(shore.surveyed_on, date)] - taken_on(by_bed[at], date)
    prove left == left_on(shore, cuts, bed, date)
    causes = causes_on(shore, request, by_bed, workload, at, date, left, cuts)
    if not causes.is_empty() {
      prove holds_back(shore, request, cuts, bed, causes.keys()[0], date)
      continue
    }

    prove not holds_back(shore, request, cuts, bed, :floor, date)
    kg = round_down(min(left - bed.floor, workload.room_on(request.crew, date)), request.bag)
    if kg > (best?.kg else 0) { best = Cut { date, bed: bed.name, kg } }
  }

  best
}
