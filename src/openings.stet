// Finds the cuts that could still be added to a plan, after each bed's last one. The planner's
// claim that a short plan leaves no such cut rests on the proofs here.
import time { Date, days_between }
import ./bags { round_down }
import ./cuts { Cut, cuts_by_bed, cuts_of, fits_shore, taken_on }
import ./limits { Cause, causes_on, holds_back, left_on }
import ./projection { project_bed }
import ./request { Request }
import ./safety { is_grouping }
import ./shore { Bed, Shore }
import ./workload { Workload, is_workload_of }

// Whether something holds back every bed on each of the dates from its last cut on, which is all of
// them if it isn't cut. Before its last cut, a bed may just be growing for it.
pub spec fn is_closed(shore: Shore, request: Request, cuts: [Cut], dates: [Date]) -> Bool {
  every bed in shore.beds { is_bed_closed(shore, request, cuts, dates, bed) }
}

spec fn is_bed_closed(
  shore: Shore,
  request: Request,
  cuts: [Cut],
  dates: [Date],
  bed: Bed,
) -> Bool {
  every date in dates {
    (any cut in cuts_of(cuts, bed.name) { cut.date > date })
      or any cause: Cause { holds_back(shore, request, cuts, bed, cause, date) }
  }
}

pub fn has_opening(shore: Shore, request: Request, cuts: [Cut]) -> Bool {
  require request.first_day >= shore.surveyed_on
  claim never panics
  claim succeeds == fits_shore(shore, cuts)
  claim if succeeds {
    result == not is_closed(shore, request, cuts, request.dates())
  }

  by_bed = cuts_by_bed(shore, cuts)
  workload = Workload(cuts)
  for at in 0..shore.beds.size {
    invariant every done in 0..at {
      is_bed_closed(shore, request, cuts, request.dates(), shore.beds[done])
    }

    if best_opening(shore, request, by_bed, workload, at, proof_only(cuts)) is not none {
      return true
    }
  }

  false
}

// Returns the heaviest cut that nothing holds back after a bed's last one, on its earliest day.
pub fn best_opening(
  shore: Shore,
  request: Request,
  by_bed: [List<Cut>],
  workload: Workload,
  at: Size,
  cuts: ProofOnly<[Cut]>,
) -> Cut? {
  proved require at < shore.beds.size and is_grouping(shore, cuts, by_bed)
  proved require is_workload_of(cuts, workload) and request.first_day >= shore.surveyed_on
  claim never panics
  claim (result is none) == is_bed_closed(shore, request, cuts, request.dates(), shore.beds[at])
  claim if result is some(cut) { cut.bed == shore.beds[at].name and cut.kg > 0 }

  bed = shore.beds[at]
  mornings = project_bed(bed, shore.surveyed_on, by_bed[at], request.last_day)
  dates = request.dates()
  var best: Cut? = none
  for done, date in dates {
    invariant (best is none) == is_bed_closed(shore, request, cuts, dates[..done], bed)
    invariant if best is some(cut) { cut.bed == bed.name and cut.kg > 0 }

    if by_bed[at].any(cut => cut.date > date) { continue }
    left = mornings[days_between(shore.surveyed_on, date)] - taken_on(by_bed[at], date)
    prove left == left_on(shore, cuts, bed, date)
    causes = causes_on(shore, request, by_bed, workload, at, date, left, cuts)
    if not causes.is_empty() {
      prove holds_back(shore, request, cuts, bed, causes.keys()[0], date)
      continue
    }

    prove not holds_back(shore, request, cuts, bed, :floor, date)
    kg = round_down(min(left - bed.floor, workload.room_on(request.crew, date)), request.bag)
    if kg > (best?.kg else 0) { best = Cut { date, bed: bed.name, kg } }
  }

  best
}
