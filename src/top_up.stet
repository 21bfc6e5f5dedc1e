// Takes more from a shore after each bed's last cut, for a plan that's short. Nothing here has to
// be trusted, since the planner checks the result, and asks `has_opening` whether more is left.
import ./bags { round_down }
import ./cuts { Cut, bed_position, cuts_by_bed, cuts_of, harvest_of, is_light_enough }
import ./openings { best_opening }
import ./projection { project_bed }
import ./request { Request, are_dates_in_order }
import ./safety { is_grouping }
import ./shore { Shore }
import ./weight { Weight }
import ./workload { Workload, is_workload_of }

// Takes more, until the target is met or there's no more to take after each bed's last cut.
pub fn topped_up(shore: Shore, request: Request, take cuts: List<Cut>) -> List<Cut> {
  proved require are_dates_in_order(shore, request) and is_light_enough(cuts)
  claim if succeeds { is_light_enough(result) }

  if harvest_of(cuts) == request.target { return cuts }

  deepen_last_cuts(shore, request, edit cuts)

  // A bed that loses every round to a neighbor may still be free between two of them.
  fill_openings(shore, request, edit cuts)
  cuts.sort_by(cut => cut.date)
  cuts
}

// Takes each bed's last cut down to its floor, as far as its day's capacity, the target and whole
// bags allow. A rotation does the like for its own cuts, in `Harvest.take_leftovers`. But cuts may
// since have been dropped or rounded down, so this projects each bed afresh.
fn deepen_last_cuts(shore: Shore, request: Request, edit cuts: List<Cut>) {
  claim never panics

  by_bed = cuts_by_bed(shore, cuts)
  var workload = Workload(cuts)
  for edit cut in cuts {
    at = bed_position(shore, cut)
    if by_bed[at].any(other => other.date > cut.date) { continue }
    mornings = project_bed(shore.beds[at], shore.surveyed_on, by_bed[at], cut.date)
    spare = mornings[mornings.size - 1] - cut.kg - shore.beds[at].floor
    most =
      min(spare, min(workload.room_on(request.crew, cut.date), request.target - workload.total))
    if most > 0 {
      extra = round_down(most, request.bag)
      cut.kg += extra
      workload.add(cut.date, extra)
    }
  }
}

// Adds cuts to the end of the list, until they reach the target or there's no opening left. With a
// bag, the target has to be a whole number of them.
fn fill_openings(shore: Shore, request: Request, edit cuts: List<Cut>) {
  require request.first_day >= shore.surveyed_on
  claim never panics

  var by_bed = cuts_by_bed(shore, cuts)
  var workload = Workload(cuts)

  // A cut never opens another bed, so one pass is enough.
  for at in open_beds(shore, request, by_bed, workload, proof_only(cuts)) {
    invariant is_grouping(shore, cuts, by_bed) and is_workload_of(cuts, workload)

    while workload.total < request.target {
      invariant is_grouping(shore, cuts, by_bed) and is_workload_of(cuts, workload)
      decreases (request.target - workload.total).units

      opening = best_opening(shore, request, by_bed, workload, at, proof_only(cuts)) else break
      added = Cut { ..opening, kg: min(opening.kg, request.target - workload.total) }
      add_cut(shore, edit cuts, edit by_bed, at, added)
      workload.add(added.date, added.kg)
    }
  }
}

fn add_cut(shore: Shore, edit cuts: List<Cut>, edit by_bed: List<List<Cut>>, at: Size, added: Cut) {
  proved require at < shore.beds.size and added.bed == shore.beds[at].name
  proved require is_grouping(shore, cuts, by_bed) and is_light_enough(cuts + [added])
  claim cuts == old cuts + [added] and is_grouping(shore, cuts, by_bed)

  cuts.push(added)
  by_bed[at].push(added)
  prove is_light_enough(cuts_of(cuts, added.bed))
}

// Returns the positions of the beds that have an opening, the richest first.
fn open_beds(
  shore: Shore,
  request: Request,
  by_bed: [List<Cut>],
  workload: Workload,
  cuts: ProofOnly<[Cut]>,
) -> List<Size> {
  proved require is_grouping(shore, cuts, by_bed) and is_workload_of(cuts, workload)
  proved require request.first_day >= shore.surveyed_on
  claim every at in result { at < shore.beds.size }

  var open = List<(Size, Weight)>()
  for at in 0..shore.beds.size {
    if best_opening(shore, request, by_bed, workload, at, cuts) is some(cut) {
      open.push((at, cut.kg))
    }
  }

  open.sorted_by(((_, kg)) => -kg).map(((at, _)) => at)
}
