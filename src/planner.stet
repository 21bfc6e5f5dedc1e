// Proposes dated cuts toward a harvest target.
import ./bags { count_bags, is_whole }
import ./cuts { Cut, fits_shore, total_weight }
import ./limits { Limit, are_the_limits, find_limits }
import ./openings { has_opening, is_closed }
import ./request { Request, RequestError }
import ./safety { check_plan, is_safe }
import ./search { best_cuts }
import ./shore { Shore, is_after_made_cuts }
import ./weight { Weight }
import ./workload { DayCount, count_days, is_day_count, is_workable }

// The cuts are in order of date, and `harvest` is their total. `limits` is empty unless there's a
// shortfall. If the crew has working days, `days` counts those of the request, and the full ones.
pub data Proposal {
  cuts: List<Cut>,
  harvest: Weight,
  shortfall: Weight,
  limits: List<Limit>,
  days: DayCount? = none,
}

pub fn propose(shore: Shore, request: Request) -> Proposal {
  // Splitting the shore into stretches rests on the graph library, whose components aren't proved.
  claim never panics except [
    search_failed,
    Shore.stretches,
    graph.Graph.end_node,
    graph.Graph.connected_components,
    graph.add_counts,
    graph.Graph.checked,
    graph.Graph.add,
    graph.components_of,
  ]
  claim terminates
  claim succeeds
    == (shore.surveyed_on <= request.first_day <= request.last_day
      and is_after_made_cuts(shore, request.first_day))
  claim if succeeds {
    fits_shore(shore, result.cuts) and is_safe(shore, result.cuts)
  }

  claim if succeeds { is_workable(request.crew, result.cuts) }
  claim if succeeds {
    every cut in result.cuts { is_whole(cut.kg, request.bag) }
  }

  claim if succeeds {
    every cut in result.cuts { request.first_day <= cut.date <= request.last_day }
  }

  claim if succeeds {
    (every cut in result.cuts { cut.kg > 0 })
      and every i in 1..result.cuts.size { result.cuts[i - 1].date <= result.cuts[i].date }
  }

  // A plan that's short leaves no bed free for one more cut. So there are cuts unless nothing is
  // wanted, or there's nothing to be had.
  claim if succeeds and result.shortfall > 0 {
    is_closed(shore, request, result.cuts, request.dates())
  }

  claim if succeeds and result.cuts.is_empty() {
    request.target == 0 or is_closed(shore, request, [], request.dates())
  }

  claim if succeeds { result.harvest == result.cuts.sum(cut => cut.kg) }
  claim if succeeds { result.harvest + result.shortfall == request.target }
  claim if succeeds and result.shortfall == 0 { result.limits.is_empty() }
  claim if succeeds and result.shortfall > 0 {
    are_the_limits(shore, request, result.cuts, request.dates(), result.limits)
      and every bed in shore.beds {
        any limit in result.limits { limit.bed == bed.name }
      }
  }

  claim if succeeds { (result.days is none) == (request.crew.days is none) }
  claim if succeeds and result.days is some(count) {
    is_day_count(request, result.cuts, request.dates(), count)
  }

  if shore.latest_made_cut() is some(latest) and request.first_day <= latest {
    fail RequestError.starts_too_soon(latest)
  }

  if request.first_day < shore.surveyed_on { fail RequestError.starts_before_survey }
  if request.last_day < request.first_day { fail RequestError.ends_before_start }

  cuts = best_cuts(shore, request) catch _ { search_failed("its cuts don't fit the shore") }
  harvest = checked_harvest(shore, request, cuts) else search_failed("it broke a rule")
  shortfall = request.target - harvest
  var days: DayCount? = none
  if request.crew.days is not none { days = count_days(request, cuts, request.dates()) }
  if shortfall == 0 {
    return Proposal { cuts, harvest, shortfall, limits: [], days }
  }

  limits = find_limits(shore, request, cuts) catch _ { panic("the cuts were just checked") }
  has_more = has_opening(shore, request, cuts) catch _ { panic("the cuts were just checked") }
  if has_more { search_failed("it missed an opening") }
  if not names_every_bed(shore, limits) {
    search_failed("it passed over a bed that nothing held back")
  }

  Proposal { cuts, harvest, shortfall, limits, days }
}

fn search_failed(how: Str) -> never { panic("the search has a bug: {how}") }

fn names_every_bed(shore: Shore, limits: [Limit]) -> Bool {
  claim result == every bed in shore.beds {
    any limit in limits { limit.bed == bed.name }
  }

  named = Set.of(limits.map(limit => limit.bed))
  shore.beds.all(bed => named.has(bed.name))
}

// Returns the total of the cuts, or none unless they're safe, keep to the request, its crew and its
// bag, are in order of date and each take something.
fn checked_harvest(shore: Shore, request: Request, cuts: [Cut]) -> Weight? {
  breaches = check_plan(shore, cuts, request.crew) catch _ { return none }
  harvest = total_weight(cuts) catch _ { return none }
  keeps_to_dates = cuts.all(cut => request.first_day <= cut.date <= request.last_day)
  is_tidy = cuts.all(cut => cut.kg > 0) and cuts.map(cut => cut.date).is_sorted()
  is_bagged = if request.bag is some(bag) {
    cuts.all(cut => count_bags(cut.kg, bag) is not none)
  } else {
    true
  }

  if breaches.is_empty()
      and keeps_to_dates
      and is_tidy
      and is_bagged
      and harvest <= request.target {
    harvest
  } else {
    none
  }
}
