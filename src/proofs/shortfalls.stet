// A shortfall's account can be believed: each limit really applied, no recovery is left out, and a
// plan only has no cuts if nothing could be taken. Those three come first, and then their lemmas.
import time { Date, days_between }
import ../bags { is_whole }
import ../cuts { Cut, cuts_of, fits_shore, taken_exactly }
import ../limits { Cause, has_time_to_recover, holds_back, is_open }
import ../openings { is_closed }
import ../projection { standing }
import ../request { Request }
import ../safety { is_in_recovery, is_safe, is_safe_cut }
import ../shore { Bed, Shore, are_neighbors }
import ../workload { is_workable, is_workable_cut }
import ./safe_plans { the_floor_is_left_standing }

// Whether a plan is safe, keeps to the crew's limits and to whole bags, and stays within the
// target.
spec fn is_allowed(shore: Shore, request: Request, cuts: [Cut]) -> Bool {
  is_safe(shore, cuts)
    and is_workable(request.crew, cuts)
    and (every cut in cuts { is_whole(cut.kg, request.bag) })
    and cuts.sum(cut => cut.kg) <= request.target
}

// A limit is never an excuse: on a day that it counts, no further cut of its bed would be allowed.
// The floor and the recoveries would make it unsafe.
pub proof fn a_limit_really_applied(
  shore: Shore,
  request: Request,
  cuts: [Cut],
  bed: Bed,
  cause: Cause,
  extra: Cut,
) {
  require shore.beds.has(bed), holds_back(shore, request, cuts, bed, cause, extra.date)
  require extra.bed == bed.name, extra.kg > 0
  claim match cause {
    :floor | :own_recovery | :neighbor_recovery(_) | :no_time_to_recover =>
      not is_safe(shore, cuts + [extra])
    :no_work => not is_workable(request.crew, cuts + [extra])
    :capacity =>
      not is_workable(request.crew, cuts + [extra]) or not is_whole(extra.kg, request.bag)
    :smallest_cut | :whole_bags => not is_allowed(shore, request, cuts + [extra])
  }

  own = cuts_of(cuts, bed.name)
  prove cuts_of(cuts + [extra], bed.name) == own + [extra]
  a_cut_leaves_the_past_alone(bed, shore.surveyed_on, own, extra, extra.date.day_number())
  if cause is :no_time_to_recover {
    a_late_recovery_spoils_a_cut(shore, cuts, bed, extra)
  } else if cause is :no_work | :capacity {
    prove not is_workable_cut(request.crew, cuts + [extra], extra)
      or not is_whole(extra.kg, request.bag)
  } else if cause is :smallest_cut | :whole_bags {
    prove not is_safe_cut(shore, cuts + [extra], bed, own.size)
      or not is_workable_cut(request.crew, cuts + [extra], extra)
      or not is_whole(extra.kg, request.bag)
      or (cuts + [extra]).sum(cut => cut.kg) > request.target
  } else {
    prove not is_safe_cut(shore, cuts + [extra], bed, own.size)
  }
}

// No recovery goes unreported: on a day that no limit counts, a cut of the bed would be clear of
// every cut of it and of its neighbors, whether that comes earlier or later.
pub proof fn no_recovery_is_overlooked(
  shore: Shore,
  request: Request,
  cuts: [Cut],
  bed: Bed,
  near: Bed,
  date: Date,
) {
  require shore.beds.has(bed), shore.beds.has(near), date >= shore.surveyed_on
  require near == bed or bed.neighbors.has(near.name) or near.neighbors.has(bed.name)
  require every cause: Cause { not holds_back(shore, request, cuts, bed, cause, date) }
  claim if near.last_cut is some(last) { days_between(last, date) > near.recovery_days }
  claim every made in near.made {
    if made.date < date { days_between(made.date, date) > near.recovery_days }
  }

  claim every cut in cuts_of(cuts, near.name) {
    days_between(cut.date, date) > near.recovery_days
      or days_between(date, cut.date) > bed.recovery_days
  }

  prove not holds_back(shore, request, cuts, bed, :floor, date)
  prove not holds_back(shore, request, cuts, bed, :no_work, date)
  prove not holds_back(shore, request, cuts, bed, :capacity, date)
  prove not holds_back(shore, request, cuts, bed, :smallest_cut, date)
  prove not holds_back(shore, request, cuts, bed, :whole_bags, date)
  prove not holds_back(shore, request, cuts, bed, :own_recovery, date)
  prove every other in shore.beds {
    not holds_back(shore, request, cuts, bed, :neighbor_recovery(other.name), date)
  }

  prove is_open(shore, cuts, bed, date)
  prove not holds_back(shore, request, cuts, bed, :no_time_to_recover, date)
}

// When the planner gives up with no cuts, no plan made by hand could have taken a gram either,
// within the same limits and target.
pub proof fn a_closed_shore_yields_nothing(
  shore: Shore,
  request: Request,
  dates: [Date],
  cuts: [Cut],
) {
  require is_closed(shore, request, [], dates),
    fits_shore(shore, cuts),
    is_allowed(shore, request, cuts)
  require every cut in cuts { dates.has(cut.date) }
  claim every cut in cuts { cut.kg == 0 }

  if earliest_taking(cuts) is some(first) {
    a_first_cut_finds_an_opening(shore, request, cuts, first)
  }
}

proof fn a_late_recovery_spoils_a_cut(shore: Shore, cuts: [Cut], bed: Bed, extra: Cut) {
  require shore.beds.has(bed), extra.bed == bed.name
  claim if is_safe(shore, cuts + [extra]) { has_time_to_recover(shore, cuts, bed, extra.date) }

  if not is_safe(shore, cuts + [extra]) { return }
  prove every near in shore.beds {
    every i, cut in cuts_of(cuts, near.name) {
      if near.name == bed.name or are_neighbors(bed, near) {
        not is_in_recovery(bed, extra.date, cut.date)
      }
    }
  } by {
    prove cuts_of(cuts + [extra], near.name)[i] == cut
    prove is_safe_cut(shore, cuts + [extra], near, i)
  }
}

proof fn a_cut_leaves_the_past_alone(
  bed: Bed,
  surveyed_on: Date,
  own: [Cut],
  cut: Cut,
  day: time.DayNumber,
) {
  require day <= cut.date.day_number()
  claim standing(bed, surveyed_on, own + [cut], day) == standing(bed, surveyed_on, own, day)
}

spec fn earliest_taking(cuts: [Cut]) -> Cut? {
  claim if result is some(first) { cuts.has(first) and first.kg > 0 }
  claim every cut in cuts {
    cut.kg == 0 or (result is some(first) and first.date.day_number() <= cut.date.day_number())
  }

  last = try cuts.last()
  before = earliest_taking(cuts[..cuts.size - 1])
  is_beaten = before is some(first) and first.date.day_number() <= last.date.day_number()
  if last.kg == 0 or is_beaten { before } else { last }
}

// The earliest cut that takes anything meets the bed just as an uncut shore would have it.
proof fn a_first_cut_finds_an_opening(shore: Shore, request: Request, cuts: [Cut], first: Cut) {
  require fits_shore(shore, cuts), is_allowed(shore, request, cuts), cuts.has(first), first.kg > 0
  require every cut in cuts {
    cut.kg == 0 or first.date.day_number() <= cut.date.day_number()
  }

  claim any bed in shore.beds {
    every cause: Cause { not holds_back(shore, request, [], bed, cause, first.date) }
  }

  if shore.beds.first_where(bed => bed.name == first.bed) is some(bed) {
    own = cuts_of(cuts, bed.name)
    empty_cuts_change_nothing(bed, shore.surveyed_on, own, first.date.day_number())
    the_floor_is_left_standing(shore, cuts, bed, first)
    prove is_workable_cut(request.crew, cuts, first)
    prove first.kg <= taken_exactly(cuts, first.date)
    if own.find(first) is some(i) {
      prove every cause: Cause { not holds_back(shore, request, [], bed, cause, first.date) }
    }
  }
}

proof fn empty_cuts_change_nothing(bed: Bed, surveyed_on: Date, own: [Cut], day: time.DayNumber) {
  require every cut in own { cut.kg == 0 or cut.date.day_number() >= day }
  claim standing(bed, surveyed_on, own, day) == standing(bed, surveyed_on, [], day)
}
