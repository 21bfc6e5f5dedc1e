// Explains a shortfall, by finding what stood in the way of cutting more on each day.
part proofs/limits

import time { Date, days_between }
import ./cuts { Cut, cuts_by_bed, cuts_of, fits_shore, taken_exactly, taken_on }
import ./projection { project_bed, standing }
import ./request { Request }
import ./safety { has_recovered, is_grouping, is_in_recovery, is_recovering, recovery_on }
import ./shore { Bed, Shore, are_neighbors }
import ./weight { Kg, Weight }
import ./workload { Workload, is_full, is_workload_of }

// With `no_time_to_recover`, a bed is open and has some to spare. But if it were cut, it would
// still be recovering at the plan's next cut of it or of a neighbor. With `whole_bags`, the bed and
// the shortfall both have the smallest cut, but one of them hasn't enough to make it of whole bags.
pub type Cause =
  | floor
  | own_recovery
  | neighbor_recovery(Text)
  | no_time_to_recover
  | no_work
  | capacity
  | smallest_cut
  | whole_bags

pub Cause is Shown {
  fn text(self) -> Text {
    match self {
      :floor => "its floor"
      :own_recovery => "its own recovery"
      :neighbor_recovery(neighbor) => "the recovery of {neighbor}"
      :no_time_to_recover => "no time to recover before a later cut"
      :no_work => "no work that day"
      :capacity => "the day's capacity"
      :smallest_cut => "the smallest cut"
      :whole_bags => "whole bags"
    }
  }
}

// A cause that kept more from being cut from a bed, on `days` of the request's days. `withheld` is
// the most that it kept standing on any one of them. Several causes may withhold the same seaweed.
pub data Limit { bed: Text, cause: Cause, days: Size = 0, withheld: Weight = 0 }

// What the cuts leave of a bed on a date.
pub spec fn left_on(shore: Shore, cuts: [Cut], bed: Bed, date: Date) -> Kg {
  opaque

  own = cuts_of(cuts, bed.name)
  standing(bed, shore.surveyed_on, own, date.day_number()) - taken_exactly(own, date)
}

pub spec fn holds_back(
  shore: Shore,
  request: Request,
  cuts: [Cut],
  bed: Bed,
  cause: Cause,
  date: Date,
) -> Bool {
  opaque

  spare = left_on(shore, cuts, bed, date) - bed.floor
  is_in_reach = spare > 0 and request.crew.works_on(date)
  shortfall = request.target - cuts.sum(cut => cut.kg)
  is_too_small = spare < request.crew.smallest_cut or shortfall < request.crew.smallest_cut
  has_too_few_bags = min(spare, shortfall) < request.lightest_cut()
  match cause {
    :floor => spare <= 0
    :no_work => spare > 0 and not request.crew.works_on(date)
    :own_recovery => is_in_reach and not has_recovered(bed, cuts_of(cuts, bed.name), date, none)
    :neighbor_recovery(name) => is_in_reach and any other in shore.beds {
      other.name == name
        and are_neighbors(bed, other)
        and not has_recovered(other, cuts_of(cuts, other.name), date, none)
    }
    :capacity => is_in_reach and is_full(request, cuts, date)
    :smallest_cut => is_in_reach and is_too_small
    :whole_bags => is_in_reach and not is_too_small and has_too_few_bags
    :no_time_to_recover => is_in_reach
      and is_open(shore, cuts, bed, date)
      and not is_full(request, cuts, date)
      and not is_too_small
      and not has_too_few_bags
      and not has_time_to_recover(shore, cuts, bed, date)
  }
}

pub spec fn is_open(shore: Shore, cuts: [Cut], bed: Bed, date: Date) -> Bool {
  has_recovered(bed, cuts_of(cuts, bed.name), date, none) and every other in shore.beds {
    if are_neighbors(bed, other) { has_recovered(other, cuts_of(cuts, other.name), date, none) }
  }
}

// Whether a bed that was cut on this date would recover before it or a neighbor is next cut.
pub spec fn has_time_to_recover(shore: Shore, cuts: [Cut], bed: Bed, date: Date) -> Bool {
  every other in shore.beds {
    if other.name == bed.name or are_neighbors(bed, other) {
      every cut in cuts_of(cuts, other.name) { not is_in_recovery(bed, date, cut.date) }
    }
  }
}

pub spec fn withheld_on(shore: Shore, cuts: [Cut], bed: Bed, cause: Cause, date: Date) -> Kg {
  left = left_on(shore, cuts, bed, date)
  if cause is :floor { max(left, 0) } else { left - bed.floor }
}

// Whether a limit held this bed back on some of the dates, and its figures are right.
pub spec fn is_true_limit(
  shore: Shore,
  request: Request,
  cuts: [Cut],
  dates: [Date],
  bed: Bed,
  limit: Limit,
) -> Bool {
  opaque

  held = dates.filter(date => holds_back(shore, request, cuts, bed, limit.cause, date))
  limit.bed == bed.name
    and limit.days == held.size
    and (every date in held {
      withheld_on(shore, cuts, bed, limit.cause, date) <= limit.withheld
    })
    and any date in held {
      withheld_on(shore, cuts, bed, limit.cause, date) == limit.withheld
    }
}

// Whether each of the limits is true, none is left out, and none is listed twice.
pub spec fn are_the_limits(
  shore: Shore,
  request: Request,
  cuts: [Cut],
  dates: [Date],
  limits: [Limit],
) -> Bool {
  (every limit in limits {
    any bed in shore.beds { is_true_limit(shore, request, cuts, dates, bed, limit) }
  })
    and (every bed in shore.beds { has_every_cause(shore, request, cuts, dates, bed, limits) })
    and has_no_repeats(limits)
}

pub spec fn has_every_cause(
  shore: Shore,
  request: Request,
  cuts: [Cut],
  dates: [Date],
  bed: Bed,
  limits: [Limit],
) -> Bool {
  every cause: Cause {
    every date in dates {
      if holds_back(shore, request, cuts, bed, cause, date) {
        any limit in limits { limit.bed == bed.name and limit.cause == cause }
      }
    }
  }
}

pub spec fn has_no_repeats(limits: [Limit]) -> Bool {
  every a in 0..limits.size {
    every b in 0..a {
      limits[a].bed != limits[b].bed or limits[a].cause != limits[b].cause
    }
  }
}

// Returns the limits bed by bed, in the shore's order.
pub fn find_limits(shore: Shore, request: Request, cuts: [Cut]) -> List<Limit> {
  require request.first_day >= shore.surveyed_on
  claim never panics
  claim succeeds == fits_shore(shore, cuts)
  claim if succeeds {
    are_the_limits(shore, request, cuts, request.dates(), result)
  }

  by_bed = cuts_by_bed(shore, cuts)
  workload = Workload(cuts)
  var limits = List<Limit>()
  for at in 0..shore.beds.size {
    invariant every limit in limits {
      any done in 0..at {
        limit.bed == shore.beds[done].name
          and is_true_limit(shore, request, cuts, request.dates(), shore.beds[done], limit)
      }
    }

    invariant every done in 0..at {
      has_every_cause(shore, request, cuts, request.dates(), shore.beds[done], limits)
    }

    invariant has_no_repeats(limits)

    limits += limits_of_bed(shore, request, by_bed, workload, at, proof_only(cuts))
  }

  limits
}

fn limits_of_bed(
  shore: Shore,
  request: Request,
  by_bed: [List<Cut>],
  workload: Workload,
  at: Size,
  cuts: ProofOnly<[Cut]>,
) -> List<Limit> {
  proved require at < shore.beds.size and is_grouping(shore, cuts, by_bed)
  proved require is_workload_of(cuts, workload) and request.first_day >= shore.surveyed_on
  claim every limit in result {
    limit.bed == shore.beds[at].name
      and is_true_limit(shore, request, cuts, request.dates(), shore.beds[at], limit)
  }

  claim has_every_cause(shore, request, cuts, request.dates(), shore.beds[at], result)
  claim has_no_repeats(result)

  bed = shore.beds[at]
  mornings = project_bed(bed, shore.surveyed_on, by_bed[at], request.last_day)
  dates = request.dates()
  var limits = Map<Cause, Limit>()
  for done, date in dates {
    invariant every cause: Cause {
      is_tally(shore, request, cuts, dates[..done], bed, cause, limits.get(cause))
    }

    left = mornings[days_between(shore.surveyed_on, date)] - taken_on(by_bed[at], date)
    prove left == left_on(shore, cuts, bed, date)
    causes = causes_on(shore, request, by_bed, workload, at, date, left, cuts)
    withheld = if left <= bed.floor { max(left, 0) } else { left - bed.floor }
    spec before = limits
    count_day(edit limits, bed.name, causes, withheld)
    prove every cause: Cause {
      is_tally(shore, request, cuts, dates[..done] + [date], bed, cause, limits.get(cause))
    } by {
      one_more_day(
        shore,
        request,
        cuts,
        dates[..done],
        date,
        bed,
        cause,
        before.get(cause),
        limits.get(cause),
      )
    }
  }

  limits.values()
}

pub fn causes_on(
  shore: Shore,
  request: Request,
  by_bed: [List<Cut>],
  workload: Workload,
  at: Size,
  date: Date,
  left: Kg,
  cuts: ProofOnly<[Cut]>,
) -> Set<Cause> {
  proved require at < shore.beds.size and is_grouping(shore, cuts, by_bed)
  proved require is_workload_of(cuts, workload)
    and left == left_on(shore, cuts, shore.beds[at], date)
  claim every cause: Cause {
    result.has(cause) == holds_back(shore, request, cuts, shore.beds[at], cause, date)
  }

  // The other causes only withhold what's above the floor.
  var causes = Set<Cause>()
  if left <= shore.beds[at].floor {
    causes.add(:floor)
    return causes
  }

  if not request.crew.works_on(date) {
    causes.add(:no_work)
    return causes
  }

  if recovery_on(shore.beds[at], by_bed[at], date) is not none { causes.add(:own_recovery) }
  for done, other in shore.adjacent[at] {
    invariant every cause: Cause {
      causes.has(cause) == match cause {
        :floor | :no_time_to_recover | :no_work | :capacity | :smallest_cut | :whole_bags => false
        :own_recovery => not has_recovered(shore.beds[at], by_bed[at], date, none)
        :neighbor_recovery(name) => any b in shore.adjacent[at][..done] {
          shore.beds[b].name == name and not has_recovered(shore.beds[b], by_bed[b], date, none)
        }
      }
    }

    if recovery_on(shore.beds[other], by_bed[other], date) is not none {
      causes.add(:neighbor_recovery(shore.beds[other].name))
    }
  }

  prove causes.has(:own_recovery) or has_recovered(shore.beds[at], by_bed[at], date, none)
  prove every b, other in shore.beds {
    if are_neighbors(shore.beds[at], other) {
      causes.has(:neighbor_recovery(other.name)) or has_recovered(other, by_bed[b], date, none)
    }
  }

  prove causes.is_empty() == is_open(shore, cuts, shore.beds[at], date)
  if workload.fills(request, date) { causes.add(:capacity) }
  most = min(left - shore.beds[at].floor, request.target - workload.total)
  if most < request.crew.smallest_cut {
    causes.add(:smallest_cut)
  } else if most < request.lightest_cut() {
    causes.add(:whole_bags)
  }

  if causes.is_empty() and not recovers_in_time(shore, by_bed, at, date, cuts) {
    causes.add(:no_time_to_recover)
  }

  causes
}

fn recovers_in_time(
  shore: Shore,
  by_bed: [List<Cut>],
  at: Size,
  date: Date,
  cuts: ProofOnly<[Cut]>,
) -> Bool {
  proved require at < shore.beds.size and is_grouping(shore, cuts, by_bed)
  claim result == has_time_to_recover(shore, cuts, shore.beds[at], date)

  bed = shore.beds[at]
  prove every b, other in shore.beds {
    (other.name == bed.name or are_neighbors(bed, other)) == (b == at or shore.adjacent[at].has(b))
  }

  not by_bed[at].any(cut => is_recovering(bed, date, cut.date))
    and not shore.adjacent[at].any(
      other => by_bed[other].any(cut => is_recovering(bed, date, cut.date))
    )
}

fn count_day(edit limits: Map<Cause, Limit>, bed: Str, causes: Set<Cause>, withheld: Weight) {
  proved require every cause in causes {
    if limits.get(cause) is some(limit) { limit.days < 1 << 56 }
  }

  claim every cause: Cause {
    if causes.has(cause) {
      is_counted((old limits).get(cause), limits.get(cause), bed, cause, withheld)
    } else {
      limits.get(cause) == (old limits).get(cause)
    }
  }

  for cause in causes {
    edit limit = limits.get_or_insert(cause, Limit { bed, cause })
    limit.days += 1
    limit.withheld = max(limit.withheld, withheld)
  }
}
