// What a safe plan can never do to a shore, and what a curve can never promise, stated without the
// words that define `is_safe` and the interpolation.
import time { Date, days_between }
import ./bags { is_whole }
import ./crew { Crew, Spell }
import ./curve { Curve }
import ./cuts { Cut, cuts_of, fits_shore, is_bed_after, taken_exactly }
import ./limits { Cause, has_time_to_recover, holds_back, is_open, left_on }
import ./openings { is_closed }
import ./projection { standing }
import ./request { Request }
import ./safety { has_recovered, is_in_recovery, is_safe, is_safe_cut }
import ./shore { Bed, Shore, are_neighbors }
import ./weight { Growth, Weight }
import ./workload { is_full, is_workable, is_workable_cut }

pub proof fn neighbors_get_their_rest(
  shore: Shore,
  cuts: [Cut],
  a: Bed,
  b: Bed,
  first: Cut,
  next: Cut,
) {
  require is_safe(shore, cuts), shore.beds.has(a), shore.beds.has(b)
  require a.neighbors.has(b.name) or b.neighbors.has(a.name)
  require cuts.has(first), first.bed == a.name, cuts.has(next), next.bed == b.name
  claim next.date < first.date or days_between(first.date, next.date) > a.recovery_days
}

pub proof fn a_bed_gets_its_own_rest(shore: Shore, cuts: [Cut], bed: Bed, first: Size, next: Size) {
  require is_safe(shore, cuts), shore.beds.has(bed)

  spec own = cuts_of(cuts, bed.name)
  claim if first < own.size and next < own.size and first != next {
    days_between(own[first].date, own[next].date).abs() > bed.recovery_days
  }
}

pub proof fn earlier_cuts_still_count(shore: Shore, cuts: [Cut], a: Bed, b: Bed, next: Cut) {
  require is_safe(shore, cuts), shore.beds.has(a), shore.beds.has(b)
  require a == b or a.neighbors.has(b.name) or b.neighbors.has(a.name)
  require cuts.has(next), next.bed == b.name, next.date >= shore.surveyed_on
  claim if a.last_cut is some(last) { days_between(last, next.date) > a.recovery_days }

  prove if a.last_cut is some(last) { not is_in_recovery(a, last, next.date) }
}

pub proof fn the_floor_is_left_standing(shore: Shore, cuts: [Cut], bed: Bed, cut: Cut) {
  require is_safe(shore, cuts), shore.beds.has(bed), cuts.has(cut), cut.bed == bed.name
  claim standing(bed, shore.surveyed_on, cuts_of(cuts, bed.name), cut.date.day_number()) - cut.kg
    >= bed.floor
}

pub proof fn made_cuts_get_their_rest(shore: Shore, cuts: [Cut], a: Bed, b: Bed, next: Cut) {
  require fits_shore(shore, cuts), is_safe(shore, cuts), shore.beds.has(a), shore.beds.has(b)
  require a == b or a.neighbors.has(b.name) or b.neighbors.has(a.name)
  require cuts.has(next), next.bed == b.name
  claim every made in a.made { days_between(made.date, next.date) > a.recovery_days }

  prove every made in a.made { made.date < next.date }
  prove every made in a.made { not is_in_recovery(a, made.date, next.date) }
}

// These two say that a cut does no more and no less to its bed when it's made than when it's
// planned.
pub proof fn a_made_cut_weighs_the_same(
  before: Bed,
  after: Bed,
  surveyed_on: Date,
  made: [Cut],
  own: [Cut],
  day: time.DayNumber,
) {
  require is_bed_after(after, before, made)
  claim standing(after, surveyed_on, own, day)
    == standing(before, surveyed_on, cuts_of(made, before.name) + own, day)
}

pub proof fn a_made_cut_closes_the_same_days(
  before: Bed,
  after: Bed,
  made: [Cut],
  own: [Cut],
  date: Date,
) {
  require is_bed_after(after, before, made)
  claim has_recovered(after, own, date, none)
    == has_recovered(before, cuts_of(made, before.name) + own, date, none)
}

// These three go by the rows that the working days were made from.
pub proof fn the_crew_only_goes_out_when_it_can(crew: Crew, rows: [Spell], cuts: [Cut], cut: Cut) {
  require crew.days is some(days) and is_permutation(days.spells, rows)
  require is_workable(crew, cuts), cuts.has(cut)
  claim any row in rows { row.from <= cut.date <= row.through and row.kg > 0 }
  claim cut.kg >= crew.smallest_cut
}

pub proof fn no_day_lands_too_much(crew: Crew, rows: [Spell], cuts: [Cut], row: Spell, date: Date) {
  require crew.days is some(days) and is_permutation(days.spells, rows)
  require is_workable(crew, cuts), rows.has(row), row.from <= date <= row.through
  claim cuts.filter(cut => cut.date == date).sum(cut => cut.kg) <= row.kg

  prove crew.capacity_on(date) == row.kg
}

pub proof fn nothing_else_is_asked(crew: Crew, rows: [Spell], cuts: [Cut]) {
  require if crew.days is some(days) { is_permutation(days.spells, rows) }
  require every cut in cuts {
    cut.kg >= crew.smallest_cut
      and (crew.days is none or any row in rows {
        row.from <= cut.date <= row.through
          and row.kg > 0
          and taken_exactly(cuts, cut.date) <= row.kg
      })
  }

  claim is_workable(crew, cuts)
}

// Whether a plan is safe, keeps to the crew's limits and to whole bags, and stays within the
// target.
spec fn is_allowed(shore: Shore, request: Request, cuts: [Cut]) -> Bool {
  is_safe(shore, cuts)
    and is_workable(request.crew, cuts)
    and (every cut in cuts { is_whole(cut.kg, request.bag) })
    and cuts.sum(cut => cut.kg) <= request.target
}

// A limit is never an excuse: on a day that it counts, no further cut of its bed would be allowed.
// The floor and the recoveries would make it unsafe.
pub proof fn a_limit_really_applied(
  shore: Shore,
  request: Request,
  cuts: [Cut],
  bed: Bed,
  cause: Cause,
  extra: Cut,
) {
  require shore.beds.has(bed), holds_back(shore, request, cuts, bed, cause, extra.date)
  require extra.bed == bed.name, extra.kg > 0
  claim match cause {
    :floor | :own_recovery | :neighbor_recovery(_) | :no_time_to_recover =>
      not is_safe(shore, cuts + [extra])
    :no_work => not is_workable(request.crew, cuts + [extra])
    :capacity =>
      not is_workable(request.crew, cuts + [extra]) or not is_whole(extra.kg, request.bag)
    :smallest_cut | :whole_bags => not is_allowed(shore, request, cuts + [extra])
  }

  own = cuts_of(cuts, bed.name)
  prove cuts_of(cuts + [extra], bed.name) == own + [extra]
  a_cut_leaves_the_past_alone(bed, shore.surveyed_on, own, extra, extra.date.day_number())
  if cause is :no_time_to_recover {
    a_late_recovery_spoils_a_cut(shore, cuts, bed, extra)
  } else if cause is :no_work | :capacity {
    prove not is_workable_cut(request.crew, cuts + [extra], extra)
      or not is_whole(extra.kg, request.bag)
  } else if cause is :smallest_cut | :whole_bags {
    prove not is_safe_cut(shore, cuts + [extra], bed, own.size)
      or not is_workable_cut(request.crew, cuts + [extra], extra)
      or not is_whole(extra.kg, request.bag)
      or (cuts + [extra]).sum(cut => cut.kg) > request.target
  } else {
    prove not is_safe_cut(shore, cuts + [extra], bed, own.size)
  }
}

// No recovery goes unreported: on a day that no limit counts, a cut of the bed would be clear of
// every cut of it and of its neighbors, whether that comes earlier or later.
pub proof fn no_recovery_is_overlooked(
  shore: Shore,
  request: Request,
  cuts: [Cut],
  bed: Bed,
  near: Bed,
  date: Date,
) {
  require shore.beds.has(bed), shore.beds.has(near), date >= shore.surveyed_on
  require near == bed or bed.neighbors.has(near.name) or near.neighbors.has(bed.name)
  require every cause: Cause { not holds_back(shore, request, cuts, bed, cause, date) }
  claim if near.last_cut is some(last) { days_between(last, date) > near.recovery_days }
  claim every made in near.made {
    if made.date < date { days_between(made.date, date) > near.recovery_days }
  }

  claim every cut in cuts_of(cuts, near.name) {
    days_between(cut.date, date) > near.recovery_days
      or days_between(date, cut.date) > bed.recovery_days
  }

  prove not holds_back(shore, request, cuts, bed, :floor, date)
  prove not holds_back(shore, request, cuts, bed, :no_work, date)
  prove not holds_back(shore, request, cuts, bed, :capacity, date)
  prove not holds_back(shore, request, cuts, bed, :smallest_cut, date)
  prove not holds_back(shore, request, cuts, bed, :whole_bags, date)
  prove not holds_back(shore, request, cuts, bed, :own_recovery, date)
  prove every other in shore.beds {
    not holds_back(shore, request, cuts, bed, :neighbor_recovery(other.name), date)
  }

  prove is_open(shore, cuts, bed, date)
  prove not holds_back(shore, request, cuts, bed, :no_time_to_recover, date)
}

// When the planner gives up with no cuts, no plan made by hand could have taken a gram either,
// within the same limits and target.
pub proof fn a_closed_shore_yields_nothing(
  shore: Shore,
  request: Request,
  dates: [Date],
  cuts: [Cut],
) {
  require is_closed(shore, request, [], dates),
    fits_shore(shore, cuts),
    is_allowed(shore, request, cuts)
  require every cut in cuts { dates.has(cut.date) }
  claim every cut in cuts { cut.kg == 0 }

  if earliest_taking(cuts) is some(first) {
    a_first_cut_finds_an_opening(shore, request, cuts, first)
  }
}

spec fn earliest_taking(cuts: [Cut]) -> Cut? {
  claim if result is some(first) { cuts.has(first) and first.kg > 0 }
  claim every cut in cuts {
    cut.kg == 0 or (result is some(first) and first.date.day_number() <= cut.date.day_number())
  }

  last = try cuts.last()
  before = earliest_taking(cuts[..cuts.size - 1])
  is_beaten = before is some(first) and first.date.day_number() <= last.date.day_number()
  if last.kg == 0 or is_beaten { before } else { last }
}

// The earliest cut that takes anything meets the bed just as an uncut shore would have it.
proof fn a_first_cut_finds_an_opening(shore: Shore, request: Request, cuts: [Cut], first: Cut) {
  require fits_shore(shore, cuts), is_allowed(shore, request, cuts), cuts.has(first), first.kg > 0
  require every cut in cuts {
    cut.kg == 0 or first.date.day_number() <= cut.date.day_number()
  }

  claim any bed in shore.beds {
    every cause: Cause { not holds_back(shore, request, [], bed, cause, first.date) }
  }

  if shore.beds.first_where(bed => bed.name == first.bed) is some(bed) {
    own = cuts_of(cuts, bed.name)
    empty_cuts_change_nothing(bed, shore.surveyed_on, own, first.date.day_number())
    the_floor_is_left_standing(shore, cuts, bed, first)
    prove is_workable_cut(request.crew, cuts, first)
    prove first.kg <= taken_exactly(cuts, first.date)
    if own.find(first) is some(i) {
      prove every cause: Cause { not holds_back(shore, request, [], bed, cause, first.date) }
    }
  }
}

proof fn a_late_recovery_spoils_a_cut(shore: Shore, cuts: [Cut], bed: Bed, extra: Cut) {
  require shore.beds.has(bed), extra.bed == bed.name
  claim if is_safe(shore, cuts + [extra]) { has_time_to_recover(shore, cuts, bed, extra.date) }

  if not is_safe(shore, cuts + [extra]) { return }
  prove every near in shore.beds {
    every i, cut in cuts_of(cuts, near.name) {
      if near.name == bed.name or are_neighbors(bed, near) {
        not is_in_recovery(bed, extra.date, cut.date)
      }
    }
  } by {
    prove cuts_of(cuts + [extra], near.name)[i] == cut
    prove is_safe_cut(shore, cuts + [extra], near, i)
  }
}

proof fn empty_cuts_change_nothing(bed: Bed, surveyed_on: Date, own: [Cut], day: time.DayNumber) {
  require every cut in own { cut.kg == 0 or cut.date.day_number() >= day }
  claim standing(bed, surveyed_on, own, day) == standing(bed, surveyed_on, [], day)
}

proof fn a_cut_leaves_the_past_alone(
  bed: Bed,
  surveyed_on: Date,
  own: [Cut],
  cut: Cut,
  day: time.DayNumber,
) {
  require day <= cut.date.day_number()
  claim standing(bed, surveyed_on, own + [cut], day) == standing(bed, surveyed_on, own, day)
}

// With a negative `most`, this says that dieback isn't overlooked.
pub proof fn no_bed_outgrows_its_table(curve: Curve, date: Date, biomass: Weight, most: Growth) {
  require every season in curve.seasons {
    every figure in season.growth { figure <= most }
  }

  claim curve.grow(date, biomass) <= max(biomass + most, 0)
}

pub proof fn a_figure_means_what_it_says(curve: Curve, row: Size, column: Size, date: Date) {
  require row < curve.seasons.size, column < curve.levels.size
  require date.month == curve.seasons[row].on.month, date.day == curve.seasons[row].on.day

  spec grown = curve.levels[column] + curve.seasons[row].growth[column]
  claim if 0 <= grown <= curve.levels[curve.levels.size - 1] {
    curve.grow(date, curve.levels[column]) == grown
  }
}

// Every bed holds its curve, and beds are copied, so a copy mustn't grow with the table.
pub fn copying_shares_the_table(curve: Curve) -> Curve {
  claim never allocates

  copy curve
}
