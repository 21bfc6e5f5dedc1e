// The rules that make a plan safe, and the check that holds any plan to them and to the crew's
// limits.
import time { Date, days_between }
import ./crew { Crew }
import ./cuts { Cut, cuts_by_bed, cuts_of, fits_shore, is_light_enough, taken_exactly, taken_on }
import ./projection { project_bed, standing }
import ./shore { Bed, Shore, are_neighbors, later_of }
import ./weight { Kg, Weight }
import ./workload { Workload, is_workable, is_workable_cut, is_workload_of }

pub spec fn is_safe(shore: Shore, cuts: [Cut]) -> Bool {
  every bed in shore.beds {
    every i in 0..cuts_of(cuts, bed.name).size { is_safe_cut(shore, cuts, bed, i) }
  }
}

// Whether the bed's cut number i is safe.
pub spec fn is_safe_cut(shore: Shore, cuts: [Cut], bed: Bed, i: Int) -> Bool {
  own = cuts_of(cuts, bed.name)
  date = own[i].date
  standing(bed, shore.surveyed_on, own, date.day_number()) - taken_exactly(own, date) >= bed.floor
    and has_recovered(bed, own, date, i)
    and every other in shore.beds {
      if are_neighbors(bed, other) { has_recovered(other, cuts_of(cuts, other.name), date, none) }
    }
}

// Whether a date is outside every recovery period of a bed, leaving out the cut at `except`.
pub spec fn has_recovered(bed: Bed, own_cuts: [Cut], date: Date, except: Int?) -> Bool {
  not (bed.last_cut is some(last) and is_in_recovery(bed, last, date))
    and (every cut in bed.made { not is_in_recovery(bed, cut.date, date) })
    and every i, cut in own_cuts { except == i or not is_in_recovery(bed, cut.date, date) }
}

pub spec fn is_in_recovery(bed: Bed, cut_on: Date, date: Date) -> Bool {
  cut_on.day_number() <= date.day_number() <= cut_on.day_number() + bed.recovery_days
}

// `left` is negative if the cut asks for more than there is.
pub data BelowFloor { left: Kg, floor: Weight }

// This is the bed that's cut, or one of its neighbors.
pub data Recovering { bed: Text, cut_on: Date, recovery_days: Size }

// `taken` is the total of the day's cuts, from all beds.
pub data OverCapacity { taken: Weight, capacity: Weight }

pub type Problem =
  | below_floor(BelowFloor)
  | recovering(Recovering)
  | not_a_working_day
  | over_capacity(OverCapacity)
  | under_smallest_cut(Weight)

// The other problems only mean that the crew can't work the plan.
pub fn Problem.is_unsafe(self) -> Bool {
  match self {
    :below_floor(_) | :recovering(_) => true
    :not_a_working_day | :over_capacity(_) | :under_smallest_cut(_) => false
  }
}

pub Problem is Shown {
  fn text(self) -> Text {
    match self {
      :below_floor(bed) if bed.left < 0 => "asks for {-bed.left} kg more than the whole bed"
      :below_floor(bed) => "leaves {bed.left} kg, below the floor of {bed.floor} kg"
      :recovering(which) => {
        days = which.recovery_days.with_noun("day", "days")
        "{which.bed} is recovering for {days} after its cut on {which.cut_on}"
      }
      :not_a_working_day => "not a working day"
      :over_capacity(day) => {
        "the day's cuts take {day.taken} kg, over its capacity of {day.capacity} kg"
      }
      :under_smallest_cut(smallest) => "under the smallest cut of {smallest} kg"
    }
  }
}

pub data Breach { cut: Cut, problem: Problem }

// Returns each way in which the cuts break a rule, by date. A cut that breaks one still counts as
// made when the others are judged. The shore's made cuts count too, and aren't judged.
pub fn check_plan(shore: Shore, cuts: [Cut], crew: Crew) -> List<Breach> {
  claim never panics
  claim terminates
  claim succeeds == fits_shore(shore, cuts)
  claim if succeeds {
    result.is_empty() == (is_safe(shore, cuts) and is_workable(crew, cuts))
  }

  claim if succeeds { has_unsafe(result) == not is_safe(shore, cuts) }

  by_bed = cuts_by_bed(shore, cuts)
  workload = Workload(cuts)
  var breaches = List<Breach>()
  for at in 0..shore.beds.size {
    invariant has_unsafe(breaches)
      == not every done in 0..at { is_safe_bed(shore, cuts, shore.beds[done]) }
    invariant breaches.is_empty() == every done in 0..at {
      is_safe_bed(shore, cuts, shore.beds[done]) and are_workable(crew, cuts, by_bed[done])
    }

    unsafe = check_bed(shore, by_bed, at, proof_only(cuts))
    unworkable = check_work(crew, workload, by_bed[at], proof_only(cuts))
    prove unsafe.is_empty() or unsafe[0].problem.is_unsafe()
    prove has_unsafe(unsafe) == not is_safe_bed(shore, cuts, shore.beds[at])
    prove has_unsafe(breaches + unsafe + unworkable) == (has_unsafe(breaches) or has_unsafe(unsafe))
    breaches += unsafe + unworkable
  }

  prove every cut in cuts {
    any own in by_bed { own.has(cut) }
  }

  prove is_workable(crew, cuts) == every own in by_bed { are_workable(crew, cuts, own) }
  breaches.sort_by(breach => breach.cut.date)
  breaches
}

spec fn is_safe_bed(shore: Shore, cuts: [Cut], bed: Bed) -> Bool {
  every i in 0..cuts_of(cuts, bed.name).size { is_safe_cut(shore, cuts, bed, i) }
}

spec fn are_workable(crew: Crew, cuts: [Cut], own_cuts: [Cut]) -> Bool {
  every cut in own_cuts { is_workable_cut(crew, cuts, cut) }
}

spec fn has_unsafe(breaches: [Breach]) -> Bool {
  any breach in breaches { breach.problem.is_unsafe() }
}

fn check_work(
  crew: Crew,
  workload: Workload,
  own_cuts: [Cut],
  cuts: ProofOnly<[Cut]>,
) -> List<Breach> {
  proved require is_workload_of(cuts, workload)
  claim result.is_empty() == are_workable(crew, cuts, own_cuts)
  claim not has_unsafe(result)

  var breaches = List<Breach>()
  for cut in own_cuts {
    if crew.capacity_on(cut.date) is some(capacity) {
      taken = workload.on(cut.date)
      if capacity == 0 {
        breaches.push(Breach { cut, problem: :not_a_working_day })
      } else if taken > capacity {
        breaches.push(Breach { cut, problem: :over_capacity(OverCapacity { taken, capacity }) })
      }
    }

    if cut.kg < crew.smallest_cut {
      breaches.push(Breach { cut, problem: :under_smallest_cut(crew.smallest_cut) })
    }
  }

  breaches
}

pub spec fn is_grouping(shore: Shore, cuts: [Cut], by_bed: [List<Cut>]) -> Bool {
  by_bed.size == shore.beds.size and every at, bed in shore.beds {
    by_bed[at] == cuts_of(cuts, bed.name) and is_light_enough(by_bed[at])
  }
}

fn check_bed(shore: Shore, by_bed: [List<Cut>], at: Size, cuts: ProofOnly<[Cut]>) -> List<Breach> {
  proved require at < shore.beds.size and is_grouping(shore, cuts, by_bed)
  claim result.is_empty()
    == every i in 0..by_bed[at].size { is_safe_cut(shore, cuts, shore.beds[at], i) }

  claim every breach in result { breach.problem.is_unsafe() }

  bed = shore.beds[at]
  own = by_bed[at]
  last = own.max_by(cut => cut.date) else return []
  mornings = project_bed(bed, shore.surveyed_on, own, last.date)

  var breaches = List<Breach>()
  for i, cut in own {
    invariant breaches.is_empty() == every done in 0..i { is_safe_cut(shore, cuts, bed, done) }

    left = mornings[days_between(shore.surveyed_on, cut.date)] - taken_on(own, cut.date)
    if left < bed.floor {
      breaches.push(Breach { cut, problem: :below_floor(BelowFloor { left, floor: bed.floor }) })
    }

    if recovery_on(bed, own, cut.date, except: i) is some(recovering) {
      breaches.push(Breach { cut, problem: :recovering(recovering) })
    }

    breaches += recovering_neighbors(shore, by_bed, at, cut.date)
      .map(recovering => Breach { cut, problem: :recovering(recovering) })
  }

  breaches
}

fn recovering_neighbors(
  shore: Shore,
  by_bed: [List<Cut>],
  at: Size,
  date: Date,
) -> List<Recovering> {
  require at < shore.beds.size and by_bed.size == shore.beds.size
  claim result.is_empty() == every other in 0..shore.beds.size {
    if are_neighbors(shore.beds[at], shore.beds[other]) {
      has_recovered(shore.beds[other], by_bed[other], date, none)
    }
  }

  shore.adjacent[at].filter_map(other => recovery_on(shore.beds[other], by_bed[other], date))
}

// Returns the latest cut that a bed is recovering from on a date, leaving out the one at `except`.
pub fn recovery_on(bed: Bed, own_cuts: [Cut], date: Date, except: Int? = none) -> Recovering? {
  claim (result is none) == has_recovered(bed, own_cuts, date, except)

  var latest: Date? = none
  if bed.last_cut is some(last) and is_recovering(bed, last, date) { latest = last }
  for cut in bed.made {
    if is_recovering(bed, cut.date, date) { latest = later_of(latest, cut.date) }
  }

  for i, cut in own_cuts {
    if except != i and is_recovering(bed, cut.date, date) { latest = later_of(latest, cut.date) }
  }

  Recovering { bed: bed.name, cut_on: try latest, recovery_days: bed.recovery_days }
}

pub fn is_recovering(bed: Bed, cut_on: Date, date: Date) -> Bool {
  0 <= days_between(cut_on, date) <= bed.recovery_days
}
