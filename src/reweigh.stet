// Brings a plan to its target by changing the weights of its cuts, and never their dates.
import time { Date, days_between }
import ./cuts { Cut, cuts_by_bed }
import ./load { Load }
import ./projection { project_bed }
import ./request { Request }
import ./safety { check_plan }
import ./shore { Bed, Shore }
import ./weight { Weight }
import ./workload { Workload }

// The cuts have to be safe, workable and in order of date. With a bag, they and the target have to
// be in whole bags. Returns none if no one cut can make up the difference within the rules.
pub fn reweigh_one_cut(shore: Shore, request: Request, cuts: [Cut]) -> List<Cut>? {
  claim never panics
  claim if succeeds and result is some(changed) { changed.sum(cut => cut.kg) == request.target }

  by_bed = cuts_by_bed(shore, cuts)
  workload = Workload(cuts)
  change = request.target - workload.total
  if change == 0 { return copy cuts }

  // The dates stay as they are, so only the crew's limits and the bed's own floor are at stake.
  for at, bed in shore.beds {
    own = by_bed[at]
    last = own.max_by(cut => cut.date) else continue
    mornings = project_bed(bed, shore.surveyed_on, own, last.date)
    for n, cut in own {
      kg = Weight.of(cut.kg + change) else continue
      if 0 < kg < request.crew.smallest_cut { continue }
      if change > workload.room_on(request.crew, cut.date) { continue }
      morning = mornings[days_between(shore.surveyed_on, cut.date)]
      if keeps_floor(bed, morning, Cut { ..cut, kg }, own[n + 1..]) {
        return with_weight(cuts, cut, kg)
      }
    }
  }

  none
}

// Gives one of the cuts another weight, or leaves it out if that's 0 kg.
fn with_weight(cuts: [Cut], chosen: Cut, kg: Weight) -> List<Cut> {
  proved require cuts.has(chosen)
  claim result.sum(cut => cut.kg) == cuts.sum(cut => cut.kg) - chosen.kg + kg

  at = cuts.find(chosen) else panic("it's one of the cuts")
  var changed = copy cuts
  if kg == 0 { _ = changed.remove(at) } else { changed[at].kg = kg }
  changed
}

// Whether a cut of a bed that has this much, and each of its later cuts, leaves the floor. Even a
// lighter cut may not, since on a steep curve it can leave less for a later one.
fn keeps_floor(bed: Bed, morning: Weight, first: Cut, later: [Cut]) -> Bool {
  var left = left_by(bed, morning, first) else return false
  var date = first.date
  for cut in later {
    for day in date.day_number()..cut.date.day_number() {
      left = bed.curve.grow(Date.from_day_number(day), left)
    }

    left = left_by(bed, left, cut) else return false
    date = cut.date
  }

  true
}

// Returns what the cut leaves, or none if that's below the floor.
fn left_by(bed: Bed, biomass: Weight, cut: Cut) -> Weight? {
  if biomass - cut.kg >= bed.floor { biomass - cut.kg } else { none }
}

// Shares the target between as many of the first cuts as it needs, and returns those by date. It
// returns none if they're unsafe, since on a steep curve a lighter cut can leave less for a later
// one.
pub fn share_target(shore: Shore, request: Request, cuts: [Cut]) -> List<Cut>? {
  claim if succeeds and result is some(kept) { kept.sum(cut => cut.kg) <= request.target }

  var load = Load(request.target, request.crew.smallest_cut)
  for done, cut in cuts {
    invariant load.offers.size == done

    if not load.has_room() { break }
    load.add(cut.kg)
  }

  var kept = List<Cut>()
  for at, kg in load.shares() { kept.push(Cut { ..cuts[at], kg }) }
  kept.sort_by(cut => cut.date)
  if check_plan(shore, kept, request.crew).is_empty() { kept } else { none }
}
