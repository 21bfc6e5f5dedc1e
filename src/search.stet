// Tries many rotations, and keeps the best. It may miss a plan that would reach the target.
import time { days_between }
import ./bags { round_down }
import ./crew { Crew }
import ./cuts { Cut, is_light_enough }
import ./load { Load }
import ./openings { deepen_last_cuts, fill_openings }
import ./projection { project_bed }
import ./request { Request }
import ./reweigh { reweigh_one_cut }
import ./rooms { Room, occupy, rooms_for }
import ./rotation { Depth, Pace, Priority, Rotation, starting_biomass }
import ./safety { check_plan }
import ./shore { Shore }
import ./weight { Kg, Weight, max_weight }
import ./workload { Workload }

// The first round is tried at this many evenly spread dates, among others.
const spread_delays = 6

spec fn is_in_time(shore: Shore, request: Request) -> Bool {
  shore.surveyed_on <= request.first_day <= request.last_day
}

// Returns the cuts by date.
pub fn best_cuts(shore: Shore, asked: Request) -> List<Cut> {
  require shore.surveyed_on <= asked.first_day <= asked.last_day

  request = in_whole_bags(asked) else return []
  direct = direct_cuts(shore, request)
  if total(direct) == request.target { return direct }

  rounded = rounded_cuts(shore, asked, request)
  cuts = improved_cuts(shore, request, direct, rounded)
  if total(cuts) == request.target or is_out_of_reach(shore, request) { return cuts }

  // The target steers the rounds, so those that are asked for all there is may get more.
  for_all = Request { ..request, target: round_down(max_weight, request.bag) }
  all = improved_cuts(shore, for_all, direct_cuts(shore, for_all), rounded)
  reweigh_one_cut(shore, request, all) else cuts
}

// Returns cuts that take at least as much as the direct ones.
fn improved_cuts(shore: Shore, request: Request, direct: [Cut], rounded: List<Cut>?) -> List<Cut> {
  proved require is_in_time(shore, request) and is_light_enough(direct)
  claim if succeeds { is_light_enough(result) }

  var cuts = copy direct
  if rounded is some(offers) and up_to_target(shore, request, offers) is some(kept) {
    topped_up = top_up(shore, request, kept)
    if total(topped_up) > total(cuts) { cuts = topped_up }
  }

  is_nearly_met = 0 < request.target - total(cuts) < request.crew.smallest_cut
  if is_nearly_met and shared_cuts(shore, request) is some(shared) { return shared }

  // The direct cuts may have one with room for the rest, even where the rounded ones take more.
  reweigh_one_cut(shore, request, cuts) else reweigh_one_cut(shore, request, direct) else cuts
}

// Whether the target is more than the crew could land, or than the beds could give if each grew at
// its fastest on every day. No plan could then meet it, so a second search would be wasted.
fn is_out_of_reach(shore: Shore, request: Request) -> Bool {
  proved require is_in_time(shore, request)
  claim never panics

  if rooms_for(request).first() is some(room) and request.target > room.today + room.later {
    return true
  }

  var left = request.target
  for at, biomass in starting_biomass(shore, request) {
    bed = shore.beds[at]
    grown = i128(max(bed.curve.fastest_growth(), 0).units) * (request.days() - 1)
    most = max(grown + (biomass - bed.floor).units, 0)
    if most >= left.units { return false }
    left -= Kg.units(Int(most))
  }

  true
}

// The same request, with its target and its smallest cut in whole bags. The rest of the search
// relies on that, since whatever it then adds up or shares out is in whole bags too. Returns none
// if the target is too small for any cut.
fn in_whole_bags(request: Request) -> Request? {
  smallest_cut = request.lightest_cut()
  if smallest_cut > request.target { return none }

  Request {
    ..request,
    target: round_down(request.target, request.bag),
    crew: Crew { ..request.crew, smallest_cut },
  }
}

// Plans for all that there is without the bag, and rounds each cut down, as the crew would by hand.
// That can get more, since a bed that has to wait for a whole bag shifts its neighbors' turns too.
// Returns the heaviest first, or none if there's no bag.
fn rounded_cuts(shore: Shore, asked: Request, request: Request) -> List<Cut>? {
  proved require is_in_time(shore, asked)

  if asked.bag is none { return none }
  direct_cuts(shore, Request { ..asked, target: max_weight, bag: none })
    .map(cut => Cut { ..cut, kg: round_down(cut.kg, request.bag) })
    .filter(cut => cut.kg >= request.crew.smallest_cut)
    .sorted_by(cut => -cut.kg)
}

// Plans for all that there is, and shares the target between the heaviest of those cuts. Returns
// none unless that meets it.
fn shared_cuts(shore: Shore, request: Request) -> List<Cut>? {
  proved require is_in_time(shore, request) and request.crew.smallest_cut > 0

  most_cuts = request.target.units / request.crew.smallest_cut.units
  if most_cuts == 0 { return none }

  // If that would take too many cuts, it tries again with only those that pull their weight.
  even_share = Kg.units(request.target.units.ceil_div(most_cuts))
  for smallest_cut in [request.crew.smallest_cut, even_share] {
    for_all = Request { ..request, target: max_weight, crew: Crew { ..request.crew, smallest_cut } }
    all = direct_cuts(shore, try in_whole_bags(for_all))
    shared = up_to_target(shore, request, all.sorted_by(cut => -cut.kg))
    if shared is some(cuts) and total(cuts) == request.target { return shared }
    if all.size <= most_cuts { break }
  }

  none
}

// Cuts until the target is met, or no more can be added.
fn direct_cuts(shore: Shore, request: Request) -> List<Cut> {
  proved require is_in_time(shore, request)
  claim if succeeds { is_light_enough(result) }

  top_up(shore, request, cuts_in_rounds(shore, request))
}

// Takes more, until the target is met or there's no more to take after each bed's last cut.
fn top_up(shore: Shore, request: Request, take cuts: List<Cut>) -> List<Cut> {
  proved require is_in_time(shore, request) and is_light_enough(cuts)
  claim if succeeds { is_light_enough(result) }

  if total(cuts) == request.target { return cuts }

  // Cuts that were dropped to keep to the target may have left an earlier one as its bed's last.
  deepen_last_cuts(shore, request, edit cuts)

  // A bed that loses every round to a neighbor may still be free between two of them.
  fill_openings(shore, request, edit cuts)
  cuts.sort_by(cut => cut.date)
  cuts
}

fn cuts_in_rounds(shore: Shore, request: Request) -> List<Cut> {
  proved require is_in_time(shore, request)
  claim if succeeds { is_light_enough(result) }

  var rooms = rooms_for(request)
  together = best_rotation_cuts(shore, request, rooms)
  if total(together) == request.target { return together }

  // Stretches of shore can't block each other, so each may do better with a rotation of its own.
  // They do share the crew, so each gets the room that the earlier ones left.
  stretches = shore.stretches()
  if stretches.size == 1 { return together }
  var separate = List<Cut>()
  for stretch in stretches {
    cuts = best_rotation_cuts(stretch, request, rooms)
    occupy(edit rooms, request, Workload(cuts))
    separate += cuts
  }

  apart = up_to_target(shore, request, separate.sorted_by(cut => cut.date)) else return together
  if rank(apart) < rank(together) { apart } else { together }
}

// Shares the target between as many of the first cuts as it needs, and returns those by date. It
// returns none if they're unsafe, since on a steep curve a lighter cut can leave less for a later
// one.
fn up_to_target(shore: Shore, request: Request, cuts: [Cut]) -> List<Cut>? {
  claim if succeeds and result is some(kept) { kept.sum(cut => cut.kg) <= request.target }

  var load = Load(request.target, request.crew.smallest_cut)
  for done, cut in cuts {
    invariant load.offers.size == done

    if not load.has_room() { break }
    load.add(cut.kg)
  }

  var kept = List<Cut>()
  for at, kg in load.shares() { kept.push(Cut { ..cuts[at], kg }) }
  kept.sort_by(cut => cut.date)
  if check_plan(shore, kept, request.crew).is_empty() { kept } else { none }
}

fn best_rotation_cuts(shore: Shore, request: Request, rooms: [Room]) -> List<Cut> {
  proved require is_in_time(shore, request)
  claim never panics
  claim is_light_enough(result)

  biomass = starting_biomass(shore, request)
  var best = List<Cut>()
  for rotation in rotations(shore, request) {
    cuts = rotation.follow(shore, request, biomass, rooms)
    if rank(cuts) < rank(best) { best = cuts }
  }

  best
}

// The lowest rank is the best: the most harvest, then the fewest cuts, and then the earliest end.
fn rank(cuts: [Cut]) -> (Kg, Int, Int) {
  proved require is_light_enough(cuts)

  last = cuts.last() else return (0, 0, 0)
  (-total(cuts), cuts.size, last.date.day_number())
}

fn total(cuts: [Cut]) -> Kg {
  proved require is_light_enough(cuts)

  cuts.sum(cut => cut.kg)
}

fn rotations(shore: Shore, request: Request) -> List<Rotation> {
  proved require is_in_time(shore, request)
  claim never panics

  days = request.days()
  peak = peak_delay(shore, request)
  var rotations = List<Rotation>()
  for spacing in spacings(shore, days) {
    var delays = List.filled_by(spread_delays, n => days * n / spread_delays)
    delays.push(peak)
    delays.push((days - 1) % spacing)  // With this one, the last day is a regular round.
    for delay in delays {
      for depth in Depth.all {
        for (priority, pace) in styles(request, spacing) {
          rotations.push_unique(Rotation { delay, spacing, depth, priority, pace })
        }
      }
    }
  }

  rotations
}

// The last three only matter where a day's room runs out. Trying them at every spacing would double
// the time, for next to no more harvest.
fn styles(request: Request, spacing: Int) -> List<(Priority, Pace)> {
  var styles: List<(Priority, Pace)> = [(:richest, :eager), (:least_blocking, :eager)]
  if request.crew.days is not none and spacing == 1 {
    styles += [(:best_fit, :eager), (:richest, :patient), (:best_fit, :patient)]
  }

  styles
}

// Daily rounds cut each bed as soon as it opens, but can keep one closed for good while its
// neighbors take turns. Rounds that are a recovery period apart let every bed compete.
fn spacings(shore: Shore, days: Size) -> List<Int> {
  proved require days > 0
  claim never panics
  claim every spacing in result { 1 <= spacing <= days }

  cycles = shore.beds.map(bed => bed.recovery_days + 1).sorted()
  [1, cycles[0], cycles[cycles.size / 2], cycles[cycles.size - 1], days.ceil_div(3), days][..].map(
    spacing => min(spacing, days)
  )
}

// How long after the first day an uncut shore has the most to spare.
fn peak_delay(shore: Shore, request: Request) -> Size {
  proved require is_in_time(shore, request)
  claim never panics

  lead = days_between(shore.surveyed_on, request.first_day)
  var spare = List.filled(request.days(), i128(0))
  for done, bed in shore.beds {
    invariant every grams in spare { 0 <= grams <= done * max_weight.units }

    mornings = project_bed(bed, shore.surveyed_on, [], request.last_day)
    for delay, biomass in mornings[lead..] { spare[delay] += max(biomass - bed.floor, 0).units }
  }

  spare.find_max_by(grams => grams) else panic("a request has at least one day")
}
