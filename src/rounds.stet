// Chooses the rotations to try, follows each of them, and keeps the rounds that do best.
import time { days_between }
import ./cuts { Cut, harvest_of, is_light_enough }
import ./projection { project_bed }
import ./request { Request, are_dates_in_order }
import ./reweigh { share_target }
import ./rooms { Room, occupy, rooms_for }
import ./rotation { Depth, Pace, Priority, Rotation, starting_biomass }
import ./shore { Shore }
import ./weight { Kg, max_weight }
import ./workload { Workload }

// The first round is tried at this many evenly spread dates, among others.
const spread_delays = 6

// Returns the cuts by date. With a bag, the target and the smallest cut have to be in whole bags.
pub fn best_rounds(shore: Shore, request: Request) -> List<Cut> {
  proved require are_dates_in_order(shore, request)
  claim if succeeds { is_light_enough(result) }

  var rooms = rooms_for(request)
  together = best_rotation_cuts(shore, request, rooms)
  if harvest_of(together) == request.target { return together }

  // Stretches of shore can't block each other, so each may do better with a rotation of its own.
  // They do share the crew, so each gets the room that the earlier ones left.
  stretches = shore.stretches()
  if stretches.size == 1 { return together }
  var separate = List<Cut>()
  for stretch in stretches {
    cuts = best_rotation_cuts(stretch, request, rooms)
    occupy(edit rooms, request, Workload(cuts))
    separate += cuts
  }

  apart = share_target(shore, request, separate.sorted_by(cut => cut.date)) else return together
  if rank(apart) < rank(together) { apart } else { together }
}

fn best_rotation_cuts(shore: Shore, request: Request, rooms: [Room]) -> List<Cut> {
  proved require are_dates_in_order(shore, request)
  claim never panics
  claim is_light_enough(result)

  biomass = starting_biomass(shore, request)
  var best = List<Cut>()
  for rotation in rotations(shore, request) {
    cuts = rotation.follow(shore, request, biomass, rooms)
    if rank(cuts) < rank(best) { best = cuts }
  }

  best
}

// The lowest rank is the best: the most harvest, then the fewest cuts, and then the earliest end.
fn rank(cuts: [Cut]) -> (Kg, Int, Int) {
  proved require is_light_enough(cuts)

  last = cuts.last() else return (0, 0, 0)
  (-harvest_of(cuts), cuts.size, last.date.day_number())
}

fn rotations(shore: Shore, request: Request) -> List<Rotation> {
  proved require are_dates_in_order(shore, request)
  claim never panics

  days = request.days()
  peak = peak_delay(shore, request)
  var rotations = List<Rotation>()
  for spacing in spacings(shore, days) {
    var delays = List.filled_by(spread_delays, n => days * n / spread_delays)
    delays.push(peak)
    delays.push((days - 1) % spacing)  // With this one, the last day is a regular round.
    for delay in delays {
      for depth in Depth.all {
        for (priority, pace) in styles(request, spacing) {
          rotations.push_unique(Rotation { delay, spacing, depth, priority, pace })
        }
      }
    }
  }

  rotations
}

// The last three only matter where a day's room runs out. Trying them at every spacing would double
// the time, for next to no more harvest.
fn styles(request: Request, spacing: Int) -> List<(Priority, Pace)> {
  var styles: List<(Priority, Pace)> = [(:richest, :eager), (:least_blocking, :eager)]
  if request.crew.days is not none and spacing == 1 {
    styles += [(:best_fit, :eager), (:richest, :patient), (:best_fit, :patient)]
  }

  styles
}

// Daily rounds cut each bed as soon as it opens, but can keep one closed for good while its
// neighbors take turns. Rounds that are a recovery period apart let every bed compete.
fn spacings(shore: Shore, days: Size) -> List<Int> {
  proved require days > 0
  claim never panics
  claim every spacing in result { 1 <= spacing <= days }

  cycles = shore.beds.map(bed => bed.recovery_days + 1).sorted()
  [1, cycles[0], cycles[cycles.size / 2], cycles[cycles.size - 1], days.ceil_div(3), days][..].map(
    spacing => min(spacing, days)
  )
}

// How long after the first day an uncut shore has the most to spare.
fn peak_delay(shore: Shore, request: Request) -> Size {
  proved require are_dates_in_order(shore, request)
  claim never panics

  lead = days_between(shore.surveyed_on, request.first_day)
  var spare = List.filled(request.days(), i128(0))
  for done, bed in shore.beds {
    invariant every grams in spare { 0 <= grams <= done * max_weight.units }

    mornings = project_bed(bed, shore.surveyed_on, [], request.last_day)
    for delay, biomass in mornings[lead..] { spare[delay] += max(biomass - bed.floor, 0).units }
  }

  spare.find_max_by(grams => grams) else panic("a request has at least one day")
}
