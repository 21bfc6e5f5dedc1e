// Tries many rotations, and keeps the best. It may miss a plan that would reach the target.
import ./bags { round_down }
import ./crew { Crew }
import ./cuts { Cut, harvest_of, is_light_enough }
import ./request { Request, are_dates_in_order }
import ./reweigh { reweigh_one_cut, share_target }
import ./rooms { rooms_for }
import ./rotation { starting_biomass }
import ./rounds { best_rounds }
import ./shore { Shore }
import ./top_up { topped_up }
import ./weight { Kg, max_weight }

// Returns the cuts by date.
pub fn best_cuts(shore: Shore, asked: Request) -> List<Cut> {
  proved require are_dates_in_order(shore, asked)

  request = in_whole_bags(asked) else return []
  direct = direct_cuts(shore, request)
  if harvest_of(direct) == request.target { return direct }

  rounded = rounded_cuts(shore, asked, request)
  cuts = improved_cuts(shore, request, direct, rounded)
  if harvest_of(cuts) == request.target or is_out_of_reach(shore, request) { return cuts }

  // The target steers the rounds, so those that are asked for all there is may get more.
  for_all = Request { ..request, target: round_down(max_weight, request.bag) }
  all = improved_cuts(shore, for_all, direct_cuts(shore, for_all), rounded)
  reweigh_one_cut(shore, request, all) else cuts
}

// Returns cuts that take at least as much as the direct ones.
fn improved_cuts(shore: Shore, request: Request, direct: [Cut], rounded: List<Cut>?) -> List<Cut> {
  proved require are_dates_in_order(shore, request) and is_light_enough(direct)
  claim if succeeds { is_light_enough(result) }

  var cuts = copy direct
  if rounded is some(offers) and share_target(shore, request, offers) is some(kept) {
    fuller = topped_up(shore, request, kept)
    if harvest_of(fuller) > harvest_of(cuts) { cuts = fuller }
  }

  is_nearly_met = 0 < request.target - harvest_of(cuts) < request.crew.smallest_cut
  if is_nearly_met and shared_cuts(shore, request) is some(shared) { return shared }

  // The direct cuts may have one with room for the rest, even where the rounded ones take more.
  reweigh_one_cut(shore, request, cuts) else reweigh_one_cut(shore, request, direct) else cuts
}

// Whether the target is more than the crew could land, or than the beds could give if each grew at
// its fastest on every day. No plan could then meet it, so a second search would be wasted.
fn is_out_of_reach(shore: Shore, request: Request) -> Bool {
  proved require are_dates_in_order(shore, request)
  claim never panics

  if rooms_for(request).first() is some(room) and request.target > room.today + room.later {
    return true
  }

  var left = request.target
  for at, biomass in starting_biomass(shore, request) {
    bed = shore.beds[at]
    grown = i128(max(bed.curve.fastest_growth(), 0).units) * (request.days() - 1)
    most = max(grown + (biomass - bed.floor).units, 0)
    if most >= left.units { return false }
    left -= Kg.units(Int(most))
  }

  true
}

// The same request, with its target and its smallest cut in whole bags. The rest of the search
// relies on that, since whatever it then adds up or shares out is in whole bags too. Returns none
// if the target is too small for any cut.
fn in_whole_bags(request: Request) -> Request? {
  smallest_cut = request.lightest_cut()
  if smallest_cut > request.target { return none }

  Request {
    ..request,
    target: round_down(request.target, request.bag),
    crew: Crew { ..request.crew, smallest_cut },
  }
}

// Plans for all that there is without the bag, and rounds each cut down, as the crew would by hand.
// That can get more, since a bed that has to wait for a whole bag shifts its neighbors' turns too.
// Returns the heaviest first, or none if there's no bag.
fn rounded_cuts(shore: Shore, asked: Request, request: Request) -> List<Cut>? {
  proved require are_dates_in_order(shore, asked)

  if asked.bag is none { return none }
  direct_cuts(shore, Request { ..asked, target: max_weight, bag: none })
    .map(cut => Cut { ..cut, kg: round_down(cut.kg, request.bag) })
    .filter(cut => cut.kg >= request.crew.smallest_cut)
    .sorted_by(cut => -cut.kg)
}

// Plans for all that there is, and shares the target between the heaviest of those cuts. Returns
// none unless that meets it.
fn shared_cuts(shore: Shore, request: Request) -> List<Cut>? {
  proved require are_dates_in_order(shore, request) and request.crew.smallest_cut > 0

  most_cuts = request.target.units / request.crew.smallest_cut.units
  if most_cuts == 0 { return none }

  // If that would take too many cuts, it tries again with only those that pull their weight.
  even_share = Kg.units(request.target.units.ceil_div(most_cuts))
  for smallest_cut in [request.crew.smallest_cut, even_share] {
    for_all = Request { ..request, target: max_weight, crew: Crew { ..request.crew, smallest_cut } }
    all = direct_cuts(shore, try in_whole_bags(for_all))
    shared = share_target(shore, request, all.sorted_by(cut => -cut.kg))
    if shared is some(cuts) and harvest_of(cuts) == request.target { return shared }
    if all.size <= most_cuts { break }
  }

  none
}

// Cuts until the target is met, or no more can be added.
fn direct_cuts(shore: Shore, request: Request) -> List<Cut> {
  proved require are_dates_in_order(shore, request)
  claim if succeeds { is_light_enough(result) }

  topped_up(shore, request, best_rounds(shore, request))
}
