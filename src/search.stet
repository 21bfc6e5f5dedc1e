// Looks for a plan in three stages, and stops as soon as the target is met:
//   1. It makes a basic plan, which is the best rounds, topped up.
//   2. It tries each `Remedy` on that, in order.
//   3. It does both again for all there is, and changes one cut of that plan to fit the target.
// It may miss a plan that would reach the target. Nothing here has to be trusted, since the planner
// checks the result.
//
// A request that's named `bagged` has been through `in_whole_bags`.
import ./bags { round_down }
import ./crew { Crew }
import ./cuts { Cut, harvest_of, is_light_enough }
import ./request { Request, are_dates_in_order }
import ./reweigh { reweigh_one_cut, share_target }
import ./rooms { rooms_for }
import ./rotation { starting_biomass }
import ./rounds { best_rounds }
import ./shore { Shore }
import ./top_up { topped_up }
import ./weight { Kg, max_weight }

// Returns the cuts by date.
pub fn best_cuts(shore: Shore, request: Request) -> List<Cut> {
  proved require are_dates_in_order(shore, request)

  bagged = in_whole_bags(request) else return []
  basic = basic_plan(shore, bagged)
  if harvest_of(basic) == bagged.target { return basic }

  // This takes a search of its own and doesn't depend on the target, so stage 3 uses it too.
  rounded_down = rounded_down_plan(shore, request)
  best = try_remedies(shore, bagged, basic, rounded_down)
  if harvest_of(best) == bagged.target or is_out_of_reach(shore, bagged) { return best }

  // The target steers the rounds, so those that are asked for all there is may get more.
  for_all = for_all_there_is(bagged)
  fullest = try_remedies(shore, for_all, basic_plan(shore, for_all), rounded_down)
  reweigh_one_cut(shore, bagged, fullest) else best
}

// Cuts until the target is met, or no more can be added.
fn basic_plan(shore: Shore, bagged: Request) -> List<Cut> {
  proved require are_dates_in_order(shore, bagged)
  claim if succeeds { is_light_enough(result) }

  topped_up(shore, bagged, best_rounds(shore, bagged))
}

// What's tried when the basic plan is short, in order.
type Remedy =
  | use_rounded_down  // Start over from the plan without bags, rounded down.
  | share_heaviest    // If less than the smallest cut is missing, share the target out anew.
  | reweigh_best      // Put what's missing into one cut of the best plan so far.
  | reweigh_basic     // Or into one of the basic plan, which may have room where the best hasn't.

// Returns the plan that takes the most, or the earliest of those in a tie.
fn try_remedies(
  shore: Shore,
  bagged: Request,
  basic: [Cut],
  rounded_down: List<Cut>?,
) -> List<Cut> {
  proved require are_dates_in_order(shore, bagged) and is_light_enough(basic)
  claim if succeeds { is_light_enough(result) }

  var best = copy basic
  for remedy in Remedy.all {
    shortfall = bagged.target - harvest_of(best)
    if shortfall == 0 { break }
    tried = match remedy {
      :use_rounded_down => start_from(shore, bagged, rounded_down else continue)
      :share_heaviest if 0 < shortfall < bagged.crew.smallest_cut => share_heaviest(shore, bagged)
      :share_heaviest => none
      :reweigh_best => reweigh_one_cut(shore, bagged, best)
      :reweigh_basic => reweigh_one_cut(shore, bagged, basic)
    }

    if tried is some(cuts) and harvest_of(cuts) > harvest_of(best) { best = cuts }
  }

  best
}

// Plans for all there is without the bag, and rounds each cut down, as the crew would by hand. That
// can get more, since a bed that has to wait for a whole bag shifts its neighbors' turns too.
// Returns the heaviest first, or none if there's no bag.
fn rounded_down_plan(shore: Shore, request: Request) -> List<Cut>? {
  proved require are_dates_in_order(shore, request)

  if request.bag is none { return none }

  // A plan without bags has the crew's own smallest cut, so this can't start from a bagged request.
  basic_plan(shore, for_all_there_is(Request { ..request, bag: none }))
    .map(cut => Cut { ..cut, kg: round_down(cut.kg, request.bag) })
    .filter(cut => cut.kg >= request.lightest_cut())
    .sorted_by(cut => -cut.kg)
}

// Keeps as many of the first cuts as the target needs, and tops those up.
fn start_from(shore: Shore, bagged: Request, cuts: [Cut]) -> List<Cut>? {
  proved require are_dates_in_order(shore, bagged)
  claim if succeeds and result is some(plan) { is_light_enough(plan) }

  topped_up(shore, bagged, try share_target(shore, bagged, cuts))
}

// Plans for all there is, and shares the target between the heaviest of those cuts. Returns none
// unless that meets it.
fn share_heaviest(shore: Shore, bagged: Request) -> List<Cut>? {
  proved require are_dates_in_order(shore, bagged) and bagged.crew.smallest_cut > 0
  claim if succeeds and result is some(plan) { is_light_enough(plan) }

  most_cuts = bagged.target.units / bagged.crew.smallest_cut.units
  if most_cuts == 0 { return none }

  // If that would take too many cuts, it asks again for only those that pull their weight.
  even_share = Kg.units(bagged.target.units.ceil_div(most_cuts))
  for smallest_cut in [bagged.crew.smallest_cut, even_share] {
    choosy = try in_whole_bags(Request { ..bagged, crew: Crew { ..bagged.crew, smallest_cut } })
    all = basic_plan(shore, for_all_there_is(choosy))
    shared = share_target(shore, bagged, all.sorted_by(cut => -cut.kg))
    if shared is some(cuts) and harvest_of(cuts) == bagged.target { return shared }
    if all.size <= most_cuts { break }
  }

  none
}

// The same request, with its target and its smallest cut in whole bags if it has a bag. The rest of
// the search relies on that, since whatever it then adds up or shares out is in whole bags too.
// Returns none if the target is too small for any cut.
fn in_whole_bags(request: Request) -> Request? {
  smallest_cut = request.lightest_cut()
  if smallest_cut > request.target { return none }

  Request {
    ..request,
    target: round_down(request.target, request.bag),
    crew: Crew { ..request.crew, smallest_cut },
  }
}

// The same request, with the heaviest target that its bags can make up.
fn for_all_there_is(bagged: Request) -> Request {
  Request { ..bagged, target: round_down(max_weight, bagged.bag) }
}

// Whether the target is more than the crew could land, or than the beds could give if each grew at
// its fastest on every day. No plan could then meet it, so stage 3 would be wasted.
fn is_out_of_reach(shore: Shore, request: Request) -> Bool {
  proved require are_dates_in_order(shore, request)
  claim never panics

  if rooms_for(request).first() is some(room) and request.target > room.today + room.later {
    return true
  }

  var left = request.target
  for at, biomass in starting_biomass(shore, request) {
    bed = shore.beds[at]
    grown = i128(max(bed.curve.fastest_growth(), 0).units) * (request.days() - 1)
    most = max(grown + (biomass - bed.floor).units, 0)
    if most >= left.units { return false }
    left -= Kg.units(Int(most))
  }

  true
}
