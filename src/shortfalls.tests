// What a plan that's short has to be, on drawn shores: it leaves no more to take from a bed's last
// cut on, and its limits are just those that applied. Stet gives each test its own budget of
// inputs, so a crew and a bag have short tests of their own, over the same helpers.
import time { days_between }
import ./bags { Bag }
import ./crew { Crew }
import ./cuts { Cut }
import ./limits { Cause }
import ./planner { Proposal, propose }
import ./request as requests { Request }
import ./safety { check_plan }
import ./samples { cut, day, request }
import ./shore { Bed, Shore }
import ./weight { Kg, Weight, max_weight }
import ./worlds {
  Few, Length, SmallBag, SmallBed, SmallCrew, Unit, WildBed, bag_of, model_is_safe,
  model_is_workable, small_shore, wild_shore,
}

const no_limits = SmallCrew { capacities: none, smallest_cut: 0 }

// More than any small shore has.
const plenty: Weight = 9999

fn models_allow(shore: Shore, small: SmallCrew, asked: Request, cuts: [Cut]) -> Bool {
  cuts.sum(each => each.kg) <= asked.target
    and model_is_workable(small, cuts)
    and model_is_safe(shore.beds, cuts)
}

// Returns each weight up to the target that some bags add up to.
fn bag_weights(bag: Bag, target: Weight) -> List<Weight> {
  var weights = List<Weight>(), kg: Kg = bag
  while kg <= target {
    weights.push(kg)
    kg += bag
  }

  weights
}

// Returns a plan for each bed that's cut, in which its last cut takes this much more.
fn with_a_deeper_cut(shore: Shore, cuts: [Cut], extra: Weight) -> List<List<Cut>> {
  shore.beds.filter_map(bed => {
    last = try cuts.find_last_where(each => each.bed == bed.name)
    var deeper = copy cuts
    deeper[last].kg += extra
    deeper
  })
}

// Returns a plan for each bed and each date from its last cut on, with one more cut of this weight.
fn with_a_later_cut(shore: Shore, asked: Request, cuts: [Cut], kg: Weight) -> List<List<Cut>> {
  shore.beds.flat_map(bed => {
    asked.dates()
      .filter(date => not cuts.any(each => each.bed == bed.name and each.date > date))
      .map(date => cuts + [Cut { date, bed: bed.name, kg }])
  })
}

// The models have to pass the proposal, but no deeper last cut, and none after it.
fn expect_nothing_left(shore: Shore, small: SmallCrew, asked: Request) {
  cuts = propose(shore, asked).cuts
  expect models_allow(shore, small, asked, cuts)

  var lightest = max(asked.crew.smallest_cut, 0.001)
  if asked.bag is some(bag) {
    weights = bag_weights(bag, asked.target)
    expect cuts.all(each => weights.has(each.kg))
    lightest = weights.first_where(kg => kg >= asked.crew.smallest_cut) else return
  }

  for deeper in with_a_deeper_cut(shore, cuts, asked.bag else 0.001) {
    expect not models_allow(shore, small, asked, deeper)
  }

  for longer in with_a_later_cut(shore, asked, cuts, lightest) {
    expect not models_allow(shore, small, asked, longer)
  }
}

// A search that fails one of the planner's checks panics, which no claim rules out.
fn expect_no_shallow_cut(wild: Shore, asked: Request) {
  proposal = propose(wild, asked)
  expect model_is_safe(wild.beds, proposal.cuts)

  extra = asked.bag else 0.001
  if proposal.shortfall < extra { return }
  for deeper in with_a_deeper_cut(wild, proposal.cuts, extra) {
    expect not check_plan(wild, deeper, asked.crew).is_empty()
  }
}

fn wild_request(small: SmallCrew, scale: Kg, length: Length, target: Length) -> Request {
  request(each(scale * target, scale * (target + 20), max_weight), 0, length, small.crew(scale))
}

// Reads what the cuts leave of a bed from the check, by trying a cut of far more than there is.
fn left_on(shore: Shore, cuts: [Cut], bed: Bed, today: Int) -> Kg {
  too_deep = cut(today, bed.name, 1000)
  for breach in check_plan(shore, cuts + [too_deep], Crew {}) {
    if breach.cut == too_deep and breach.problem is :below_floor(below) {
      return below.left + too_deep.kg
    }
  }

  panic("the cut is too deep")
}

// The recoveries are read from the check. The rest is worked out from README.md and NOTES.md.
fn model_causes(
  shore: Shore,
  small: SmallCrew,
  bag: Bag?,
  proposal: Proposal,
  of: Bed,
  today: Int,
  spare: Kg,
) -> List<Cause> {
  if spare <= 0 { return [:floor] }
  if small.capacity(today) == 0 { return [:no_work] }

  extra = cut(today, of.name, 0)
  var causes = List<Cause>(), spoils_a_later_cut = false
  for breach in check_plan(shore, proposal.cuts + [extra], Crew {}) {
    :recovering(which) = breach.problem else continue
    if breach.cut != extra {
      spoils_a_later_cut = true
    } else {
      causes.push(if which.bed == of.name { :own_recovery } else { :neighbor_recovery(which.bed) })
    }
  }

  smallest = Kg(small.smallest_cut * 3)
  if small.capacity(today) is some(capacity) {
    room = Kg(capacity) - proposal.cuts.filter(each => each.date == day(today)).sum(each => each.kg)
    if room == 0 or room < smallest or not has_a_cut(bag, smallest, room) { causes.push(:capacity) }
  }

  if spare < smallest or proposal.shortfall < smallest {
    causes.push(:smallest_cut)
  } else if not has_a_cut(bag, smallest, spare)
      or not has_a_cut(bag, smallest, proposal.shortfall) {
    causes.push(:whole_bags)
  }

  if causes.is_empty() and spoils_a_later_cut { causes.push(:no_time_to_recover) }
  causes
}

fn has_a_cut(bag: Bag?, smallest: Kg, most: Weight) -> Bool {
  one = bag else return true
  bag_weights(one, most).any(kg => kg >= smallest)
}

fn expect_the_limits_that_applied(shore: Shore, small: SmallCrew, asked: Request) {
  proposal = propose(shore, asked)
  if proposal.shortfall == 0 { return }

  var expected = Map<(Text, Cause), (Int, Kg)>()
  for bed in shore.beds {
    expect proposal.limits.any(limit => limit.bed == bed.name)
    for date in asked.first_day.through(asked.last_day) {
      today = days_between(day(0), date)
      left = left_on(shore, proposal.cuts, bed, today)
      for cause in model_causes(shore, small, asked.bag, proposal, bed, today, left - bed.floor) {
        kept = if cause is :floor { left } else { left - bed.floor }
        (days, most) = expected.get((bed.name, cause)) else (0, Kg(0))
        expected[(bed.name, cause)] = (days + 1, max(most, kept))
      }
    }
  }

  expect proposal.limits.size == expected.size
  for limit in proposal.limits {
    expect expected.get((limit.bed, limit.cause)) == (Int(limit.days), Kg(limit.withheld))
  }
}

// The claims would let the planner take a gram from a bed, and then blame its recovery.
test "a plan that's short takes each bed's last cut down to its floor" (
  beds: [SmallBed; 4],
  length: Length,
) {
  shore = small_shore(beds)
  cuts = propose(shore, request(plenty, 0, length)).cuts
  for deeper in with_a_deeper_cut(shore, cuts, 0.001) {
    expect not model_is_safe(shore.beds, deeper)
  }
}

test "the model refuses one more cut of any bed, after its last in a plan that's short" (
  beds: [SmallBed; 4],
  first: Few,
  length: Few,
) {
  (shore, asked) = (small_shore(beds), request(plenty, first, first + 2 * length))
  for longer in with_a_later_cut(shore, asked, propose(shore, asked).cuts, 0.001) {
    expect not model_is_safe(shore.beds, longer)
  }
}

test "a crew's proposal leaves nothing for a deeper last cut, or for one after it" (
  beds: [SmallBed; 4],
  small: SmallCrew,
  first: Few,
  length: Few,
  target: Length,
) {
  asked = request(Weight(5 * target), first, first + 2 * length, small.crew())
  expect_nothing_left(small_shore(beds), small, asked)
}

test "a proposal in bags leaves none for a deeper last cut, or for one after it" (
  beds: [SmallBed; 4],
  small: SmallCrew,
  size: SmallBag,
  first: Few,
  length: Few,
  target: Length,
) {
  asked = request(Weight(5 * target), first, first + 2 * length, small.crew(), bag_of(size))
  expect_nothing_left(small_shore(beds), small, asked)
}

test "the search passes its checks on wild shores with a crew, and leaves no last cut shallow" (
  beds: [WildBed; 4],
  small: SmallCrew,
  unit: Unit,
  length: Length,
  target: Length,
) {
  asked = wild_request(small, unit.for_crew, length, target)
  expect_no_shallow_cut(wild_shore(beds, unit.for_crew * 9), asked)
}

test "the search passes its checks on wild shores in bags, and no last cut could take one more" (
  beds: [WildBed; 4],
  small: SmallCrew,
  size: SmallBag,
  unit: Unit,
  length: Length,
  target: Length,
) {
  asked = Request {
    ..wild_request(small, unit.for_crew, length, target),
    bag: bag_of(size, unit.for_crew),
  }

  expect_no_shallow_cut(wild_shore(beds, unit.for_crew * 9), asked)
}

test "a shortfall names limits for every bed, and each of them really applied" (
  beds: [SmallBed; 4],
  first: Few,
  length: Length,
) {
  asked = request(plenty, first, first + length)
  expect_the_limits_that_applied(small_shore(beds), no_limits, asked)
}

test "a crew's shortfall has just the limits that applied, with their days and weights" (
  beds: [SmallBed; 4],
  small: SmallCrew,
  length: Length,
  target: Length,
  size: SmallBag,
) {
  bag: Bag? = each(none, bag_of(size))
  asked = request(Weight(7 * target), 0, length, small.crew(), bag)
  expect_the_limits_that_applied(small_shore(beds), small, asked)
}
