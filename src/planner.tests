import ./bags { Bag }
import ./crew { Crew }
import ./curve { Curve }
import ./cuts { with_made_cuts }
import ./limits { Cause }
import ./projection { project }
import ./samples { bed, crew_of, cut, date, day, request, season, shore_of, spell, steady }
import ./shore { Bed }
import ./weight { Growth, Kg, max_weight }
import ./worlds {
  Few, Length, SmallBag, SmallBed, SmallCrew, SmallCut, Unit, WildBed, bag_of, model_is_safe,
  model_is_workable, small_cuts, small_shore, wild_shore,
}

test "a target that's within reach is met exactly" {
  expect propose(shore_of([bed("a"), bed("b")]), request(150, 0, 0)) == Proposal {
    cuts: [cut(0, "a", 100), cut(0, "b", 50)],
    harvest: 150,
    shortfall: 0,
    limits: [],
  }
}

test "a target of nothing opens no bed" {
  expect propose(shore_of([bed("a")]), request(0, 0, 30)).cuts == []
}

test "what can't be cut safely is the shortfall" {
  proposal = propose(shore_of([bed("a", ["b"]), bed("b")]), request(150, 0, 0))
  expect proposal.harvest == 100 and proposal.shortfall == 50
  expect proposal.limits.map(limit => limit.cause) == [:floor, :neighbor_recovery("a")]
}

test "a shortfall that a shorter recovery would end isn't put down to the floor alone" {
  quick = Bed { ..bed("a"), curve: Curve([400, 1000], [season("01-01", [6, 0])]) }
  expect propose(shore_of([quick]), request(500, 0, 99)).shortfall == 0

  proposal = propose(shore_of([Bed { ..quick, recovery_days: 365 }]), request(500, 0, 99))
  expect proposal.shortfall > 0
  expect proposal.limits.map(limit => (limit.cause, limit.days))
    == [(:no_time_to_recover, 99), (:floor, 1)]
}

test "a bed isn't passed over if it can recover before its richer neighbor's only cut" {
  shore = shore_of([bed("a", ["b"]), Bed { ..bed("b"), biomass: 600, recovery_days: 365 }])
  expect propose(shore, request(450, 0, 99)).cuts == [cut(88, "a", 151), cut(99, "b", 299)]
}

test "a request's dates have to make sense" {
  expect propose(shore_of([bed("a")]), request(1, -1, 5)) fails :starts_before_survey
  expect propose(shore_of([bed("a")]), request(1, 5, 4)) fails :ends_before_start
}

test "a request has to start after the latest made cut" {
  shore = with_made_cuts(shore_of([bed("a"), bed("b")]), [cut(4, "a", 1), cut(1, "b", 1)])
  expect propose(shore, request(0, 5, 9)).shortfall == 0
  expect propose(shore, request(0, each(-1, 2, 4), 9)) fails :starts_too_soon(_)
}

test "the last check refuses cuts that are unsafe, out of time or over the target" {
  shore = shore_of([bed("a")])
  expect checked_harvest(shore, request(200, 1, 5), [cut(1, "a", 50)]) == 50
  expect checked_harvest(shore, request(200, 1, 5), [cut(1, "a", 150)]) is none
  expect checked_harvest(shore, request(200, 1, 5), [cut(each(0, 6), "a", 50)]) is none
  expect checked_harvest(shore, request(49, 1, 5), [cut(1, "a", 50)]) is none
}

test "the last check refuses cuts that are empty or out of order" {
  shore = shore_of([bed("a"), bed("b")])
  asked = request(200, 1, 5)
  expect checked_harvest(shore, asked, [cut(1, "a", 50), cut(2, "b", 50)]) == 100
  expect checked_harvest(shore, asked, [cut(2, "a", 50), cut(1, "b", 50)]) is none
  expect checked_harvest(shore, asked, [cut(1, "a", 50), cut(2, "b", 0)]) is none
}

test "the last check refuses cuts that the crew can't work" {
  shore = shore_of([bed("a")])
  asked = request(200, 1, 5, crew_of([spell(1, 1, 50)], 20))
  expect checked_harvest(shore, asked, [cut(1, "a", 50)]) == 50
  expect checked_harvest(shore, asked, [each(cut(2, "a", 50), cut(1, "a", 51), cut(1, "a", 19))])
    is none
}

test "the last check refuses cuts that aren't whole bags" {
  (shore, asked) = (shore_of([bed("a"), bed("b")]), request(200, 1, 5, bag: 12.5))
  expect checked_harvest(shore, asked, [cut(1, "a", 50), cut(1, "b", 12.5)]) == 62.5
  expect checked_harvest(shore, asked, [cut(1, "a", 50.001), cut(1, "b", 12.499)]) is none
}

test "what's left of a target after its whole bags is a shortfall, and every bed says so" {
  proposal = propose(shore_of([bed("a"), bed("b")]), request(60, 0, 0, bag: 25))
  expect proposal.cuts == [cut(0, "a", 50)] and proposal.shortfall == 10
  expect proposal.limits.map(limit => limit.cause) == [:own_recovery, :whole_bags, :whole_bags]
}

test "a shore that's closed throughout gets no cuts, and one day's opening is enough for a cut" {
  // Its recovery ends on day 4, and it's above its floor through day 5.
  shore = shore_of([Bed { ..bed("a"), biomass: 406, last_cut: day(-6), curve: steady(-1) }])
  expect propose(shore, request(50, 0, 4)) == Proposal {
    cuts: [],
    harvest: 0,
    shortfall: 50,
    limits: [Limit { bed: "a", cause: :own_recovery, days: 5, withheld: 6 }],
  }

  expect propose(shore, request(50, 6, 99)).limits
    == [Limit { bed: "a", cause: :floor, days: 94, withheld: 400 }]
  expect propose(shore, request(50, 0, 99)).cuts == [cut(5, "a", 1)]
}

type Target = Int where 0 <= it <= 600

test "the model finds every proposal safe" (
  beds: [SmallBed; 4],
  target: Target,
  first: Few,
  length: Length,
) {
  shore = small_shore(beds)
  cuts = propose(shore, request(Weight(target), first, first + length)).cuts
  expect model_is_safe(shore.beds, cuts)
  expect cuts.all(each => each.kg > 0) and cuts.map(each => each.date).is_sorted()
}

// This is how a cooperative had to replan, and it carries the other tests over to made cuts.
test "a proposal after made cuts is safe, and is what retyping every bed would give" (
  beds: [SmallBed; 4],
  drawn: [SmallCut; 3],
  target: Target,
  length: Length,
) {
  surveyed = small_shore(beds)
  made = small_cuts(drawn)
  asked = request(Weight(target), 9, 9 + length)
  proposal = propose(with_made_cuts(surveyed, made), asked)
  expect model_is_safe(surveyed.beds, proposal.cuts, made)

  var retyped = copy surveyed.beds
  for at, projection in project(surveyed, made, day(9)) {
    dates = made.filter(each => each.bed == projection.bed).map(each => each.date)
    retyped[at].biomass = projection.biomass[9]
    if dates.max() is some(latest) { retyped[at].last_cut = latest }
  }

  expect proposal == propose(Shore(day(9), retyped), asked)
}

// One more gram is tried on each day, and the check has to refuse it as often as the limit says.
// The weight withheld is read from the next check, of a cut that takes far more than there is.
test "a shortfall names limits for every bed, and each of them really applied" (
  beds: [SmallBed; 4],
  first: Few,
  length: Length,
) {
  shore = small_shore(beds)
  asked = request(9999, first, first + length)
  proposal = propose(shore, asked)
  for small in shore.beds {
    var causes = List<Cause>(), withheld = Map<Cause, Kg>()
    for date in asked.first_day.through(asked.last_day) {
      extra = Cut { date, bed: small.name, kg: 0.001 }
      breaches = check_plan(shore, proposal.cuts + [extra], Crew {})
      problems = breaches.filter(breach => breach.cut == extra).map(breach => breach.problem)

      var today = problems.map(problem => match problem {
        :below_floor(_) => Cause.floor
        :recovering(which) if which.bed == small.name => Cause.own_recovery
        :recovering(which) => Cause.neighbor_recovery(which.bed)
        else => panic("this check has no crew")
      })

      if today.has(:floor) { today = [:floor] }
      if today.is_empty() and breaches.any(breach => breach.problem is :recovering(_)) {
        today = [:no_time_to_recover]
      }

      causes += Set.of(today).keys()
      left = left_after(shore, proposal.cuts, Cut { ..extra, kg: 1000 }) + 1000
      for cause in today {
        kept = if cause is :floor { left } else { left - small.floor }
        withheld[cause] = max(withheld.get(cause) else 0, kept)
      }
    }

    limits = proposal.limits.filter(limit => limit.bed == small.name)
    expect not limits.is_empty()
    expect limits.sum(limit => limit.days) == causes.size
    for limit in limits {
      expect limit.days == causes.count(cause => cause == limit.cause)
      expect withheld.get(limit.cause) == limit.withheld
    }
  }
}

fn left_after(shore: Shore, cuts: [Cut], too_deep: Cut) -> Kg {
  for breach in check_plan(shore, cuts + [too_deep], Crew {}) {
    if breach.cut == too_deep and breach.problem is :below_floor(below) { return below.left }
  }

  panic("the cut is too deep")
}

test "the model refuses one more cut of any bed, after its last in a plan that's short" (
  beds: [SmallBed; 4],
  first: Few,
  length: Few,
) {
  shore = small_shore(beds)
  asked = request(9999, first, first + 2 * length)
  cuts = propose(shore, asked).cuts
  for small in shore.beds {
    for date in asked.dates() {
      if cuts.any(each => each.bed == small.name and each.date > date) { continue }
      expect not model_is_safe(shore.beds, cuts + [Cut { date, bed: small.name, kg: 0.001 }])
    }
  }
}

// The claims would let the planner take a gram from a bed, and then blame its recovery.
test "a plan that's short takes each bed's last cut down to its floor" (
  beds: [SmallBed; 4],
  length: Length,
) {
  shore = small_shore(beds)
  cuts = propose(shore, request(9999, 0, length)).cuts
  for small in shore.beds {
    last = cuts.find_last_where(each => each.bed == small.name) else continue
    var deeper = copy cuts
    deeper[last].kg += 0.001
    expect not model_is_safe(shore.beds, deeper)
  }
}

test "a target that's lowered by its shortfall is met" (beds: [SmallBed; 4], length: Length) {
  shore = small_shore(beds)
  most = propose(shore, request(9999, 0, length)).harvest
  expect propose(shore, request(most, 0, length)).shortfall == 0
}

// A search that fails one of the planner's checks panics, which no claim rules out.
test "the search passes its checks on wild shores, for any part of what it can harvest" (
  beds: [WildBed; 4],
  unit: Unit,
  first: Few,
  length: Length,
  eighths: Few,
) {
  shore = wild_shore(beds, unit.for_shore)
  most = propose(shore, request(max_weight, first, first + length))
  part = propose(shore, request(Kg.units(most.harvest.units * eighths / 8), first, first + length))
  expect part.shortfall == 0
  expect model_is_safe(shore.beds, most.cuts) and model_is_safe(shore.beds, part.cuts)
}

test "the search passes its checks on wild shores with a crew, and leaves no last cut shallow" (
  beds: [WildBed; 4],
  small: SmallCrew,
  unit: Unit,
  length: Length,
  target: Length,
) {
  scale = unit.for_crew
  (shore, crew) = (wild_shore(beds, scale * 9), small.crew(scale))
  proposal = propose(
    shore,
    request(each(scale * target, scale * (target + 20), max_weight), 0, length, crew),
  )
  expect model_is_safe(shore.beds, proposal.cuts)
  if proposal.shortfall == 0 { return }
  for small_bed in shore.beds {
    last = proposal.cuts.find_last_where(each => each.bed == small_bed.name) else continue
    var deeper = copy proposal.cuts
    deeper[last].kg += 0.001
    expect not check_plan(shore, deeper, crew).is_empty()
  }
}

test "the models pass a crew's proposal, and if it's short, no deeper last cut or one after it" (
  beds: [SmallBed; 4],
  small: SmallCrew,
  first: Few,
  length: Few,
  target: Length,
) {
  shore = small_shore(beds)
  asked = request(Weight(5 * target), first, first + 2 * length, small.crew())
  proposal = propose(shore, asked)
  expect models_allow(shore, small, asked, proposal.cuts)
  for small_bed in shore.beds {
    last = proposal.cuts.find_last_where(each => each.bed == small_bed.name)
    if last is some(at) {
      var deeper = copy proposal.cuts
      deeper[at].kg += 0.001
      expect not models_allow(shore, small, asked, deeper)
    }

    for date in asked.dates() {
      if last is some(at) and proposal.cuts[at].date > date { continue }
      extra = Cut { date, bed: small_bed.name, kg: max(asked.crew.smallest_cut, 0.001) }
      expect not models_allow(shore, small, asked, proposal.cuts + [extra])
    }
  }
}

// Returns each weight up to the target that some bags add up to.
fn bag_weights(bag: Bag, target: Weight) -> List<Weight> {
  var weights = List<Weight>(), kg: Kg = bag
  while kg <= target {
    weights.push(kg)
    kg += bag
  }

  weights
}

test "the models pass a proposal in bags, but no more bags in a last cut, or in one after it" (
  beds: [SmallBed; 4],
  small: SmallCrew,
  size: SmallBag,
  first: Few,
  length: Few,
  target: Length,
) {
  (shore, bag) = (small_shore(beds), bag_of(size))
  asked = request(Weight(5 * target), first, first + 2 * length, small.crew(), bag)
  cuts = propose(shore, asked).cuts
  weights = bag_weights(bag, asked.target)
  expect models_allow(shore, small, asked, cuts) and cuts.all(each => weights.has(each.kg))

  lightest = weights.first_where(kg => kg >= asked.crew.smallest_cut) else return
  for small_bed in shore.beds {
    last = cuts.find_last_where(each => each.bed == small_bed.name)
    if last is some(at) {
      var deeper = copy cuts
      deeper[at].kg += bag
      expect not models_allow(shore, small, asked, deeper)
    }

    for date in asked.dates() {
      if last is some(at) and cuts[at].date > date { continue }
      extra = Cut { date, bed: small_bed.name, kg: lightest }
      expect not models_allow(shore, small, asked, cuts + [extra])
    }
  }
}

test "the search passes its checks on wild shores in bags, and no last cut could take one more" (
  beds: [WildBed; 4],
  small: SmallCrew,
  size: SmallBag,
  unit: Unit,
  length: Length,
  target: Length,
) {
  scale = unit.for_crew
  (shore, crew, bag) = (wild_shore(beds, scale * 9), small.crew(scale), bag_of(size, scale))
  wanted = each(scale * target, scale * (target + 20), max_weight)
  proposal = propose(shore, request(wanted, 0, length, crew, bag))
  expect model_is_safe(shore.beds, proposal.cuts)
  if proposal.shortfall < bag { return }
  for small_bed in shore.beds {
    last = proposal.cuts.find_last_where(each => each.bed == small_bed.name) else continue
    var deeper = copy proposal.cuts
    deeper[last].kg += bag
    expect not check_plan(shore, deeper, crew).is_empty()
  }
}

test "a bag of one gram costs no harvest, and changes nothing in a plan for all there is" (
  beds: [SmallBed; 4],
  small: SmallCrew,
  length: Length,
  target: Length,
) {
  (shore, asked) = (small_shore(beds), request(Weight(7 * target), 0, length, small.crew()))
  expect propose(shore, Request { ..asked, bag: 0.001 }).harvest >= propose(shore, asked).harvest
  for_all = Request { ..asked, target: max_weight }
  expect propose(shore, Request { ..for_all, bag: 0.001 }) == propose(shore, for_all)
}

fn models_allow(shore: Shore, small: SmallCrew, asked: Request, cuts: [Cut]) -> Bool {
  cuts.sum(each => each.kg) <= asked.target
    and model_is_workable(small, cuts)
    and model_is_safe(shore.beds, cuts)
}

// The recoveries are read from the check, and the rest is worked out in the ticket's own words.
test "a crew's shortfall has just the limits that applied, with their days and weights" (
  beds: [SmallBed; 4],
  small: SmallCrew,
  length: Length,
  target: Length,
  size: SmallBag,
) {
  shore = small_shore(beds)
  bag: Bag? = each(none, bag_of(size))
  proposal = propose(shore, request(Weight(7 * target), 0, length, small.crew(), bag))
  if proposal.shortfall == 0 { return }

  var expected = Map<(Text, Cause), (Int, Kg)>()
  for small_bed in shore.beds {
    for today in 0..=length {
      left = left_after(shore, proposal.cuts, cut(today, small_bed.name, 1000)) + 1000
      for cause in model_causes(
        shore,
        small,
        bag,
        proposal,
        small_bed,
        today,
        left - small_bed.floor,
      ) {
        kept = if cause is :floor { left } else { left - small_bed.floor }
        (days, most) = expected.get((small_bed.name, cause)) else (0, Kg(0))
        expected[(small_bed.name, cause)] = (days + 1, max(most, kept))
      }
    }
  }

  expect proposal.limits.size == expected.size
  for limit in proposal.limits {
    expect expected.get((limit.bed, limit.cause)) == (Int(limit.days), Kg(limit.withheld))
  }
}

fn model_causes(
  shore: Shore,
  small: SmallCrew,
  bag: Bag?,
  proposal: Proposal,
  of: Bed,
  today: Int,
  spare: Kg,
) -> List<Cause> {
  if spare <= 0 { return [:floor] }
  if small.capacity(today) == 0 { return [:no_work] }

  extra = cut(today, of.name, 0)
  var causes = List<Cause>(), spoils_a_later_cut = false
  for breach in check_plan(shore, proposal.cuts + [extra], Crew {}) {
    :recovering(which) = breach.problem else continue
    if breach.cut != extra {
      spoils_a_later_cut = true
    } else {
      causes.push(if which.bed == of.name { :own_recovery } else { :neighbor_recovery(which.bed) })
    }
  }

  smallest = Kg(small.smallest_cut * 3)
  if small.capacity(today) is some(capacity) {
    room = Kg(capacity) - proposal.cuts.filter(each => each.date == day(today)).sum(each => each.kg)
    if room == 0 or room < smallest or not has_a_cut(bag, smallest, room) { causes.push(:capacity) }
  }

  if spare < smallest or proposal.shortfall < smallest {
    causes.push(:smallest_cut)
  } else if not has_a_cut(bag, smallest, spare)
      or not has_a_cut(bag, smallest, proposal.shortfall) {
    causes.push(:whole_bags)
  }

  if causes.is_empty() and spoils_a_later_cut { causes.push(:no_time_to_recover) }
  causes
}

fn has_a_cut(bag: Bag?, smallest: Kg, most: Weight) -> Bool {
  one = bag else return true
  bag_weights(one, most).any(kg => kg >= smallest)
}

test "a plan may run to either end of the calendar" {
  (first, last) = each(("0000-01-01", "0000-01-20"), ("9999-12-12", "9999-12-31"))
  shore = Shore(date(first), [bed("a", ["b"]), Bed { ..bed("b"), recovery_days: 1 << 56 }])
  proposal = propose(shore, Request { target: 999, first_day: date(first), last_day: date(last) })
  expect proposal.cuts.map(each => each.bed) == ["a", "b"] and proposal.harvest >= 219
}
