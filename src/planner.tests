import ./curve { Curve }
import ./cuts { with_made_cuts }
import ./projection { project }
import ./samples { bed, crew_of, cut, date, day, request, season, shore_of, spell, steady }
import ./shore { Bed }
import ./weight { Kg, max_weight }
import ./worlds {
  Few, Length, SmallBed, SmallCrew, SmallCut, Unit, WildBed, model_is_safe, small_cuts, small_shore,
  wild_shore,
}

type Target = Int where 0 <= it <= 600

test "a target that's within reach is met exactly" {
  expect propose(shore_of([bed("a"), bed("b")]), request(150, 0, 0)) == Proposal {
    cuts: [cut(0, "a", 100), cut(0, "b", 50)],
    harvest: 150,
    shortfall: 0,
    limits: [],
  }
}

test "a target of nothing opens no bed" {
  expect propose(shore_of([bed("a")]), request(0, 0, 30)).cuts == []
}

test "what can't be cut safely is the shortfall" {
  proposal = propose(shore_of([bed("a", ["b"]), bed("b")]), request(150, 0, 0))
  expect proposal.harvest == 100 and proposal.shortfall == 50
  expect proposal.limits.map(limit => limit.cause) == [:floor, :neighbor_recovery("a")]
}

test "a shortfall that a shorter recovery would end isn't put down to the floor alone" {
  quick = Bed { ..bed("a"), curve: Curve([400, 1000], [season("01-01", [6, 0])]) }
  expect propose(shore_of([quick]), request(500, 0, 99)).shortfall == 0

  proposal = propose(shore_of([Bed { ..quick, recovery_days: 365 }]), request(500, 0, 99))
  expect proposal.shortfall > 0
  expect proposal.limits.map(limit => (limit.cause, limit.days))
    == [(:no_time_to_recover, 99), (:floor, 1)]
}

test "a bed isn't passed over if it can recover before its richer neighbor's only cut" {
  shore = shore_of([bed("a", ["b"]), Bed { ..bed("b"), biomass: 600, recovery_days: 365 }])
  expect propose(shore, request(450, 0, 99)).cuts == [cut(88, "a", 151), cut(99, "b", 299)]
}

test "a request's dates have to make sense" {
  expect propose(shore_of([bed("a")]), request(1, -1, 5)) fails :starts_before_survey
  expect propose(shore_of([bed("a")]), request(1, 5, 4)) fails :ends_before_start
}

test "a plan may run to either end of the calendar" {
  (first, last) = each(("0000-01-01", "0000-01-20"), ("9999-12-12", "9999-12-31"))
  shore = Shore(date(first), [bed("a", ["b"]), Bed { ..bed("b"), recovery_days: 1 << 56 }])
  proposal = propose(shore, Request { target: 999, first_day: date(first), last_day: date(last) })
  expect proposal.cuts.map(each => each.bed) == ["a", "b"] and proposal.harvest >= 219
}

test "a request has to start after the latest made cut" {
  shore = with_made_cuts(shore_of([bed("a"), bed("b")]), [cut(4, "a", 1), cut(1, "b", 1)])
  expect propose(shore, request(0, 5, 9)).shortfall == 0
  expect propose(shore, request(0, each(-1, 2, 4), 9)) fails :starts_too_soon(_)
}

test "the last check refuses cuts that are unsafe, out of time or over the target" {
  shore = shore_of([bed("a")])
  expect checked_harvest(shore, request(200, 1, 5), [cut(1, "a", 50)]) == 50
  expect checked_harvest(shore, request(200, 1, 5), [cut(1, "a", 150)]) is none
  expect checked_harvest(shore, request(200, 1, 5), [cut(each(0, 6), "a", 50)]) is none
  expect checked_harvest(shore, request(49, 1, 5), [cut(1, "a", 50)]) is none
}

test "the last check refuses cuts that are empty or out of order" {
  shore = shore_of([bed("a"), bed("b")])
  asked = request(200, 1, 5)
  expect checked_harvest(shore, asked, [cut(1, "a", 50), cut(2, "b", 50)]) == 100
  expect checked_harvest(shore, asked, [cut(2, "a", 50), cut(1, "b", 50)]) is none
  expect checked_harvest(shore, asked, [cut(1, "a", 50), cut(2, "b", 0)]) is none
}

test "the last check refuses cuts that the crew can't work" {
  shore = shore_of([bed("a")])
  asked = request(200, 1, 5, crew_of([spell(1, 1, 50)], 20))
  expect checked_harvest(shore, asked, [cut(1, "a", 50)]) == 50
  expect checked_harvest(shore, asked, [each(cut(2, "a", 50), cut(1, "a", 51), cut(1, "a", 19))])
    is none
}

test "the last check refuses cuts that aren't whole bags" {
  (shore, asked) = (shore_of([bed("a"), bed("b")]), request(200, 1, 5, bag: 12.5))
  expect checked_harvest(shore, asked, [cut(1, "a", 50), cut(1, "b", 12.5)]) == 62.5
  expect checked_harvest(shore, asked, [cut(1, "a", 50.001), cut(1, "b", 12.499)]) is none
}

test "what's left of a target after its whole bags is a shortfall, and every bed says so" {
  proposal = propose(shore_of([bed("a"), bed("b")]), request(60, 0, 0, bag: 25))
  expect proposal.cuts == [cut(0, "a", 50)] and proposal.shortfall == 10
  expect proposal.limits.map(limit => limit.cause) == [:own_recovery, :whole_bags, :whole_bags]
}

test "a shore that's closed throughout gets no cuts, and one day's opening is enough for a cut" {
  // Its recovery ends on day 4, and it's above its floor through day 5.
  shore = shore_of([Bed { ..bed("a"), biomass: 406, last_cut: day(-6), curve: steady(-1) }])
  expect propose(shore, request(50, 0, 4)) == Proposal {
    cuts: [],
    harvest: 0,
    shortfall: 50,
    limits: [Limit { bed: "a", cause: :own_recovery, days: 5, withheld: 6 }],
  }

  expect propose(shore, request(50, 6, 99)).limits
    == [Limit { bed: "a", cause: :floor, days: 94, withheld: 400 }]
  expect propose(shore, request(50, 0, 99)).cuts == [cut(5, "a", 1)]
}

test "the model finds every proposal safe" (
  beds: [SmallBed; 4],
  target: Target,
  first: Few,
  length: Length,
) {
  shore = small_shore(beds)
  cuts = propose(shore, request(Weight(target), first, first + length)).cuts
  expect model_is_safe(shore.beds, cuts)
  expect cuts.all(each => each.kg > 0) and cuts.map(each => each.date).is_sorted()
}

// This is how a cooperative had to replan, and it carries the other tests over to made cuts.
test "a proposal after made cuts is safe, and is what retyping every bed would give" (
  beds: [SmallBed; 4],
  drawn: [SmallCut; 3],
  target: Target,
  length: Length,
) {
  surveyed = small_shore(beds)
  made = small_cuts(drawn)
  asked = request(Weight(target), 9, 9 + length)
  proposal = propose(with_made_cuts(surveyed, made), asked)
  expect model_is_safe(surveyed.beds, proposal.cuts, made)

  var retyped = copy surveyed.beds
  for at, projection in project(surveyed, made, day(9)) {
    dates = made.filter(each => each.bed == projection.bed).map(each => each.date)
    retyped[at].biomass = projection.biomass[9]
    if dates.max() is some(latest) { retyped[at].last_cut = latest }
  }

  expect proposal == propose(Shore(day(9), retyped), asked)
}

test "a target that's lowered by its shortfall is met" (beds: [SmallBed; 4], length: Length) {
  shore = small_shore(beds)
  most = propose(shore, request(9999, 0, length)).harvest
  expect propose(shore, request(most, 0, length)).shortfall == 0
}

// A search that fails one of the planner's checks panics, which no claim rules out.
test "the search passes its checks on wild shores, for any part of what it can harvest" (
  beds: [WildBed; 4],
  unit: Unit,
  first: Few,
  length: Length,
  eighths: Few,
) {
  shore = wild_shore(beds, unit.for_shore)
  most = propose(shore, request(max_weight, first, first + length))
  part = propose(shore, request(Kg.units(most.harvest.units * eighths / 8), first, first + length))
  expect part.shortfall == 0
  expect model_is_safe(shore.beds, most.cuts) and model_is_safe(shore.beds, part.cuts)
}

test "a bag of one gram costs no harvest, and changes nothing in a plan for all there is" (
  beds: [SmallBed; 4],
  small: SmallCrew,
  length: Length,
  target: Length,
) {
  (shore, asked) = (small_shore(beds), request(Weight(7 * target), 0, length, small.crew()))
  expect propose(shore, Request { ..asked, bag: 0.001 }).harvest >= propose(shore, asked).harvest
  for_all = Request { ..asked, target: max_weight }
  expect propose(shore, Request { ..for_all, bag: 0.001 }) == propose(shore, for_all)
}
