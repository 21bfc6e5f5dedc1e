import ./cuts { with_made_cuts }
import ./samples { bed, crew_of, cut, date, day, shore_of, spell, steady }
import ./worlds {
  Few, Position, SmallBed, SmallCrew, SmallCut, model_is_safe, model_is_workable, names, small_cuts,
  small_shore,
}

fn problems(shore: Shore, cuts: [Cut], crew: Crew = Crew {}) -> List<Problem> {
  check_plan(shore, cuts, crew).map(breach => breach.problem)
}

fn below_floor(left: Kg) -> Problem { :below_floor(BelowFloor { left, floor: 400 }) }

fn recovering(name: Str, cut_on: Int, recovery_days: Size = 10) -> Problem {
  :recovering(Recovering { bed: name, cut_on: day(cut_on), recovery_days })
}

test "a cut may reach the floor, but not a gram more" {
  shore = shore_of([bed("a")])
  expect problems(shore, [cut(5, "a", 105)]) == []
  expect problems(shore, [cut(5, "a", 105.001)]) == [below_floor(399.999)]
  expect problems(shore, [cut(0, "a", 600)]) == [below_floor(-100)]
}

test "a cut is judged by what earlier cuts left, in whatever order they're listed" {
  shore = shore_of([bed("a")])
  expect problems(shore, [cut(20, "a", 20), cut(0, "a", 100)]) == []
  expect check_plan(shore, [cut(20, "a", 21), cut(0, "a", 100)], Crew {})
    == [Breach { cut: cut(20, "a", 21), problem: below_floor(399) }]
}

test "a bed that has died back below its floor isn't a breach, until it's cut" {
  shore = shore_of([Bed { ..bed("a"), curve: steady(-10) }])
  expect problems(shore, [cut(0, "a", 100)]) == []
  expect problems(shore, [cut(11, "a", 0)]) == [below_floor(390)]
}

test "a neighbor opens on the day after the last day of recovery" {
  shore = shore_of([bed("a", ["b"]), Bed { ..bed("b"), recovery_days: 3 }])
  expect problems(shore, [cut(0, "a", 1), cut(10, "b", 1)]) == [recovering("a", 0)]
  expect problems(shore, [cut(0, "a", 1), cut(11, "b", 1)]) == []
  expect problems(shore, [cut(0, "b", 1), cut(3, "a", 1)]) == [recovering("b", 0, 3)]
  expect problems(shore, [cut(0, "b", 1), cut(4, "a", 1)]) == []
}

test "neighbors are never cut on the same day, but beds further apart may be" {
  shore = shore_of([bed("a"), bed("b", ["a", "c"]), bed("c")].map(each => Bed {
    ..each,
    recovery_days: 0,
  }))

  expect problems(shore, [cut(0, "a", 1), cut(0, "b", 1)])
    == [recovering("b", 0, 0), recovering("a", 0, 0)]
  expect problems(shore, [cut(0, "a", 1), cut(0, "c", 1)]) == []
}

test "a cut from before the plan closes its bed and that bed's neighbors" {
  shore = shore_of([Bed { ..bed("a"), last_cut: day(-4) }, bed("b", ["a"])])
  expect problems(shore, [cut(6, each("a", "b"), 1)]) == [recovering("a", -4)]
  expect problems(shore, [cut(7, each("a", "b"), 1)]) == []
}

test "made cuts aren't judged, and the latest that's in a cut's way is named" {
  shore = with_made_cuts(shore_of([bed("a"), bed("b", ["a"])]), [cut(4, "a", 900), cut(2, "a", 1)])
  expect problems(shore, []) == []
  expect problems(shore, [cut(each(5, 14), "b", 1)]) == [recovering("a", 4)]
  expect problems(shore, [cut(14, "a", 1)]) == [below_floor(9), recovering("a", 4)]
  expect problems(shore, [cut(15, "b", 115)]) == []
}

test "a last cut still counts beside made cuts" {
  beds: List<Bed> = [Bed { ..bed("a"), last_cut: day(0), recovery_days: 20 }, bed("b", ["a"])]
  shore = with_made_cuts(shore_of(beds), [cut(1, "b", 1)])
  expect problems(shore, [cut(20, "b", 1)]) == [recovering("a", 0, 20)]
  expect problems(shore, [cut(21, "b", 1)]) == []
}

test "two cuts of a bed on one day are both refused, and count together against the floor" {
  expect problems(shore_of([bed("a")]), [cut(0, "a", 60), cut(0, "a", 60)])
    == [below_floor(380), recovering("a", 0), below_floor(380), recovering("a", 0)]
}

test "breaches are listed by date, and name the latest cut that's in the way" {
  cuts = [cut(4, "a", 1), cut(2, "b", 1), cut(0, "b", 1)]
  expect check_plan(shore_of([bed("a", ["b"]), bed("b")]), cuts, Crew {}) == [
    Breach { cut: cuts[1], problem: recovering("b", 0) },
    Breach { cut: cuts[0], problem: recovering("b", 2) },
  ]
}

test "a recovery may outlast the calendar" {
  forever = 1 << 56
  shore = Shore(date("9999-12-01"), [Bed { ..bed("a"), recovery_days: forever, last_cut: day(0) }])
  expect problems(shore, [Cut { date: date("9999-12-31"), bed: "a", kg: 1 }])
    == [recovering("a", 0, forever)]
}

test "a day's cuts may reach its capacity, and a gram more is a problem for each of them" {
  shore = shore_of([bed("a"), bed("b"), bed("c")])
  crew = crew_of([spell(0, 1, 90)])
  over = Problem.over_capacity(OverCapacity { taken: 90.001, capacity: 90 })
  expect problems(shore, [cut(0, "a", 50), cut(0, "b", 40), cut(1, "c", 90)], crew) == []
  expect problems(shore, [cut(0, "a", 50), cut(0, "b", 40.001), cut(1, "c", 90)], crew)
    == [over, over]
  expect problems(shore, [cut(0, "a", 90.001), cut(0, "b", 0)], crew) == [over, over]
}

test "a cut on a day off has just that problem, whatever it weighs" {
  crew = crew_of([spell(0, 0, 90), spell(1, 1, 0)])
  expect problems(shore_of([bed("a")]), [cut(each(1, 2), "a", each(0, 100))], crew)
    == [:not_a_working_day]
}

test "a cut may be exactly the smallest, but not a gram less" {
  (shore, crew) = (shore_of([bed("a")]), Crew { smallest_cut: 30 })
  expect problems(shore, [cut(0, "a", 30)], crew) == []
  expect problems(shore, [cut(0, "a", each(0, 29.999))], crew) == [:under_smallest_cut(30)]
}

test "the crew's problems are listed by date among the others" {
  cuts = [cut(9, "a", 200), cut(3, "b", 1), cut(0, "c", 101)]
  expect problems(shore_of([bed("a"), bed("b"), bed("c")]), cuts, crew_of([spell(0, 3, 500)], 2))
    == [below_floor(399), :under_smallest_cut(2), below_floor(309), :not_a_working_day]
}

test "made cuts aren't held to the crew's limits" {
  shore = with_made_cuts(shore_of([bed("a"), bed("b")]), [cut(0, "a", 1), cut(1, "a", 90)])
  expect problems(shore, [cut(2, "b", 50)], crew_of([spell(1, 2, 50)], 50)) == []
}

type Small = Int where 0 <= it <= 30

// Each cut is tried on top of the safe ones before it, so that long safe plans come up too.
test "the check agrees with the model" (beds: [SmallBed; 4], tries: [(Small, Position, Small); 8]) {
  shore = small_shore(beds)
  var cuts = List<Cut>()
  for (on_day, at, kg) in tries {
    cuts.push(cut(on_day, names[at], Weight(kg)))
    is_accepted = check_plan(shore, cuts, Crew {}).is_empty()
    expect is_accepted == model_is_safe(shore.beds, cuts)
    if not is_accepted { _ = cuts.pop() }
  }
}

test "the check agrees with the model, whatever the made cuts broke" (
  beds: [SmallBed; 4],
  drawn: [SmallCut; 3],
  tries: [(Small, Position, Small); 8],
) {
  surveyed = small_shore(beds)
  made = small_cuts(drawn)
  shore = with_made_cuts(surveyed, made)
  var cuts = List<Cut>()
  for (delay, at, kg) in tries {
    cuts.push(cut(9 + delay, names[at], Weight(kg)))
    is_accepted = check_plan(shore, cuts, Crew {}).is_empty()
    expect is_accepted == model_is_safe(surveyed.beds, cuts, made)
    if not is_accepted { _ = cuts.pop() }
  }
}

test "the check agrees with the models on what's safe, and on what a crew can work" (
  beds: [SmallBed; 4],
  small: SmallCrew,
  tries: [(Few, Position, Small); 8],
) {
  (shore, crew) = (small_shore(beds), small.crew())
  var cuts = List<Cut>()
  for (on_day, at, kg) in tries {
    cuts.push(cut(on_day, names[at], Weight(kg)))
    found = problems(shore, cuts, crew)
    expect found.all(problem => not problem.is_unsafe()) == model_is_safe(shore.beds, cuts)
    expect found.all(problem => problem.is_unsafe()) == model_is_workable(small, cuts)
    if not model_is_workable(small, cuts) { _ = cuts.pop() }
  }
}
