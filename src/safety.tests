import ./cuts { with_made_cuts }
import ./samples { bed, cut, date, day, shore_of, steady }
import ./worlds { Position, SmallBed, SmallCut, model_is_safe, names, small_cuts, small_shore }

fn problems(shore: Shore, cuts: [Cut]) -> List<Problem> {
  check_plan(shore, cuts).map(breach => breach.problem)
}

fn below_floor(left: Kg) -> Problem { :below_floor(BelowFloor { left, floor: 400 }) }

fn recovering(name: Str, cut_on: Int, recovery_days: Size = 10) -> Problem {
  :recovering(Recovering { bed: name, cut_on: day(cut_on), recovery_days })
}

test "a cut may reach the floor, but not a gram more" {
  shore = shore_of([bed("a")])
  expect problems(shore, [cut(5, "a", 105)]) == []
  expect problems(shore, [cut(5, "a", 105.001)]) == [below_floor(399.999)]
  expect problems(shore, [cut(0, "a", 600)]) == [below_floor(-100)]
}

test "a cut is judged by what earlier cuts left, in whatever order they're listed" {
  shore = shore_of([bed("a")])
  expect problems(shore, [cut(20, "a", 20), cut(0, "a", 100)]) == []
  expect check_plan(shore, [cut(20, "a", 21), cut(0, "a", 100)])
    == [Breach { cut: cut(20, "a", 21), problem: below_floor(399) }]
}

test "a bed that has died back below its floor isn't a breach, until it's cut" {
  shore = shore_of([Bed { ..bed("a"), curve: steady(-10) }])
  expect problems(shore, [cut(0, "a", 100)]) == []
  expect problems(shore, [cut(11, "a", 0)]) == [below_floor(390)]
}

test "a neighbor opens on the day after the last day of recovery" {
  shore = shore_of([bed("a", ["b"]), Bed { ..bed("b"), recovery_days: 3 }])
  expect problems(shore, [cut(0, "a", 1), cut(10, "b", 1)]) == [recovering("a", 0)]
  expect problems(shore, [cut(0, "a", 1), cut(11, "b", 1)]) == []
  expect problems(shore, [cut(0, "b", 1), cut(3, "a", 1)]) == [recovering("b", 0, 3)]
  expect problems(shore, [cut(0, "b", 1), cut(4, "a", 1)]) == []
}

test "neighbors are never cut on the same day, but beds further apart may be" {
  shore = shore_of([bed("a"), bed("b", ["a", "c"]), bed("c")].map(each => Bed {
    ..each,
    recovery_days: 0,
  }))

  expect problems(shore, [cut(0, "a", 1), cut(0, "b", 1)])
    == [recovering("b", 0, 0), recovering("a", 0, 0)]
  expect problems(shore, [cut(0, "a", 1), cut(0, "c", 1)]) == []
}

test "a cut from before the plan closes its bed and that bed's neighbors" {
  shore = shore_of([Bed { ..bed("a"), last_cut: day(-4) }, bed("b", ["a"])])
  expect problems(shore, [cut(6, each("a", "b"), 1)]) == [recovering("a", -4)]
  expect problems(shore, [cut(7, each("a", "b"), 1)]) == []
}

test "made cuts aren't judged, and the latest that's in a cut's way is named" {
  shore = with_made_cuts(shore_of([bed("a"), bed("b", ["a"])]), [cut(4, "a", 900), cut(2, "a", 1)])
  expect problems(shore, []) == []
  expect problems(shore, [cut(each(5, 14), "b", 1)]) == [recovering("a", 4)]
  expect problems(shore, [cut(14, "a", 1)]) == [below_floor(9), recovering("a", 4)]
  expect problems(shore, [cut(15, "b", 115)]) == []
}

test "a last cut still counts beside made cuts" {
  beds: List<Bed> = [Bed { ..bed("a"), last_cut: day(0), recovery_days: 20 }, bed("b", ["a"])]
  shore = with_made_cuts(shore_of(beds), [cut(1, "b", 1)])
  expect problems(shore, [cut(20, "b", 1)]) == [recovering("a", 0, 20)]
  expect problems(shore, [cut(21, "b", 1)]) == []
}

test "two cuts of a bed on one day are both refused, and count together against the floor" {
  expect problems(shore_of([bed("a")]), [cut(0, "a", 60), cut(0, "a", 60)])
    == [below_floor(380), recovering("a", 0), below_floor(380), recovering("a", 0)]
}

test "breaches are listed by date, and name the latest cut that's in the way" {
  cuts = [cut(4, "a", 1), cut(2, "b", 1), cut(0, "b", 1)]
  expect check_plan(shore_of([bed("a", ["b"]), bed("b")]), cuts) == [
    Breach { cut: cuts[1], problem: recovering("b", 0) },
    Breach { cut: cuts[0], problem: recovering("b", 2) },
  ]
}

test "a recovery may outlast the calendar" {
  forever = 1 << 56
  shore = Shore(date("9999-12-01"), [Bed { ..bed("a"), recovery_days: forever, last_cut: day(0) }])
  expect problems(shore, [Cut { date: date("9999-12-31"), bed: "a", kg: 1 }])
    == [recovering("a", 0, forever)]
}

type Small = Int where 0 <= it <= 30

// Each cut is tried on top of the safe ones before it, so that long safe plans come up too.
test "the check agrees with the model" (beds: [SmallBed; 4], tries: [(Small, Position, Small); 8]) {
  shore = small_shore(beds)
  var cuts = List<Cut>()
  for (on_day, at, kg) in tries {
    cuts.push(cut(on_day, names[at], Weight(kg)))
    is_accepted = check_plan(shore, cuts).is_empty()
    expect is_accepted == model_is_safe(shore.beds, cuts)
    if not is_accepted { _ = cuts.pop() }
  }
}

test "the check agrees with the model, whatever the made cuts broke" (
  beds: [SmallBed; 4],
  drawn: [SmallCut; 3],
  tries: [(Small, Position, Small); 8],
) {
  surveyed = small_shore(beds)
  made = small_cuts(drawn)
  shore = with_made_cuts(surveyed, made)
  var cuts = List<Cut>()
  for (delay, at, kg) in tries {
    cuts.push(cut(9 + delay, names[at], Weight(kg)))
    is_accepted = check_plan(shore, cuts).is_empty()
    expect is_accepted == model_is_safe(surveyed.beds, cuts, made)
    if not is_accepted { _ = cuts.pop() }
  }
}
