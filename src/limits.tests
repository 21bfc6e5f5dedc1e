import ./crew { Crew }
import ./samples { bed, crew_of, cut, day, request, shore_of, spell, steady }
import ./shore { Bed }

test "a cut meets its floor, and its recovery then withholds its own and its neighbor's growth" {
  shore = shore_of([bed("a", ["b"]), bed("b")])
  expect find_limits(shore, request(999, 0, 5), [cut(0, "a", 100)]) == [
    Limit { bed: "a", cause: :floor, days: 1, withheld: 400 },
    Limit { bed: "a", cause: :own_recovery, days: 5, withheld: 5 },
    Limit { bed: "b", cause: :neighbor_recovery("a"), days: 6, withheld: 105 },
  ]
}

test "a bed with nothing to spare is held back by its floor alone" {
  shore = shore_of([Bed { ..bed("a"), biomass: 300, last_cut: day(0), curve: steady(-1) }])
  expect find_limits(shore, request(999, 2, 5), [])
    == [Limit { bed: "a", cause: :floor, days: 4, withheld: 298 }]
}

test "each recovering neighbor is named, for the days of the request that it covers" {
  shore = shore_of([
    bed("a", ["b", "c"]),
    Bed { ..bed("b"), last_cut: day(-8) },
    Bed { ..bed("c"), last_cut: day(-6) },
  ])
  expect find_limits(shore, request(999, 1, 30), []).filter(limit => limit.bed == "a") == [
    Limit { bed: "a", cause: :neighbor_recovery("b"), days: 2, withheld: 102 },
    Limit { bed: "a", cause: :neighbor_recovery("c"), days: 4, withheld: 104 },
  ]
}

test "a cut of more than there is leaves nothing to withhold" {
  expect find_limits(shore_of([bed("a")]), request(999, 0, 0), [cut(0, "a", 900)])
    == [Limit { bed: "a", cause: :floor, days: 1, withheld: 0 }]
}

test "an open bed is held back while its recovery would reach its next cut, or a neighbor's" {
  shore = shore_of([bed("a", ["b"]), Bed { ..bed("b"), recovery_days: 3 }, bed("apart")])
  limits = find_limits(shore, request(999, 0, 20), [cut(20, "a", 120)])
  expect limits.filter(limit => limit.cause is :no_time_to_recover) == [
    Limit { bed: "a", cause: :no_time_to_recover, days: 10, withheld: 119 },
    Limit { bed: "b", cause: :no_time_to_recover, days: 3, withheld: 119 },
  ]
}

fn causes(shore: Shore, asked: Request, cuts: [Cut], name: Str) -> List<Cause> {
  find_limits(shore, asked, cuts).filter(limit => limit.bed == name).map(limit => limit.cause)
}

test "a day off is a bed's only limit, unless the bed has nothing above its floor" {
  shore = shore_of([Bed { ..bed("a"), biomass: 399, last_cut: day(0) }])
  expect find_limits(shore, request(999, 0, 4, crew_of([], 50)), []) == [
    Limit { bed: "a", cause: :floor, days: 2, withheld: 400 },
    Limit { bed: "a", cause: :no_work, days: 3, withheld: 3 },
  ]
}

test "a day is full if none of its capacity is left, or less than the smallest cut" {
  shore = shore_of([bed("a"), bed("b")])
  (taken, smallest, is_held): (Weight, Weight, Bool) =
    each((90, 0, true), (89.999, 0, false), (70, 20, false), (70.001, 20, true))
  asked = request(999, 0, 0, crew_of([spell(0, 0, 90)], smallest))
  expect causes(shore, asked, [cut(0, "a", taken)], "b").has(:capacity) == is_held
}

test "without working days no day is full, however large the smallest cut is" {
  shore = shore_of([Bed { ..bed("a"), biomass: 900_000_000_000 }, bed("b")])
  asked = request(1_000_000_000_000, 0, 0, Crew { smallest_cut: 600_000_000_000 })
  expect causes(shore, asked, [cut(0, "a", 600_000_000_000)], "b") == [:smallest_cut]
}

test "the smallest cut holds a bed back while its spare weight or the shortfall is less" {
  (shore, crew) = (shore_of([bed("a")]), Crew { smallest_cut: 102 })
  expect find_limits(shore, request(102, 0, 4, crew), [])
    == [Limit { bed: "a", cause: :smallest_cut, days: 2, withheld: 101 }]
  expect find_limits(shore, request(101.999, 0, 4, crew), [])
    == [Limit { bed: "a", cause: :smallest_cut, days: 5, withheld: 104 }]
}

test "capacity and the smallest cut count alongside each other and the recoveries" {
  shore = shore_of([bed("a", ["b"]), bed("b")].map(each => Bed { ..each, last_cut: day(0) }))
  expect causes(shore, request(999, 0, 0, crew_of([spell(0, 0, 150)], 200)), [], "a")
    == [:own_recovery, :neighbor_recovery("b"), :capacity, :smallest_cut]
}

test "having no time to recover isn't counted on days that the crew's limits rule out" {
  crew = crew_of([spell(0, 0, 500), spell(2, 2, 50), spell(3, 4, 500)], 101)
  limits = find_limits(shore_of([bed("a")]), request(999, 0, 3, crew), [cut(4, "a", 104)])
  expect limits.map(limit => (limit.cause, limit.days))
    == [(:smallest_cut, 1), (:no_work, 1), (:capacity, 1), (:no_time_to_recover, 1)]
}

test "whole bags hold a bed back while its spare weight or the shortfall is under one" {
  shore = shore_of([bed("a")])
  expect find_limits(shore, request(102, 0, 4, bag: 102), [])
    == [Limit { bed: "a", cause: :whole_bags, days: 2, withheld: 101 }]
  expect find_limits(shore, request(101.999, 0, 4, bag: 102), [])
    == [Limit { bed: "a", cause: :whole_bags, days: 5, withheld: 104 }]
}

test "whole bags take over from the smallest cut, until there's enough to make it of bags" {
  asked = request(999, 0, 9, Crew { smallest_cut: 102 }, bag: 35)
  expect find_limits(shore_of([bed("a")]), asked, []) == [
    Limit { bed: "a", cause: :smallest_cut, days: 2, withheld: 101 },
    Limit { bed: "a", cause: :whole_bags, days: 3, withheld: 104 },
  ]
}

test "what a cut leaves for want of a whole bag isn't put down to the floor" {
  expect causes(shore_of([bed("a")]), request(999, 0, 0, bag: 40), [cut(0, "a", 80)], "a")
    == [:own_recovery, :whole_bags]
}

test "a day is full if what's left of it is under the fewest bags that make a cut" {
  shore = shore_of([bed("a"), bed("b")])
  (capacity, smallest, is_held): (Weight, Weight, Bool) =
    each((74.999, 0, true), (75, 0, false), (99.999, 26, true), (100, 26, false))
  asked = request(999, 0, 0, crew_of([spell(0, 0, capacity)], smallest), bag: 25)
  expect causes(shore, asked, [cut(0, "a", 50)], "b").has(:capacity) == is_held
}
