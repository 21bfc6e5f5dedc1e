import ./samples { bed, cut, day, request, shore_of, steady }
import ./shore { Bed }

test "a cut meets its floor, and its recovery then withholds its own and its neighbor's growth" {
  shore = shore_of([bed("a", ["b"]), bed("b")])
  expect find_limits(shore, request(999, 0, 5), [cut(0, "a", 100)]) == [
    Limit { bed: "a", cause: :floor, days: 1, withheld: 400 },
    Limit { bed: "a", cause: :own_recovery, days: 5, withheld: 5 },
    Limit { bed: "b", cause: :neighbor_recovery("a"), days: 6, withheld: 105 },
  ]
}

test "a bed with nothing to spare is held back by its floor alone" {
  shore = shore_of([Bed { ..bed("a"), biomass: 300, last_cut: day(0), curve: steady(-1) }])
  expect find_limits(shore, request(999, 2, 5), [])
    == [Limit { bed: "a", cause: :floor, days: 4, withheld: 298 }]
}

test "each recovering neighbor is named, for the days of the request that it covers" {
  shore = shore_of([
    bed("a", ["b", "c"]),
    Bed { ..bed("b"), last_cut: day(-8) },
    Bed { ..bed("c"), last_cut: day(-6) },
  ])
  expect find_limits(shore, request(999, 1, 30), []).filter(limit => limit.bed == "a") == [
    Limit { bed: "a", cause: :neighbor_recovery("b"), days: 2, withheld: 102 },
    Limit { bed: "a", cause: :neighbor_recovery("c"), days: 4, withheld: 104 },
  ]
}

test "a cut of more than there is leaves nothing to withhold" {
  expect find_limits(shore_of([bed("a")]), request(999, 0, 0), [cut(0, "a", 900)])
    == [Limit { bed: "a", cause: :floor, days: 1, withheld: 0 }]
}

test "an open bed is held back while its recovery would reach its next cut, or a neighbor's" {
  shore = shore_of([bed("a", ["b"]), Bed { ..bed("b"), recovery_days: 3 }, bed("apart")])
  limits = find_limits(shore, request(999, 0, 20), [cut(20, "a", 120)])
  expect limits.filter(limit => limit.cause is :no_time_to_recover) == [
    Limit { bed: "a", cause: :no_time_to_recover, days: 10, withheld: 119 },
    Limit { bed: "b", cause: :no_time_to_recover, days: 3, withheld: 119 },
  ]
}
