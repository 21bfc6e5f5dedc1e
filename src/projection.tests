import ./curve { Curve }
import ./samples { bed, cut, day, season, shore_of }
import ./weight { max_weight }

test "a cut shows from the next morning, and only in its own bed" {
  shore = shore_of([bed("a"), bed("b")])
  expect project(shore, [cut(2, "a", 10), cut(0, "a", 50)], day(3)) == [
    Projection { bed: "a", biomass: [500, 451, 452, 443] },
    Projection { bed: "b", biomass: [500, 501, 502, 503] },
  ]
}

test "a day's growth goes by what the cuts left, and by that day's date" {
  curve = Curve([1000], [season("03-01", [100]), season("03-02", [0])])
  shore = shore_of([Bed { ..bed("a"), curve }])
  expect project(shore, [cut(0, "a", 60), cut(0, "a", 40)], day(2))[0].biomass == [500, 440, 440]
}

test "a cut of more than there is leaves bare rock" {
  expect project(shore_of([bed("a")]), [cut(0, "a", 900)], day(1))[0].biomass == [500, 1]
}

test "nothing is projected before the survey" {
  expect project(shore_of([bed("a")]), [], day(-1))[0].biomass.is_empty()
}

test "cuts that don't fit the shore are refused" {
  shore = shore_of([bed("a")])
  expect project(shore, [cut(0, "z", 1)], day(1)) fails :unknown_bed(_)
  expect project(shore, [cut(-1, "a", 1)], day(1)) fails :before_survey(_)
  expect project(shore, [cut(0, "a", max_weight), cut(1, "a", 1)], day(1)) fails :too_heavy
}
