import ./curve { Curve }
import ./cuts { with_made_cuts }
import ./samples { bed, cut, day, season, shore_of }
import ./weight { max_weight }
import ./worlds { SmallBed, SmallCut, small_cuts, small_shore }

test "a cut shows from the next morning, and only in its own bed" {
  shore = shore_of([bed("a"), bed("b")])
  expect project(shore, [cut(2, "a", 10), cut(0, "a", 50)], day(3)) == [
    Projection { bed: "a", biomass: [500, 451, 452, 443] },
    Projection { bed: "b", biomass: [500, 501, 502, 503] },
  ]
}

test "a day's growth goes by what the cuts left, and by that day's date" {
  curve = Curve([1000], [season("03-01", [100]), season("03-02", [0])])
  shore = shore_of([Bed { ..bed("a"), curve }])
  expect project(shore, [cut(0, "a", 60), cut(0, "a", 40)], day(2))[0].biomass == [500, 440, 440]
}

test "a cut of more than there is leaves bare rock" {
  expect project(shore_of([bed("a")]), [cut(0, "a", 900)], day(1))[0].biomass == [500, 1]
}

test "nothing is projected before the survey" {
  expect project(shore_of([bed("a")]), [], day(-1))[0].biomass.is_empty()
}

test "cuts that don't fit the shore are refused" {
  shore = shore_of([bed("a")])
  expect project(shore, [cut(0, "z", 1)], day(1)) fails :unknown_bed(_)
  expect project(shore, [cut(-1, "a", 1)], day(1)) fails :before_survey(_)
  expect project(shore, [cut(0, "a", max_weight), cut(1, "a", 1)], day(1)) fails :too_heavy
}

test "made cuts are followed as a plan's would be" (beds: [SmallBed; 4], drawn: List<SmallCut>) {
  shore = small_shore(beds)
  made = small_cuts(drawn)
  later = cut(12, "a", 5)
  expect project(with_made_cuts(shore, made), [later], day(20))
    == project(shore, made + [later], day(20))
}

test "made cuts may add up to any weight, and aren't in a plan's total" {
  shore = with_made_cuts(shore_of([bed("a")]), List.filled(10_000, cut(0, "a", max_weight)))
  expect project(shore, [cut(2, "a", max_weight)], day(3))[0].biomass == [500, 1, 2, 1]
}

test "a plan's cuts have to come after the latest made cut, of whichever bed" {
  shore = with_made_cuts(shore_of([bed("a"), bed("b")]), [cut(4, "b", 1), cut(1, "b", 1)])
  expect project(shore, [cut(5, "a", 1)], day(9)).size == 2
  early = cut(each(-1, 2, 4), "a", 1)
  expect project(shore, [cut(5, "a", 1), early], day(9)) fails :too_soon(_, _)
}
