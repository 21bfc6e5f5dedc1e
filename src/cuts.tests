import ./samples { bed, cut, shore_of }

test "made cuts go to their own beds, beside any that were given before" {
  shore = with_made_cuts(shore_of([bed("a"), bed("b")]), [cut(5, "b", 1), cut(0, "a", 2)])
  expect with_made_cuts(shore, [cut(3, "b", 4)]).beds == [
    Bed { ..bed("a"), made: [cut(0, "a", 2)] },
    Bed { ..bed("b"), made: [cut(5, "b", 1), cut(3, "b", 4)] },
  ]
}

test "a made cut of an unknown bed, or before the survey, is refused" {
  shore = shore_of([bed("a")])
  expect with_made_cuts(shore, [cut(0, "z", 1)]) fails :unknown_bed(_)
  expect with_made_cuts(shore, [cut(-1, "a", 1)]) fails :before_survey(_)
}
