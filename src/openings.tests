import ./samples { bed, cut, request, shore_of }

fn added(shore: Shore, asked: Request, planned: [Cut]) -> List<Cut> {
  var cuts = copy planned
  fill_openings(shore, asked, edit cuts)
  copy cuts[planned.size..]
}

test "a bed has an opening only after its last cut, and only if it can recover in time" {
  shore = shore_of([bed("a", ["b"]), bed("b")])
  expect has_opening(shore, request(999, 9, 20), [cut(20, "b", 120)])
  expect not has_opening(shore, request(999, 10, 30), [cut(20, "b", 120)])
  expect has_opening(shore, request(999, 10, 31), [cut(20, "b", 120)])
  expect not has_opening(shore_of([bed("b")]), request(999, 0, 20), [cut(20, "b", 120)])
}

test "the richer of two neighbors gets an opening that they share" {
  shore = shore_of([bed("a", ["b"]), Bed { ..bed("b"), biomass: 600 }])
  expect added(shore, request(999, 0, 5), []) == [cut(5, "b", 205)]
}

test "a bed is cut as soon as it's at its heaviest, and again until the target is met" {
  shore = shore_of([Bed { ..bed("a"), biomass: 995 }, bed("b")])
  expect added(shore, request(999, 0, 30), [cut(30, "b", 130)])
    == [cut(5, "a", 600), cut(30, "a", 25)]
  expect added(shore, request(740, 0, 30), [cut(30, "b", 130)])
    == [cut(5, "a", 600), cut(30, "a", 10)]
  expect added(shore, request(600, 0, 30), []) == [cut(5, "a", 600)]
}
