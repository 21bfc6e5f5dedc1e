import ./samples { bed, cut, request, shore_of }

test "a bed has an opening only after its last cut, and only if it can recover in time" {
  shore = shore_of([bed("a", ["b"]), bed("b")])
  expect has_opening(shore, request(999, 9, 20), [cut(20, "b", 120)])
  expect not has_opening(shore, request(999, 10, 30), [cut(20, "b", 120)])
  expect has_opening(shore, request(999, 10, 31), [cut(20, "b", 120)])
  expect not has_opening(shore_of([bed("b")]), request(999, 0, 20), [cut(20, "b", 120)])
}
