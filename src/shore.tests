import ./samples { bed, cut, day, shore_of }

test "two beds are adjacent if either lists the other, however often" {
  shore = shore_of([bed("a", ["b", "b"]), bed("b", ["a"]), bed("c", ["b"]), bed("d")])
  expect shore.adjacent == [[1], [0, 2], [1], []]
}

test "a name has to mean one other bed" {
  expect shore_of([bed("a"), bed("a")]) fails :repeated_name("a")
  expect shore_of([bed("a", ["B"]), bed("b")]) fails :unknown_neighbor("a", "B")
  expect shore_of([bed("a", ["a"])]) fails :own_neighbor("a")
}

test "a last cut can be on the day of the survey, but no later" {
  expect shore_of([Bed { ..bed("a"), last_cut: day(0) }]).beds.size == 1
  expect shore_of([Bed { ..bed("a"), last_cut: day(1) }]) fails :cut_after_survey("a")
}

test "a bed's made cuts have to be its own, and no earlier than the survey" {
  expect shore_of([Bed { ..bed("a"), made: [cut(0, "a", 1)] }]).beds.size == 1
  stray = each(cut(0, "b", 1), cut(-1, "a", 1))
  expect shore_of([Bed { ..bed("a"), made: [stray] }, bed("b")]) fails :stray_made_cut("a")
}

test "a shore has at least one bed" { expect shore_of([]) fails :no_beds }

test "a stretch is the beds that are joined by a chain of neighbors" {
  shore = shore_of([bed("a", ["d"]), bed("b"), bed("c", ["d"]), bed("d")])
  expect shore.stretches().map(stretch => stretch.beds.map(each => each.name).join(" "))
    == ["a c d", "b"]
}
