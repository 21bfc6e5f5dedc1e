import ./samples { bed, cut, day, request, shore_of }
import ./shore { Bed }

test "neighbors take turns, the richest first, until the target is reached" {
  shore = shore_of([bed("a", ["b"]), Bed { ..bed("b"), biomass: 600 }])
  expect Rotation {}.follow(shore, request(320, 0, 99))
    == [cut(0, "b", 200), cut(11, "a", 111), cut(22, "b", 9)]
}

test "rounds wait for the delay, keep their spacing, and end with one on the last day" {
  expect Rotation { delay: 3, spacing: 20 }.follow(shore_of([bed("a")]), request(999, 2, 40))
    == [cut(5, "a", 105), cut(25, "a", 20), cut(40, "a", 15)]
}

test "a cut from before the plan is waited out" {
  shore = shore_of([Bed { ..bed("a", ["b"]), biomass: 0, last_cut: day(-4) }, bed("b")])
  expect Rotation {}.follow(shore, request(50, 0, 99)) == [cut(7, "b", 50)]
}
