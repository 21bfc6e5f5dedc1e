import ./curve { Curve }
import ./samples { bed, cut, day, request, season, shore_of }
import ./shore { Bed }

fn Rotation.cuts_for(self, shore: Shore, asked: Request) -> List<Cut> {
  @follow(shore, asked, starting_biomass(shore, asked))
}

test "neighbors take turns, the richest first, until the target is reached" {
  shore = shore_of([bed("a", ["b"]), Bed { ..bed("b"), biomass: 600 }])
  expect Rotation {}.cuts_for(shore, request(320, 0, 99))
    == [cut(0, "b", 200), cut(11, "a", 111), cut(22, "b", 9)]
}

test "rounds wait for the delay, keep their spacing, and end with one on the last day" {
  expect Rotation { delay: 3, spacing: 20 }.cuts_for(shore_of([bed("a")]), request(999, 2, 40))
    == [cut(5, "a", 105), cut(25, "a", 20), cut(40, "a", 15)]
}

test "a cut from before the plan is waited out" {
  shore = shore_of([Bed { ..bed("a", ["b"]), biomass: 0, last_cut: day(-4) }, bed("b")])
  expect Rotation {}.cuts_for(shore, request(50, 0, 99)) == [cut(7, "b", 50)]
}

test "gentle cuts keep a bed growing, and only its last one goes deeper" {
  curve = Curve([100, 500, 1000], [season("01-01", [0, 1, 1])])
  shore = shore_of([Bed { ..bed("a"), biomass: 600, floor: 100, curve }])
  gentle = Rotation { depth: :gentle }
  expect Rotation {}.cuts_for(shore, request(999, 0, 25)) == [cut(0, "a", 500)]
  expect gentle.cuts_for(shore, request(999, 0, 25))
    == [cut(0, "a", 100), cut(11, "a", 11), cut(22, "a", 411)]
  expect gentle.cuts_for(shore, request(200, 0, 25)).last() == cut(22, "a", 89)
}
