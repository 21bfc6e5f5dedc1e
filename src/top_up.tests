import ./samples { bed, crew_of, cut, request, shore_of, spell }
import ./shore { Bed }

fn added(shore: Shore, asked: Request, planned: [Cut]) -> List<Cut> {
  var cuts = copy planned
  fill_openings(shore, asked, edit cuts)
  copy cuts[planned.size..]
}

test "the richer of two neighbors gets an opening that they share" {
  shore = shore_of([bed("a", ["b"]), Bed { ..bed("b"), biomass: 600 }])
  expect added(shore, request(999, 0, 5), []) == [cut(5, "b", 205)]
}

test "a bed is cut as soon as it's at its heaviest, and again until the target is met" {
  shore = shore_of([Bed { ..bed("a"), biomass: 995 }, bed("b")])
  expect added(shore, request(999, 0, 30), [cut(30, "b", 130)])
    == [cut(5, "a", 600), cut(30, "a", 25)]
  expect added(shore, request(740, 0, 30), [cut(30, "b", 130)])
    == [cut(5, "a", 600), cut(30, "a", 10)]
  expect added(shore, request(600, 0, 30), []) == [cut(5, "a", 600)]
}

test "an added cut gets what's left of a working day, if that's at least the smallest cut" {
  shore = shore_of([bed("a"), bed("b"), bed("c")])
  expect added(shore, request(999, 0, 5, crew_of([spell(1, 1, 150)], 49)), [cut(1, "a", 101)])
    == [cut(1, "b", 49)]
  expect added(shore, request(999, 0, 5, crew_of([spell(1, 1, 150)], 50)), [cut(1, "a", 101)]) == []
}

test "only a bed's last cut is deepened, and only as far as its day's capacity" {
  var cuts: List<Cut> = [cut(0, "a", 10), cut(20, "a", 10), cut(20, "b", 10)]
  asked = request(999, 0, 20, crew_of([spell(0, 20, 150)]))
  deepen_last_cuts(shore_of([bed("a"), bed("b")]), asked, edit cuts)
  expect cuts == [cut(0, "a", 10), cut(20, "a", 110), cut(20, "b", 40)]
}

test "cuts are added and deepened by whole bags" {
  shore = shore_of([bed("a"), bed("b")])
  asked = request(990, 0, 20, crew_of([spell(0, 20, 170)]), bag: 55)
  expect added(shore, asked, [cut(20, "a", 110)]) == [cut(10, "b", 110)]

  var cuts: List<Cut> = [cut(20, "a", 55), cut(20, "b", 55)]
  deepen_last_cuts(shore, asked, edit cuts)
  expect cuts == [cut(20, "a", 110), cut(20, "b", 55)]
}
