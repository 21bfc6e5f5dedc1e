import ./curve { Curve }
import ./crew { Crew }
import ./rooms { rooms_for }
import ./samples { bed, crew_of, cut, day, request, season, shore_of, spell }
import ./shore { Bed }

fn Rotation.cuts_for(self, shore: Shore, asked: Request) -> List<Cut> {
  @follow(shore, asked, starting_biomass(shore, asked), rooms_for(asked))
}

test "neighbors take turns, the richest first, until the target is reached" {
  shore = shore_of([bed("a", ["b"]), Bed { ..bed("b"), biomass: 600 }])
  expect Rotation {}.cuts_for(shore, request(320, 0, 99))
    == [cut(0, "b", 200), cut(11, "a", 111), cut(22, "b", 9)]
}

test "rounds wait for the delay, keep their spacing, and end with one on the last day" {
  expect Rotation { delay: 3, spacing: 20 }.cuts_for(shore_of([bed("a")]), request(999, 2, 40))
    == [cut(5, "a", 105), cut(25, "a", 20), cut(40, "a", 15)]
}

test "a cut from before the plan is waited out" {
  shore = shore_of([Bed { ..bed("a", ["b"]), biomass: 0, last_cut: day(-4) }, bed("b")])
  expect Rotation {}.cuts_for(shore, request(50, 0, 99)) == [cut(7, "b", 50)]
}

test "gentle cuts keep a bed growing, and only its last one goes deeper" {
  curve = Curve([100, 500, 1000], [season("01-01", [0, 1, 1])])
  shore = shore_of([Bed { ..bed("a"), biomass: 600, floor: 100, curve }])
  gentle = Rotation { depth: :gentle }
  expect Rotation {}.cuts_for(shore, request(999, 0, 25)) == [cut(0, "a", 500)]
  expect gentle.cuts_for(shore, request(999, 0, 25))
    == [cut(0, "a", 100), cut(11, "a", 11), cut(22, "a", 411)]
  expect gentle.cuts_for(shore, request(200, 0, 25)).last() == cut(22, "a", 89)
}

test "a round goes on over the next working days, and a held-back cut starts a full recovery" {
  shore = shore_of([bed("a"), bed("b"), bed("c")])
  crew = crew_of([spell(0, 0, 150), spell(2, 3, 150), spell(60, 60, 900)])
  expect Rotation { spacing: 99 }.cuts_for(shore, request(310, 0, 60, crew))
    == [cut(0, "a", 100), cut(0, "b", 50), cut(2, "c", 102), cut(60, "b", 58)]
}

test "a round starts early if the later days couldn't land it" {
  asked = request(999, 0, 20, crew_of([spell(0, 9, 110)]))
  expect Rotation { delay: 20 }.cuts_for(shore_of([bed("a"), bed("b")]), asked)
    == [cut(8, "a", 108), cut(8, "b", 2)]
}

test "a bed waits until it has the smallest cut, and a day's cuts make way for its last" {
  expect Rotation {}.cuts_for(shore_of([bed("a")]), request(103, 0, 9, Crew { smallest_cut: 103 }))
    == [cut(3, "a", 103)]
  asked = request(999, 0, 0, crew_of([spell(0, 0, 110)], 40))
  expect Rotation {}.cuts_for(shore_of([bed("a"), bed("b")]), asked)
    == [cut(0, "a", 70), cut(0, "b", 40)]
}

test "a patient rotation leaves a bed for a day that has more room for it" {
  shore = shore_of([bed("a"), Bed { ..bed("b"), biomass: 420 }])
  asked = request(999, 0, 2, crew_of([spell(0, 0, 30), spell(2, 2, 200)]))
  expect Rotation {}.cuts_for(shore, asked) == [cut(0, "a", 30), cut(2, "b", 22)]
  expect Rotation { pace: :patient }.cuts_for(shore, asked) == [cut(0, "b", 20), cut(2, "a", 102)]
}

test "a patient rotation leaves a held-back bed enough for another cut" {
  shore = shore_of([Bed { ..bed("a"), recovery_days: 0 }])
  asked = request(999, 0, 1, crew_of([spell(0, 1, 90)], 30))
  expect Rotation {}.cuts_for(shore, asked) == [cut(0, "a", 90)]
  expect Rotation { pace: :patient }.cuts_for(shore, asked) == [cut(0, "a", 70), cut(1, "a", 31)]
}

test "the best fit saves a rich bed for a day that can land it" {
  shore = shore_of([bed("a"), Bed { ..bed("b"), biomass: 600 }])
  asked = request(999, 0, 1, crew_of([spell(0, 0, 100), spell(1, 1, 300)]))
  expect Rotation { priority: :best_fit }.cuts_for(shore, asked)
    == [cut(0, "a", 100), cut(1, "b", 201)]
}

test "gentle cuts go down to the floor as soon as the days that are left need it" {
  curve = Curve([100, 500, 1000], [season("01-01", [0, 1, 1])])
  beds = ["a", "b"][..].map(name => Bed { ..bed(name), floor: 100, recovery_days: 0, curve })
  asked = request(999, 0, 3, crew_of([spell(0, 2, 401), spell(3, 3, 402)]))
  expect Rotation { depth: :gentle }.cuts_for(shore_of(beds), asked)
    == [cut(1, "a", 1), cut(1, "b", 1), cut(2, "a", 401), cut(3, "b", 402)]
}

test "what doesn't fill a bag is left standing, and counts toward the next cut" {
  expect Rotation {}.cuts_for(shore_of([bed("a")]), request(960, 0, 60, bag: 40))
    == [cut(0, "a", 80), cut(20, "a", 40), cut(60, "a", 40)]
}
