import ./crew { Crew }
import ./curve { Curve }
import ./samples { bed, crew_of, cut, request, season, shore_of, spell }

test "an earlier cut takes the rest if the last one's day is full, but not from the later cut" {
  (shore, crew) = (shore_of([bed("a")]), crew_of([spell(0, 0, 200), spell(20, 20, 40)]))
  cuts = [cut(0, "a", 50), cut(20, "a", 40)]
  expect reweigh_one_cut(shore, request(120, 0, 20, crew), cuts)
    == [cut(0, "a", 80), cut(20, "a", 40)]
  expect reweigh_one_cut(shore, request(120.001, 0, 20, crew), cuts) is none
}

test "a cut is lightened as far as the smallest cut, or else left out" {
  (shore, crew) = (shore_of([bed("a"), bed("b")]), Crew { smallest_cut: 40 })
  cuts = [cut(0, "a", 50), cut(0, "b", 60)]
  expect reweigh_one_cut(shore, request(90, 0, 0, crew), cuts) == [cut(0, "a", 50), cut(0, "b", 40)]
  expect reweigh_one_cut(shore, request(89.999, 0, 0, crew), cuts) is none
  expect reweigh_one_cut(shore, request(60, 0, 0, crew), cuts) == [cut(0, "b", 60)]
}

test "a cut isn't lightened if that would leave too little for a later one" {
  // A bed of 400 kg gains 100 kg overnight, and one of 410 kg or more loses as much.
  curve = Curve([400, 410, 1000], [season("01-01", [100, -100, -100])])
  shore = shore_of([Bed { ..bed("a"), recovery_days: 0, curve }])
  expect reweigh_one_cut(shore, request(190, 0, 1), [cut(0, "a", 100), cut(1, "a", 100)])
    == [cut(0, "a", 100), cut(1, "a", 90)]
}
