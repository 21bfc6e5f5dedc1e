import ./curve { Curve }
import ./projection { project_bed }
import ./rotation { Rotation }
import ./samples { bed, crew_of, cut, day, request, season, shore_of, spell, steady }
import ./shore { Bed }
import ./weight { Weight }
import ./worlds { Few, SmallBed, SmallCrew, small_shore }

test "a small target is cut at once" {
  expect best_cuts(shore_of([bed("a"), bed("b")]), request(60, 0, 99)) == [cut(0, "a", 60)]
}

test "one cut later on is better than several" {
  cuts = best_cuts(shore_of([bed("a")]), request(150, 0, 99))
  expect cuts == [cut(50, "a", 150)]
}

// Its growth falls from 7 kg a day on 1 March to a loss of 7 kg a day, and it can only be cut once.
fn fading(name: Str, worst_from: Str) -> Bed {
  seasons = [season("03-01", [7, 7]), season(worst_from, [-7, -7]), season("12-01", [-7, -7])]
  Bed { ..bed(name), curve: Curve([0, 1000], seasons), recovery_days: 1000 }
}

test "a bed that can only be cut once is cut at its peak, before it dies back" {
  expect best_cuts(shore_of([fading("a", "03-15")]), request(999, 0, 99)) == [cut(7, "a", 128)]
}

test "a bed that's growing below its floor doesn't move its neighbor's peak" {
  young = Bed { ..bed("young", ["a"]), biomass: 0, floor: 1000, curve: steady(9) }
  expect best_cuts(shore_of([fading("a", "03-15"), young]), request(999, 0, 99))
    == [cut(7, "a", 128)]
}

test "a full bed is cut at the start and at the end, if cuts between them would add nothing" {
  shore = shore_of([Bed { ..bed("a"), biomass: 1000 }])
  expect best_cuts(shore, request(999, 0, 99)) == [cut(0, "a", 600), cut(99, "a", 99)]
}

test "beds that are apart are each cut at their own peak, and only up to the target" {
  shore = shore_of([fading("late", "04-26"), fading("early", "03-15")])
  expect best_cuts(shore, request(999, 0, 99)) == [cut(7, "early", 128), cut(28, "late", 201.5)]
  expect best_cuts(shore, request(329, 0, 99)) == [cut(7, "early", 128), cut(28, "late", 201)]
}

test "a stretch whose cut comes after the target is met is left alone" {
  slow = Bed { ..fading("last", "06-29"), biomass: 200 }
  shore = shore_of([slow, fading("late", "04-26"), fading("early", "03-15")])
  expect best_cuts(shore, request(999, 0, 99)).map(each => each.bed) == ["early", "late", "last"]
  expect best_cuts(shore, request(329, 0, 99)) == [cut(7, "early", 128), cut(28, "late", 201)]
}

test "a rich bed isn't shut out by two neighbors that take turns" {
  shore = shore_of([
    Bed { ..bed("left"), last_cut: day(-1) },
    Bed { ..bed("middle", ["left", "right"]), biomass: 900 },
    Bed { ..bed("right"), last_cut: day(-6) },
  ])
  asked = request(9999, 0, 99)
  daily = Rotation {}.follow(shore, asked, starting_biomass(shore, asked), rooms_for(asked))
  expect not daily.any(each => each.bed == "middle")
  expect best_cuts(shore, asked).any(each => each.bed == "middle")
}

test "a lone bed meets any target that one cut could" (beds: [SmallBed; 4], first: Few) {
  lone = Bed { ..small_shore(beds).beds[0], neighbors: [], last_cut: none }
  peak = project_bed(lone, day(0), [], day(30))[first..].max() else panic("there are days")
  target = max(peak - lone.floor, 0)
  expect best_cuts(shore_of([lone]), request(target, first, 30)).sum(each => each.kg) == target
}

test "a rich bed gives way to two neighbors that together have more" {
  shore =
    shore_of([bed("left"), Bed { ..bed("middle", ["left", "right"]), biomass: 550 }, bed("right")])
  expect best_cuts(shore, request(200, 0, 0)) == [cut(0, "left", 100), cut(0, "right", 100)]
}

test "cuts on different days share the target, rather than leave less than the smallest cut" {
  crew = crew_of([spell(0, 1, 100)], 40)
  expect best_cuts(shore_of([bed("a"), bed("b")]), request(110, 0, 1, crew)).map(each => each.kg)
    == [70, 40]
}

test "a bed's own cuts share the target" {
  crew = crew_of([spell(0, 0, 100), spell(50, 50, 100)], 40)
  expect best_cuts(shore_of([bed("a")]), request(110, 0, 50, crew))
    == [cut(0, "a", 70), cut(50, "a", 40)]
}

test "a plan stays short if any more cuts would go over the target" {
  asked = request(119, 0, 0, Crew { smallest_cut: 60 })
  expect best_cuts(shore_of([bed("a"), bed("b")]), asked) == [cut(0, "a", 100)]
}

test "the target isn't shared if a lighter cut would leave too little for a later one" {
  // A bed of 400 kg gains 100 kg overnight, and one of 410 kg or more loses as much.
  curve = Curve([400, 410, 1000], [season("01-01", [100, -100, -100])])
  shore = shore_of([Bed { ..bed("a"), recovery_days: 0, curve }])
  expect best_cuts(shore, request(110, 0, 1, Crew { smallest_cut: 40 })) == [cut(0, "a", 100)]
}

type Grams = Int where 0 <= it <= 200_000

// With no growth, and a day's room for each bed, the heaviest beds say what can be met.
test "beds that are apart meet any target that they could share, a day each" (
  spares: [Few; 4],
  smallest: Few,
  grams: Grams,
) {
  beds = List.filled_by(4, at => Bed {
    ..bed("b{at}"),
    biomass: Weight(400 + 5 * spares[at]),
    curve: steady(0),
  })

  (target, least) = (Kg.units(grams), Kg(3 * smallest))
  offers = beds.map(each => each.biomass - 400).filter(kg => kg >= least).sorted().reversed()
  can_share = any n in 0..=offers.size { least * n <= target <= offers[..n].sum() }
  cuts = best_cuts(shore_of(beds), request(target, 0, 3, crew_of([spell(0, 3, 40)], least)))
  expect (cuts.sum(each => each.kg) == target) == can_share
}

test "a target that isn't a whole number of bags gets the bags below it, in as few cuts" {
  shore = shore_of([bed("a"), bed("b")])
  expect best_cuts(shore, request(each(150, 174.999), 0, 99, bag: 25)) == [cut(50, "a", 150)]
  expect best_cuts(shore, request(24.999, 0, 99, bag: 25)) == []
}

test "a bed with less than a bag to spare doesn't close its neighbor" {
  shore = shore_of([Bed { ..bed("a", ["b"]), curve: steady(0) }, Bed { ..bed("b"), biomass: 496 }])
  expect best_cuts(shore, request(999, 0, 5, bag: 101)) == [cut(5, "b", 101)]
}

test "cuts share the target in whole bags, none under the smallest cut" {
  asked = request(120, 0, 1, crew_of([spell(0, 1, 100)], 31), bag: 15)
  expect best_cuts(shore_of([bed("a"), bed("b")]), asked).map(each => each.kg) == [75, 45]
}

test "a smallest cut whose bags would weigh more than any plan leaves nothing to cut" {
  shore = shore_of([Bed { ..bed("a"), biomass: max_weight, floor: 0 }])
  crew = Crew { smallest_cut: 800_000_000_000 }
  expect best_cuts(shore, request(max_weight, 0, 1, crew, bag: 700_000_000_000)) == []
}

test "a bag of one gram changes nothing in the basic plan" (
  beds: [SmallBed; 4],
  small: SmallCrew,
  length: Few,
  grams: Grams,
) {
  (shore, asked) = (small_shore(beds), request(Kg.units(grams), 0, 4 * length, small.crew()))
  bagged = in_whole_bags(Request { ..asked, bag: 0.001 }) else return
  expect basic_plan(shore, bagged) == basic_plan(shore, asked)
}

type Bags = Int where 0 <= it <= 40

test "beds that are apart meet any target that they could share in whole bags" (
  spares: [Few; 4],
  smallest: Few,
  size: Few,
  wanted: Bags,
) {
  beds = List.filled_by(4, at => Bed {
    ..bed("b{at}"),
    biomass: Weight(400 + 5 * spares[at]),
    curve: steady(0),
  })

  bag = size + 2
  least = max((3 * smallest).ceil_div(bag), 1)
  offers =
    spares[..].map(spare => 5 * spare / bag).filter(bags => bags >= least).sorted().reversed()
  can_share = any n in 0..=offers.size { least * n <= wanted <= offers[..n].sum() }
  asked = request(Weight(wanted * bag), 0, 3, crew_of([spell(0, 3, 40)], Kg(3 * smallest)), Kg(bag))
  expect (best_cuts(shore_of(beds), asked).sum(each => each.kg) == asked.target) == can_share
}

test "a target is only out of reach if it's more than the beds could give, or the crew could land" {
  shore =
    shore_of([bed("a"), Bed { ..bed("b"), biomass: 0 }, Bed { ..bed("c"), curve: steady(-1) }])
  expect not is_out_of_reach(shore, request(215, 5, 20))
  expect is_out_of_reach(shore, request(215.001, 5, 20))

  crew = crew_of([spell(4, 6, 30)])
  expect not is_out_of_reach(shore, request(60, 5, 20, crew))
  expect is_out_of_reach(shore, request(60.001, 5, 20, crew))
}

test "what the search takes is never out of reach" (
  beds: [SmallBed; 4],
  small: SmallCrew,
  first: Few,
  length: Few,
) {
  (shore, asked) = (small_shore(beds), request(max_weight, first, first + length, small.crew()))
  harvest = best_cuts(shore, asked).sum(each => each.kg)
  expect not is_out_of_reach(shore, Request { ..asked, target: harvest })
}
