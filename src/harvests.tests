// How much the planner harvests, which no claim says. These go through `propose`, and ask only for
// a least amount, so a better search passes them too.
import random
import ./bags { Bag }
import ./crew { Crew }
import ./curve { Curve }
import ./planner { propose }
import ./projection { project }
import ./safety { check_plan }
import ./samples { bed, crew_of, cut, day, request, season, shore_of, spell, steady }
import ./shore { Bed, Shore }
import ./weight { Growth, Kg, Weight, max_weight }
import ./worlds { Few, SmallBed, small_shore }

// Grows fastest in summer at half of its full weight, and dies back in winter.
fn wrack(half: Weight, summer: Growth) -> Curve {
  seasons = [season("01-15", [-2, -6]), season("06-15", [summer, 0]), season("10-15", [-1, -3])]
  Curve([half, half * 2], seasons)
}

// Eight beds along a coast, with some gaps and some links across a bay.
fn sample_coast(seed: u64) -> Shore {
  var rng = random.new(seed), beds = List<Bed>()
  for at in 0..8 {
    var neighbors = List<Text>()
    if at > 0 and rng.below(8) > 0 { neighbors.push("b{at - 1}") }
    if at > 1 and rng.below(4) == 0 { neighbors.push("b{rng.below(at - 1)}") }
    half = 1000 + rng.below(2000)
    summer = Growth(4 + rng.below(16))
    beds.push(Bed {
      name: "b{at}",
      neighbors,
      biomass: Weight(half / 2 + rng.below(half)),
      floor: Weight(half / 4 + rng.below(half)),
      recovery_days: 5 + rng.below(70),
      last_cut: if rng.below(3) == 0 { day(-rng.below(40)) } else { none },
      curve: wrack(Weight(half), summer),
    })
  }

  shore_of(beds)
}

fn most_from(shore: Shore, first: Int, last: Int) -> Weight {
  propose(shore, request(max_weight, first, last)).harvest
}

// What the planner takes from each sample coast, March through October. Raise these when it
// improves.
const season_harvests: List<Weight> = [
  12806.953, 9544.808, 10993.043, 9177.472, 10955.321, 13163.500, 13539.494, 11271.733, 10028.333,
  10542.060, 19196.131, 9437.573, 14004.627, 10790.615, 8034.399, 12222.835, 10273.255, 12870.788,
  11893.523, 8862.705, 12444.078, 9586.846, 15984.048, 13251.428, 11522.696, 8117.746, 11709.791,
  10080.154, 11999.389, 9217.983, 7261.880, 13131.798, 13862.413, 9210.743, 10617.680, 8819.395,
  13588.442, 10242.405, 12465.198, 11762.568,
]

test "no sample coast yields less in a season than it used to" {
  seed = each(0..40)
  expect most_from(sample_coast(u64(seed)), 0, 244) >= season_harvests[seed]
}

// The same from mid-September until the end of December, when the beds are dying back.
const autumn_harvests: List<Weight> = [
  10415.772, 8216.515, 9714.827, 6880.771, 8132.020, 11485.078, 10949.082, 9984.310, 8215.280,
  9052.443, 17634.820, 7679.454, 12155.875, 8778.072, 6784.310, 10548.813, 9138.435, 11647.319,
  9976.294, 7416.993, 10482.129, 8131.990, 14172.367, 10865.639, 9592.731, 7734.016, 9317.590,
  8820.090, 9727.108, 8471.876, 5923.533, 11647.721, 11482.556, 8344.091, 9205.879, 7634.403,
  11075.561, 8371.358, 9888.481, 10526.463,
]

test "no sample coast yields less in the autumn than it used to" {
  seed = each(0..40)
  expect most_from(sample_coast(u64(seed)), 200, 300) >= autumn_harvests[seed]
}

const cuts_for_five_tonnes = [3, 3, 3, 5, 3, 3, 3, 2, 4, 3, 2, 4, 2, 3, 4, 3, 2, 2, 3, 4]

test "no sample coast needs more cuts for a target than it used to" {
  seed = each(0..20)
  proposal = propose(sample_coast(u64(seed)), request(5000, 0, 244))
  expect proposal.shortfall == 0 and proposal.cuts.size <= cuts_for_five_tonnes[seed]
}

// Five working days in each fortnight, with the most capacity in the middle of each spell.
fn tidal_crew(seed: Int) -> Crew {
  spells = List.filled_by(90, n => {
    today = n / 5 * 14 + n % 5
    spell(today, today, Weight((60 + 40 * seed) * (3 - (n % 5 - 2).abs())))
  })

  crew_of(spells, Weight(seed % 3 * 100))
}

// What the planner takes from the first sample coasts in a season, with such a crew.
const tidal_harvests: List<Weight> = [
  3893.043, 5037.164, 6009.312, 6172.440, 8792.459, 9747.076, 8817.064, 8625.458, 9431.625,
  9136.352, 15564.840, 9641.822, 9350.886, 9394.489, 7924.901, 10738.498, 10084.097, 11377.249,
  12066.067, 8233.468,
]

test "no sample coast yields less to a crew than it used to" {
  seed = each(0..20)
  proposal = propose(sample_coast(u64(seed)), request(max_weight, 0, 244, tidal_crew(seed)))
  expect proposal.harvest >= tidal_harvests[seed]
}

test "a capacity that's never reached costs no harvest" {
  seed = each(0..10)
  asked = request(max_weight, 0, 244, crew_of([spell(0, 244, 1_000_000)]))
  expect propose(sample_coast(u64(seed)), asked).harvest >= season_harvests[seed]
}

test "a crew meets any whole number of tonnes that it could take from a sample coast" {
  seed = each(0..6)
  tonnes = each(1..tidal_harvests[seed].to_int(:floor) / 1000 + 1)
  asked = request(Weight(tonnes * 1000), 0, 244, tidal_crew(seed))
  expect propose(sample_coast(u64(seed)), asked).shortfall == 0
}

fn season_in_bags(seed: Int, target: Weight, bag: Bag) -> Weight {
  propose(sample_coast(u64(seed)), request(target, 0, 244, bag: bag)).harvest
}

// What the planner takes from the first sample coasts in a season, in bags of 100 kg.
const bagged_harvests: List<Weight> = [
  12300, 9000, 10600, 8600, 10700, 12900, 13000, 10800, 9600, 10000, 18600, 9100, 13500, 10700,
  7700, 11700, 9800, 12400, 11700, 8600,
]

test "no sample coast yields less in bags than it used to, and that much is met as a target" {
  seed = each(0..20)
  expect season_in_bags(seed, each(max_weight, bagged_harvests[seed]), 100) >= bagged_harvests[seed]
}

test "a plan in bags gets at least what rounding down by hand would" {
  (seed, bag) = (each(0..40), each(5, 400))
  (shore, crew) = (sample_coast(u64(seed)), if seed % 2 == 0 { Crew {} } else { tidal_crew(seed) })
  by_hand = propose(shore, request(max_weight, 0, 244, crew)).cuts
    .map(each => Kg(each.kg.to_int(:floor) / bag * bag))
    .filter(kg => kg >= crew.smallest_cut)
  expect propose(shore, request(max_weight, 0, 244, crew, Kg(bag))).harvest >= by_hand.sum()
}

// Rounds in whole bags only find 1,700 kg here.
test "a target that the plan without bags still reaches when it's rounded down is met" {
  shore = shore_of([
    Bed { ..bed("a"), biomass: 1585, floor: 595, curve: wrack(1960, 10) },
    Bed { ..bed("b", ["a"]), biomass: 1286, floor: 710, recovery_days: 16, curve: wrack(2519, 18) },
    Bed { ..bed("c", ["b"]), biomass: 1264, floor: 582, recovery_days: 49, curve: wrack(2087, 9) },
  ])
  expect propose(shore, request(Weight(100 * each(17..24)), 0, 31, bag: 100)).shortfall == 0
}

test "a plan takes at least what one cut could, on its first day or its last" (
  beds: [SmallBed; 4],
  first: Few,
  length: Few,
) {
  shore = small_shore(beds)
  most = most_from(shore, first, first + length)
  for at, uncut in project(shore, [], day(first + length)) {
    for today in [first, first + length] {
      spare = max(uncut.biomass[today] - shore.beds[at].floor, 0)
      if check_plan(shore, [cut(today, uncut.bed, spare)], Crew {}).is_empty() {
        expect most >= spare
      }
    }
  }
}

// One of three beds in a row. It grows at a steady rate, so it's never wrong to cut it to its
// floor.
data Patch { spare: Int, growth: Int, recovery_days: Size, closed_for: Int = 0 }

// Tries every plan for the days that are left.
fn best_possible(patches: [Patch; 3], days: Int) -> Int {
  if days == 0 { return 0 }

  choices: List<List<Int>> = [[], [0], [1], [2], [0, 2]]
  var best = 0
  for chosen in choices {
    if chosen.any(at => patches[max(at - 1, 0)..min(at + 2, 3)].any(near => near.closed_for > 0)) {
      continue
    }

    var next = patches
    for at, edit patch in next {
      if chosen.has(at) {
        patch.spare = 0
        patch.closed_for = patch.recovery_days + 1
      }

      patch.spare += patch.growth
      patch.closed_for -= 1
    }

    best = max(best, chosen.sum(at => patches[at].spare) + best_possible(next, days - 1))
  }

  best
}

fn row_of(patches: [Patch; 3]) -> Shore {
  shore_of(List.filled_by(3, at => Bed {
    ..bed("b{at}", if at == 1 { ["b0", "b2"] } else { [] }),
    biomass: Weight(400 + patches[at].spare),
    recovery_days: patches[at].recovery_days,
    curve: steady(Growth(patches[at].growth)),
  }))
}

test "on three beds in a row, a week's plan gets 65% of the best there is, and 94% overall" {
  var kinds = List<Patch>()
  for spare in [0, 20] {
    for growth in [1, 4] {
      for recovery_days in [1, 4] { kinds.push(Patch { spare, growth, recovery_days }) }
    }
  }

  var taken = 0, possible = 0
  for left in kinds {
    for middle in kinds {
      for right in kinds {
        most = most_from(row_of([left, middle, right]), 0, 6).to_int(:floor)
        best = best_possible([left, middle, right], 7)
        expect best * 65 <= most * 100 and most <= best
        taken += most
        possible += best
      }
    }
  }

  expect possible * 94 <= taken * 100
}
