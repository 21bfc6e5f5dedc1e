// The targets that the planner has to meet, since they're one changed cut away from a plan that it
// finds. The cuts are changed here one by one, and the whole plan is checked each time.
import random
import ./bags { Bag, count_bags }
import ./crew { Crew, Spell }
import ./curve { Curve }
import ./cuts { Cut }
import ./planner { propose }
import ./request as requests { Request }
import ./safety { check_plan }
import ./samples { bed, crew_of, request, season, shore_of, spell }
import ./shore { Bed, Shore }
import ./weight { Growth, Kg, Weight, max_weight }

// Whether adding this weight to one of the cuts keeps every rule. A cut of 0 kg is left out.
fn can_change_a_cut(shore: Shore, asked: Request, cuts: [Cut], change: Kg) -> Bool {
  for at, cut in cuts {
    kg = Weight.of(cut.kg + change) else continue
    if asked.bag is some(bag) and count_bags(kg, bag) is none { continue }
    var changed = copy cuts
    changed[at].kg = kg
    if check_plan(shore, changed.filter(each => each.kg > 0), asked.crew).is_empty() { return true }
  }

  false
}

// Two to four beds in a row. Some curves are so steep that a lighter cut leaves less for the next.
fn drawn_shore(edit rng: random.Rng) -> Shore {
  var beds = List<Bed>()
  steepness = if rng.below(4) == 0 { 12 } else { 1 }
  for at in 0..2 + rng.below(3) {
    var growth = List<Growth>()
    for _ in 0..6 { growth.push(Growth((rng.below(8) - 2) * steepness)) }
    beds.push(Bed {
      ..bed("b{at}", if at > 0 and rng.below(5) > 0 { ["b{at - 1}"] } else { [] }),
      biomass: Weight(40 + rng.below(120)),
      floor: Weight(20 + rng.below(50)),
      recovery_days: rng.below(7),
      curve: Curve([40, 80, 160], [season("03-03", growth[..3]), season("03-17", growth[3..])]),
    })
  }

  shore_of(beds)
}

// Most crews have a few days of uneven capacity, since that's where the search misses the most.
fn drawn_request(edit rng: random.Rng) -> Request {
  var spells = List<Spell>()
  for today in 0..=15 {
    if rng.below(3) == 0 {
      spells.push(spell(today, today, Weight(10 + rng.below(120))))
    }
  }

  smallest_cut = Weight(rng.below(3) * rng.below(20))
  crew = if rng.below(5) == 0 { Crew { smallest_cut } } else { crew_of(spells, smallest_cut) }
  bag: Bag? = if rng.below(3) == 0 { Kg(1 + rng.below(9)) } else { none }
  request(max_weight, 0, 15, crew, bag)
}

test "no plan is short of a target that one heavier cut, or the plan for all there is, would meet" {
  var rng = random.new(u64(each(0..1000)))
  shore = drawn_shore(edit rng)
  for_all = drawn_request(edit rng)
  all = propose(shore, for_all)
  step = for_all.bag else Kg(1)
  for steps in [-13, -8, -5, -3, -1, 0, 1, 4] {
    asked = Request { ..for_all, target: Weight.of(all.harvest + step * steps) else continue }
    proposal = propose(shore, asked)
    if proposal.shortfall == 0 { continue }
    expect not can_change_a_cut(shore, asked, proposal.cuts, proposal.shortfall)
    expect steps > 0 or not can_change_a_cut(shore, asked, all.cuts, step * steps)
  }
}
