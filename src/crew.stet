// The crew's limits: the days on which it works, how much it can land on each, and the smallest cut
// that's worth the trip.
part proofs/crew

import csv
import time { Date }
import ./weight { Weight }

// Without `days`, every day is a working day, with no limit.
pub data Crew { days: WorkingDays? = none, smallest_cut: Weight = 0 }

// Returns none if there's no limit, and 0 kg if it isn't a working day.
pub fn Crew.capacity_on(self, date: Date) -> Weight? { (try @days).capacity_on(date) }

pub fn Crew.works_on(self, date: Date) -> Bool { @capacity_on(date) != 0 }

// On each of these days, both ends included, the crew can land `kg` from all beds together.
pub data Spell { from: Date, through: Date, kg: Weight }

pub Spell is csv.Csv

// The spells are kept as they are, and not day by day, since one may cover the whole calendar.
pub type WorkingDays { pub readonly spells: List<Spell> }
  claim every spell in @spells { spell.from <= spell.through }
  claim are_in_order(@spells)

pub WorkingDays is Equal

pub type WorkingDaysError = ends_before_start(Spell) | shared_day(Date)

pub WorkingDaysError is Shown {
  fn text(self) -> Text {
    match self {
      :ends_before_start(spell) => "the row from {spell.from} ends earlier, on {spell.through}"
      :shared_day(date) => "two rows share the day {date}"
    }
  }
}

// The spells may be in any order.
pub fn WorkingDays.new(spells: [Spell]) -> WorkingDays fails WorkingDaysError {
  claim never panics
  claim terminates
  claim succeeds == ((every spell in spells { spell.from <= spell.through }) and are_apart(spells))
  claim if succeeds { is_permutation(result.spells, spells) }

  if spells.first_where(spell => spell.through < spell.from) is some(spell) {
    fail WorkingDaysError.ends_before_start(spell)
  }

  sorted = spells.sorted_by(spell => spell.from.day_number())
  for i in 1..sorted.size {
    invariant are_in_order(sorted.first_items(i))

    if sorted[i].from <= sorted[i - 1].through {
      proof an_overlap_shares_a_day(sorted, i)
      fail WorkingDaysError.shared_day(sorted[i].from)
    }
  }

  proof spells_in_order_are_apart(sorted)
  WorkingDays { spells: sorted }
}

spec fn are_in_order(spells: [Spell]) -> Bool {
  every later in 0..spells.size {
    every earlier in 0..later { spells[earlier].through < spells[later].from }
  }
}

pub spec fn are_apart(spells: [Spell]) -> Bool {
  every date: Date { spells_on(spells, date) <= 1 }
}

spec fn spells_on(spells: [Spell], date: Date) -> Int {
  spells.count(spell => spell.from <= date <= spell.through)
}

// It's a working day if this is more than 0 kg.
pub fn WorkingDays.capacity_on(self, date: Date) -> Weight {
  claim every spell in @spells {
    if spell.from <= date <= spell.through { result == spell.kg }
  }

  claim result == 0 or any spell in @spells { spell.from <= date <= spell.through }

  spell = @spells.get(@spells.partition_point(each => each.through < date)) else return 0
  if spell.from <= date { spell.kg } else { 0 }
}
