// What a workable plan can never ask of the crew, and that nothing else is asked of the plan. These
// go by the rows that the working days were made from.
import time { Date }
import ../crew { Crew, Spell }
import ../cuts { Cut, taken_exactly }
import ../workload { is_workable }

pub proof fn the_crew_only_goes_out_when_it_can(crew: Crew, rows: [Spell], cuts: [Cut], cut: Cut) {
  require crew.days is some(days) and is_permutation(days.spells, rows)
  require is_workable(crew, cuts), cuts.has(cut)
  claim any row in rows { row.from <= cut.date <= row.through and row.kg > 0 }
  claim cut.kg >= crew.smallest_cut
}

pub proof fn no_day_lands_too_much(crew: Crew, rows: [Spell], cuts: [Cut], row: Spell, date: Date) {
  require crew.days is some(days) and is_permutation(days.spells, rows)
  require is_workable(crew, cuts), rows.has(row), row.from <= date <= row.through
  claim cuts.filter(cut => cut.date == date).sum(cut => cut.kg) <= row.kg

  prove crew.capacity_on(date) == row.kg
}

pub proof fn nothing_else_is_asked(crew: Crew, rows: [Spell], cuts: [Cut]) {
  require if crew.days is some(days) { is_permutation(days.spells, rows) }
  require every cut in cuts {
    cut.kg >= crew.smallest_cut
      and (crew.days is none or any row in rows {
        row.from <= cut.date <= row.through
          and row.kg > 0
          and taken_exactly(cuts, cut.date) <= row.kg
      })
  }

  claim is_workable(crew, cuts)
}
