// Helpers that the tests share.
import time { Date }
import ./bags { Bag }
import ./crew { Crew, Spell, WorkingDays }
import ./curve { Curve, Season, TimeOfYear }
import ./cuts { Cut }
import ./request { Request }
import ./shore { Bed, Shore }
import ./weight { Growth, Weight }

pub fn date(text: Str) -> Date { Date.parse(text) else panic("a test's date is valid") }

pub fn season(on: Str, take growth: List<Growth>) -> Season {
  Season { on: TimeOfYear.read(on) else panic("a test's time of year is valid"), growth }
}

// The same growth all year, at any biomass up to 1,000 kg.
pub fn steady(growth: Growth) -> Curve { Curve([0, 1000], [season("01-01", [growth, growth])]) }

// A bed with 100 kg to spare, which grows 1 kg a day and recovers for 10 days.
pub fn bed(name: Str, take neighbors: List<Text> = []) -> Bed {
  Bed { name, neighbors, biomass: 500, floor: 400, recovery_days: 10, curve: steady(1) }
}

// The day of the tests' survey is day 0, which is 1 March 2027.
pub fn day(number: Int) -> Date { date("2027-03-01").plus_days(number) else panic("it's near") }

pub fn shore_of(take beds: List<Bed>) -> Shore { Shore(day(0), beds) }

pub fn cut(on_day: Int, name: Str, kg: Weight) -> Cut { Cut { date: day(on_day), bed: name, kg } }

pub fn request(
  target: Weight,
  first: Int,
  last: Int,
  crew: Crew = Crew {},
  bag: Bag? = none,
) -> Request {
  Request { target, first_day: day(first), last_day: day(last), crew, bag }
}

pub fn spell(first: Int, last: Int, kg: Weight) -> Spell {
  Spell { from: day(first), through: day(last), kg }
}

pub fn crew_of(spells: [Spell], smallest_cut: Weight = 0) -> Crew {
  Crew { days: WorkingDays(spells), smallest_cut }
}
