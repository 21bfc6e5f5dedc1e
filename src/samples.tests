// Helpers that the tests share.
import time { Date }
import ./curve { Curve, Season, TimeOfYear }
import ./weight { Growth }

pub fn date(text: Str) -> Date { Date.parse(text) else panic("a test's date is valid") }

pub fn season(on: Str, take growth: List<Growth>) -> Season {
  Season { on: TimeOfYear.read(on) else panic("a test's time of year is valid"), growth }
}

// The same growth all year, at any biomass up to 1,000 kg.
pub fn steady(growth: Growth) -> Curve { Curve([0, 1000], [season("01-01", [growth, growth])]) }
