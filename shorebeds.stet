// Plans wild seaweed harvests that leave every bed its floor, and its neighbors their rest. This is
// all that a caller imports. Each function's claims are in the module that it comes from.
pub module

import time { Date }
import ./src/bags
import ./src/crew as crews
import ./src/curve
import ./src/cuts as plans
import ./src/formats/csv_input
import ./src/formats/csv_output
import ./src/formats/mistakes
import ./src/formats/shore_file
import ./src/limits
import ./src/planner
import ./src/projection
import ./src/request
import ./src/safety
import ./src/shore
import ./src/weight
import ./src/workload

pub type Kg = weight.Kg
pub type Weight = weight.Weight
pub type Growth = weight.Growth

pub type TimeOfYear = curve.TimeOfYear
pub type Season = curve.Season
pub type Curve = curve.Curve
pub type CurveError = curve.CurveError

pub type Bed = shore.Bed
pub type Shore = shore.Shore
pub type ShoreError = shore.ShoreError

pub type Cut = plans.Cut
pub type PlanError = plans.PlanError

// What a plan takes in all.
pub fn total_weight(cuts: [Cut]) -> Weight fails PlanError {
  claim same as plans.total_weight

  plans.total_weight(cuts)
}

// Returns the shore with these cuts already made, in any order, whatever rules they broke. The
// calls below then count them, and refuse a plan that isn't after the shore's `latest_made_cut()`.
pub fn with_made_cuts(shore: Shore, made: [Cut]) -> Shore fails PlanError {
  claim same as plans.with_made_cuts

  plans.with_made_cuts(shore, made)
}

pub type Spell = crews.Spell
pub type WorkingDays = crews.WorkingDays
pub type WorkingDaysError = crews.WorkingDaysError
pub type Crew = crews.Crew

pub type Projection = projection.Projection

// Projects each bed from the day of the survey through `last_day`, whether or not the plan is safe.
pub fn project(shore: Shore, cuts: [Cut], last_day: Date) -> List<Projection> fails PlanError {
  claim same as projection.project

  projection.project(shore, cuts, last_day)
}

pub type Bag = bags.Bag

// How many bags a weight is, or none if that isn't a whole number.
pub fn count_bags(kg: Weight, bag: Bag) -> Size? {
  claim same as bags.count_bags

  bags.count_bags(kg, bag)
}

pub type Request = request.Request
pub type RequestError = request.RequestError
pub type Proposal = planner.Proposal
pub type Limit = limits.Limit
pub type Cause = limits.Cause
pub type DayCount = workload.DayCount

// Proposes safe, dated cuts toward a target, within the limits of the request's crew, and in whole
// bags if it has a bag. If they fall short, it says what held them back.
pub fn propose(shore: Shore, request: Request) -> Proposal fails RequestError {
  claim same as planner.propose

  planner.propose(shore, request)
}

pub type Breach = safety.Breach
pub type Problem = safety.Problem
pub type BelowFloor = safety.BelowFloor
pub type Recovering = safety.Recovering
pub type OverCapacity = safety.OverCapacity

// Returns each way in which the cuts break a rule, by date. A plan has none if it's safe and
// the crew can work it.
pub fn check_plan(shore: Shore, cuts: [Cut], crew: Crew = Crew {}) -> List<Breach> fails PlanError {
  claim same as safety.check_plan

  safety.check_plan(shore, cuts, crew)
}

pub type FormatError = mistakes.FormatError

// Reads a shore from JSON. README.md describes the files.
pub fn read_shore(text: Str) -> Shore fails FormatError { shore_file.read_shore(text) }

// Reads a plan from CSV with the columns date, bed and kg. A column bags has to agree with kg.
pub fn read_plan(text: Str) -> List<Cut> fails FormatError { csv_input.read_plan(text) }

// Reads working days from CSV with the columns from, through and kg.
pub fn read_working_days(text: Str) -> WorkingDays fails FormatError {
  csv_input.read_working_days(text)
}

// Writes the CSV that `read_plan` reads. Given the bag that the cuts were proposed for, it adds the
// column bags.
pub fn write_plan(cuts: [Cut], bag: Bag? = none) -> Text {
  require if bag is some(one) {
    every cut in cuts { count_bags(cut.kg, one) is not none }
  }

  csv_output.write_plan(cuts, bag)
}

// Writes CSV with a column for each bed, and a row for each of the dates that were projected.
pub fn write_projections(projections: [Projection], dates: [Date]) -> Text {
  require every each in projections { each.biomass.size == dates.size }

  csv_output.write_projections(projections, dates)
}
