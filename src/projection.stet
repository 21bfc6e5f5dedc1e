// Projects beds forward a day at a time. Each day, a bed is cut first, and what's left then grows.
import time { Date }
import ./cuts { Cut, cuts_by_bed, cuts_of, fits_shore, taken_exactly, taken_on }
import ./shore { Bed, Shore }
import ./weight { Weight, max_weight }

// `biomass[n]` is the bed's weight n days after the survey, before any cut of that day.
pub data Projection { bed: Text, biomass: List<Weight> }

// Projects each bed from the day of the survey through `last_day`, whether or not the cuts are
// safe.
pub fn project(shore: Shore, cuts: [Cut], last_day: Date) -> List<Projection> {
  claim never panics
  claim terminates
  claim succeeds == fits_shore(shore, cuts)
  claim if succeeds {
    every each in result {
      each.biomass.size == max(time.days_between(shore.surveyed_on, last_day) + 1, 0)
    }
  }

  claim if succeeds {
    result.size == shore.beds.size and every at, bed in shore.beds {
      result[at].bed == bed.name and every n, biomass in result[at].biomass {
        biomass == standing(
          bed,
          shore.surveyed_on,
          cuts_of(cuts, bed.name),
          shore.surveyed_on.day_number() + n,
        )
      }
    }
  }

  by_bed = cuts_by_bed(shore, cuts)
  List.filled_by(shore.beds.size, at => Projection {
    bed: shore.beds[at].name,
    biomass: project_bed(shore.beds[at], shore.surveyed_on, by_bed[at], last_day),
  })
}

// What a bed weighs on a day, given by its number, before any cut of that day.
pub spec fn standing(bed: Bed, surveyed_on: Date, own_cuts: [Cut], day: time.DayNumber) -> Weight {
  decreases day - surveyed_on.day_number()

  if day <= surveyed_on.day_number() { return bed.biomass }
  eve = Date.from_day_number(day - 1)
  taken = taken_exactly(bed.made, eve) + taken_exactly(own_cuts, eve)
  left = standing(bed, surveyed_on, own_cuts, day - 1) - taken
  bed.curve.grow(eve, max(left, 0))
}

pub fn project_bed(bed: Bed, surveyed_on: Date, own_cuts: [Cut], last_day: Date) -> List<Weight> {
  require own_cuts.sum(cut => cut.kg) <= max_weight
  claim result.size == max(time.days_between(surveyed_on, last_day) + 1, 0)
  claim every n, biomass in result {
    biomass == standing(bed, surveyed_on, own_cuts, surveyed_on.day_number() + n)
  }

  var mornings = List<Weight>(), biomass = bed.biomass
  first = surveyed_on.day_number()
  for day in first..=last_day.day_number() {
    invariant mornings.size == day - first
    invariant every n, each in mornings { each == standing(bed, surveyed_on, own_cuts, first + n) }
    invariant biomass == standing(bed, surveyed_on, own_cuts, day)

    mornings.push(biomass)
    date = Date.from_day_number(day)

    // A plan may ask for more than there is, which leaves bare rock.
    left = left_by_made_cuts(bed, date, biomass) - taken_on(own_cuts, date)
    biomass = bed.curve.grow(date, max(left, 0))
  }

  mornings
}

// Made cuts have no limit on their total, so they're taken one at a time, down to bare rock.
fn left_by_made_cuts(bed: Bed, date: Date, biomass: Weight) -> Weight {
  claim result == max(biomass - taken_exactly(bed.made, date), 0)

  var left = biomass
  for cut in bed.made {
    if cut.date == date { left = max(left - cut.kg, 0) }
  }

  left
}
