// Dated cuts, of which a plan is a list in any order.
import csv
import time { Date }
import ./shore { Bed, Shore, is_after_made_cuts }
import ./weight { Kg, Weight, max_weight }

pub data Cut { date: Date, bed: Text, kg: Weight }

pub Cut is csv.Csv

// These say that a plan can't be judged at all, and not that it breaks a rule.
pub type PlanError =
  | unknown_bed(Cut)
  | before_survey(Cut)
  | too_heavy
  | too_soon(cut: Cut, latest_made: Date)

pub PlanError is Shown {
  fn text(self) -> Text {
    match self {
      :unknown_bed(cut) => "the cut on {cut.date} is of {cut.bed}, which isn't a bed"
      :before_survey(cut) => "the cut of {cut.bed} on {cut.date} is earlier than the survey"
      :too_heavy => "the cuts add up to more than a trillion kg"
      :too_soon(cut, latest) => {
        "the cut of {cut.bed} on {cut.date} isn't after the latest made cut, on {latest}"
      }
    }
  }
}

pub fn total_weight(cuts: [Cut]) -> Weight {
  claim fails == (cuts.sum(cut => cut.kg) > max_weight)
  claim if succeeds { result == cuts.sum(cut => cut.kg) }

  var total: Weight = 0
  for cut in cuts {
    total = Weight.of(total + cut.kg) else fail PlanError.too_heavy
  }

  total
}

// The same total, for cuts that are known not to be too heavy.
pub fn harvest_of(cuts: [Cut]) -> Kg {
  proved require is_light_enough(cuts)

  cuts.sum(cut => cut.kg)
}

// What one bed's cuts take on a date.
pub fn taken_on(own_cuts: [Cut], date: Date) -> Kg {
  proved require is_light_enough(own_cuts)

  own_cuts.sum(cut => if cut.date == date { cut.kg } else { 0 })
}

// What some cuts take on a date, whether they're one bed's or every bed's. The claims go by this,
// so it's kept apart from `taken_on`, which they check.
pub spec fn taken_exactly(cuts: [Cut], date: Date) -> Kg {
  cuts.sum(cut => if cut.date == date { cut.kg } else { 0 })
}

pub spec fn cuts_of(cuts: [Cut], bed: Str) -> [Cut] { cuts.filter(cut => cut.bed == bed) }

pub spec fn is_light_enough(cuts: [Cut]) -> Bool { cuts.sum(cut => cut.kg) <= max_weight }

pub spec fn fits_shore(shore: Shore, cuts: [Cut]) -> Bool {
  is_light_enough(cuts) and every cut in cuts {
    is_on_shore(shore, cut) and is_after_made_cuts(shore, cut.date)
  }
}

pub spec fn is_on_shore(shore: Shore, cut: Cut) -> Bool {
  cut.date >= shore.surveyed_on and any bed in shore.beds { bed.name == cut.bed }
}

// Returns the shore with these cuts added to those already made. They may be in any order.
pub fn with_made_cuts(shore: Shore, made: [Cut]) -> Shore {
  claim never panics
  claim terminates
  claim succeeds == every cut in made { is_on_shore(shore, cut) }
  claim if succeeds {
    result.surveyed_on == shore.surveyed_on
      and result.beds.size == shore.beds.size
      and every at, bed in shore.beds { is_bed_after(result.beds[at], bed, made) }
  }

  var beds = copy shore.beds
  for done, cut in made {
    invariant beds.size == shore.beds.size
    invariant every at, bed in shore.beds { is_bed_after(beds[at], bed, made[..done]) }

    beds[bed_position(shore, cut)].made.push(cut)
  }

  Shore(shore.surveyed_on, beds) catch _ { panic("only the made cuts are new, and they fit") }
}

// Whether a bed has gained just its own of these cuts, and is otherwise as it was.
pub spec fn is_bed_after(after: Bed, before: Bed, made: [Cut]) -> Bool {
  after.made == before.made + cuts_of(made, before.name)
    and after == Bed { ..before, made: after.made }
}

// Returns the cuts of each of the shore's beds.
pub fn cuts_by_bed(shore: Shore, cuts: [Cut]) -> List<List<Cut>> {
  claim succeeds == fits_shore(shore, cuts)
  claim if succeeds {
    result.size == shore.beds.size
      and every at, bed in shore.beds { result[at] == cuts_of(cuts, bed.name) }
  }

  claim if succeeds {
    every own in result { is_light_enough(own) }
  }

  _ = total_weight(cuts)
  latest_made = shore.latest_made_cut()
  var by_bed = List.filled(shore.beds.size, List<Cut>())
  for done, cut in cuts {
    invariant every at, bed in shore.beds { by_bed[at] == cuts_of(cuts[..done], bed.name) }

    if latest_made is some(latest) and cut.date <= latest { fail PlanError.too_soon(cut, latest) }
    at = bed_position(shore, cut)
    by_bed[at].push(cut)
  }

  by_bed
}

pub fn bed_position(shore: Shore, cut: Cut) -> Size {
  claim succeeds == is_on_shore(shore, cut)
  claim if succeeds {
    result < shore.beds.size and shore.beds[result].name == cut.bed
  }

  at = shore.find(cut.bed) else fail PlanError.unknown_bed(cut)
  if cut.date < shore.surveyed_on { fail PlanError.before_survey(cut) }
  at
}
