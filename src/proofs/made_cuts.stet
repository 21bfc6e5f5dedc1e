// A cut does no more and no less to its bed when it's made than when it's planned.
import time { Date }
import ../cuts { Cut, cuts_of, is_bed_after }
import ../projection { standing }
import ../safety { has_recovered }
import ../shore { Bed }

pub proof fn a_made_cut_weighs_the_same(
  before: Bed,
  after: Bed,
  surveyed_on: Date,
  made: [Cut],
  own: [Cut],
  day: time.DayNumber,
) {
  require is_bed_after(after, before, made)
  claim standing(after, surveyed_on, own, day)
    == standing(before, surveyed_on, cuts_of(made, before.name) + own, day)
}

pub proof fn a_made_cut_closes_the_same_days(
  before: Bed,
  after: Bed,
  made: [Cut],
  own: [Cut],
  date: Date,
) {
  require is_bed_after(after, before, made)
  claim has_recovered(after, own, date, none)
    == has_recovered(before, cuts_of(made, before.name) + own, date, none)
}
