// Explains a shortfall, by finding what stood in the way of cutting more on each day.
import time { days_between }
import ./cuts { Cut, cuts_by_bed, taken_on }
import ./projection { project_bed }
import ./request { Request }
import ./safety { recovering_neighbors, recovery_on }
import ./shore { Shore }
import ./weight { Weight }

pub type Cause = floor | own_recovery | neighbor_recovery(Text)

// A cause that kept more from being cut from a bed, on `days` of the request's days. `withheld` is
// the most that it kept standing on any one of them. Several causes may withhold the same seaweed.
pub data Limit { bed: Text, cause: Cause, days: Size = 0, withheld: Weight = 0 }

// Returns the limits bed by bed, in the shore's order.
pub fn find_limits(shore: Shore, request: Request, cuts: [Cut]) -> List<Limit> {
  require request.first_day >= shore.surveyed_on

  by_bed = cuts_by_bed(shore, cuts)
  var limits = List<Limit>()
  for at in 0..shore.beds.size { limits += limits_of_bed(shore, request, by_bed, at) }
  limits
}

fn limits_of_bed(shore: Shore, request: Request, by_bed: [List<Cut>], at: Size) -> List<Limit> {
  bed = shore.beds[at]
  mornings = project_bed(bed, shore.surveyed_on, by_bed[at], request.last_day)
  var limits = List<Limit>()
  for date in request.first_day.through(request.last_day) {
    left = mornings[days_between(shore.surveyed_on, date)] - taken_on(by_bed[at], date)

    // A recovery period only withholds what's above the floor.
    if left <= bed.floor {
      count_day(edit limits, bed.name, :floor, left)
      continue
    }

    if recovery_on(bed, by_bed[at], date) is not none {
      count_day(edit limits, bed.name, :own_recovery, left - bed.floor)
    }

    for neighbor in recovering_neighbors(shore, by_bed, at, date) {
      count_day(edit limits, bed.name, :neighbor_recovery(neighbor.bed), left - bed.floor)
    }
  }

  limits
}

fn count_day(edit limits: List<Limit>, bed: Str, cause: Cause, withheld: Weight) {
  if not limits.any(limit => limit.cause == cause) { limits.push(Limit { bed, cause }) }
  edit limit = limits.first_where(each => each.cause == cause) else panic("it was just added")
  limit.days += 1
  limit.withheld = max(limit.withheld, withheld)
}
