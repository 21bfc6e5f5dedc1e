// Shows that counting a day at a time keeps each limit's figures right.
part of limits

// Whether this is a cause's limit over some dates, where none means that it never applied.
spec fn is_tally(
  shore: Shore,
  request: Request,
  cuts: [Cut],
  dates: [Date],
  bed: Bed,
  cause: Cause,
  tally: Limit?,
) -> Bool {
  limit = tally
    else return every date in dates { not holds_back(shore, request, cuts, bed, cause, date) }
  limit.bed == bed.name
    and limit.cause == cause
    and limit.days <= dates.size
    and is_true_limit(shore, request, cuts, dates, bed, limit)
}

// Whether `after` is `before` with one more day.
spec fn is_counted(before: Limit?, after: Limit?, bed: Str, cause: Cause, withheld: Kg) -> Bool {
  had = before else Limit { bed, cause }
  after is some(limit)
    and limit.bed == had.bed
    and limit.cause == had.cause
    and limit.days == had.days + 1
    and limit.withheld == max(had.withheld, withheld)
}

proof fn one_more_day(
  shore: Shore,
  request: Request,
  cuts: [Cut],
  dates: [Date],
  date: Date,
  bed: Bed,
  cause: Cause,
  before: Limit?,
  after: Limit?,
) {
  require is_tally(shore, request, cuts, dates, bed, cause, before)
  require if holds_back(shore, request, cuts, bed, cause, date) {
    is_counted(before, after, bed.name, cause, withheld_on(shore, cuts, bed, cause, date))
  } else {
    after == before
  }

  claim is_tally(shore, request, cuts, dates + [date], bed, cause, after)
}
