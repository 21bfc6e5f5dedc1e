// What the planner is asked for.
import time { Date }
import ./bags { Bag, round_up }
import ./crew { Crew }
import ./shore { Shore }
import ./weight { Kg, Weight }

// Cuts may be made on both days, and on those between. With a bag, each is a whole number of bags.
pub data Request {
  target: Weight,
  first_day: Date,
  last_day: Date,
  crew: Crew = Crew {},
  bag: Bag? = none,
}

pub table RequestError               | message: Str {
  starts_before_survey               | "the first day is earlier than the survey"
  ends_before_start                  | "the last day is earlier than the first"
  starts_too_soon(latest_made: Date) | "the first day isn't after the latest made cut"
}

pub RequestError is Shown {
  fn text(self) -> Text {
    if self is :starts_too_soon(latest) { "{@message}, on {latest}" } else { @message }
  }
}

pub spec fn are_dates_in_order(shore: Shore, request: Request) -> Bool {
  shore.surveyed_on <= request.first_day <= request.last_day
}

// The crew's smallest cut, made up to whole bags.
pub fn Request.lightest_cut(self) -> Kg { round_up(@crew.smallest_cut, @bag) }

pub fn Request.days(self) -> Int { time.days_between(@first_day, @last_day) + 1 }

pub fn Request.dates(self) -> List<Date> {
  claim every date: Date { result.has(date) == (@first_day <= date <= @last_day) }
  claim every i, date in result { time.days_between(@first_day, date) == i }

  @first_day.through(@last_day)
}
