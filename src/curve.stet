// Seasonal regrowth curves: tables of daily growth by time of year and present biomass.
import time { Date }
import ./weight { Growth, Kg, Weight, max_weight }

// Times of year are placed on a leap year's calendar, which has room for every date.
const leap_year = 2000
const days_in_year = 366
const days_before_month = [0, 31, 60, 91, 121, 152, 182, 213, 244, 274, 305, 335]

// A month and a day, written as 03-21.
pub data TimeOfYear { month: time.Month, day: time.Day }
  where day <= time.days_in_month(leap_year, month)

pub TimeOfYear is Shown, FromText {
  misfit = "must be a month and a day, such as 03-21"

  fn text(self) -> Text { "{@month.zero_pad(2)}-{@day.zero_pad(2)}" }

  fn read(text: Str) -> TimeOfYear? {
    date = try Date.parse("{leap_year}-{text}")
    TimeOfYear { month: date.month, day: date.day }
  }
}

type Place = Int where 1 <= it <= days_in_year

// The day of a leap year that has this month and day, by the calendar.
spec fn calendar_place(month: time.Month, day: time.Day) -> Int {
  Date { year: leap_year, month, day: 1 }.day_of_year() + day - 1
}

fn place_in_year(month: time.Month, day: time.Day) -> Place {
  claim result == calendar_place(month, day)

  days_before_month[month - 1] + day
}

// A row of a table: the growth in one day at this time of year, for each level of biomass.
pub data Season { on: TimeOfYear, growth: List<Growth> }

fn Season.place(self) -> Place { place_in_year(@on.month, @on.day) }

pub type Curve { levels: List<Weight>, seasons: List<Season> }
  claim @levels.size >= 2 and @levels[0] == 0
  claim every i in 1..@levels.size { @levels[i - 1] < @levels[i] }
  claim @seasons.size >= 1 and every season in @seasons { season.growth.size == @levels.size }
  claim are_in_calendar_order(@seasons)

spec fn are_in_calendar_order(seasons: [Season]) -> Bool {
  every i in 1..seasons.size {
    (earlier, later) = (seasons[i - 1].on, seasons[i].on)
    earlier.month < later.month or (earlier.month == later.month and earlier.day < later.day)
  }
}

pub table CurveError   | message: Str {
  no_levels            | "it needs a biomass level above 0"
  levels_out_of_order  | "each biomass level must be higher than the one before"
  no_seasons           | "it needs at least one season"
  seasons_out_of_order | "each season must be later in the year than the one before"
  uneven_season        | "each season needs one growth figure for each biomass level"
}

pub fn Curve.new(take levels: List<Weight>, take seasons: List<Season>) -> Curve {
  claim never panics
  claim succeeds
    == ((any level in old levels { level > 0 })
      and (every i in 1..(old levels).size { (old levels)[i - 1] < (old levels)[i] })
      and (old seasons).size > 0
      and are_in_calendar_order(old seasons)
      and every season in old seasons { season.growth.size == (old levels).size })

  // The curve is the caller's table, with a column of zeros in front unless it starts at 0 kg.
  claim if succeeds {
    zero: [Weight] = if (old levels)[0] > 0 { [0] } else { [] }
    no_growth: [Growth] = if (old levels)[0] > 0 { [0] } else { [] }
    result.levels == zero + old levels
      and result.seasons.size == (old seasons).size
      and every i, season in old seasons {
        result.seasons[i].on == season.on and result.seasons[i].growth == no_growth + season.growth
      }
  }

  if not levels.any(level => level > 0) { fail CurveError.no_levels }
  if any i in 1..levels.size { levels[i - 1] >= levels[i] } { fail CurveError.levels_out_of_order }
  if seasons.is_empty() { fail CurveError.no_seasons }
  if any i in 1..seasons.size { seasons[i - 1].place() >= seasons[i].place() } {
    fail CurveError.seasons_out_of_order
  }

  if seasons.any(season => season.growth.size != levels.size) { fail CurveError.uneven_season }

  // Where the table doesn't say otherwise, nothing grows from bare rock.
  if levels[0] > 0 {
    levels.insert(0, 0)
    for edit season in seasons { season.growth.insert(0, 0) }
  }

  Curve { levels, seasons }
}

// Returns what a bed of this biomass weighs after growing for the day of `date`.
pub fn Curve.grow(self, date: Date, biomass: Weight) -> Weight {
  claim never panics
  claim terminates

  // The table says nothing about a heavier bed, so no bed is expected to grow past its top level.
  claim result <= max(biomass, @top_level())

  grown = biomass + @growth(date, min(biomass, @top_level()))
  grown.clamp(0, max(biomass, @top_level()))
}

// The lowest level whose column has the most growth, summed over the seasons.
pub fn Curve.most_productive_level(self) -> Weight {
  totals = List.filled_by(@levels.size, at => @seasons.sum(season => season.growth[at]))
  @levels[totals.find_max_by(total => total) else panic("a curve has levels")]
}

fn Curve.top_level(self) -> Weight { @levels[@levels.size - 1] }

// Two entries of a table, and how far a point between them is from each, in days or in grams.
data Span { before: Size, after: Size, since: Size, until: Size } where since + until > 0

// Interpolates linearly along both sides of the table, and rounds down once, at the end.
fn Curve.growth(self, date: Date, biomass: Weight) -> Growth {
  proved require biomass <= @top_level()

  rows = @seasons_around(place_in_year(date.month, date.day))
  columns = @levels_around(biomass)
  earlier = @seasons[rows.before].growth
  later = @seasons[rows.after].growth
  lighter = weighted_sum(earlier[columns.before].units, later[columns.before].units, rows)
  heavier = weighted_sum(earlier[columns.after].units, later[columns.after].units, rows)
  total = weighted_sum(Int(lighter), Int(heavier), columns)
  area = i128(rows.since + rows.until) * (columns.since + columns.until)
  prove -max_weight.units * area <= total <= max_weight.units * area
  grams = total.floor_div(area)
  prove grams * area <= total < (grams + 1) * area
  Kg.units(Int(grams))
}

fn weighted_sum(before: Int, after: Int, span: Span) -> i128 {
  claim result >= min(before, after) * (span.since + span.until)
  claim result <= max(before, after) * (span.since + span.until)

  i128(before) * span.until + i128(after) * span.since
}

// The last season of a year leads to the first of the next.
fn Curve.seasons_around(self, place: Place) -> Span {
  claim result.before < @seasons.size and result.after < @seasons.size
  claim result.since + result.until <= 2 * days_in_year

  next = @seasons.partition_point(season => season.place() <= place)
  before = if next == 0 { @seasons.size - 1 } else { next - 1 }
  after = if next == @seasons.size { 0 } else { next }
  from = @seasons[before].place() - if next == 0 { days_in_year } else { 0 }
  to = @seasons[after].place() + if next == @seasons.size { days_in_year } else { 0 }
  Span { before, after, since: place - from, until: to - place }
}

fn Curve.levels_around(self, biomass: Weight) -> Span {
  proved require biomass <= @top_level()
  claim result.before < @levels.size and result.after < @levels.size
  claim result.since + result.until <= max_weight.units

  after = min(@levels.partition_point(level => level <= biomass), @levels.size - 1)
  before = after - 1
  since = biomass - @levels[before]
  until = @levels[after] - biomass
  Span { before, after, since: since.units, until: until.units }
}
