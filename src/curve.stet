// Seasonal regrowth curves: tables of daily growth by time of year and present biomass.
import time { Date }
import ./weight { Growth, Kg, Weight, max_weight }

// Times of year are placed on a leap year's calendar, which has room for every date.
const leap_year = 2000
const days_in_year = 366
const days_before_month = [0, 31, 60, 91, 121, 152, 182, 213, 244, 274, 305, 335]

// A month and a day, written as 03-21.
pub data TimeOfYear { month: time.Month, day: time.Day }
  where day <= time.days_in_month(leap_year, month)

pub TimeOfYear is Shown, FromText {
  misfit = "must be a month and a day, such as 03-21"

  fn text(self) -> Text { "{@month.zero_pad(2)}-{@day.zero_pad(2)}" }

  fn read(text: Str) -> TimeOfYear? {
    date = try Date.parse("{leap_year}-{text}")
    TimeOfYear { month: date.month, day: date.day }
  }
}

type Place = Int where 1 <= it <= days_in_year

// The day of a leap year that has this month and day, by the calendar.
spec fn calendar_place(month: time.Month, day: time.Day) -> Int {
  Date { year: leap_year, month, day: 1 }.day_of_year() + day - 1
}

fn place_in_year(month: time.Month, day: time.Day) -> Place {
  claim result == calendar_place(month, day)

  days_before_month[month - 1] + day
}

// A row of a table: the growth in one day at this time of year, for each level of biomass.
pub data Season { on: TimeOfYear, growth: List<Growth> }

fn Season.place(self) -> Place { place_in_year(@on.month, @on.day) }

// Many beds have the same curve, and its table may be large. So copies share the table, and what
// the search asks about all of it is worked out once.
pub type Curve {
  pub readonly levels: Frozen<List<Weight>>,
  pub readonly seasons: Frozen<List<Season>>,
  seasons_begun: Frozen<List<Size>>,  // For each place in the year, from 0.
  most_productive_level: Weight,
  fastest_growth: Growth,
}
  claim @levels.size >= 2 and @levels[0] == 0
  claim every i in 1..@levels.size { @levels[i - 1] < @levels[i] }
  claim @seasons.size >= 1 and every season in @seasons { season.growth.size == @levels.size }
  claim are_in_calendar_order(@seasons)
  claim is_calendar_of(@seasons, @seasons_begun)
  claim every season in @seasons {
    every figure in season.growth { figure <= @fastest_growth }
  }

pub Curve is Equal

spec fn are_in_calendar_order(seasons: [Season]) -> Bool {
  every i in 1..seasons.size {
    (earlier, later) = (seasons[i - 1].on, seasons[i].on)
    earlier.month < later.month or (earlier.month == later.month and earlier.day < later.day)
  }
}

// Whether each place in the year has the number of seasons that are on it or before it.
spec fn is_calendar_of(seasons: [Season], seasons_begun: [Size]) -> Bool {
  seasons_begun.size == days_in_year + 1 and every place, begun in seasons_begun {
    begun <= seasons.size
      and (begun == 0 or seasons[begun - 1].place() <= place)
      and (begun == seasons.size or seasons[begun].place() > place)
  }
}

pub table CurveError   | message: Str {
  no_levels            | "it needs a biomass level above 0"
  levels_out_of_order  | "each biomass level must be higher than the one before"
  no_seasons           | "it needs at least one season"
  seasons_out_of_order | "each season must be later in the year than the one before"
  uneven_season        | "each season needs one growth figure for each biomass level"
}

pub fn Curve.new(take levels: List<Weight>, take seasons: List<Season>) -> Curve fails CurveError {
  claim never panics
  claim succeeds
    == ((any level in old levels { level > 0 })
      and (every i in 1..(old levels).size { (old levels)[i - 1] < (old levels)[i] })
      and (old seasons).size > 0
      and are_in_calendar_order(old seasons)
      and every season in old seasons { season.growth.size == (old levels).size })

  // The curve is the caller's table, with a column of zeros in front unless it starts at 0 kg.
  claim if succeeds {
    zero: [Weight] = if (old levels)[0] > 0 { [0] } else { [] }
    no_growth: [Growth] = if (old levels)[0] > 0 { [0] } else { [] }
    result.levels.value == zero + old levels
      and result.seasons.size == (old seasons).size
      and every i, season in old seasons {
        result.seasons[i].on == season.on and result.seasons[i].growth == no_growth + season.growth
      }
  }

  if not levels.any(level => level > 0) { fail CurveError.no_levels }
  if any i in 1..levels.size { levels[i - 1] >= levels[i] } { fail CurveError.levels_out_of_order }
  if seasons.is_empty() { fail CurveError.no_seasons }
  if any i in 1..seasons.size { seasons[i - 1].place() >= seasons[i].place() } {
    fail CurveError.seasons_out_of_order
  }

  if seasons.any(season => season.growth.size != levels.size) { fail CurveError.uneven_season }

  // Where the table doesn't say otherwise, nothing grows from bare rock.
  if levels[0] > 0 {
    levels.insert(0, 0)
    for edit season in seasons { season.growth.insert(0, 0) }
  }

  Curve {
    seasons_begun: Frozen.of(calendar_of(seasons)),
    most_productive_level: find_most_productive_level(levels, seasons),
    fastest_growth: find_fastest_growth(seasons),
    levels: Frozen.of(levels),
    seasons: Frozen.of(seasons),
  }
}

fn calendar_of(seasons: [Season]) -> List<Size> {
  claim is_calendar_of(seasons, result)

  List.filled_by(
    days_in_year + 1,
    place => seasons.partition_point(season => season.place() <= place),
  )
}

fn find_most_productive_level(levels: [Weight], seasons: [Season]) -> Weight {
  proved require levels.size > 0 and are_in_calendar_order(seasons)
  proved require every season in seasons { season.growth.size == levels.size }
  claim never panics

  prove every i, season in seasons { i < season.place() }
  prove seasons.size <= days_in_year
  totals = List.filled_by(levels.size, at => seasons.sum(season => season.growth[at]))
  levels[totals.find_max_by(total => total) else panic("a curve has levels")]
}

fn find_fastest_growth(seasons: [Season]) -> Growth {
  claim every season in seasons {
    every figure in season.growth { figure <= result }
  }

  var highest: Growth = -max_weight
  for season in seasons {
    for figure in season.growth { highest = max(highest, figure) }
  }

  highest
}

// Returns what a bed of this biomass weighs after growing for the day of `date`.
pub fn Curve.grow(self, date: Date, biomass: Weight) -> Weight {
  claim never panics
  claim terminates
  claim never allocates

  // A bed changes by just what the table says, as far as bare rock or the top level. The table says
  // nothing about a heavier bed, so no bed is expected to grow past that.
  spec top = @levels[@levels.size - 1]
  spec grams = biomass.units + @table_grams(date, min(biomass, top))
  claim result.units == max(min(grams, max(biomass, top).units), 0)

  grown = biomass + @growth(date, min(biomass, @top_level()))
  grown.clamp(0, max(biomass, @top_level()))
}

// What the table says that a bed gains in a day, in grams and rounded down. It goes by the
// nearest seasons on each side of the date, and the nearest levels on each side of the biomass.
spec fn Curve.table_grams(self, date: Date, biomass: Weight) -> Int {
  opaque

  require biomass <= @levels[@levels.size - 1]

  // It's never more than the table's highest figure, and at a point of the table it's that figure.
  claim any season in @seasons {
    any figure in season.growth { result <= figure.units }
  }

  claim every season in @seasons {
    every column, level in @levels {
      if days_since(season, date) == 0 and level == biomass {
        result == season.growth[column].units
      }
    }
  }

  proof @is_strictly_ordered()

  earlier = @seasons[@seasons.find_min_by(season => days_since(season, date)) else 0]
  later = @seasons[@seasons.find_min_by(season => days_until(season, date)) else 0]
  heavier = @levels.find_where(level => level > biomass) else (@levels.size - 1)
  lighter = heavier - 1
  weighted_mean(
    (earlier.growth[lighter].units, earlier.growth[heavier].units),
    (later.growth[lighter].units, later.growth[heavier].units),
    (days_since(earlier, date), days_until(later, date)),
    ((biomass - @levels[lighter]).units, (@levels[heavier] - biomass).units),
  )
}

// Of the four figures around a point, each counts by how far the point is from the opposite one.
spec fn weighted_mean(
  earlier: (Int, Int),
  later: (Int, Int),
  days: (Int, Int),
  grams: (Int, Int),
) -> Int {
  opaque

  require days.0 >= 0, days.1 > 0, grams.0 >= 0, grams.1 >= 0, grams.0 + grams.1 > 0
  claim result <= max(max(earlier.0, earlier.1), max(later.0, later.1))
  claim if days.0 == 0 and grams.0 == 0 { result == earlier.0 }
  claim if days.0 == 0 and grams.1 == 0 { result == earlier.1 }

  lighter = earlier.0 * days.1 + later.0 * days.0
  heavier = earlier.1 * days.1 + later.1 * days.0
  total = lighter * grams.1 + heavier * grams.0
  area = (days.0 + days.1) * (grams.0 + grams.1)
  most = max(max(earlier.0, earlier.1), max(later.0, later.1))
  prove lighter <= most * (days.0 + days.1)
  prove heavier <= most * (days.0 + days.1)
  prove total <= most * area
  total.floor_div(area)
}

proof fn Curve.is_strictly_ordered(self) {
  claim every a in 0..@levels.size {
    every b in 0..a { @levels[b] < @levels[a] }
  }

  claim every a in 0..@seasons.size {
    every b in 0..a { @seasons[b].place() < @seasons[a].place() }
  }
}

// On a season's own day, it's 0 days since that season, and a whole year until it.
spec fn days_since(season: Season, date: Date) -> Int {
  days = calendar_place(date.month, date.day) - calendar_place(season.on.month, season.on.day)
  if days < 0 { days + 366 } else { days }
}

spec fn days_until(season: Season, date: Date) -> Int { 366 - days_since(season, date) }

// The lowest level whose column has the most growth, summed over the seasons.
pub fn Curve.most_productive_level(self) -> Weight {
  claim never panics
  claim never allocates

  @most_productive_level
}

// The table's highest figure.
pub fn Curve.fastest_growth(self) -> Growth {
  claim never panics
  claim never allocates
  claim every season in @seasons {
    every figure in season.growth { figure <= result }
  }

  @fastest_growth
}

fn Curve.top_level(self) -> Weight { @levels[@levels.size - 1] }

// Two entries of a table, and how far a point between them is from each, in days or in grams.
data Span { before: Size, after: Size, since: Size, until: Size } where since + until > 0

fn Curve.growth(self, date: Date, biomass: Weight) -> Growth {
  proved require biomass <= @top_level()
  claim result.units == @table_grams(date, biomass)

  rows = @seasons_around(date)
  columns = @levels_around(biomass)
  earlier = @seasons[rows.before].growth
  later = @seasons[rows.after].growth
  interpolate(
    (earlier[columns.before], earlier[columns.after]),
    (later[columns.before], later[columns.after]),
    rows,
    columns,
  )
}

// Interpolates linearly along both sides of the table, and rounds down once, at the end. Each pair
// has the figures at the lighter level and at the heavier one.
fn interpolate(
  earlier: (Growth, Growth),
  later: (Growth, Growth),
  rows: Span,
  columns: Span,
) -> Growth {
  proved require rows.until > 0 and rows.since + rows.until <= days_in_year
  proved require columns.since + columns.until <= max_weight.units
  claim never panics
  claim result.units == weighted_mean(
    (earlier.0.units, earlier.1.units),
    (later.0.units, later.1.units),
    (rows.since, rows.until),
    (columns.since, columns.until),
  )

  lighter = earlier.0.units * rows.until + later.0.units * rows.since
  heavier = earlier.1.units * rows.until + later.1.units * rows.since
  total = weighted_sum(lighter, heavier, columns)
  area = i128(rows.since + rows.until) * (columns.since + columns.until)
  spec bound = max_weight.units * (rows.since + rows.until)
  prove -bound <= lighter <= bound and -bound <= heavier <= bound
  prove -bound * (columns.since + columns.until) <= total <= bound * (columns.since + columns.until)
  grams = total.floor_div(area)
  prove grams * area <= total < (grams + 1) * area
  Kg.units(Int(grams))
}

fn weighted_sum(before: Int, after: Int, span: Span) -> i128 {
  claim result >= min(before, after) * (span.since + span.until)
  claim result <= max(before, after) * (span.since + span.until)

  i128(before) * span.until + i128(after) * span.since
}

// The last season of a year leads to the first of the next.
fn Curve.seasons_around(self, date: Date) -> Span {
  claim result.before < @seasons.size and result.after < @seasons.size
  claim result.since + result.until <= days_in_year
  claim @seasons.find_min_by(season => days_since(season, date)) == result.before
  claim @seasons.find_min_by(season => days_until(season, date)) == result.after
  claim result.since == days_since(@seasons[result.before], date)
  claim result.until == days_until(@seasons[result.after], date)

  proof @is_strictly_ordered()
  place = place_in_year(date.month, date.day)
  next = @seasons_begun[place]
  before = if next == 0 { @seasons.size - 1 } else { next - 1 }
  after = if next == @seasons.size { 0 } else { next }
  from = @seasons[before].place() - if next == 0 { days_in_year } else { 0 }
  to = @seasons[after].place() + if next == @seasons.size { days_in_year } else { 0 }
  Span { before, after, since: place - from, until: to - place }
}

fn Curve.levels_around(self, biomass: Weight) -> Span {
  proved require biomass <= @top_level()
  claim result.before < @levels.size and result.after < @levels.size
  claim result.since + result.until <= max_weight.units
  claim result.after == (@levels.find_where(level => level > biomass) else (@levels.size - 1))
  claim result.before == result.after - 1
  claim result.since == (biomass - @levels[result.before]).units
  claim result.until == (@levels[result.after] - biomass).units

  // A large table's levels are usually evenly spaced, and then there's no need to search them.
  guess = biomass.units / @levels[1].units + 1
  after = if guess < @levels.size and @levels[guess - 1] <= biomass < @levels[guess] {
    guess
  } else {
    min(@levels.partition_point(level => level <= biomass), @levels.size - 1)
  }

  before = after - 1
  since = biomass - @levels[before]
  until = @levels[after] - biomass
  Span { before, after, since: since.units, until: until.units }
}
