import ./samples { date, season, steady }
import ./weight { max_weight }

fn rockweed() -> Curve {
  Curve([0, 100, 300], [season("03-01", [0, 4, 2]), season("03-11", [0, 8, -6])])
}

test "at a point of the table, a bed grows by that figure" {
  expect rockweed().grow(date("2027-03-01"), 100) == 104
  expect rockweed().grow(date("2027-03-11"), 300) == 294
}

test "between points, growth follows a straight line" {
  expect rockweed().grow(date("2027-03-01"), 25) == 26
  expect rockweed().grow(date("2027-03-06"), 100) == 106
  expect rockweed().grow(date("2027-03-06"), 200) == 202
}

test "the last season leads to the first, across the new year" {
  curve = Curve([100], [season("01-06", [-10]), season("12-27", [-20])])
  expect curve.grow(date("2027-12-31"), 100) == 84
  expect curve.grow(date("2028-01-01"), 100) == 85
}

test "a date has the same growth in leap years and in others" {
  curve = Curve([0, 100], [season("02-28", [0, 0]), season("03-01", [2, 2])])
  expect curve.grow(date("2028-02-29"), 0) == 1
  expect curve.grow(date("2028-03-01"), 0) == 2
  expect curve.grow(date("2027-03-01"), 0) == 2
}

test "growth is rounded down, and dieback up" {
  expect Curve([3], [season("01-01", [1])]).grow(date("2027-01-01"), 2) == 2.666
  expect Curve([3], [season("01-01", [-1])]).grow(date("2027-01-01"), 1) == 0.666
}

test "beyond the top level a bed can die back, but not grow" {
  expect steady(5).grow(date("2027-01-01"), 998) == 1000
  expect steady(5).grow(date("2027-01-01"), 2000) == 2000
  expect steady(-5).grow(date("2027-01-01"), 2000) == 1995
}

test "dieback stops at bare rock" { expect steady(-5).grow(date("2027-01-01"), 3) == 0 }

test "the heaviest figures don't overflow" {
  curve = Curve([0, max_weight], [season("01-01", [max_weight, -max_weight])])
  expect curve.grow(date("2027-07-01"), 0) == max_weight
  expect curve.grow(date("2027-07-01"), max_weight) == 0
}

test "a table that can't be interpolated is refused" {
  expect Curve([], [season("01-01", [])]) fails :no_levels
  expect Curve([0], [season("01-01", [1])]) fails :no_levels
  expect Curve([5, 5], [season("01-01", [1, 1])]) fails :levels_out_of_order
  expect Curve([5], []) fails :no_seasons
  expect Curve([5], [season("02-01", [1]), season("02-01", [1])]) fails :seasons_out_of_order
  expect Curve([5], [season("01-01", [1, 2])]) fails :uneven_season
  expect TimeOfYear.read("02-30") is none
}

type Figure = Int where -20 <= it <= 20
type Biomass = Int where 0 <= it <= 400_000

// The model counts the days to each season on a real calendar, and blends the figures as floats.
test "growth is never more than the table says, and at most a gram less" (
  figures: [[Figure; 3]; 3],
  on: TimeOfYear,
  grams: Biomass,
) {
  days = ["02-10", "06-01", "10-20"]
  seasons = List.filled_by(3, i => season(days[i], figures[i][..].map(kg => Growth(kg))))
  curve = Curve([0, 100, 400], seasons)

  today = date("2028-{on}")
  kg = F64(grams) / 1000.0
  by_level = figures[..].map(row => if kg < 100.0 {
    blend(F64(row[0]), F64(row[1]), kg / 100.0)
  } else {
    blend(F64(row[1]), F64(row[2]), (kg - 100.0) / 300.0)
  })

  marks = ["2027-10-20", "2028-02-10", "2028-06-01", "2028-10-20", "2029-02-10"]
  next = marks.find_where(mark => date(mark) > today) else panic("2029 is later")
  (from, to) = (date(marks[next - 1]), date(marks[next]))
  part = F64(time.days_between(from, today)) / F64(time.days_between(from, to))
  expected =
    (kg + blend(by_level[(next + 1) % 3], by_level[(next + 2) % 3], part)).clamp(0.0, 400.0)

  error = F64(curve.grow(today, Kg.units(grams))) - expected
  expect -0.001_000_1 < error < 0.000_000_1
}

type Gap = Int where 1 <= it <= 200_000
type Gaps = List<Gap> where 1 <= it.size <= 4
type Rows = List<(TimeOfYear, [Figure; 5])> where 1 <= it.size <= 5
type Percent = Int where 0 <= it <= 120

// Here the table's size, levels and dates are drawn too. The model walks a leap year's calendar.
test "growth follows any table" (
  gaps: Gaps,
  starts_at_zero: Bool,
  rows: Rows,
  today: Date,
  percent: Percent,
) {
  levels = List.filled_by(gaps.size + 1, n => Weight(Kg.units(gaps[..n].sum())))
  skipped = if starts_at_zero { 0 } else { 1 }
  var seasons = rows.map(((on, figures)) => Season {
    on,
    growth: figures[skipped..levels.size].map(kg => Growth(kg)),
  })

  seasons.sort_by(each => "{each.on}")
  seasons.dedup_by(each => "{each.on}")
  curve = Curve(levels[skipped..], seasons)

  top = levels[levels.size - 1]
  biomass = Weight(Kg.units(top.units * percent / 100))
  (earlier, since) = walk_to_season(seasons, today, 0, -1)
  (later, until) = walk_to_season(seasons, today, 1, 1)
  growth = blend(
    row_growth(levels, earlier, min(biomass, top)),
    row_growth(levels, later, min(biomass, top)),
    F64(since) / F64(since + until),
  )

  expected = (F64(biomass) + growth).clamp(0.0, F64(max(biomass, top)))
  expect -0.001_000_1 < F64(curve.grow(today, biomass)) - expected < 0.000_000_1
}

// Returns the first season that's met in steps of a day, and how many days away it is.
fn walk_to_season(seasons: [Season], from: Date, nearest: Int, step: Int) -> (Season, Int) {
  year = date("2028-01-01").through(date("2028-12-31"))
  start = year.find(Date { ..from, year: 2028 }) else panic("a leap year has every date")
  for days in nearest..=366 {
    there = year[(start + days * step).floor_mod(366)]
    on = TimeOfYear { month: there.month, day: there.day }
    if seasons.first_where(each => each.on == on) is some(found) { return (found, days) }
  }

  panic("a curve has a season")
}

// `levels` begins with 0 kg, where a row that has no figure for it has no growth.
fn row_growth(levels: [Weight], row: Season, biomass: Weight) -> F64 {
  figures = List.filled(levels.size - row.growth.size, 0.0) + row.growth.map(kg => F64(kg))
  var at = 1
  while levels[at] < biomass { at += 1 }
  part = F64(biomass - levels[at - 1]) / F64(levels[at] - levels[at - 1])
  blend(figures[at - 1], figures[at], part)
}

fn blend(from: F64, to: F64, part: F64) -> F64 { from + (to - from) * part }

// The rows and levels that are added lie on the small table's own straight lines.
test "a finer table of the same curve gives the same growth" (today: Date, grams: Biomass) {
  levels: List<Weight> = each(
    List.filled_by(101, n => Weight(3 * n)),
    List.filled_by(18, n => Weight(n * n)) + [Weight(300)],
  )

  dates = date("2028-03-01").through(date("2028-12-31"))
  rows = List.filled_by(dates.size, n => Season {
    on: TimeOfYear { month: dates[n].month, day: dates[n].day },
    growth: levels.map(level => Growth(Kg.units(level.units / 1000 * n))),
  })

  coarse = Curve([0, 300], [season("03-01", [0, 0]), season("12-31", [0, 91.5])])
  expect Curve(levels, rows).grow(today, Kg.units(grams)) == coarse.grow(today, Kg.units(grams))
}
