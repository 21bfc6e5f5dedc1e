// What a curve can never promise, stated without the words that define the interpolation.
import time { Date }
import ../curve { Curve }
import ../weight { Growth, Weight }

// With a negative `most`, this says that dieback isn't overlooked.
pub proof fn no_bed_outgrows_its_table(curve: Curve, date: Date, biomass: Weight, most: Growth) {
  require every season in curve.seasons {
    every figure in season.growth { figure <= most }
  }

  claim curve.grow(date, biomass) <= max(biomass + most, 0)
}

pub proof fn a_figure_means_what_it_says(curve: Curve, row: Size, column: Size, date: Date) {
  require row < curve.seasons.size, column < curve.levels.size
  require date.month == curve.seasons[row].on.month, date.day == curve.seasons[row].on.day

  spec grown = curve.levels[column] + curve.seasons[row].growth[column]
  claim if 0 <= grown <= curve.levels[curve.levels.size - 1] {
    curve.grow(date, curve.levels[column]) == grown
  }
}
