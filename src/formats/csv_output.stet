// Writes plans and projections as CSV.
import csv
import time { Date }
import ../bags { Bag, count_bags }
import ../cuts { Cut }
import ../projection { Projection }

// With a bag, a last column has each cut's number of bags, which has to be whole.
pub fn write_plan(cuts: [Cut], bag: Bag? = none) -> Text {
  // A plan is read back, so each bed's name has to stay exactly as it is.
  var writer = csv.Writer.for_programs(',', line_ending: :lf)
  for name in ["date", "bed", "kg"] { writer.write_cell(name) }
  if bag is not none { writer.write_cell("bags") }
  writer.end_row()
  for cut in cuts {
    for cell in ["{cut.date}", cut.bed, "{cut.kg}"] { writer.write_cell(cell) }
    if bag is some(one) {
      writer.write_cell(
        "{count_bags(cut.kg, one) else panic("a cut isn't a whole number of bags")}"
      )
    }

    writer.end_row()
  }

  writer.take_text()
}

// There's a row for each of the projected dates, and a column for each bed.
pub fn write_projections(projections: [Projection], dates: [Date]) -> Text {
  // This is only for a spreadsheet, which would run a name such as =seal unless it has a ' in
  // front.
  var writer = csv.Writer.for_people(',', line_ending: :lf)
  writer.write_cell("date")
  for projection in projections { writer.write_cell(projection.bed) }
  writer.end_row()
  for n, date in dates {
    writer.write_cell("{date}")
    for projection in projections { writer.write_cell("{projection.biomass[n]}") }
    writer.end_row()
  }

  writer.take_text()
}
