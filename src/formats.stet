// Reads a shore from JSON, reads plans and working days from CSV, and writes plans and projections
// as CSV.
import csv
import json { Json }
import time { Date }
import ./bags { Bag, count_bags }
import ./crew { Spell, WorkingDays }
import ./curve { Curve, Season }
import ./cuts { Cut }
import ./projection { Projection }
import ./shore { Bed, Shore }
import ./weight { Weight }

data ShoreFile is Json { surveyed_on: Date, curves: Map<Text, CurveEntry>, beds: List<BedEntry> }
data CurveEntry { biomass: List<Weight>, seasons: List<Season> }

data BedEntry {
  name: Text,
  neighbors: List<Text>,
  biomass: Weight,
  floor: Weight,
  recovery_days: Size,
  last_cut: Date?,
  curve: Text,
}

// The message says where the mistake is.
pub data FormatError { message: Text }

pub fn read_shore(text: Str) -> Shore {
  // A misspelled `last_cut` has to be refused, or that bed's neighbors would be opened too soon.
  file = json.decode_strict<ShoreFile>(text) catch e { fail FormatError { message: "{e}" } }

  var curves = Map<Text, Curve>()
  for name, entry in file.curves {
    curves[name] = Curve(entry.biomass, entry.seasons) catch e {
      fail FormatError { message: "curve {name}: {e.message}" }
    }
  }

  beds = file.beds.map(entry => entry.to_bed(curves))
  Shore(file.surveyed_on, beds) catch e { fail FormatError { message: e.text() } }
}

fn BedEntry.to_bed(self, curves: Map<Text, Curve>) -> Bed {
  curve = curves.get(@curve)
    else fail FormatError { message: "{@name} uses the curve {@curve}, which isn't given" }

  Bed {
    name: @name,
    neighbors: @neighbors,
    biomass: @biomass,
    floor: @floor,
    recovery_days: @recovery_days,
    last_cut: @last_cut,
    curve,
  }
}

// The columns date, bed and kg may be in any order. Others are ignored, but bags has to agree with
// kg.
pub fn read_plan(text: Str) -> List<Cut> {
  check_line_breaks(text, allowed_in: "bed")
  cuts = csv.decode<Cut>(text, ',') catch e { fail FormatError { message: "{e}" } }
  faults = bag_faults(text) catch _ { panic("these rows were just read") }
  if not faults.is_empty() { fail FormatError { message: "bags: {faults.join("; ")}" } }
  cuts
}

data BagCount { kg: Weight, bags: Count }
type Count = Int where it >= 0

BagCount is csv.Csv

// Grams over bags, in lowest terms, so that equal weights per bag are equal pairs.
fn BagCount.per_bag(self) -> (Int, Int) {
  require @bags > 0

  common = @kg.units.gcd(@bags)
  (@kg.units / common, @bags / common)
}

// The crew goes by the column bags, so a slip there would take what the check never saw. Returns
// each rule that it breaks, with the lines at fault.
fn bag_faults(text: Str) -> List<Text> {
  var reader = csv.named_reader(text, ',')
  var not_whole = List<Size>(), half_zero = List<Size>(), by_weight = Map<(Int, Int), List<Size>>()
  while reader.next() {
    if reader.get("bags") is none | some("") { continue }
    count = reader.decode<BagCount>() catch _ {
      not_whole.push(reader.line)
      continue
    }

    if (count.bags == 0) != (count.kg == 0) {
      half_zero.push(reader.line)
    } else if count.bags > 0 {
      by_weight.get_or_insert(count.per_bag(), []).push(reader.line)
    }
  }

  var faults = fault_on(not_whole, "must be empty or a whole number")
    + fault_on(half_zero, "must be 0 exactly when kg is 0")

  // The slips are likeliest to be the rows that differ from most of the others.
  groups = by_weight.values().sorted_by(lines => -lines.size)
  if groups.size > 1 {
    unusual = groups[1..].flat_map(lines => lines).sorted()
    faults += fault_on(unusual, "must give the same weight per bag as line {groups[0][0]}")
  }

  faults
}

fn fault_on(lines: [Size], rule: Str) -> List<Text> {
  if lines.is_empty() { return [] }
  ["{rule}, on {lines.map(line => "line {line}").join(" and ")}"]
}

// The columns from, through and kg are read as a plan's are.
pub fn read_working_days(text: Str) -> WorkingDays {
  check_line_breaks(text)
  spells = csv.decode<Spell>(text, ',') catch e { fail FormatError { message: "{e}" } }
  WorkingDays(spells) catch e { fail FormatError { message: e.text() } }
}

// CSV lets a quoted cell run over a line's end, so two ditto marks would swallow the rows up to the
// second. Only a bed's name may do that, since one that swallowed a row is an unknown bed.
fn check_line_breaks(text: Str, allowed_in: Str? = none) {
  var reader = csv.reader(text, ','), header: List<Text>? = none
  while reader.next() catch e { fail unreadable(text, e) } {
    var line = reader.line
    for at, cell in reader.row {
      is_allowed = allowed_in is some(name) and header?.get(at) == name
      if not is_allowed and (cell.has('\n') or cell.has('\r')) {
        fail FormatError {
          message: "a quoted cell runs over the end of line {line}, as only a bed's name may",
        }
      }

      line += cell.count("\n")
    }

    if header is none { header = reader.row }
  }
}

// If a later cell's quote closes a ditto mark, the reader only points at that later line.
fn unreadable(text: Str, mistake: csv.ParseError) -> FormatError {
  _ = csv.rows(text.lines().first_items(mistake.line - 1).join("\n"), ',') catch unclosed {
    return FormatError { message: "{mistake}, after a quote that opens on line {unclosed.line}" }
  }

  FormatError { message: "{mistake}" }
}

// With a bag, a last column has each cut's number of bags, which has to be whole.
pub fn write_plan(cuts: [Cut], bag: Bag? = none) -> Text {
  var writer = csv.Writer.for_programs(',', line_ending: :lf)
  for name in ["date", "bed", "kg"] { writer.write_cell(name) }
  if bag is not none { writer.write_cell("bags") }
  writer.end_row()
  for cut in cuts {
    for cell in ["{cut.date}", cut.bed, "{cut.kg}"] { writer.write_cell(cell) }
    if bag is some(one) {
      writer.write_cell(
        "{count_bags(cut.kg, one) else panic("a cut isn't a whole number of bags")}"
      )
    }

    writer.end_row()
  }

  writer.take_text()
}

// There's a row for each of the projected dates, and a column for each bed.
pub fn write_projections(projections: [Projection], dates: [Date]) -> Text {
  var writer = csv.Writer.for_people(',', line_ending: :lf)
  writer.write_cell("date")
  for projection in projections { writer.write_cell(projection.bed) }
  writer.end_row()
  for n, date in dates {
    writer.write_cell("{date}")
    for projection in projections { writer.write_cell("{projection.biomass[n]}") }
    writer.end_row()
  }

  writer.take_text()
}
