// Reads plans and working days from CSV.
import csv
import ../crew { Spell, WorkingDays }
import ../cuts { Cut }
import ../weight { Weight }
import ./mistakes { FormatError }

// The columns date, bed and kg may be in any order. Others are ignored, but bags has to agree with
// kg.
pub fn read_plan(text: Str) -> List<Cut> {
  check_line_breaks(text, allowed_in: "bed")
  cuts = csv.decode<Cut>(text, ',') catch e { fail FormatError { message: "{e}" } }
  faults = bag_faults(text) catch _ { panic("these rows were just read") }
  if not faults.is_empty() { fail FormatError { message: "bags: {faults.join("; ")}" } }
  cuts
}

data BagCount { kg: Weight, bags: Count }
type Count = Int where it >= 0

BagCount is csv.Csv

// Grams over bags, in lowest terms, so that equal weights per bag are equal pairs.
fn BagCount.per_bag(self) -> (Int, Int) {
  require @bags > 0

  common = @kg.units.gcd(@bags)
  (@kg.units / common, @bags / common)
}

// The crew goes by the column bags, so a slip there would take what the check never saw. Returns
// each rule that it breaks, with the lines at fault.
fn bag_faults(text: Str) -> List<Text> {
  var reader = csv.named_reader(text, ',')
  var not_whole = List<Size>(), half_zero = List<Size>(), by_weight = Map<(Int, Int), List<Size>>()
  while reader.next() {
    if reader.get("bags") is none | some("") { continue }
    count = reader.decode<BagCount>() catch _ {
      not_whole.push(reader.line)
      continue
    }

    if (count.bags == 0) != (count.kg == 0) {
      half_zero.push(reader.line)
    } else if count.bags > 0 {
      by_weight.get_or_insert(count.per_bag(), []).push(reader.line)
    }
  }

  var faults = fault_on(not_whole, "must be empty or a whole number")
    + fault_on(half_zero, "must be 0 exactly when kg is 0")

  // The slips are likeliest to be the rows that differ from most of the others.
  groups = by_weight.values().sorted_by(lines => -lines.size)
  if groups.size > 1 {
    unusual = groups[1..].flat_map(lines => lines).sorted()
    faults += fault_on(unusual, "must give the same weight per bag as line {groups[0][0]}")
  }

  faults
}

fn fault_on(lines: [Size], rule: Str) -> List<Text> {
  if lines.is_empty() { return [] }
  ["{rule}, on {lines.map(line => "line {line}").join(" and ")}"]
}

// The columns from, through and kg are read as a plan's are.
pub fn read_working_days(text: Str) -> WorkingDays {
  check_line_breaks(text)
  spells = csv.decode<Spell>(text, ',') catch e { fail FormatError { message: "{e}" } }
  WorkingDays(spells) catch e { fail FormatError { message: e.text() } }
}

// CSV lets a quoted cell run over a line's end, so two ditto marks would swallow the rows up to the
// second. Only a bed's name may do that, since one that swallowed a row is an unknown bed.
fn check_line_breaks(text: Str, allowed_in: Str? = none) {
  var reader = csv.reader(text, ','), header: List<Text>? = none
  while reader.next() catch e { fail unreadable(text, e) } {
    var line = reader.line
    for at, cell in reader.row {
      is_allowed = allowed_in is some(name) and header?.get(at) == name
      if not is_allowed and (cell.has('\n') or cell.has('\r')) {
        fail FormatError {
          message: "a quoted cell runs over the end of line {line}, as only a bed's name may",
        }
      }

      line += cell.count("\n")
    }

    if header is none { header = reader.row }
  }
}

// If a later cell's quote closes a ditto mark, the reader only points at that later line.
fn unreadable(text: Str, mistake: csv.ParseError) -> FormatError {
  _ = csv.rows(text.lines().first_items(mistake.line - 1).join("\n"), ',') catch unclosed {
    return FormatError { message: "{mistake}, after a quote that opens on line {unclosed.line}" }
  }

  FormatError { message: "{mistake}" }
}
