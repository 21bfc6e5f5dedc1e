// Checks the column `bags` of a file of cuts. The crew goes by that column, so a slip there would
// take what the check of the plan never saw.
import csv
import ../weight { Weight }
import ./mistakes { FormatError }

data BagCount { kg: Weight, bags: Count }
type Count = Int where it >= 0

BagCount is csv.Csv

// Grams over bags, in lowest terms, so that equal weights per bag are equal pairs.
fn BagCount.per_bag(self) -> (Int, Int) {
  require @bags > 0

  common = @kg.units.gcd(@bags)
  (@kg.units / common, @bags / common)
}

// The lines so far whose cell isn't empty, by what they hold.
pub type BagColumn {
  not_whole: List<Size> = [],
  half_zero: List<Size> = [],  // Either the bags or the kg are 0, but not both.
  by_weight_per_bag: Map<(Int, Int), List<Size>> = Map(),
}

pub fn BagColumn.new() -> BagColumn { BagColumn {} }

// The row's kg has to be a weight.
pub fn BagColumn.add(edit self, row: csv.Reader) {
  if row.get("bags") is none | some("") { return }
  count = row.decode<BagCount>() catch _ {
    @not_whole.push(row.line)
    return
  }

  if (count.bags == 0) != (count.kg == 0) {
    @half_zero.push(row.line)
  } else if count.bags > 0 {
    @by_weight_per_bag.get_or_insert(count.per_bag(), []).push(row.line)
  }
}

// Fails with each rule that the column breaks, and the lines at fault.
pub fn BagColumn.check(self) {
  var faults = fault_on(@not_whole, "must be empty or a whole number")
    + fault_on(@half_zero, "must be 0 exactly when kg is 0")

  // The slips are likeliest to be the rows that differ from most of the others.
  groups = @by_weight_per_bag.values().sorted_by(lines => -lines.size)
  if groups.size > 1 {
    unusual = groups[1..].flat_map(lines => lines).sorted()
    faults += fault_on(unusual, "must give the same weight per bag as line {groups[0][0]}")
  }

  if not faults.is_empty() { fail FormatError { message: "bags: {faults.join("; ")}" } }
}

fn fault_on(lines: [Size], rule: Str) -> List<Text> {
  if lines.is_empty() { return [] }
  ["{rule}, on {lines.map(line => "line {line}").join(" and ")}"]
}
