// Reads plans and working days from CSV.
import ../crew { Spell, WorkingDays }
import ../cuts { Cut }
import ./bag_column { BagColumn }
import ./csv_rows { read_rows }
import ./mistakes { FormatError }

// The columns date, bed and kg may be in any order. Others are ignored, but bags has to agree with
// kg.
pub fn read_plan(text: Str) -> List<Cut> {
  var bags = BagColumn()
  cuts = read_rows<Cut>(text, multiline_column: "bed", row => bags.add(row))
  bags.check()
  cuts
}

// The columns from, through and kg are read as a plan's are.
pub fn read_working_days(text: Str) -> WorkingDays {
  spells = read_rows<Spell>(text, multiline_column: none, _ => {})
  WorkingDays(spells) catch e { fail FormatError { message: e.text() } }
}
