import ../samples { cut, spell }
import ../weight { Kg }
import ./csv_output { write_plan }

fn plan_mistake(text: Str) -> Text {
  _ = read_plan(text) catch e { return e.message }
  "none"
}

fn days_mistake(text: Str) -> Text {
  _ = read_working_days(text) catch e { return e.message }
  "none"
}

test "a column that's given twice is refused, and so is a row with a cell too many" {
  expect plan_mistake("date,bed,kg,kg\n2027-03-01,a,1,900\n")
    .starts_with("two columns have the same name")
  expect plan_mistake("date,bed,kg\n2027-03-01,a,1,900\n")
    .starts_with("a row has a different number of cells")
}

test "a plan's columns are found by name" {
  expect read_plan("bed,crew,kg,date\r\na,Ann,1.5,2027-03-02\r\n") == [cut(1, "a", 1.5)]
}

test "a mistake in a plan is refused, and pointed out" {
  expect plan_mistake("date,bed,kg\n2027-03-01,a,-1\n")
    == "kg: must be 0 to 1000000000000, on line 2"
  expect plan_mistake("date,bed,kg\n1/3/27,a,1\n").starts_with("date: must be a date")
  expect plan_mistake("date,bed\n2027-03-01,a\n").starts_with("kg: there's no column")
}

test "a file with no header isn't taken for a plan with no cuts" {
  expect plan_mistake(each("2027-03-01,a,900\n", "")).starts_with("date: there's no column")
}

test "a missing column is refused on the header's own line, with or without rows" {
  expect plan_mistake("\n\ndate,bed\n{each("", "2027-03-01,a\n")}")
    == "kg: there's no column with this name, on line 3"
}

test "a plan reads back as it was written" (cuts: List<Cut>) {
  expect read_plan(write_plan(cuts)) == cuts
}

test "a plan in bags has a last column for them, and reads back" {
  cuts = [cut(0, "a, north", 500), cut(1, "b", 12.5)]
  written = write_plan(cuts, 12.5)
  expect written == "date,bed,kg,bags\n2027-03-01,\"a, north\",500.000,40\n2027-03-02,b,12.500,1\n"
  expect read_plan(written) == cuts
  expect plan_mistake(written.replace(",40", ",7")).starts_with("bags: ")
}

test "the columns of working days are found by name, and the rows may be in any order" {
  text = "kg,tide,through,from\r\n1.5,low,2027-03-09,2027-03-08\r\n0,,2027-03-01,2027-03-01\r\n"
  expect read_working_days(text).spells == [spell(0, 0, 0), spell(7, 8, 1.5)]
  expect read_working_days("from,through,kg\n").spells == []
}

test "a mistake in the working days is refused, and pointed out" {
  header = "from,through,kg\n"
  expect days_mistake("{header}2027-03-05,2027-03-04,1\n")
    == "the row from 2027-03-05 ends earlier, on 2027-03-04"
  expect days_mistake("{header}2027-03-05,2027-03-09,1\n2027-03-01,2027-03-07,1\n")
    == "two rows share the day 2027-03-05"
  expect days_mistake("{header}2027-03-05,2027-03-05,-1\n")
    == "kg: must be 0 to 1000000000000, on line 2"
  expect days_mistake("{header}2027-03-05,2027-03-05,0.0001\n").contains("at most 3 decimal places")
  expect days_mistake("from,through,kg,kg\n").starts_with("two columns have the same name")
  expect days_mistake(each("2027-03-01,2027-03-02,9\n", "")).starts_with("from: there's no column")
}

// What someone might type in a spare column.
table Note   | typed: Str {
  blank      | ""
  plain      | "Tern"
  quoted     | `"Tern, ""the old one"""`
  ditto      | `"`
  inches     | `5"`
  left_open  | `"Tern`
  after_mark | `,Tern"`
}

table LineEnd | typed: Str {
  lf          | "\n"
  crlf        | "\r\n"
  cr          | "\r"
}

data TypedLine { before: Note?, after: Note, end: LineEnd }

// The first line is the header. A spare column that has no note drawn has a plain one.
fn typed_file(lines: [TypedLine], cells: [Text]) -> Text {
  var text = ""
  for at, line in lines {
    text.add("{line.before?.typed else "x"},{cells[at]},{line.after.typed}{line.end.typed}")
  }

  text
}

test "whatever is typed in spare columns, every cut is read or the file is refused" (
  lines: [TypedLine; 3],
) {
  text = typed_file(lines, ["date,bed,kg", "2027-03-01,a,1", "2027-03-02,b,2"])
  cuts = read_plan(text) catch _ { return }
  expect cuts == [cut(0, "a", 1), cut(1, "b", 2)]
}

test "whatever is typed in spare columns, every working day is read or the file is refused" (
  lines: [TypedLine; 3],
) {
  rows: List<Text> = ["from,through,kg", "2027-03-01,2027-03-01,1", "2027-03-02,2027-03-03,2"]
  days = read_working_days(typed_file(lines, rows)) catch _ { return }
  expect days.spells == [spell(0, 0, 1), spell(1, 2, 2)]
}

data BrokenRow { in_bed: Bool, in_note: Bool, has_blank_line: Bool }

test "only a bed's name may have a line break, and a refusal gives the line of the first other" (
  rows: [BrokenRow; 3],
  is_crlf: Bool,
) {
  end = if is_crlf { "\r\n" } else { "\n" }
  var text = "date,bed,note,kg{end}", cuts = List<Cut>(), fault: Int? = none
  for row in rows {
    name: Text = if row.in_bed { "a{end}b" } else { "a" }
    if row.has_blank_line { text.add(end) }
    text.add("2027-03-01,\"{name}\",")
    if row.in_note and fault is none { fault = text.count("\n") + 1 }
    text.add("\"low{if row.in_note { end } else { " " }}tide\",1{end}")
    cuts.push(cut(0, name, 1))
  }

  if fault is some(line) {
    expect plan_mistake(text).contains("the end of line {line},")
  } else {
    expect read_plan(text) == cuts
  }
}

test "a column named bed is a spare one in the working days" {
  expect days_mistake("from,through,kg,bed\n2027-03-01,2027-03-01,1,\"a\nb\"\n")
    .contains("the end of line 2,")
}

test "a ditto mark is pointed out if it's alone, or if another cell's quote closes it" {
  later_row = each(`2027-03-02,b,2,Tern`, `2027-03-02,b,2,"Tern"`, `2027-03-02,b,",Tern`)
  expect plan_mistake("date,bed,kg,boat\n2027-03-01,a,1,\"\n{later_row}\n").contains("line 2")
}

test "a ditto mark that a later cell's quote closes is reported with both lines" {
  expect plan_mistake("date,bed,kg,boat\n2027-03-01,a,1,\"\n\n2027-03-02,b,2,\"Tern\"\n")
    == "there's text after a cell's closing quote, on line 4"
      + " (a quote inside a quoted cell has to be doubled), after a quote that opens on line 2"
}

// Small figures often give the same weight per bag, which needn't be a whole number of grams.
type Small = Int where 0 <= it <= 4

data BaggedRow { grams: Small, bags: Small? }

fn may_go_together(a: BaggedRow, b: BaggedRow) -> Bool {
  (a_bags, b_bags) = (a.bags else return true, b.bags else return true)
  (a.grams == 0) == (a_bags == 0) and a.grams * b_bags == b.grams * a_bags
}

fn all_go_together(rows: [BaggedRow]) -> Bool {
  rows.all(a => rows.all(b => may_go_together(a, b)))
}

test "cuts are read exactly when their bags agree, and the rows that a refusal spares do" (
  rows: [BaggedRow; 4],
  count: Small,
) {
  (gram_scale, bag_scale) = each((1, 1), (250_000_000_000_000, 2_000_000_000_000_000_003))
  var text = "bags,date,bed,kg\n", cuts = List<Cut>()
  for row in rows[..count] {
    kg = Kg.units(row.grams * gram_scale)
    text.add("{row.bags.map(bags => "{bags * bag_scale}") else ""},2027-03-01,a,{kg}\n")
    cuts.push(cut(0, "a", kg))
  }

  if all_go_together(rows[..count]) {
    expect read_plan(text) == cuts
    return
  }

  mistake = plan_mistake(text)
  expect mistake.starts_with("bags: ")
  var spared = List<BaggedRow>()
  for at, row in rows[..count] {
    if not mistake.contains("line {at + 2}") { spared.push(row) }
  }

  expect all_go_together(spared)
}

test "a refusal of bags gives each line at fault, going by the commonest weight per bag" {
  cells = ["9,1", "50,2", "1,x", "0,3", "75,3", "1,1.5", "24.999,1", "5,0", "7,"]
  rows = cells[..].map(each => "2027-03-01,a,{each}\n").join("")
  expect plan_mistake("date,bed,kg,bags\n{rows}")
    == [
      "bags: must be empty or a whole number, on line 4 and line 7",
      "must be 0 exactly when kg is 0, on line 5 and line 9",
      "must give the same weight per bag as line 3, on line 2 and line 8",
    ].join("; ")
}

test "a spreadsheet's blank rows and whole numbers are read, and working days have no bags" {
  expect read_plan("date,bed,kg,bags\n2027-03-01,a,50,2.0\n,,,\n2027-03-02,a,75, 3\n")
    == [cut(0, "a", 50), cut(1, "a", 75)]
  expect days_mistake("from,through,kg,bags\n2027-03-01,2027-03-01,1,many\n") == "none"
}
