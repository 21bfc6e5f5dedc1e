// Reads the rows of a CSV file as records, and makes sure that no quote has hidden one.
import csv
import ./mistakes { FormatError }

// Only cells under `multiline_column` may run over a line's end. `on_row` gets the reader at each
// row that's read, to look at the columns that the record doesn't have.
pub fn read_rows<T: csv.Csv + Owned>(
  text: Str,
  multiline_column: Str?,
  on_row: fn(csv.Reader),
) -> List<T> {
  // This has a pass of its own, since a stray quote makes later rows look wrong, and so has to be
  // reported before any of them.
  check_quotes(text, multiline_column)
  decode_rows<T>(text, on_row) catch e { fail FormatError { message: "{e}" } }
}

// This reads what `csv.decode` would, but that has no way to look at each row.
fn decode_rows<T: csv.Csv + Owned>(text: Str, on_row: fn(csv.Reader)) -> List<T> {
  var reader = csv.named_reader(text, ',')

  // Decoding the header alone refuses a missing column, even in a file with no rows.
  var records = csv.decode<T>(first_lines(text, reader.line), ',')
  while reader.next() {
    // A spreadsheet saves a blank row as its commas.
    if reader.row.all(cell => cell.is_empty()) { continue }
    records.push(reader.decode<T>())
    on_row(reader)
  }

  records
}

// CSV lets a quoted cell run over a line's end, so two ditto marks would swallow the rows up to the
// second. Only a bed's name may do that, since one that swallowed a row is an unknown bed.
fn check_quotes(text: Str, multiline_column: Str?) {
  var reader = csv.reader(text, ','), header: List<Text>? = none
  while reader.next() catch e { fail FormatError { message: explain(text, e) } } {
    var line = reader.line
    for at, cell in reader.row {
      is_allowed = multiline_column is some(name) and header?.get(at) == name
      if not is_allowed and (cell.has('\n') or cell.has('\r')) {
        fail FormatError {
          message: "a quoted cell runs over the end of line {line}, as only a bed's name may",
        }
      }

      line += cell.count("\n")
    }

    if header is none { header = reader.row }
  }
}

// The reader gives the line on which it got stuck, but the slip may be on an earlier one. A ditto
// mark on line 2 opens a cell, which runs on to the next quote. If that's the first of "Tern" on
// line 5, the reader blames the text after it. So the message adds where such a cell began.
fn explain(text: Str, mistake: csv.ParseError) -> Text {
  start = open_quote_line(first_lines(text, mistake.line - 1)) else return "{mistake}"
  "{mistake}, after a quote that opens on line {start}"
}

// If the text ends inside a quoted cell, returns the line on which that begins. It has to be valid
// CSV otherwise.
fn open_quote_line(text: Str) -> Size? {
  _ = csv.rows(text, ',') catch unclosed { return unclosed.line }
  none
}

fn first_lines(text: Str, count: Int) -> Str {
  var rest = text
  for _ in 0..count { rest = rest.cut('\n').1 else return text }
  text[..text.size - rest.size]
}
