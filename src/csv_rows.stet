// Reads a CSV sheet row by row, whatever its columns are.
import csv

// The message says which line is at fault. The rows above it have already been passed on.
pub data BadSheet { message: Text }

fn BadSheet.new(message: Str) -> BadSheet { BadSheet { message } }

pub BadSheet is Shown {
  fn text(self) -> Text { @message }
}

// Whether a quoted cell may have a line break. Two stray quote marks, such as dittos, make one such
// cell of all the rows between them.
pub type LineBreaks = allow_line_breaks | refuse_line_breaks

pub fn for_each_row<Row: csv.Csv + Owned, E: Shown>(
  sheet: Str,
  breaks: LineBreaks,
  add: fn(Row) fails E,
) {
  var reader = read_header(sheet, breaks, csv.column_names<Row>()) catch e { fail BadSheet("{e}") }
  while (next_row<Row>(edit reader, breaks) catch e { fail BadSheet("{e}") }) is some(row) {
    add(row) catch e { fail BadSheet("{e}, on line {reader.line}") }
  }
}

// Every column is needed, so that a misspelled heading can't hide the disqualifications.
fn read_header(sheet: Str, breaks: LineBreaks, columns: [Text]) -> csv.Reader {
  from sheet

  // The headings are first checked as any row is, before they're trimmed or compared.
  var headings = csv.reader(sheet, ',')
  _ = advance(edit headings, breaks)

  var reader = csv.named_reader(sheet, ',')
  reader.rename_columns(name => name.trim().lower_ascii())
  for column in columns {
    if not reader.names.has(column) { fail BadSheet("there's no column named {column}") }
  }

  reader
}

fn next_row<Row: csv.Csv + Owned>(edit reader: csv.Reader, breaks: LineBreaks) -> Row? {
  while advance(edit reader, breaks) {
    if reader.row.all(cell => cell.is_blank()) { continue }
    return reader.decode<Row>(csv.RecordOptions { trim_cells: true })
  }

  none
}

fn advance(edit reader: csv.Reader, breaks: LineBreaks) -> Bool {
  if breaks is :allow_line_breaks { return reader.next() }

  // A line break among the cells that were read is the likely cause of any fault that follows it.
  has_row = reader.next() catch e {
    check_one_line(reader)
    fail e
  }

  check_one_line(reader)
  has_row
}

fn check_one_line(reader: csv.Reader) {
  if reader.row.any(cell => cell.has('\n') or cell.has('\r')) {
    fail BadSheet(
      "a cell has a line break in it, perhaps from a stray quote mark, on line {reader.line}"
    )
  }
}
