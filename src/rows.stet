// Splits the input into rows of cells, and refuses a row whose quotes may have swallowed a pass.
// Two stray quotes, such as ditto marks, are valid CSV for one cell that holds all between them.
import csv
import ./pass { Kind }

// A mistake in the input.
pub data Invalid { line: Int, message: Text }

// What's ignored around a cell or a heading, as by csv's `trim_cells`.
pub const padding = ascii_set(" \t")

// `reader` has the headings and the latest row, whose quotes have been checked.
pub type Rows { text: Str, pub readonly reader: csv.Reader, pub readonly header_line: Int }

pub fn Rows.of(text: Str) -> Rows {
  reader = csv.named_reader(text, ',') catch e { fail blame(text, e) }
  header_line = reader.line
  check_quotes(reader.names, header_line)
  Rows { text, reader, header_line }
}

// Moves on to the next row, or returns false if there are no more.
pub fn Rows.next(edit self) -> Bool {
  has_row = @reader.next() catch e { fail blame(@text, e) }
  if has_row { check_quotes(@reader.row, @reader.line) }
  has_row
}

// Names the mistake in a row that csv refused. Stray quotes in different columns leave a row of the
// wrong length, and csv only gives that row's cells to a reader with no header. So the text is read
// again up to there, which never happens for input that's accepted.
fn blame(text: Str, error: csv.ParseError) -> Invalid {
  var reader = csv.reader(text, ',')
  while (reader.next() catch _ { false }) and reader.line <= error.line {
    check_quotes(reader.row, reader.line) catch swallowed { return swallowed }
  }

  Invalid { line: error.line, message: "{error.kind.message()}" }
}

fn check_quotes(cells: [Text], line: Int) {
  if cells.any(cell => may_hold_a_pass(cell)) {
    fail Invalid { line, message: "a quote may have swallowed a pass" }
  }
}

fn may_hold_a_pass(cell: Str) -> Bool {
  if not cell.has('\n') { return false }

  pieces = cell.replace("\r\n", ",").replace("\n", ",")
  pieces.split(',').any(piece => Kind.from_name(piece.trim_chars(padding)) is not none)
}
