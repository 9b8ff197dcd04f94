// Reads a pass from each row of the input, and refuses a row whose cells don't make one.
import csv
import ./day { Interval }
import ./names { Name }
import ./pass { Kind, Pass }
import ./rows { Invalid, Rows, padding }

data Row { station: Name, mission: Name, kind: Text, start: Int, end: Int }
Row is csv.Csv

spec fn Row.spells(self, pass: Pass) -> Bool {
  @station == pass.station
    and @mission == pass.mission
    and @kind == pass.kind.name
    and @start == pass.interval.start
    and @end == pass.interval.end
}

// The passes that the call has read so far, in order.
pub spec fn passes_read() -> [Pass] { next_pass.calls.filter_map(call => call.result else none) }

pub fn next_pass(edit rows: Rows) -> Pass? {
  // No row is skipped, and a pass has just what its row says. Only a row that csv has refused is
  // read again.
  claim csv.Reader.next.calls.size == 1 or (fails and csv.Reader.next failed _)
  claim if succeeds and result is none { csv.Reader.next returned false }
  claim if succeeds and result is some(pass) {
    last csv.Reader.decode<Row> returned row and row.spells(pass)
  }

  if not rows.next() { return none }
  row = decode(rows)
  line = rows.reader.line
  kind = Kind.from_name(row.kind)
    else fail Invalid { line, message: "kind: must be request or grant" }
  if row.end < row.start {
    fail Invalid { line, message: "the end is before the start" }
  }

  interval = Interval { start: row.start, end: row.end }
  Pass { station: row.station, mission: row.mission, kind, interval }
}

fn decode(rows: Rows) -> Row {
  rows.reader.decode<Row>(csv.RecordOptions { trim_cells: true }) catch e {
    // A missing or repeated heading only comes to light here, but it's the header's mistake.
    line = if has_one_heading(rows.reader.names, e.column) { e.line } else { rows.header_line }
    fail Invalid { line, message: "{e.column}: {e.message}" }
  }
}

fn has_one_heading(headings: [Text], column: Str) -> Bool {
  headings.count(heading => heading.trim_chars(padding) == column.trim_chars(padding)) == 1
}
