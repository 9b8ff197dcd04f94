// The input's columns and cells, and the line that a mistake in them is blamed on.
import server/scenarios { run_command }
import ./helpers { header, mistake_in }
import ./main { refusal, with_tool }
import ./schedule { read }

test "columns are found by name, and others are ignored" {
  expect read("\u{feff}end,start,note,kind,mission,station\r\n2,1,late,grant,Aqua,Troll\r\n")
    == read(header + "Troll,Aqua,grant,1,2\n")
}

test "a line that starts with # is a pass" {
  expect read(header + "#Troll,Aqua,grant,0,600\n").map(station => station.name) == ["#Troll"]
}

test "extra headings that differ in their spaces aren't repeats" {
  expect mistake_in("station,mission,kind,start,end,note, note\na,b,grant,0,1,,\n") == "accepted"
  expect mistake_in("station,mission,kind,start,end,note,note\na,b,grant,0,1,,\n")
    .starts_with("line 1: ")
}

test "a mistake is refused with its line" {
  expect mistake_in(header + "a,b,grant,0,1\n\na,b,grant,2,1\n")
    == "line 4: the end is before the start"
  expect mistake_in(header + "a,b,booked,0,1\n") == "line 2: kind: must be request or grant"
  expect mistake_in(header + "a,b,grant,0.5,1\n") == "line 2: start: must be a whole number"
  expect mistake_in(header + "a,b,grant,0,99999999999999999999\n")
    == "line 2: end: must be a whole number"
  expect mistake_in(header + "a, ,grant,0,1\n") == "line 2: mission: can't be blank"
  expect mistake_in(header + "a,b,grant,0\n")
    == "line 2: a row has a different number of cells than the header"
  expect mistake_in("station,kind,start,end\na,grant,0,1\n")
    == "line 1: mission: there's no column with this name"
}

type Column = station | mission | kind | start | end
type Slip = no_heading | second_heading | bad_cell
type BlankLines = Int where 0 <= it <= 3

test "a mistake in any column is blamed on the line that has it" (
  column: Column,
  slip: Slip,
  above: BlankLines,
  below: BlankLines,
  is_spaced: Bool,
  is_from_windows: Bool,
) {
  var headings = Column.all.map(other => "{other.name}")
  var cells: List<Text> = ["Troll", "Aqua", "grant", "0", "1"]
  at = Int(column)
  match slip {
    :no_heading => headings[at] = "note"
    :second_heading => {
      headings.push("\t{column.name}")
      cells.push(copy cells[at])
    }
    :bad_cell => cells[at] = ""
  }

  (mark, newline) = if is_from_windows { ("\u{feff}", "\r\n") } else { ("", "\n") }
  comma = if is_spaced { " , " } else { "," }
  text = "{mark}{newline.repeat(above)}{headings.join(comma)}{newline.repeat(1 + below)}{cells.join(comma)}"
  line = if slip is :bad_cell { above + below + 2 } else { above + 1 }

  // The message has the heading as it was written, with any spaces.
  parts = mistake_in(text).split(':').map(part => "{part.trim()}")
  expect parts[..2] == ["line {line}", "{column.name}"]
}

test "a missing column is blamed on the header's line" with scenarios {
  with_tool(() => {
    expect run_command("-o day.ppm", input: "station,mission,start,end\nTroll,Aqua,0,600\n")
      == refusal(1, "line 1: kind: there's no column with this name")
    expect run_command(
      "-o day.ppm",
      input: "\n\nstation,mission,kind,start\n\nTroll,Aqua,request,0\n",
    ) == refusal(1, "line 3: end: there's no column with this name")
    expect run_command("-o day.ppm", input: "station,mission,start,end\n")
      == refusal(1, "there are no passes to draw")
  })
}
