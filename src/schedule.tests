import random
import ./helpers { header, mistake_in, some_of }

test "passes are grouped by station and mission, in order of name" {
  rows = "Troll,Terra,grant,5,9\nKiruna,Terra,request,-3,4\nTroll,Aqua,request,1,2\nTroll,Terra,request,7,7"
  expect read(header + rows) == [
    Station {
      name: "Kiruna",
      missions: [Mission { name: "Terra", requests: [Interval { start: -3, end: 4 }] }],
    },
    Station {
      name: "Troll",
      missions: [
        Mission { name: "Aqua", requests: [Interval { start: 1, end: 2 }] },
        Mission {
          name: "Terra",
          requests: [Interval { start: 7, end: 7 }],
          grants: [Interval { start: 5, end: 9 }],
        },
      ],
    },
  ]
}

test "a name is the same in any case, and keeps its first spelling" {
  stations = read(header + "Tromsø,Aqua,request,0,1\n TROMSØ , aqua , grant , 0 , 1\n")
  expect stations.map(station => station.name) == ["Tromsø"]
  expect stations[0].missions.map(mission => mission.name) == ["Aqua"]
}

test "a mission has one spelling across stations" {
  stations = read(header + "Troll,AQUA,request,0,1\nKiruna,Aqua,request,0,1\n")
  expect stations.map(station => station.missions[0].name) == ["AQUA", "AQUA"]
}

test "columns are found by name, and others are ignored" {
  expect read("\u{feff}end,start,note,kind,mission,station\r\n2,1,late,grant,Aqua,Troll\r\n")
    == read(header + "Troll,Aqua,grant,1,2\n")
}

test "a line that starts with # is a pass" {
  expect read(header + "#Troll,Aqua,grant,0,600\n").map(station => station.name) == ["#Troll"]
}

test "extra headings that differ in their spaces aren't repeats" {
  expect mistake_in("station,mission,kind,start,end,note, note\na,b,grant,0,1,,\n") == "accepted"
  expect mistake_in("station,mission,kind,start,end,note,note\na,b,grant,0,1,,\n")
    .starts_with("line 1: ")
}

test "a mistake is refused with its line" {
  expect mistake_in(header + "a,b,grant,0,1\n\na,b,grant,2,1\n")
    == "line 4: the end is before the start"
  expect mistake_in(header + "a,b,booked,0,1\n") == "line 2: kind: must be request or grant"
  expect mistake_in(header + "a,b,grant,0.5,1\n") == "line 2: start: must be a whole number"
  expect mistake_in(header + "a,b,grant,0,99999999999999999999\n")
    == "line 2: end: must be a whole number"
  expect mistake_in(header + "a, ,grant,0,1\n") == "line 2: mission: can't be blank"
  expect mistake_in(header + "a,b,grant,0\n")
    == "line 2: a row has a different number of cells than the header"
  expect mistake_in("station,kind,start,end\na,grant,0,1\n")
    == "line 1: mission: there's no column with this name"
}

type Column = station | mission | kind | start | end
type Slip = no_heading | second_heading | bad_cell
type BlankLines = Int where 0 <= it <= 3

test "a mistake in any column is blamed on the line that has it" (
  column: Column,
  slip: Slip,
  above: BlankLines,
  below: BlankLines,
  is_spaced: Bool,
  is_from_windows: Bool,
) {
  var headings = Column.all.map(other => "{other.name}")
  var cells: List<Text> = ["Troll", "Aqua", "grant", "0", "1"]
  at = Int(column)
  match slip {
    :no_heading => headings[at] = "note"
    :second_heading => {
      headings.push("\t{column.name}")
      cells.push(copy cells[at])
    }
    :bad_cell => cells[at] = ""
  }

  (mark, newline) = if is_from_windows { ("\u{feff}", "\r\n") } else { ("", "\n") }
  comma = if is_spaced { " , " } else { "," }
  text = "{mark}{newline.repeat(above)}{headings.join(comma)}{newline.repeat(1 + below)}{cells.join(comma)}"
  line = if slip is :bad_cell { above + below + 2 } else { above + 1 }

  // The message has the heading as it was written, with any spaces.
  parts = mistake_in(text).split(':').map(part => "{part.trim()}")
  expect parts[..2] == ["line {line}", "{column.name}"]
}

// The cells of a header and some passes, with the columns in any order.
fn typed_table(passes: Int, edit rng: random.Rng) -> List<List<Text>> {
  var order = [0, 1, 2, 3, 4, 5, 6]
  rng.shuffle(edit order)

  var lines: List<List<Text>> = [["station", "mission", "kind", "start", "end", "note", "by"]]
  for start in 0..passes {
    kind = some_of([0x20, 0x9], edit rng) + Kind.all[rng.below(2)].name
    lines.push(["Troll", "Aqua", kind + some_of([0x20, 0x9], edit rng), "{start}", "600", "ok", ""])
  }

  lines.map(cells => order.map(at => copy cells[at]))
}

test "wherever two ditto marks stand, no pass is lost without a word" (seed: Int) {
  var rng = random.new(seed)
  newline = ["\n", "\r\n"][rng.below(2)]
  table = typed_table(3, edit rng)
  width = table[0].size

  // Cells are numbered in the order of reading.
  cells = table.flat_map(line => copy line)
  for last in 0..cells.size {
    for first in 0..last {
      var marked = copy cells
      (marked[first], marked[last]) = ("\"", "\"")
      text = marked.chunks(width).map(line => line.join(",")).join(newline)

      has_lost_a_kind = cells[first + 1..last].any(cell => Kind.from_name(cell.trim()) is not none)
      if has_lost_a_kind and first / width != last / width {
        expect mistake_in(text) == "line {first / width + 1}: a quote may have swallowed a pass"
      } else {
        // The marks have still joined some cells, or taken the place of a kind.
        expect mistake_in(text) != "accepted" and not mistake_in(text).contains("swallowed")
      }
    }
  }
}

test "a cell is only suspect if it has a line break, and a piece that's just a kind" {
  noted = "station,mission,kind,start,end,note\n"
  for note in ["grant\n", "\ngrant", "a\r\n \trequest\t \r\nb", "a\nb,grant,c", "grant,a\nb"] {
    expect mistake_in(noted + "a,b,grant,0,1,\"{note}\"")
      == "line 2: a quote may have swallowed a pass"
  }

  for note in [
    "grant",
    "a,request,b",
    "a\rgrant",
    "a\ngrant\r",
    "a\ngrant\r,b",
    "a\nGrant",
    "a\ngrants",
    "a\nno grant",
    "a\n\u{a0}grant",
    "\u{feff}grant\na",
    "a\n\"\"grant\"\"",
  ] {
    expect mistake_in(noted + "a,b,grant,0,1,\"{note}\"") == "accepted"
  }
}

test "a name is refused if a line break makes it look like a swallowed pass" {
  expect mistake_in(header + "Land grant,b,grant,0,1\n") == "accepted"
  expect mistake_in(header + "\"Land\ngrant\",b,grant,0,1\n")
    == "line 2: a quote may have swallowed a pass"
}

test "a swallowed pass is blamed for its row's other mistakes, but not for an earlier row's" {
  swallowing = "a,\"\ngrant\",booked,2,1\n"
  expect mistake_in(header + swallowing) == "line 2: a quote may have swallowed a pass"
  expect mistake_in("a,a,\"\ngrant\"\n") == "line 1: a quote may have swallowed a pass"
  expect mistake_in(header + "a,b,grant,2,1\n" + swallowing)
    == "line 2: the end is before the start"
  expect mistake_in(header + "a,b,grant,0\n" + swallowing)
    == "line 2: a row has a different number of cells than the header"
}
