// Stray quotes, and the passes that they may swallow. The later tests run the whole command.
import random
import server/scenarios { read_file_bytes, run_command, write_file }
import ./helpers { header, mistake_in, some_of }
import ./main { list_if_all_requested, refusal, with_tool }

// The cells of a header and some passes, with the columns in any order.
fn typed_table(passes: Int, edit rng: random.Rng) -> List<List<Text>> {
  var order = [0, 1, 2, 3, 4, 5, 6]
  rng.shuffle(edit order)

  var lines: List<List<Text>> = [["station", "mission", "kind", "start", "end", "note", "by"]]
  for start in 0..passes {
    kind = some_of([0x20, 0x9], edit rng) + Kind.all[rng.below(2)].name
    lines.push(["Troll", "Aqua", kind + some_of([0x20, 0x9], edit rng), "{start}", "600", "ok", ""])
  }

  lines.map(cells => order.map(at => copy cells[at]))
}

test "wherever two ditto marks stand, no pass is lost without a word" (seed: Int) {
  var rng = random.new(seed)
  newline = ["\n", "\r\n"][rng.below(2)]
  table = typed_table(3, edit rng)
  width = table[0].size

  // Cells are numbered in the order of reading.
  cells = table.flat_map(line => copy line)
  for last in 0..cells.size {
    for first in 0..last {
      var marked = copy cells
      (marked[first], marked[last]) = ("\"", "\"")
      text = marked.chunks(width).map(line => line.join(",")).join(newline)

      has_lost_a_kind = cells[first + 1..last].any(cell => Kind.from_name(cell.trim()) is not none)
      if has_lost_a_kind and first / width != last / width {
        expect mistake_in(text) == "line {first / width + 1}: a quote may have swallowed a pass"
      } else {
        // The marks have still joined some cells, or taken the place of a kind.
        expect mistake_in(text) != "accepted" and not mistake_in(text).contains("swallowed")
      }
    }
  }
}

test "a cell is only suspect if it has a line break, and a piece that's just a kind" {
  noted = "station,mission,kind,start,end,note\n"
  for note in ["grant\n", "\ngrant", "a\r\n \trequest\t \r\nb", "a\nb,grant,c", "grant,a\nb"] {
    expect mistake_in(noted + "a,b,grant,0,1,\"{note}\"")
      == "line 2: a quote may have swallowed a pass"
  }

  for note in [
    "grant",
    "a,request,b",
    "a\rgrant",
    "a\ngrant\r",
    "a\ngrant\r,b",
    "a\nGrant",
    "a\ngrants",
    "a\nno grant",
    "a\n\u{a0}grant",
    "\u{feff}grant\na",
    "a\n\"\"grant\"\"",
  ] {
    expect mistake_in(noted + "a,b,grant,0,1,\"{note}\"") == "accepted"
  }
}

test "a name is refused if a line break makes it look like a swallowed pass" {
  expect mistake_in(header + "Land grant,b,grant,0,1\n") == "accepted"
  expect mistake_in(header + "\"Land\ngrant\",b,grant,0,1\n")
    == "line 2: a quote may have swallowed a pass"
}

test "a swallowed pass is blamed for its row's other mistakes, but not for an earlier row's" {
  swallowing = "a,\"\ngrant\",booked,2,1\n"
  expect mistake_in(header + swallowing) == "line 2: a quote may have swallowed a pass"
  expect mistake_in("a,a,\"\ngrant\"\n") == "line 1: a quote may have swallowed a pass"
  expect mistake_in(header + "a,b,grant,2,1\n" + swallowing)
    == "line 2: the end is before the start"
  expect mistake_in(header + "a,b,grant,0\n" + swallowing)
    == "line 2: a row has a different number of cells than the header"
}

const noted_header = "station,mission,kind,start,end,note"

test "a quote that may have swallowed a pass is refused" with scenarios {
  (lines, newline, line) = each(
    (
      """
        {noted_header}
        Troll,Aqua,request,0,600,urgent
        Troll,Aqua,grant,0,600,"
        Troll,Terra,request,0,600,"

        """,
      "\n",
      3,
    ),
    (
      """
        {noted_header}
        Troll,Aqua,request,0,600,"call first,
        then mail"

        ",Terra, request ,0,600,
        ",Aura,request,0,600,

        """,
      "\r\n",
      5,
    ),
    (
      """
        kind,station,mission,start,end,"
        grant,Troll,Aqua,0,600,"
        request,Troll,Terra,0,600,

        """,
      "\r\n",
      1,
    ),
  )
  with_tool(() => {
    write_file("day.csv", lines.replace("\n", newline))
    expect run_command("day.csv {each("--disputes", "-o day.ppm")}")
      == refusal(1, "line {line}: a quote may have swallowed a pass")
    expect read_file_bytes("day.ppm") is none
  })
}

test "stray quotes in different columns are blamed, unless an earlier row is wrong" with scenarios {
  swallowing = """
    {noted_header}
    Troll,Aqua,request,0,600,urgent
    Troll,Aqua,grant,0,600,"
    Troll,Terra,request,0,600,
    ",Aura,request,0,600,

    """
  short_row_first = """
    {noted_header}
    Troll,Aqua,request,0,600
    Troll,Aqua,grant,0,600,"
    Troll,Terra,request,0,600,"

    """
  with_tool(() => {
    expect run_command("--disputes", input: swallowing)
      == refusal(1, "line 3: a quote may have swallowed a pass")
    expect run_command("--disputes", input: short_row_first)
      == refusal(1, "line 2: a row has a different number of cells than the header")
  })
}

test "other notes of several lines are accepted" with scenarios {
  input = """
    {noted_header}
    Troll,Aqua,request,0,600,"second request, by phone,
    no grant yet, Grant to call"
    Troll,Terra,request,300,900,"request, grant"
    Troll,Terra,grant,300,900,"Ask
    Grant"

    """
  with_tool(() => {
    expect list_if_all_requested(input) == """
      Troll [300, 600), from 00:05:00, 300 s: settled
        Aqua: lost
        Terra: won

      By mission:
        Aqua: 0 s won, 300 s lost, 0 s waiting, 0 s double-booked, 0 s taken
        Terra: 300 s won, 0 s lost, 0 s waiting, 0 s double-booked, 0 s taken

      """
  })
}
