import random
import unicode
import ./helpers { header, mistake_in }

test "passes are grouped by station and mission, in order of name" {
  rows = "Troll,Terra,grant,5,9\nKiruna,Terra,request,-3,4\nTroll,Aqua,request,1,2\nTroll,Terra,request,7,7"
  expect read(header + rows) == [
    Station {
      name: "Kiruna",
      missions: [Mission { name: "Terra", requests: [Interval { start: -3, end: 4 }] }],
    },
    Station {
      name: "Troll",
      missions: [
        Mission { name: "Aqua", requests: [Interval { start: 1, end: 2 }] },
        Mission {
          name: "Terra",
          requests: [Interval { start: 7, end: 7 }],
          grants: [Interval { start: 5, end: 9 }],
        },
      ],
    },
  ]
}

test "a name is the same in any case, and keeps its first spelling" {
  stations = read(header + "Tromsø,Aqua,request,0,1\n TROMSØ , aqua , grant , 0 , 1\n")
  expect stations.map(station => station.name) == ["Tromsø"]
  expect stations[0].missions.map(mission => mission.name) == ["Aqua"]
}

test "a mission has one spelling across stations" {
  stations = read(header + "Troll,AQUA,request,0,1\nKiruna,Aqua,request,0,1\n")
  expect stations.map(station => station.missions[0].name) == ["AQUA", "AQUA"]
}

test "columns are found by name, and others are ignored" {
  expect read("\u{feff}end,start,note,kind,mission,station\r\n2,1,late,grant,Aqua,Troll\r\n")
    == read(header + "Troll,Aqua,grant,1,2\n")
}

test "a line that starts with # is a pass" {
  expect read(header + "#Troll,Aqua,grant,0,600\n").map(station => station.name) == ["#Troll"]
}

test "extra headings that differ in their spaces aren't repeats" {
  expect mistake_in("station,mission,kind,start,end,note, note\na,b,grant,0,1,,\n") == "accepted"
  expect mistake_in("station,mission,kind,start,end,note,note\na,b,grant,0,1,,\n")
    .starts_with("line 1: ")
}

test "a mistake is refused with its line" {
  expect mistake_in(header + "a,b,grant,0,1\n\na,b,grant,2,1\n")
    == "line 4: the end is before the start"
  expect mistake_in(header + "a,b,booked,0,1\n") == "line 2: kind: must be request or grant"
  expect mistake_in(header + "a,b,grant,0.5,1\n") == "line 2: start: must be a whole number"
  expect mistake_in(header + "a,b,grant,0,99999999999999999999\n")
    == "line 2: end: must be a whole number"
  expect mistake_in(header + "a, ,grant,0,1\n") == "line 2: mission: can't be blank"
  expect mistake_in(header + "a,b,grant,0\n")
    == "line 2: a row has a different number of cells than the header"
  expect mistake_in("station,kind,start,end\na,grant,0,1\n")
    == "line 1: mission: there's no column with this name"
}

// The proofs take names.key's word for which names are the same.
test "an accent counts, but not how it's encoded" {
  rows = "Malargüe,Pléiades,request,0,1\nMalargu\u{308}e,Ple\u{301}iades,request,0,1\nMalargüe,Pleiades,request,0,1\n"
  stations = read(header + rows)
  expect stations.size == 1
  expect stations[0].missions.map(mission => mission.requests.size) == [1, 2]
}

test "a Turkish name is the same in capitals" {
  stations = read(header + "Gölbaşı,İmece,request,0,9\nGÖLBAŞI,imece,grant,0,9\n")
  expect stations.map(station => station.name) == ["Gölbaşı"]
  expect stations[0].missions.map(mission => mission.name) == ["İmece"]
}

// Whether rows with these two spellings are filed as one station, and as one mission.
fn is_one_name(one: Str, other: Str) -> Bool {
  stations = read(header + "{one},{one},request,0,1\n{other},{other},request,0,1\n")
  stations.size == 1 and stations[0].missions.size == 1
}

test "every letter is the same in each of its cases" {
  var split = List<Text>()
  for code in 0..=0x10ffff {
    letter = Char.of(u32(code)) else continue
    name = "{letter}"
    for other in [unicode.upper(name), unicode.lower(name)] {
      if other != name and not is_one_name(name, other) { split.push("{name} {other}") }
    }
  }

  // Turkish and Azerbaijani have pairs of their own.
  for (small, capital) in [("i", "İ"), ("ı", "I")] {
    if not is_one_name(small, capital) { split.push("{small} {capital}") }
  }

  expect split == []
}

const every_i: List<Text> = ["i", "ı", "I", "İ"]

fn encodings(name: Str) -> List<Text> { [name, unicode.nfc(name), unicode.nfd(name)] }

// Equal keys make one name, and the key sets its place in the order.
test "under any mark of Unicode, each i has a plain i's key" {
  var split = List<Text>()
  for code in 0..=0x10ffff {
    mark = Char.of(u32(code)) else continue
    if not unicode.category(mark).label.starts_with("M") { continue }

    // An i with a dot above is İ.
    plain = unicode.name_key(if mark == '\u{307}' { "rio" } else { "ri{mark}o" })
    for letter in every_i {
      for name in encodings("r{letter}{mark}o") {
        if names.key(name) != plain { split.push(name) }
      }
    }
  }

  expect split == []
}

// A dot that follows some marks is on top of them, and no longer the letter's own.
table Accent    | mark: Str  | lifts_dot: Bool {
  dot           | "\u{307}"  | false
  acute         | "\u{301}"  | true
  circumflex    | "\u{302}"  | true
  diaeresis     | "\u{308}"  | true
  circle_around | "\u{20dd}" | true
  stroke        | "\u{335}"  | false
  ogonek        | "\u{328}"  | false
  dot_below     | "\u{323}"  | false
  tilde_below   | "\u{330}"  | false
  tie           | "\u{361}"  | false
  iota_below    | "\u{345}"  | false
}

test "under any accents the four i's are one letter, and nothing else is merged" (seed: Int) {
  var rng = random.new(seed), name = "", plain = ""
  for _ in 0..4 {
    letter = (every_i + ["j", "l", "z", "\u{456}"])[rng.below(8)]
    var is_on_i = every_i.has(letter)
    name.add(letter)
    plain.add(if is_on_i { "i" } else { letter })
    for _ in 0..rng.below(5) {
      accent = if rng.below(3) == 0 { Accent.dot } else { Accent.all[rng.below(Accent.all.size)] }
      name.add(accent.mark)
      if not (is_on_i and accent is :dot) { plain.add(accent.mark) }
      if accent.lifts_dot { is_on_i = false }
    }
  }

  for spelling in encodings(name) { expect names.key(spelling) == unicode.name_key(plain) }
}

const invisible: List<Int> = [
  0xad, 0x200b, 0x200c, 0x200d, 0x200e, 0x200f, 0x202a, 0x202b, 0x202c, 0x202d, 0x202e, 0x2060,
  0xfeff,
]

// Unicode's White_Space.
const spaces: List<Int> = [
  0x9, 0xa, 0xb, 0xc, 0xd, 0x20, 0x85, 0xa0, 0x1680, 0x2000, 0x2001, 0x2002, 0x2003, 0x2004, 0x2005,
  0x2006, 0x2007, 0x2008, 0x2009, 0x200a, 0x2028, 0x2029, 0x202f, 0x205f, 0x3000,
]

fn char_of(code: Int) -> Char { Char.of(u32(code)) else panic("it isn't a character") }

test "of all characters, just the invisible ones are ignored, and just white space is a space" {
  set_time_limit(120s)
  var ignored = List<Int>(), spaced = List<Int>(), blank = List<Int>()
  for code in 0..=0x10ffff {
    char = Char.of(u32(code)) else continue
    key = names.key("a{char}b")
    if key == "ab" { ignored.push(code) }
    if key == "a b" { spaced.push(code) }
    if names.Name.of("{char}") is none { blank.push(code) }
  }

  expect ignored == invisible
  expect spaced == spaces
  expect blank == (invisible + spaces).sorted()
}

test "letters of different alphabets stay apart" {
  expect not is_one_name("Aqua", "\u{410}qua")
  expect not is_one_name("Troll", "Tr\u{3bf}ll")
}

// Up to two of these characters.
fn some_of(codes: [Int], edit rng: random.Rng) -> Text {
  var text = ""
  for _ in 0..rng.below(3) { text.push_char(char_of(codes[rng.below(codes.size)])) }
  text
}

// The name with any run of white space for each space, and invisible characters anywhere.
fn pasted(name: Str, edit rng: random.Rng) -> Text {
  either = invisible + spaces
  var text = some_of(either, edit rng)
  for char in name.chars {
    if char == ' ' {
      text.push_char(char_of(spaces[rng.below(spaces.size)]))
      text.add(some_of(either, edit rng))
    } else {
      text.push_char(char)
      text.add(some_of(invisible, edit rng))
    }
  }

  text + some_of(either, edit rng)
}

// Names that differ by little. Some have a mark that has to find its letter.
const close_names: List<Text> = [
  "SG 2",
  "sg 2",
  "SG2",
  "SG-2",
  "SG",
  "S G 2",
  "Malargüe",
  "Malargu\u{308}e",
  "Malargue",
  "İmece",
  "I\u{307}mece",
  "imece",
]

// All that the picture and the report's numbers are made from.
fn without_names(stations: [Station]) -> List<List<Mission>> {
  stations.map(station => station.missions.map(mission => Mission { ..mission, name: "" }))
}

test "pasting names changes neither how passes are grouped nor their order" (seed: Int) {
  var rng = random.new(seed), typed: Text = header, messy: Text = header
  for start in 0..30 {
    station = close_names[rng.below(close_names.size)]
    mission = close_names[rng.below(close_names.size)]
    rest = "{Kind.all[rng.below(2)].name},{start},100\n"
    typed.add("{station},{mission},{rest}")
    messy.add("\"{pasted(station, edit rng)}\",\"{pasted(mission, edit rng)}\",{rest}")
  }

  expect without_names(read(messy)) == without_names(read(typed))
}

test "a name of just white space and invisible characters is refused" (seed: Int) {
  var rng = random.new(seed)
  name = pasted("", edit rng)
  expect mistake_in(header + "\"{name}\",b,grant,0,1\n") == "line 2: station: can't be blank"
  expect mistake_in(header + "a,\"{name}\",grant,0,1\n") == "line 2: mission: can't be blank"
}

type Column = station | mission | kind | start | end
type Slip = no_heading | second_heading | bad_cell
type BlankLines = Int where 0 <= it <= 3

test "a mistake in any column is blamed on the line that has it" (
  column: Column,
  slip: Slip,
  above: BlankLines,
  below: BlankLines,
  is_spaced: Bool,
  is_from_windows: Bool,
) {
  var headings = Column.all.map(other => "{other.name}")
  var cells: List<Text> = ["Troll", "Aqua", "grant", "0", "1"]
  at = Int(column)
  match slip {
    :no_heading => headings[at] = "note"
    :second_heading => {
      headings.push("\t{column.name}")
      cells.push(copy cells[at])
    }
    :bad_cell => cells[at] = ""
  }

  (mark, newline) = if is_from_windows { ("\u{feff}", "\r\n") } else { ("", "\n") }
  comma = if is_spaced { " , " } else { "," }
  text = "{mark}{newline.repeat(above)}{headings.join(comma)}{newline.repeat(1 + below)}{cells.join(comma)}"
  line = if slip is :bad_cell { above + below + 2 } else { above + 1 }

  // The message has the heading as it was written, with any spaces.
  parts = mistake_in(text).split(':').map(part => "{part.trim()}")
  expect parts[..2] == ["line {line}", "{column.name}"]
}

// The cells of a header and some passes, with the columns in any order.
fn typed_table(passes: Int, edit rng: random.Rng) -> List<List<Text>> {
  var order = [0, 1, 2, 3, 4, 5, 6]
  rng.shuffle(edit order)

  var lines: List<List<Text>> = [["station", "mission", "kind", "start", "end", "note", "by"]]
  for start in 0..passes {
    kind = some_of([0x20, 0x9], edit rng) + Kind.all[rng.below(2)].name
    lines.push(["Troll", "Aqua", kind + some_of([0x20, 0x9], edit rng), "{start}", "600", "ok", ""])
  }

  lines.map(cells => order.map(at => copy cells[at]))
}

test "wherever two ditto marks stand, no pass is lost without a word" (seed: Int) {
  var rng = random.new(seed)
  newline = ["\n", "\r\n"][rng.below(2)]
  table = typed_table(3, edit rng)
  width = table[0].size

  // Cells are numbered in the order of reading.
  cells = table.flat_map(line => copy line)
  for last in 0..cells.size {
    for first in 0..last {
      var marked = copy cells
      (marked[first], marked[last]) = ("\"", "\"")
      text = marked.chunks(width).map(line => line.join(",")).join(newline)

      has_lost_a_kind = cells[first + 1..last].any(cell => Kind.from_name(cell.trim()) is not none)
      if has_lost_a_kind and first / width != last / width {
        expect mistake_in(text) == "line {first / width + 1}: a quote may have swallowed a pass"
      } else {
        // The marks have still joined some cells, or taken the place of a kind.
        expect mistake_in(text) != "accepted" and not mistake_in(text).contains("swallowed")
      }
    }
  }
}

test "a cell is only suspect if it has a line break, and a piece that's just a kind" {
  noted = "station,mission,kind,start,end,note\n"
  for note in ["grant\n", "\ngrant", "a\r\n \trequest\t \r\nb", "a\nb,grant,c", "grant,a\nb"] {
    expect mistake_in(noted + "a,b,grant,0,1,\"{note}\"")
      == "line 2: a quote may have swallowed a pass"
  }

  for note in [
    "grant",
    "a,request,b",
    "a\rgrant",
    "a\ngrant\r",
    "a\ngrant\r,b",
    "a\nGrant",
    "a\ngrants",
    "a\nno grant",
    "a\n\u{a0}grant",
    "\u{feff}grant\na",
    "a\n\"\"grant\"\"",
  ] {
    expect mistake_in(noted + "a,b,grant,0,1,\"{note}\"") == "accepted"
  }
}

test "a name is refused if a line break makes it look like a swallowed pass" {
  expect mistake_in(header + "Land grant,b,grant,0,1\n") == "accepted"
  expect mistake_in(header + "\"Land\ngrant\",b,grant,0,1\n")
    == "line 2: a quote may have swallowed a pass"
}

test "a swallowed pass is blamed for its row's other mistakes, but not for an earlier row's" {
  swallowing = "a,\"\ngrant\",booked,2,1\n"
  expect mistake_in(header + swallowing) == "line 2: a quote may have swallowed a pass"
  expect mistake_in("a,a,\"\ngrant\"\n") == "line 1: a quote may have swallowed a pass"
  expect mistake_in(header + "a,b,grant,2,1\n" + swallowing)
    == "line 2: the end is before the start"
  expect mistake_in(header + "a,b,grant,0\n" + swallowing)
    == "line 2: a row has a different number of cells than the header"
}
