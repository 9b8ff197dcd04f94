// The proofs take `key`'s word for which names are the same, so only these tests check that. The
// later ones run the whole command.
import random
import server/scenarios { CommandResult, run_command, write_file }
import ./helpers { char_of, header, mistake_in, some_of }
import ./main { list_if_all_requested, refusal, with_tool }
import ./pass { Kind }
import ./schedule { Mission, Station, read }

test "an accent counts, but not how it's encoded" {
  rows = "Malargüe,Pléiades,request,0,1\nMalargu\u{308}e,Ple\u{301}iades,request,0,1\nMalargüe,Pleiades,request,0,1\n"
  stations = read(header + rows)
  expect stations.size == 1
  expect stations[0].missions.map(mission => mission.requests.size) == [1, 2]
}

test "a Turkish name is the same in capitals" {
  stations = read(header + "Gölbaşı,İmece,request,0,9\nGÖLBAŞI,imece,grant,0,9\n")
  expect stations.map(station => station.name) == ["Gölbaşı"]
  expect stations[0].missions.map(mission => mission.name) == ["İmece"]
}

// Whether rows with these two spellings are filed as one station, and as one mission.
fn is_one_name(one: Str, other: Str) -> Bool {
  stations = read(header + "{one},{one},request,0,1\n{other},{other},request,0,1\n")
  stations.size == 1 and stations[0].missions.size == 1
}

test "every letter is the same in each of its cases" {
  var split = List<Text>()
  for code in 0..=0x10ffff {
    letter = Char.of(u32(code)) else continue
    name = "{letter}"
    for other in [unicode.upper(name), unicode.lower(name)] {
      if other != name and not is_one_name(name, other) { split.push("{name} {other}") }
    }
  }

  // Turkish and Azerbaijani have pairs of their own.
  for (small, capital) in [("i", "İ"), ("ı", "I")] {
    if not is_one_name(small, capital) { split.push("{small} {capital}") }
  }

  expect split == []
}

const every_i: List<Text> = ["i", "ı", "I", "İ"]

fn encodings(name: Str) -> List<Text> { [name, unicode.nfc(name), unicode.nfd(name)] }

// Equal keys make one name, and the key sets its place in the order.
test "under any mark of Unicode, each i has a plain i's key" {
  var split = List<Text>()
  for code in 0..=0x10ffff {
    mark = Char.of(u32(code)) else continue
    if not unicode.category(mark).label.starts_with("M") { continue }

    // An i with a dot above is İ.
    plain = unicode.name_key(if mark == '\u{307}' { "rio" } else { "ri{mark}o" })
    for letter in every_i {
      for name in encodings("r{letter}{mark}o") {
        if key(name) != plain { split.push(name) }
      }
    }
  }

  expect split == []
}

// A dot that follows some marks is on top of them, and no longer the letter's own.
table Accent    | mark: Str  | lifts_dot: Bool {
  dot           | "\u{307}"  | false
  acute         | "\u{301}"  | true
  circumflex    | "\u{302}"  | true
  diaeresis     | "\u{308}"  | true
  circle_around | "\u{20dd}" | true
  stroke        | "\u{335}"  | false
  ogonek        | "\u{328}"  | false
  dot_below     | "\u{323}"  | false
  tilde_below   | "\u{330}"  | false
  tie           | "\u{361}"  | false
  iota_below    | "\u{345}"  | false
}

test "under any accents the four i's are one letter, and nothing else is merged" (seed: Int) {
  var rng = random.new(seed), name = "", plain = ""
  for _ in 0..4 {
    letter = (every_i + ["j", "l", "z", "\u{456}"])[rng.below(8)]
    var is_on_i = every_i.has(letter)
    name.add(letter)
    plain.add(if is_on_i { "i" } else { letter })
    for _ in 0..rng.below(5) {
      accent = if rng.below(3) == 0 { Accent.dot } else { Accent.all[rng.below(Accent.all.size)] }
      name.add(accent.mark)
      if not (is_on_i and accent is :dot) { plain.add(accent.mark) }
      if accent.lifts_dot { is_on_i = false }
    }
  }

  for spelling in encodings(name) { expect key(spelling) == unicode.name_key(plain) }
}

const invisible: List<Int> = [
  0xad, 0x200b, 0x200c, 0x200d, 0x200e, 0x200f, 0x202a, 0x202b, 0x202c, 0x202d, 0x202e, 0x2060,
  0xfeff,
]

// Unicode's White_Space.
const spaces: List<Int> = [
  0x9, 0xa, 0xb, 0xc, 0xd, 0x20, 0x85, 0xa0, 0x1680, 0x2000, 0x2001, 0x2002, 0x2003, 0x2004, 0x2005,
  0x2006, 0x2007, 0x2008, 0x2009, 0x200a, 0x2028, 0x2029, 0x202f, 0x205f, 0x3000,
]

test "of all characters, just the invisible ones are ignored, and just white space is a space" {
  set_time_limit(120s)
  var ignored = List<Int>(), spaced = List<Int>(), blank = List<Int>()
  for code in 0..=0x10ffff {
    char = Char.of(u32(code)) else continue
    found = key("a{char}b")
    if found == "ab" { ignored.push(code) }
    if found == "a b" { spaced.push(code) }
    if Name.of("{char}") is none { blank.push(code) }
  }

  expect ignored == invisible
  expect spaced == spaces
  expect blank == (invisible + spaces).sorted()
}

test "letters of different alphabets stay apart" {
  expect not is_one_name("Aqua", "\u{410}qua")
  expect not is_one_name("Troll", "Tr\u{3bf}ll")
}

// The name with any run of white space for each space, and invisible characters anywhere.
fn pasted(name: Str, edit rng: random.Rng) -> Text {
  either = invisible + spaces
  var text = some_of(either, edit rng)
  for char in name.chars {
    if char == ' ' {
      text.push_char(char_of(spaces[rng.below(spaces.size)]))
      text.add(some_of(either, edit rng))
    } else {
      text.push_char(char)
      text.add(some_of(invisible, edit rng))
    }
  }

  text + some_of(either, edit rng)
}

// Names that differ by little. Some have a mark that has to find its letter.
const close_names: List<Text> = [
  "SG 2",
  "sg 2",
  "SG2",
  "SG-2",
  "SG",
  "S G 2",
  "Malargüe",
  "Malargu\u{308}e",
  "Malargue",
  "İmece",
  "I\u{307}mece",
  "imece",
]

// All that the picture and the report's numbers are made from.
fn without_names(stations: [Station]) -> List<List<Mission>> {
  stations.map(station => station.missions.map(mission => Mission { ..mission, name: "" }))
}

test "pasting names changes neither how passes are grouped nor their order" (seed: Int) {
  var rng = random.new(seed), typed: Text = header, messy: Text = header
  for start in 0..30 {
    station = close_names[rng.below(close_names.size)]
    mission = close_names[rng.below(close_names.size)]
    rest = "{Kind.all[rng.below(2)].name},{start},100\n"
    typed.add("{station},{mission},{rest}")
    messy.add("\"{pasted(station, edit rng)}\",\"{pasted(mission, edit rng)}\",{rest}")
  }

  expect without_names(read(messy)) == without_names(read(typed))
}

test "a name of just white space and invisible characters is refused" (seed: Int) {
  var rng = random.new(seed)
  name = pasted("", edit rng)
  expect mistake_in(header + "\"{name}\",b,grant,0,1\n") == "line 2: station: can't be blank"
  expect mistake_in(header + "a,\"{name}\",grant,0,1\n") == "line 2: mission: can't be blank"
}

// Returns the report on these rows, which have to be accepted.
fn report_on(rows: Str) -> Text {
  result = run_command("-o day.ppm", input: header + rows)
  expect result.exit_code == 0 and result.stdout == ""
  result.stderr
}

test "a pasted station's name doesn't hide a contest" with scenarios {
  with_tool(() => {
    expect report_on("Punta Arenas,Aqua,request,0,600\nPunta\u{a0}Arenas,Terra,request,300,900\n")
      == """
        row  station       requested  granted  contested
          1  Punta Arenas      900 s      0 s      300 s

        All of the day's granted time was requested.

        """

    rows = """
      Punta Arenas,Aqua,request,0,600
      Punta \u{200b} Arenas \u{200e},Terra,request,500,900
      \u{feff}PUNTA\tARE\u{ad}NAS,Aura,request,880,1010
      """
    expect report_on(rows).contains("  1  Punta Arenas     1010 s      0 s      120 s\n\n")
  })
}

test "a pasted mission's name isn't blamed for time that it requested" with scenarios {
  with_tool(() => {
    expect report_on("Troll,Landsat 9,request,0,600\nTroll,Landsat\u{a0}9\u{2060},grant,0,690\n")
      .ends_with("picture:\n  Landsat 9: 90 s\n    Troll [600, 690), from 00:10:00\n")
  })
}

test "an accent on a dotless i doesn't hide a contest" with scenarios {
  rows = """
    Río Grande,Aqua,request,0,600
    Rı\u{301}o Grande,Terra,request,0,600
    Rio Grande,Aura,request,0,600
    """
  with_tool(() => {
    expect list_if_all_requested(header + rows) == """
      Río Grande [0, 600), from 00:00:00, 600 s: open
        Aqua: waiting
        Terra: waiting

      By mission:
        Aqua: 0 s won, 0 s lost, 600 s waiting, 0 s double-booked, 0 s taken
        Terra: 0 s won, 0 s lost, 600 s waiting, 0 s double-booked, 0 s taken

      """
  })
}

test "a mission isn't blamed for the kind of i under its accent" with scenarios {
  rows = """
    Troll,Período,request,0,600
    Troll,Perı\u{301}odo,grant,0,300
    Troll,PERİ\u{301}ODO,grant,300,600
    Troll,Terra,request,200,700
    """
  with_tool(() => {
    expect list_if_all_requested(header + rows) == """
      Troll [200, 600), from 00:03:20, 400 s: settled
        Período: won
        Terra: lost

      By mission:
        Período: 400 s won, 0 s lost, 0 s waiting, 0 s double-booked, 0 s taken
        Terra: 0 s won, 400 s lost, 0 s waiting, 0 s double-booked, 0 s taken

      """
  })
}

test "a name with an accent on any i is ordered as with a plain one" with scenarios {
  rows = """
    Nı\u{302}mes,Aqua,request,0,100
    NÎMES,Terra,request,40,100
    North Pole,Aqua,request,0,10
    North Pole,Terra,request,0,10
    Vịnh,Aqua,request,0,90
    Vİ\u{323}NH,Terra,request,30,90
    Vı\u{323}nh,Terra,grant,30,90
    """
  with_tool(() => {
    expect list_if_all_requested(header + rows) == """
      North Pole [0, 10), from 00:00:00, 10 s: open
        Aqua: waiting
        Terra: waiting
      Nı\u{302}mes [40, 100), from 00:00:40, 60 s: open
        Aqua: waiting
        Terra: waiting
      Vịnh [30, 90), from 00:00:30, 60 s: settled
        Aqua: lost
        Terra: won

      By mission:
        Aqua: 0 s won, 60 s lost, 70 s waiting, 0 s double-booked, 0 s taken
        Terra: 60 s won, 0 s lost, 70 s waiting, 0 s double-booked, 0 s taken

      """
  })
}

test "a space, a hyphen and nothing make three names" with scenarios {
  rows = """
    SG 2,Aqua,request,0,600
    SG\u{200b}2,Terra,request,300,1000
    SG-2,Aura,request,100,1200
    """
  with_tool(() => {
    expect report_on(rows) == """
      row  station  requested  granted  contested
        1  SG 2         600 s      0 s        0 s
        2  SG-2        1100 s      0 s        0 s
        3  SG\u{200b}2          700 s      0 s        0 s

      All of the day's granted time was requested.

      """
  })
}

test "names are ordered by their characters' codes" with scenarios {
  input = """
    \u{feff}end,note,kind,mission,start,station
    60,,request,Aqua,0,Évora
    120,late,request,Aqua,0,Zurich
    180,,request,Aqua,0,DSS-5
    240,,request,Aqua,0,DSS-14
    300,,request,Aqua,0,#Troll
    90000,,grant,Aqua,90000,Inuvik

    """
  with_tool(() => {
    write_file("day.csv", input.replace("\n", "\r\n"))
    expect run_command("day.csv -o day.ppm --report /dev/stdout") == CommandResult {
      stdout: """
        row  station  requested  granted  contested
          1  #Troll       300 s      0 s        0 s
          2  DSS-14       240 s      0 s        0 s
          3  DSS-5        180 s      0 s        0 s
          4  Inuvik         0 s      0 s        0 s
          5  Zurich       120 s      0 s        0 s
          6  Évora         60 s      0 s        0 s

        All of the day's granted time was requested.

        """,
    }
  })
}

test "a name with nothing to see is blank" with scenarios {
  rows = "Troll,Aqua,request,0,600\n\u{200b} \u{2060},Aqua,request,0,600\n"
  with_tool(() => {
    expect run_command("-o day.ppm", input: header + rows)
      == refusal(1, "line 3: station: can't be blank")
  })
}
