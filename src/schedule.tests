const header = "station,mission,kind,start,end\n"

fn refusal(text: Str) -> Text {
  _ = read(text) catch e { return "line {e.line}: {e.message}" }
  "accepted"
}

test "passes are grouped by station and mission, in order of name" {
  rows = "Troll,Terra,grant,5,9\nKiruna,Terra,request,-3,4\nTroll,Aqua,request,1,2\nTroll,Terra,request,7,7"
  expect read(header + rows) == [
    Station {
      name: "Kiruna",
      missions: [Mission { name: "Terra", requests: [Interval { start: -3, end: 4 }] }],
    },
    Station {
      name: "Troll",
      missions: [
        Mission { name: "Aqua", requests: [Interval { start: 1, end: 2 }] },
        Mission {
          name: "Terra",
          requests: [Interval { start: 7, end: 7 }],
          grants: [Interval { start: 5, end: 9 }],
        },
      ],
    },
  ]
}

test "a name is the same in any case, and keeps its first spelling" {
  stations = read(header + "Tromsø,Aqua,request,0,1\n TROMSØ , aqua , grant , 0 , 1\n")
  expect stations.map(station => station.name) == ["Tromsø"]
  expect stations[0].missions.map(mission => mission.name) == ["Aqua"]
}

test "a mission has one spelling across stations" {
  stations = read(header + "Troll,AQUA,request,0,1\nKiruna,Aqua,request,0,1\n")
  expect stations.map(station => station.missions[0].name) == ["AQUA", "AQUA"]
}

test "columns are found by name, and others are ignored" {
  expect read("\u{feff}end,start,note,kind,mission,station\r\n2,1,late,grant,Aqua,Troll\r\n")
    == read(header + "Troll,Aqua,grant,1,2\n")
}

test "a mistake is refused with its line" {
  expect refusal(header + "a,b,grant,0,1\n\na,b,grant,2,1\n")
    == "line 4: the end is before the start"
  expect refusal(header + "a,b,booked,0,1\n") == "line 2: kind: must be request or grant"
  expect refusal(header + "a,b,grant,0.5,1\n") == "line 2: start: must be a whole number"
  expect refusal(header + "a,b,grant,0,99999999999999999999\n")
    == "line 2: end: must be a whole number"
  expect refusal(header + "a, ,grant,0,1\n") == "line 2: mission: can't be blank"
  expect refusal(header + "a,b,grant,0\n")
    == "line 2: a row has a different number of cells than the header"
  expect refusal("station,kind,start,end\na,grant,0,1\n")
    == "line 2: mission: there's no column with this name"
}

// The proofs take names.key's word for which names are the same.
test "an accent counts, but not how it's encoded" {
  rows = "Malargüe,Pléiades,request,0,1\nMalargu\u{308}e,Ple\u{301}iades,request,0,1\nMalargüe,Pleiades,request,0,1\n"
  stations = read(header + rows)
  expect stations.size == 1
  expect stations[0].missions.map(mission => mission.requests.size) == [1, 2]
}

test "a Turkish name is the same in capitals" {
  stations = read(header + "Gölbaşı,İmece,request,0,9\nGÖLBAŞI,imece,grant,0,9\n")
  expect stations.map(station => station.name) == ["Gölbaşı"]
  expect stations[0].missions.map(mission => mission.name) == ["İmece"]
}

// Whether rows with these two spellings are filed as one station, and as one mission.
fn is_one_name(one: Str, other: Str) -> Bool {
  stations = read(header + "{one},{one},request,0,1\n{other},{other},request,0,1\n")
  stations.size == 1 and stations[0].missions.size == 1
}

test "every letter is the same in each of its cases" {
  var split = List<Text>()
  for code in 0..=0x10ffff {
    letter = Char.of(u32(code)) else continue
    name = "{letter}"
    for other in [unicode.upper(name), unicode.lower(name)] {
      if other != name and not is_one_name(name, other) { split.push("{name} {other}") }
    }
  }

  // Turkish and Azerbaijani have pairs of their own.
  for (small, capital) in [("i", "İ"), ("ı", "I")] {
    if not is_one_name(small, capital) { split.push("{small} {capital}") }
  }

  expect split == []
}
