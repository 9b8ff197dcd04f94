import ./helpers { header }

test "passes are grouped by station and mission, in order of name" {
  rows = "Troll,Terra,grant,5,9\nKiruna,Terra,request,-3,4\nTroll,Aqua,request,1,2\nTroll,Terra,request,7,7"
  expect read(header + rows) == [
    Station {
      name: "Kiruna",
      missions: [Mission { name: "Terra", requests: [Interval { start: -3, end: 4 }] }],
    },
    Station {
      name: "Troll",
      missions: [
        Mission { name: "Aqua", requests: [Interval { start: 1, end: 2 }] },
        Mission {
          name: "Terra",
          requests: [Interval { start: 7, end: 7 }],
          grants: [Interval { start: 5, end: 9 }],
        },
      ],
    },
  ]
}

test "a name is the same in any case, and keeps its first spelling" {
  stations = read(header + "Tromsø,Aqua,request,0,1\n TROMSØ , aqua , grant , 0 , 1\n")
  expect stations.map(station => station.name) == ["Tromsø"]
  expect stations[0].missions.map(mission => mission.name) == ["Aqua"]
}

test "a mission has one spelling across stations" {
  stations = read(header + "Troll,AQUA,request,0,1\nKiruna,Aqua,request,0,1\n")
  expect stations.map(station => station.missions[0].name) == ["AQUA", "AQUA"]
}
