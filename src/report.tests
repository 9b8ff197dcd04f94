fn report_of(rows: Str) -> Text {
  stations = schedule.read("station,mission,kind,start,end\n" + rows)
  text(stations, stations.map(station => Timeline.of(station.missions)))
}

test "unrequested time is gathered by mission, across stations" {
  rows = """
    Troll,Terra,request,100,200
    Troll,Terra,grant,90,230
    Troll,Terra,grant,220,240
    Troll,aqua,request,150,300
    Troll,aqua,grant,45296,45297
    Kiruna,TERRA,grant,86000,87000
    """
  expect report_of(rows) == """
    row  station  requested  granted  contested
      1  Kiruna         0 s      0 s        0 s
      2  Troll        200 s    100 s       50 s

    Granted without a request, and left out of the picture:
      aqua: 1 s
        Troll [45296, 45297), from 12:34:56
      Terra: 450 s
        Kiruna [86000, 86400), from 23:53:20
        Troll [90, 100), from 00:01:30
        Troll [200, 240), from 00:03:20

    """
}

test "passes outside the day are counted" {
  rows = """
    Troll,Aqua,request,-60,0
    Troll,Aqua,request,-60,1
    Troll,Aqua,request,5,5
    Troll,Aqua,grant,1799280000,1799280600
    """
  expect report_of(rows) == """
    row  station  requested  granted  contested
      1  Troll          1 s      0 s        0 s

    All of the day's granted time was requested.

    Left out 2 passes wholly outside the day, which is [0, 86400).

    """
}

test "the stations that granted a second twice are named, before the passes outside the day" {
  rows = """
    Troll,Aqua,request,0,600
    Troll,Terra,request,300,900
    Troll,Aqua,grant,0,600
    Troll,Terra,grant,300,900
    Troll,Aura,request,400,500
    Troll,Aura,grant,400,500
    Kiruna,Aqua,request,0,600
    Kiruna,Aqua,grant,0,600
    Inuvik,Aqua,request,0,61
    Inuvik,Aqua,grant,0,61
    Inuvik,Terra,request,60,120
    Inuvik,Terra,grant,60,120
    Inuvik,Aqua,request,90000,90600
    """
  expect report_of(rows) == """
    row  station  requested  granted  contested
      1  Inuvik       120 s    120 s        1 s
      2  Kiruna       600 s    600 s        0 s
      3  Troll        900 s    900 s      300 s

    All of the day's granted time was requested.

    Granted to two or more missions at once:
      Inuvik: 1 s
      Troll: 300 s

    Left out 1 pass wholly outside the day, which is [0, 86400).

    """
}

test "a double-booked station's name can't add a line, or steer a terminal" {
  station = "\"Tr\noll\u{1b}[2J\""
  expect report_of("{station},Aqua,grant,0,1\n{station},Terra,grant,0,1")
    .ends_with("at once:\n  Tr\u{fffd}oll\u{fffd}[2J: 1 s\n")
}

test "time past midnight isn't checked" {
  expect report_of("Troll,Aqua,request,86000,86400\nTroll,Aqua,grant,86000,90000")
    .ends_with("\nAll of the day's granted time was requested.\n")
}

test "a name can't add a line to the report, or steer a terminal" {
  report = report_of("\"Tr\noll\",\"Aqua\u{1b}[2J\n\",grant,0,1")
  expect report.lines().size == 6
  expect not report.contains("\u{1b}")
}
