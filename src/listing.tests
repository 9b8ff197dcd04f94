fn list_of(rows: Str) -> Text {
  var bytes = List<u8>()
  write(schedule.read("station,mission,kind,start,end\n" + rows), piece => bytes.extend(piece))
  bytes.into_text() else panic("the list isn't UTF-8")
}

test "a mission that's granted nothing loses double-booked time" {
  rows = """
    Troll,Aqua,request,0,600
    Troll,Terra,request,300,900
    Troll,Aqua,grant,0,600
    Troll,Terra,grant,450,900
    Troll,Aura,request,500,550
    """
  expect list_of(rows) == """
    Troll [300, 450), from 00:05:00, 150 s: settled
      Aqua: won
      Terra: lost
    Troll [450, 500), from 00:07:30, 50 s: double-booked
      Aqua: double-booked
      Terra: double-booked
    Troll [500, 550), from 00:08:20, 50 s: double-booked
      Aqua: double-booked
      Aura: lost
      Terra: double-booked
    Troll [550, 600), from 00:09:10, 50 s: double-booked
      Aqua: double-booked
      Terra: double-booked

    By mission:
      Aqua: 150 s won, 0 s lost, 0 s waiting, 150 s double-booked, 0 s taken
      Aura: 0 s won, 50 s lost, 0 s waiting, 0 s double-booked, 0 s taken
      Terra: 0 s won, 150 s lost, 0 s waiting, 150 s double-booked, 0 s taken

    """
}

test "handovers, a mission's own overlaps and time outside the day are no disputes" {
  rows = """
    Troll,Aqua,request,0,600
    Troll,AQUA,request,100,500
    Troll,Aqua,grant,0,600
    Troll,aqua,grant,200,600
    Troll,Terra,request,600,900
    Troll,Terra,grant,600,990
    Troll,Aura,request,300,300
    Kiruna,Aura,request,0,900
    Kiruna,Aqua,request,86400,87000
    Kiruna,Terra,request,86400,87000
    """
  expect list_of(rows) == "No disputes.\n"
}

test "an entry runs on however the passes were split" {
  rows = """
    Kiruna,Aqua,request,3600,3900
    Kiruna,Aqua,request,3900,4300
    Kiruna,Aqua,request,4000,4400
    Kiruna,Terra,request,3700,4401
    Kiruna,Aqua,grant,4100,4150
    Kiruna,Aqua,grant,4150,4200
    Kiruna,Terra,grant,4200,4399
    """
  expect list_of(rows) == """
    Kiruna [3700, 4100), from 01:01:40, 400 s: open
      Aqua: waiting
      Terra: waiting
    Kiruna [4100, 4200), from 01:08:20, 100 s: settled
      Aqua: won
      Terra: lost
    Kiruna [4200, 4399), from 01:10:00, 199 s: settled
      Aqua: lost
      Terra: won
    Kiruna [4399, 4400), from 01:13:19, 1 s: open
      Aqua: waiting
      Terra: waiting

    By mission:
      Aqua: 100 s won, 199 s lost, 401 s waiting, 0 s double-booked, 0 s taken
      Terra: 199 s won, 100 s lost, 401 s waiting, 0 s double-booked, 0 s taken

    """
}

test "time that's granted without a request is taken" {
  rows = """
    Troll,Aqua,request,0,200
    Troll,Aqua,grant,100,400
    Troll,Terra,grant,50,300
    """
  expect list_of(rows) == """
    Troll [50, 100), from 00:00:50, 50 s: misgranted
      Aqua: lost
      Terra: taken
    Troll [100, 200), from 00:01:40, 100 s: double-booked
      Aqua: double-booked
      Terra: taken
    Troll [200, 300), from 00:03:20, 100 s: double-booked
      Aqua: taken
      Terra: taken

    By mission:
      Aqua: 0 s won, 50 s lost, 0 s waiting, 100 s double-booked, 100 s taken
      Terra: 0 s won, 0 s lost, 0 s waiting, 0 s double-booked, 250 s taken

    """
}

test "names are merged, ordered and spelled as in the report, and totals span the stations" {
  rows = """
    Troll,Terra,request,-300,120
    TROLL,Landsat 9,request,-100,500
    Troll,terra,grant,-300,120
    inuvik,TERRA,request,86000,87000
    Inuvik,landsat\u{a0}9,request,86340,90000
    Inuvik,Landsat 9,grant,86340,90000
    Inuvik,Aqua,request,0,600
    """
  expect list_of(rows) == """
    inuvik [86340, 86400), from 23:59:00, 60 s: settled
      Landsat 9: won
      Terra: lost
    Troll [0, 120), from 00:00:00, 120 s: settled
      Landsat 9: lost
      Terra: won

    By mission:
      Landsat 9: 60 s won, 120 s lost, 0 s waiting, 0 s double-booked, 0 s taken
      Terra: 120 s won, 60 s lost, 0 s waiting, 0 s double-booked, 0 s taken

    """
}

test "the totals are in order of name, and leave out a mission that's in no entry" {
  rows = """
    Kiruna,Terra,request,0,10
    Kiruna,Zeta,request,0,10
    Kiruna,Aura,request,10,20
    Troll,aqua,request,0,5
    Troll,Terra,grant,0,5
    """
  expect list_of(rows).cut_text("\nBy mission:\n").1 == """
      aqua: 0 s won, 5 s lost, 0 s waiting, 0 s double-booked, 0 s taken
      Terra: 0 s won, 0 s lost, 10 s waiting, 0 s double-booked, 5 s taken
      Zeta: 0 s won, 0 s lost, 10 s waiting, 0 s double-booked, 0 s taken

    """
}

test "a name can't add a line to the list, or steer a terminal" {
  station = "\"Tr\noll\""
  list = list_of("{station},\"Aqua\u{1b}[2J\nx\",grant,0,1\n{station},Terra,request,0,1")
  expect list.lines().size == 7
  expect not list.contains("\u{1b}")
}
