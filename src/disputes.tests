import ./helpers { mission }

// Each dispute as a line, with the missions' positions for their names.
fn found(missions: [Mission]) -> List<Text> {
  var sweep = Sweep.new(missions), lines = List<Text>()
  while sweep.next() is some(dispute) {
    parties = dispute.parties.map(party => "{party.mission} {party.part.name}").join(", ")
    lines.push("{dispute.stretch.start}..{dispute.stretch.end} {dispute.outcome.name}: {parties}")
  }

  lines
}

test "a handover isn't a dispute, but one shared second is" {
  expect found([mission([(0, 60)], [(0, 60)]), mission([(60, 120)], [(60, 120)])]).is_empty()
  expect found([mission([(0, 61)]), mission([(60, 120)])]) == ["60..61 open: 0 waiting, 1 waiting"]
}

test "a mission has no dispute with itself" {
  expect found([mission([(0, 60), (30, 90)], [(10, 100), (10, 100)])]).is_empty()
  expect found([]).is_empty()
}

test "each change of a grant or a request gives new parts" {
  expect found([mission([(0, 50)], [(10, 30), (40, 60)]), mission([(0, 45)], [(20, 60)])]) == [
    "0..10 open: 0 waiting, 1 waiting",
    "10..20 settled: 0 won, 1 lost",
    "20..30 double_booked: 0 double_booked, 1 double_booked",
    "30..40 settled: 0 lost, 1 won",
    "40..45 double_booked: 0 double_booked, 1 double_booked",
    "45..50 double_booked: 0 double_booked, 1 taken",
    "50..60 double_booked: 0 taken, 1 taken",
  ]

  expect found([mission([(0, 10)]), mission([], [(0, 10)])])
    == ["0..10 misgranted: 0 lost, 1 taken"]
}

test "splitting a pass doesn't split a dispute, but a gap does" {
  split = mission([(30, 60), (0, 30), (40, 90), (45, 45)], [(0, 45), (45, 90)])
  expect found([split, mission([(0, 70), (71, 90)])])
    == ["0..70 settled: 0 won, 1 lost", "71..90 settled: 0 won, 1 lost"]
}

test "the same parts for other missions make another dispute, with the missions in order" {
  expect found([mission([(10, 20)]), mission([(0, 10)]), mission([(0, 20)])])
    == ["0..10 open: 1 waiting, 2 waiting", "10..20 open: 0 waiting, 2 waiting"]
}

test "a dispute stops at the ends of the day" {
  always = mission([(Int.min_value(), Int.max_value())])
  expect found([always, always]) == ["0..86400 open: 0 waiting, 1 waiting"]
  expect found([always, mission([(-60, 0)], [(86_400, 90_000)])]).is_empty()
}
