import ./helpers { mission }

fn pairs(set: Seconds) -> List<(Int, Int)> {
  set.stretches.map(stretch => (Int(stretch.start), Int(stretch.end)))
}

test "a handover isn't contested, but one shared second is" {
  expect pairs(Timeline.of([mission([(0, 60)]), mission([(60, 120)])]).contested).is_empty()
  expect pairs(Timeline.of([mission([(0, 61)]), mission([(60, 120)])]).contested) == [(60, 61)]
}

test "a mission doesn't contest itself" {
  timeline = Timeline.of([mission([(0, 60), (30, 90), (0, 60)])])
  expect pairs(timeline.requested) == [(0, 90)]
  expect pairs(timeline.contested).is_empty()
}

test "time stays contested when one mission is granted it" {
  timeline = Timeline.of([mission([(0, 60)], [(0, 60)]), mission([(30, 90)])])
  expect pairs(timeline.granted) == [(0, 60)]
  expect pairs(timeline.contested) == [(30, 60)]
}

test "a grant may run across several requests" {
  expect pairs(unrequested(mission([(30, 60), (0, 30), (70, 80)], [(10, 90)])))
    == [(60, 70), (80, 90)]
}

test "another mission's request doesn't excuse a grant" {
  intruder = mission([], [(10, 20)])
  expect pairs(unrequested(intruder)) == [(10, 20)]
  expect pairs(Timeline.of([mission([(0, 60)]), intruder]).granted).is_empty()
}

test "it takes two missions' grants to double-book a second, and no request" {
  twice = mission([], [(0, 60), (30, 90)])
  expect pairs(Timeline.of([twice, mission([(0, 120)], [(90, 120)])]).double_booked).is_empty()
  expect pairs(Timeline.of([twice, mission([], [(89, 120)])]).double_booked) == [(89, 90)]
}

test "only the day itself counts" {
  early = mission([(-60, 0)], [(-90, 5)])
  expect pairs(unrequested(early)) == [(0, 5)]
  expect pairs(Timeline.of([early, early]).contested).is_empty()
}
