fn stretches(pairs: [(day.Second, day.Second)]) -> List<Stretch> {
  pairs.map(((start, end)) => Stretch { start, end })
}

test "stretches that overlap or touch are merged, in any order" {
  merged = Seconds.in_any(stretches([(30, 40), (10, 20), (0, 10), (2, 5), (21, 35)]))
  expect merged.stretches == stretches([(0, 20), (21, 40)])
  expect merged.size() == 39
  expect Seconds.in_any([]).size() == 0
}

test "stretches that only touch share nothing" {
  expect Seconds.in_several(stretches([(10, 20), (0, 10), (20, 30)])).size() == 0
  expect Seconds.in_several(stretches([(10, 20), (0, 11)])).stretches == stretches([(10, 11)])
}

test "a long stretch shares time with each one inside it" {
  shared = Seconds.in_several(stretches([(0, 100), (10, 20), (15, 30), (90, 120)]))
  expect shared.stretches == stretches([(10, 30), (90, 100)])
}

test "taking seconds away can split a stretch, up to the ends of the day" {
  whole = Seconds.in_any(stretches([(0, 86_400)]))
  middle = Seconds.in_any(stretches([(1, 86_399)]))
  expect whole.without(middle).stretches == stretches([(0, 1), (86_399, 86_400)])
  expect middle.without(whole).size() == 0
}

test "two sets share the seconds that are in both, and none where they only touch" {
  one = Seconds.in_any(stretches([(0, 10), (20, 30), (40, 86_400)]))
  other = Seconds.in_any(stretches([(10, 20), (25, 50), (60, 70)]))
  expect one.shared_with(other).stretches == stretches([(25, 30), (40, 50), (60, 70)])
  expect one.shared_with(one).stretches == one.stretches
  expect one.shared_with(Seconds.in_any([])).size() == 0
}
