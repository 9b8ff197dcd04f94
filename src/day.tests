fn covered(span: Span, start: Int, end: Int) -> List<(Int, Int)> {
  pass = Interval { start, end }.clipped() else return []
  Columns { span }.coverage(pass).map(part => (Int(part.column), Int(part.seconds)))
}

test "a pass that ends on a boundary doesn't reach the next column" {
  expect covered(60, 60, 120) == [(1, 60)]
  expect covered(60, 59, 121) == [(0, 1), (1, 60), (2, 1)]
  expect covered(60, 61, 62) == [(1, 1)]
}

test "a pass is clipped to the day" {
  expect covered(60, -30, 30) == [(0, 30)]
  expect covered(60, 86_390, 90_000) == [(1439, 10)]
  expect covered(86_400, Int.min_value(), Int.max_value()) == [(0, 86_400)]
}

test "a pass with no second in the day covers nothing" {
  expect covered(60, -30, 0).is_empty()
  expect covered(60, 86_400, 86_401).is_empty()
  expect covered(60, 90, 90).is_empty()
}

test "the last column is short if the span doesn't divide the day" {
  expect Columns { span: 60 }.count() == 1440
  expect Columns { span: 50_000 }.count() == 2
  expect covered(50_000, 0, 100_000) == [(0, 50_000), (1, 36_400)]
}
