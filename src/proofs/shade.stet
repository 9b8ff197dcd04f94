// The lemmas behind shade's claims.
part of shade

proof fn part_gains_more(before: F64, now: F64, weight: F64, seconds: Int, more: Second) {
  require part_gains(before, now, weight, seconds), seconds + more <= day.length
  claim part_gains(before, now + weight * F64(more), weight, seconds + more)

  if weight == 1 and before == 0 {
    prove F64(seconds) + F64(more) == F64(seconds + more)
    prove weight * F64(more) == F64(more)
  }
}

proof fn gains_more(before: Tally, now: Tally, each_second: Tally, seconds: Int, more: Second) {
  require gains(before, now, each_second, seconds), seconds + more <= day.length
  claim gains(before, now + each_second * F64(more), each_second, seconds + more)

  // A vector's operators work part by part, so the same argument serves for each.
  part_gains_more(before.requested, now.requested, each_second.requested, seconds, more)
  part_gains_more(before.granted, now.granted, each_second.granted, seconds, more)
  part_gains_more(before.contested, now.contested, each_second.contested, seconds, more)
}

proof fn layers_match_census(timeline: Timeline, window: Stretch) {
  claim Layers.of(timeline).requested.count_in(window) == census(timeline, window).requested
  claim Layers.of(timeline).granted.count_in(window) == census(timeline, window).granted
  claim Layers.of(timeline).contested.count_in(window) == census(timeline, window).contested
}

proof fn color_is_mean(pixel: Tally, counts: Census, length: day.Span) {
  require counts.idle + counts.requested + counts.granted + counts.contested == length
  require pixel.requested == F64(counts.requested)
  require pixel.granted == F64(counts.granted)
  require pixel.contested == F64(counts.contested)
  claim counts.blends_to(pixel.color(length))
  claim is_in_range(pixel.color(length))

  subtracts_exactly(F64(length), pixel.requested, length, counts.requested)
  subtracts_exactly(
    F64(length) - pixel.requested,
    pixel.granted,
    length - counts.requested,
    counts.granted,
  )
  subtracts_exactly(
    F64(length) - pixel.requested - pixel.granted,
    pixel.contested,
    counts.idle + counts.contested,
    counts.contested,
  )
}

proof fn subtracts_exactly(x: F64, y: F64, a: Second, b: Second) {
  require x == F64(a), y == F64(b)
  claim x - y == F64(a - b)

  prove x - y == F64(a) - F64(b)
}
