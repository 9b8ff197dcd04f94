// Sets of the day's seconds. They're kept as stretches, so the work depends on how many passes
// there are, and not on how long they last.
import ./day { Stretch }

pub spec fn covers(stretches: [Stretch], second: Int) -> Bool {
  any stretch in stretches { stretch.has(second) }
}

// How many of the stretches have this second.
pub spec fn depth(stretches: [Stretch], second: Int) -> Int {
  stretches.count(stretch => stretch.has(second))
}

pub type Seconds { pub readonly stretches: List<Stretch> = [] }
  // The stretches are in order, and don't touch.
  claim every i, early in @stretches {
    every j, late in @stretches {
      if i < j { early.end < late.start }
    }
  }

pub spec fn Seconds.has(self, second: Int) -> Bool { covers(@stretches, second) }

// How many seconds of the window are in the set, counted one by one.
pub spec fn Seconds.count_in(self, window: Stretch) -> Int {
  range_list(window.start, window.end).count(second => @has(second))
}

pub fn Seconds.size(self) -> Int {
  claim result == range_list(0, 86_400).count(second => @has(second))

  proof overlaps_add_up(self, Stretch { start: 0, end: day.length })
  @stretches.sum(stretch => Int(stretch.length()))
}

// The stretches share no second, so adding up their overlaps with a window counts none twice.
pub proof fn overlaps_add_up(set: Seconds, window: Stretch) {
  claim set.stretches.sum(stretch => stretch.overlap(window)) == set.count_in(window)

  depths_add_up(set.stretches, window)
  prove every second: Int { depth(set.stretches, second) == Int(set.has(second)) }
}

// Stretches that have each second of a set once, and no others, are as long as the set is.
pub proof fn lengths_add_up(stretches: [Stretch], set: Seconds) {
  require every second in 0..86_400 { depth(stretches, second) == Int(set.has(second)) }
  claim stretches.sum(stretch => stretch.length()) == set.size()

  depths_add_up(stretches, Stretch { start: 0, end: day.length })
}

proof fn depths_add_up(stretches: [Stretch], window: Stretch) {
  claim stretches.sum(stretch => stretch.overlap(window))
    == range_list(window.start, window.end).sum(second => depth(stretches, second))
  decreases stretches.size

  if stretches.last() is some(last) {
    earlier = stretches[..stretches.size - 1]
    depths_add_up(earlier, window)
    prove window.overlap(last) == last.overlap(window)
  }
}

// Returns the seconds that are in any of the stretches.
pub fn Seconds.in_any(stretches: [Stretch]) -> Seconds {
  claim every second: Int { result.has(second) == covers(stretches, second) }

  sorted = by_start(stretches)
  var merged = List<Stretch>()
  for at, next in sorted {
    invariant every second: Int { covers(merged, second) == covers(sorted[..at], second) }

    invariant every done in merged {
      every later in sorted[at..] { done.start <= later.start }
    }

    if merged.last() is some(last) and next.start <= last.end {
      merged[merged.size - 1] = Stretch { start: last.start, end: max(last.end, next.end) }
    } else {
      merged.push(next)
    }
  }

  Seconds { stretches: merged }
}

// Returns the seconds that are in two or more of the stretches.
pub fn Seconds.in_several(stretches: [Stretch]) -> Seconds {
  claim every second: Int { result.has(second) == (depth(stretches, second) >= 2) }

  sorted = by_start(stretches)
  var shared = List<Stretch>()
  var reach: day.Second = 0  // The latest end so far.
  for at, next in sorted {
    invariant every second: Int { covers(shared, second) == (depth(sorted[..at], second) >= 2) }
    invariant every done in sorted[..at] { done.end <= reach }
    invariant reach == 0 or any done in sorted[..at] { done.end == reach }

    if next.start < reach {
      shared.push(Stretch { start: next.start, end: min(next.end, reach) })
    }

    reach = max(reach, next.end)
  }

  Seconds.in_any(shared)
}

// Returns the seconds that are in `other` too.
pub fn Seconds.shared_with(self, other: Seconds) -> Seconds {
  claim every second: Int { result.has(second) == (@has(second) and other.has(second)) }

  // A set has each of its seconds in just one stretch, so a second that's in two is in both sets.
  Seconds.in_several(@stretches + other.stretches)
}

// Returns the seconds that aren't in `other`.
pub fn Seconds.without(self, other: Seconds) -> Seconds {
  claim every second: Int {
    result.has(second) == (@has(second) and not other.has(second))
  }

  Seconds.in_any(@gaps().stretches + other.stretches).gaps()
}

// Returns the rest of the day.
fn Seconds.gaps(self) -> Seconds {
  claim every second: Int {
    result.has(second) == (0 <= second < day.length and not @has(second))
  }

  var gaps = List<Stretch>()
  var start: day.Second = 0
  for at, next in @stretches {
    invariant start == if at == 0 { 0 } else { @stretches[at - 1].end }
    invariant every second: Int {
      covers(gaps, second) == (0 <= second < start and not @has(second))
    }

    if start < next.start { gaps.push(Stretch { start, end: next.start }) }
    start = next.end
  }

  if start < day.length { gaps.push(Stretch { start, end: day.length }) }
  Seconds.in_any(gaps)
}

fn by_start(stretches: [Stretch]) -> List<Stretch> {
  claim every second: Int { depth(result, second) == depth(stretches, second) }
  claim every second: Int { covers(result, second) == covers(stretches, second) }
  claim every i, early in result {
    every j, late in result {
      if i < j { early.start <= late.start }
    }
  }

  stretches.sorted_by(stretch => stretch.start)
}
