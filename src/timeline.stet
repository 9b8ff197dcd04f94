// Decides which of a station's seconds are requested, granted and contested.
import ./day { Interval, Stretch }
import ./schedule { Mission }
import ./seconds { Seconds, covers, depth }

spec fn is_during(passes: [Interval], second: Int) -> Bool {
  0 <= second < 86_400 and any pass in passes { pass.start <= second < pass.end }
}

spec fn wants(mission: Mission, second: Int) -> Bool { is_during(mission.requests, second) }
spec fn holds(mission: Mission, second: Int) -> Bool { is_during(mission.grants, second) }

// Granted and contested seconds are also requested, and a second can be both.
pub data Timeline { requested: Seconds, granted: Seconds, contested: Seconds }

pub fn Timeline.of(missions: [Mission]) -> Timeline {
  claim every second: Int {
    result.requested.has(second) == any mission in missions { wants(mission, second) }
  }

  claim every second: Int {
    result.granted.has(second)
      == any mission in missions { wants(mission, second) and holds(mission, second) }
  }

  claim every second: Int {
    result.contested.has(second) == (missions.count(mission => wants(mission, second)) >= 2)
  }

  // Each mission's own requests are merged first, so that it can't contest itself.
  var requests = List<Stretch>(), grants = List<Stretch>()
  for at, next in missions {
    invariant every second: Int {
      depth(requests, second) == missions[..at].count(mission => wants(mission, second))
    }

    invariant every second: Int {
      covers(grants, second)
        == any mission in missions[..at] { wants(mission, second) and holds(mission, second) }
    }

    requests.extend(seconds_of(next.requests).stretches)
    grants.extend(seconds_of(next.grants).without(unrequested(next)).stretches)
  }

  Timeline {
    requested: Seconds.in_any(requests),
    granted: Seconds.in_any(grants),
    contested: Seconds.in_several(requests),
  }
}

// Returns the seconds that a mission was granted without asking for them.
pub fn unrequested(mission: Mission) -> Seconds {
  claim every second: Int {
    result.has(second) == (holds(mission, second) and not wants(mission, second))
  }

  seconds_of(mission.grants).without(seconds_of(mission.requests))
}

fn seconds_of(passes: [Interval]) -> Seconds {
  claim every second: Int { result.has(second) == is_during(passes, second) }

  Seconds.in_any(passes.filter_map(pass => pass.clipped()))
}

// Missions that take turns are never shown as being in dispute, however tight the handover is.
pub proof fn taking_turns_is_no_contest(missions: [Mission], second: Int) {
  require every i, one in missions {
    every j, other in missions {
      every a in one.requests {
        every b in other.requests { i == j or a.end <= b.start or b.end <= a.start }
      }
    }
  }

  claim not Timeline.of(missions).contested.has(second)
}
