// Decides which of a station's seconds are requested, granted, contested and double-booked.
part proofs/timeline

import ./day { Interval, Stretch }
import ./pass { Kind, Pass }
import ./schedule { Mission, Station, groups, key_of }
import ./seconds { Seconds, covers, depth }

spec fn is_during(passes: [Interval], second: Int) -> Bool {
  0 <= second < 86_400 and any pass in passes { pass.start <= second < pass.end }
}

pub spec fn wants(mission: Mission, second: Int) -> Bool { is_during(mission.requests, second) }
pub spec fn holds(mission: Mission, second: Int) -> Bool { is_during(mission.grants, second) }

// Granted and contested seconds are also requested, and a second can be both. A double-booked one
// was granted to two or more missions, whether they requested it or not.
pub data Timeline {
  requested: Seconds,
  granted: Seconds,
  contested: Seconds,
  double_booked: Seconds,
}

pub fn Timeline.of(missions: [Mission]) -> Timeline {
  claim every second: Int {
    result.requested.has(second) == any mission in missions { wants(mission, second) }
  }

  claim every second: Int {
    result.granted.has(second)
      == any mission in missions { wants(mission, second) and holds(mission, second) }
  }

  claim every second: Int {
    result.contested.has(second) == (missions.count(mission => wants(mission, second)) >= 2)
  }

  claim every second: Int {
    result.double_booked.has(second) == (missions.count(mission => holds(mission, second)) >= 2)
  }

  // Each mission's own passes are merged first, so that it can't contest or double-book itself.
  var requests = List<Stretch>(), grants = List<Stretch>(), requested_grants = List<Stretch>()
  for at, next in missions {
    invariant every second: Int {
      depth(requests, second) == missions[..at].count(mission => wants(mission, second))
    }

    invariant every second: Int {
      covers(requested_grants, second)
        == any mission in missions[..at] { wants(mission, second) and holds(mission, second) }
    }

    invariant every second: Int {
      depth(grants, second) == missions[..at].count(mission => holds(mission, second))
    }

    wanted = seconds_of(next.requests)
    held = seconds_of(next.grants)
    requests.extend(wanted.stretches)
    grants.extend(held.stretches)
    requested_grants.extend(held.shared_with(wanted).stretches)
  }

  Timeline {
    requested: Seconds.in_any(requests),
    granted: Seconds.in_any(requested_grants),
    contested: Seconds.in_several(requests),
    double_booked: Seconds.in_several(grants),
  }
}

// Returns the seconds that a mission was granted without asking for them.
pub fn unrequested(mission: Mission) -> Seconds {
  claim every second: Int {
    result.has(second) == (holds(mission, second) and not wants(mission, second))
  }

  seconds_of(mission.grants).without(seconds_of(mission.requests))
}

pub fn seconds_of(passes: [Interval]) -> Seconds {
  claim every second: Int { result.has(second) == is_during(passes, second) }

  Seconds.in_any(passes.filter_map(pass => pass.clipped()))
}

// Missions that take turns are never shown as being in dispute, however tight the handover is.
pub proof fn taking_turns_is_no_contest(missions: [Mission], second: Int) {
  require every i, one in missions {
    every j, other in missions {
      every a in one.requests {
        every b in other.requests { i == j or a.end <= b.start or b.end <= a.start }
      }
    }
  }

  claim not Timeline.of(missions).contested.has(second)
}

spec fn is_pass_at(pass: Pass, station: Station, kind: Kind, second: Int) -> Bool {
  key_of(pass.station) == key_of(station.name)
    and pass.kind == kind
    and pass.interval.start <= second < pass.interval.end
}

// Whether the input has a pass of this kind, for this mission, that covers the second.
spec fn has_pass(passes: [Pass], station: Station, mission: Str, kind: Kind, second: Int) -> Bool {
  any pass in passes {
    is_pass_at(pass, station, kind, second) and key_of(pass.mission) == key_of(mission)
  }
}

// The rules again, of the passes that were read, so that how they were grouped plays no part.
pub proof fn timeline_follows_the_passes(
  passes: [Pass],
  stations: [Station],
  station: Station,
  second: Int,
) {
  require groups(stations, passes), stations.has(station), 0 <= second < 86_400

  spec found = Timeline.of(station.missions)
  claim found.requested.has(second)
    == any pass in passes { is_pass_at(pass, station, :request, second) }
  claim found.granted.has(second) == any pass in passes {
    is_pass_at(pass, station, :grant, second)
      and has_pass(passes, station, pass.mission, :request, second)
  }

  // A mission can't contest itself, or one that's at another station.
  claim found.contested.has(second) == any one in passes {
    any other in passes {
      is_pass_at(one, station, :request, second)
        and is_pass_at(other, station, :request, second)
        and key_of(one.mission) != key_of(other.mission)
    }
  }

  missions_follow_the_passes(passes, stations, station, second)
  two_want(station.missions, second)
}

pub proof fn unrequested_follows_the_passes(
  passes: [Pass],
  stations: [Station],
  station: Station,
  mission: Mission,
  second: Int,
) {
  require groups(stations, passes),
    stations.has(station),
    station.missions.has(mission),
    0 <= second < 86_400
  claim unrequested(mission).has(second)
    == (has_pass(passes, station, mission.name, :grant, second)
      and not has_pass(passes, station, mission.name, :request, second))

  missions_follow_the_passes(passes, stations, station, second)
}
