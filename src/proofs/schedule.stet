// The lemmas behind schedule's claims.
part of schedule

proof fn one_more_pass(passes: [Pass], pass: Pass, station: Text, mission: Text, kind: Kind) {
  claim intervals_of(passes + [pass], station, mission, kind)
    == intervals_of(passes, station, mission, kind)
      + if is_pass_of(pass, station, mission, kind) { [pass.interval] } else { [] }
}

spec fn lists_keys<T: Any>(keys: [Text], map: Map<Text, T>) -> Bool {
  (every key in keys { map.has(key) })
    and (every key, _ in map { keys.has(key) })
    and every j in 0..keys.size {
      every i in 0..j { keys[i] != keys[j] }
    }
}

spec fn Draft.is_listed_as(self, station: Station) -> Bool {
  station.name == @name
    and station.missions.size == @missions.size
    and has_no_repeat(station.missions)
    and (every mission in station.missions {
      key_of(mission.name) is some(key) and @missions.get(key) == mission
    })
    and every key, _ in @missions {
      any mission in station.missions { key_of(mission.name) == key }
    }
}

// One station for each draft holds just the passes that were added.
proof fn drafts_give_groups(grouping: Grouping, keys: [Text], stations: [Station]) {
  require lists_keys(keys, grouping.drafts), stations.size == keys.size
  require every at, station in stations {
    grouping.drafts.get(keys[at]) is some(draft) and draft.is_listed_as(station)
  }

  claim groups(stations, grouping.passes)

  prove every at, station in stations {
    key_of(station.name) == keys[at] and station.missions.size > 0
  }

  prove every station in stations {
    every mission in station.missions {
      key_of(mission.name) is some(key)
        and grouping.spellings.get(key) == mission.name
        and has_its_passes(mission, key_of(station.name), grouping.passes)
    }
  } by {
    if key_of(station.name) is some(station_key) and key_of(mission.name) is some(mission_key) {
      prove filed(grouping.drafts, station_key, mission_key, :request) == mission.requests
      prove filed(grouping.drafts, station_key, mission_key, :grant) == mission.grants
    }
  }
}

pub proof fn station_has_its_passes(
  passes: [Pass],
  stations: [Station],
  station: Station,
  second: Int,
) {
  require groups(stations, passes), stations.has(station)
  claim has_no_repeat(station.missions)
  claim every pass in passes {
    if key_of(pass.station) == key_of(station.name) {
      any mission in station.missions { key_of(mission.name) == key_of(pass.mission) }
    }
  }

  claim every mission in station.missions {
    (any request in mission.requests { request.has(second) }) == any pass in passes {
      is_pass_of(pass, key_of(station.name), key_of(mission.name), :request)
        and pass.interval.has(second)
    }
  } by {
    intervals_cover(passes, key_of(station.name), key_of(mission.name), :request, second)
  }

  claim every mission in station.missions {
    (any grant in mission.grants { grant.has(second) }) == any pass in passes {
      is_pass_of(pass, key_of(station.name), key_of(mission.name), :grant)
        and pass.interval.has(second)
    }
  } by {
    intervals_cover(passes, key_of(station.name), key_of(mission.name), :grant, second)
  }
}

proof fn intervals_cover(passes: [Pass], station: Text?, mission: Text?, kind: Kind, second: Int) {
  claim (any interval in intervals_of(passes, station, mission, kind) { interval.has(second) })
    == any pass in passes {
      is_pass_of(pass, station, mission, kind) and pass.interval.has(second)
    }
}
