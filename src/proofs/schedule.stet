// The lemmas behind schedule's claims.
part of schedule

proof fn one_more_pass(passes: [Pass], pass: Pass, station: Text, mission: Text) {
  claim every kind: Kind {
    added = if pass.is_of(station, mission, kind) { [pass.interval] } else { [] }
    intervals_of(passes + [pass], station, mission, kind)
      == intervals_of(passes, station, mission, kind) + added
  }
}

proof fn no_pass_yet(passes: [Pass], station: Text, mission: Text) {
  require every pass in passes {
    key_of(pass.station) != station or key_of(pass.mission) != mission
  }

  claim every kind: Kind { intervals_of(passes, station, mission, kind).size == 0 }
}

spec fn lists_keys<T: Any>(keys: [Text], map: Map<Text, T>) -> Bool {
  (every key in keys { map.has(key) })
    and (every key, _ in map { keys.has(key) })
    and every j in 0..keys.size {
      every i in 0..j { keys[i] != keys[j] }
    }
}

spec fn Draft.is_listed_as(self, station: Station) -> Bool {
  station.name == @name
    and station.missions.size == @missions.size
    and has_no_repeat(station.missions)
    and (every mission in station.missions {
      key_of(mission.name) is some(key) and @missions.get(key) == mission
    })
    and every key, _ in @missions {
      any mission in station.missions { key_of(mission.name) == key }
    }
}

proof fn listing_groups(grouping: Grouping, keys: [Text], stations: [Station]) {
  require lists_keys(keys, grouping.drafts), stations.size == keys.size
  require every at, station in stations {
    grouping.drafts.get(keys[at]) is some(draft) and draft.is_listed_as(station)
  }

  claim groups(stations, grouping.passes)

  prove every at, station in stations {
    key_of(station.name) == keys[at] and station.missions.size > 0
  }

  prove has_one_entry_each(stations)
  prove every station in stations {
    every mission in station.missions {
      key_of(mission.name) is some(key)
        and grouping.spellings.get(key) == mission.name
        and has_its_passes(mission, key_of(station.name), grouping.passes)
    }
  }

  prove has_one_spelling_each(stations)
  prove every pass in grouping.passes { has_entry_for(stations, pass) } by {
    if key_of(pass.station) is some(key) {
      prove keys.has(key)
      if keys.find(key) is some(at) {
        prove key_of(stations[at].name) == key
        prove any mission in stations[at].missions { key_of(mission.name) == key_of(pass.mission) }
      }
    }
  }
}
