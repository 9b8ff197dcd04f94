// The lemmas behind timeline's claims.
part of timeline

proof fn missions_follow_the_passes(
  passes: [Pass],
  stations: [Station],
  station: Station,
  second: Int,
) {
  require groups(stations, passes), stations.has(station), 0 <= second < 86_400
  claim every mission in station.missions {
    wants(mission, second) == has_pass(passes, station, mission.name, :request, second)
  }

  claim every mission in station.missions {
    holds(mission, second) == has_pass(passes, station, mission.name, :grant, second)
  }

  claim every pass in passes {
    if key_of(pass.station) == key_of(station.name) {
      any mission in station.missions { key_of(mission.name) == key_of(pass.mission) }
    }
  }

  claim every j in 0..station.missions.size {
    every i in 0..j {
      key_of(station.missions[i].name) != key_of(station.missions[j].name)
    }
  }

  schedule.station_has_its_passes(passes, stations, station, second)
}

proof fn two_want(missions: [Mission], second: Int) {
  claim (missions.count(mission => wants(mission, second)) >= 2) == any j in 0..missions.size {
    any i in 0..j { wants(missions[i], second) and wants(missions[j], second) }
  }
}
