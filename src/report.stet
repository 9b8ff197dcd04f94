// What the picture can't say: which row is which station, and what was left out.
import printf { replace_control_chars }
import unicode
import ./day { Stretch }
import ./names
import ./schedule { Station }
import ./timeline { Timeline }
import ./wording { where_and_when }

// `timelines` has one for each station.
pub fn text(stations: [Station], timelines: [Timeline]) -> Text {
  require stations.size == timelines.size

  // Each stretch that a mission was granted without asking is listed, in that mission's section.
  claim every station in stations {
    every mission in station.missions {
      every stretch in timeline.unrequested(mission).stretches {
        findings_by_mission(stations).get(mission.name) is some(findings)
          and findings.has(Finding { station: station.name, stretch })
          and result.contains(section(mission.name, findings))
      }
    }
  }

  row_key(stations, timelines)
    + "\n"
    + unrequested_time(findings_by_mission(stations))
    + double_bookings(stations, timelines)
    + outside_the_day(stations)
}

fn row_key(stations: [Station], timelines: [Timeline]) -> Text {
  var rows: List<List<Text>> = [["row", "station", "requested", "granted", "contested"]]
  for at, station in stations {
    Timeline { requested, granted, contested, .. } = timelines[at]
    rows.push([
      "{at + 1}",
      station.name,
      "{requested.size()} s",
      "{granted.size()} s",
      "{contested.size()} s",
    ])
  }

  unicode.format_table(rows, [:right, :left, :right, :right, :right])
}

// A stretch that a mission was granted at a station without asking for it.
data Finding { station: Str, stretch: Stretch }

fn findings_by_mission(stations: [Station]) -> Map<Text, List<Finding>> {
  claim every station in stations {
    every mission in station.missions {
      every stretch in timeline.unrequested(mission).stretches {
        is_found(result, mission.name, station.name, stretch)
      }
    }
  }

  // No mission is blamed for time that it asked for, or for another's.
  claim every name, findings in result {
    every finding in findings {
      any station in stations {
        station.name == finding.station and any mission in station.missions {
          mission.name == name and timeline.unrequested(mission).stretches.has(finding.stretch)
        }
      }
    }
  }

  var by_mission = Map<Text, List<Finding>>()
  for s, station in stations {
    invariant every done in stations[..s] {
      every mission in done.missions {
        every stretch in timeline.unrequested(mission).stretches {
          is_found(by_mission, mission.name, done.name, stretch)
        }
      }
    }

    spec before_station = by_mission
    for m, mission in station.missions {
      invariant keeps(before_station, by_mission)
      invariant every done in station.missions[..m] {
        every stretch in timeline.unrequested(done).stretches {
          is_found(by_mission, done.name, station.name, stretch)
        }
      }

      spec before_mission = by_mission
      stretches = timeline.unrequested(mission).stretches
      for at, stretch in stretches {
        invariant keeps(before_mission, by_mission)
        invariant every done in stretches[..at] {
          is_found(by_mission, mission.name, station.name, done)
        }

        by_mission.get_or_insert(mission.name, []).push(Finding { station: station.name, stretch })
      }
    }
  }

  by_mission
}

spec fn keeps(before: Map<Text, List<Finding>>, after: Map<Text, List<Finding>>) -> Bool {
  every mission, findings in before {
    after.get(mission) is some(now) and every finding in findings { now.has(finding) }
  }
}

spec fn is_found(
  by_mission: Map<Text, List<Finding>>,
  mission: Text,
  station: Str,
  stretch: Stretch,
) -> Bool {
  by_mission.get(mission) is some(findings) and findings.has(Finding { station, stretch })
}

fn unrequested_time(by_mission: Map<Text, List<Finding>>) -> Text {
  claim every mission, findings in by_mission { result.contains(section(mission, findings)) }

  if by_mission.is_empty() { return "All of the day's granted time was requested.\n" }

  var out = "Granted without a request, and left out of the picture:\n"
  missions = by_mission.keys().sorted_by(name => names.key(name))
  for at, mission in missions {
    invariant every done in missions[..at] { out.contains(section(done, by_mission[done])) }

    out.add(section(mission, by_mission[mission]))
  }

  out
}

fn section(mission: Str, findings: [Finding]) -> Text {
  claim result.starts_with("  {replace_control_chars(mission)}: ")
  claim every finding in findings { result.contains(finding.line()) }

  total = findings.sum(finding => Int(finding.stretch.length()))
  var out = "  {replace_control_chars(mission)}: {total} s\n"
  for at, finding in findings {
    invariant every done in findings[..at] { out.contains(done.line()) }

    out.add(finding.line())
  }

  out
}

fn Finding.line(self) -> Text {
  claim result.starts_with(
    "    {replace_control_chars(@station)} [{@stretch.start}, {@stretch.end})"
  )

  "    {where_and_when(@station, @stretch)}\n"
}

fn double_bookings(stations: [Station], timelines: [Timeline]) -> Text {
  var lines = ""
  for at, station in stations {
    total = timelines[at].double_booked.size()
    if total > 0 {
      lines.add("  {replace_control_chars(station.name)}: {total} s\n")
    }
  }

  if lines.is_empty() { return "" }
  "\nGranted to two or more missions at once:\n{lines}"
}

// Without this, a file of Unix times would pass for a quiet day.
fn outside_the_day(stations: [Station]) -> Text {
  var count = 0
  for station in stations {
    for mission in station.missions {
      count += (mission.requests + mission.grants).count(
        pass => pass.start < pass.end and pass.clipped() is none
      )
    }
  }

  if count == 0 { return "" }
  "\nLeft out {count.with_noun("pass", "passes")} wholly outside the day, which is [0, {day.length}).\n"
}
