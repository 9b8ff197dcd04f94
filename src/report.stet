// What the picture can't say: which row is which station, and what was left out.
import printf { replace_control_chars }
import unicode
import ./day { Stretch }
import ./schedule { Station }
import ./timeline { Timeline }

// `timelines` has one for each station.
pub fn text(stations: [Station], timelines: [Timeline]) -> Text {
  require stations.size == timelines.size

  row_key(stations, timelines) + "\n" + unrequested_time(stations) + outside_the_day(stations)
}

fn row_key(stations: [Station], timelines: [Timeline]) -> Text {
  var rows: List<List<Text>> = [["row", "station", "requested", "granted", "contested"]]
  for at, station in stations {
    Timeline { requested, granted, contested } = timelines[at]
    rows.push([
      "{at + 1}",
      station.name,
      "{requested.size()} s",
      "{granted.size()} s",
      "{contested.size()} s",
    ])
  }

  unicode.format_table(rows, [:right, :left, :right, :right, :right])
}

// A stretch that a mission was granted at a station without asking for it.
data Finding { station: Str, stretch: Stretch }

fn unrequested_time(stations: [Station]) -> Text {
  var by_mission = Map<Text, List<Finding>>()
  for station in stations {
    for mission in station.missions {
      for stretch in timeline.unrequested(mission).stretches {
        by_mission.get_or_insert(mission.name, []).push(Finding { station: station.name, stretch })
      }
    }
  }

  if by_mission.is_empty() { return "All of the day's granted time was requested.\n" }

  var out = "Granted without a request, and left out of the picture:\n"
  for mission in by_mission.keys().sorted_by(name => unicode.name_key(name)) {
    findings = by_mission[mission]
    total = findings.sum(finding => Int(finding.stretch.length()))
    out.add("  {replace_control_chars(mission)}: {total} s\n")
    for finding in findings {
      Stretch { start, end } = finding.stretch
      out.add(
        "    {replace_control_chars(finding.station)} [{start}, {end}), from {clock(start)}\n"
      )
    }
  }

  out
}

// Without this, a file of Unix times would pass for a quiet day.
fn outside_the_day(stations: [Station]) -> Text {
  var count = 0
  for station in stations {
    for mission in station.missions {
      count += (mission.requests + mission.grants).count(
        pass => pass.start < pass.end and pass.clipped() is none
      )
    }
  }

  if count == 0 { return "" }
  "\nLeft out {count.with_noun("pass", "passes")} wholly outside the day, which is [0, {day.length}).\n"
}

fn clock(second: day.Second) -> Text {
  [second / 3600, second / 60 % 60, second % 60].map(part => part.zero_pad(2)).join(":")
}
