// Writes the list of disputes: who was in each, and then every mission's totals.
import printf { replace_control_chars }
import ./disputes { Dispute, Part, Sweep }
import ./names
import ./report
import ./schedule { Mission, Station }

// Each entry goes out as soon as it's found, so a huge list takes no more memory than a short one.
pub fn write<E>(stations: [Station], add: fn([u8]) fails E) {
  var totals = Totals {}
  for station in stations {
    var sweep = Sweep.new(station.missions)
    while sweep.next() is some(dispute) {
      add(entry(station, dispute))
      totals.add(station.missions, dispute)
    }
  }

  add(totals.text())
}

fn entry(station: Station, dispute: Dispute) -> Text {
  Dispute { stretch, outcome, parties } = dispute
  var out = "{replace_control_chars(station.name)} [{stretch.start}, {stretch.end}), "
  out.add("from {report.clock(stretch.start)}, {stretch.length()} s: {outcome.label}\n")
  for party in parties {
    name = station.missions[party.mission].name
    out.add("  {replace_control_chars(name)}: {party.part.label}\n")
  }

  out
}

// The seconds that each mission has spent in each part, at all stations.
type Totals { by_mission: Map<Text, [Int; 5]> = Map() }

fn Totals.add(edit self, missions: [Mission], dispute: Dispute) {
  for party in dispute.parties {
    edit seconds = @by_mission.get_or_insert(missions[party.mission].name, [0; 5])
    seconds[Int(party.part)] += dispute.stretch.length()
  }
}

fn Totals.text(self) -> Text {
  if @by_mission.is_empty() { return "No disputes.\n" }

  var out = "\nBy mission:\n"
  for name in @by_mission.keys().sorted_by(name => names.key(name)) {
    seconds = @by_mission[name]
    parts = Part.all.map(part => "{seconds[Int(part)]} s {part.label}").join(", ")
    out.add("  {replace_control_chars(name)}: {parts}\n")
  }

  out
}
