// Writes the list of disputes: who was in each, and then every mission's totals.
part proofs/listing

import printf { replace_control_chars }
import ./disputes { Dispute, Part, Party, Sweep, are_entries }
import ./names
import ./schedule { Station, has_no_repeat }
import ./wording { where_and_when }

// Each entry goes out as soon as it's found, so a huge list takes no more memory than a short one.
pub fn write<E>(stations: [Station], add: fn([u8]) fails E) {
  // Every station has its turn, in order, and then come the totals of all their entries.
  claim before write_station(station, _, _) { stations.get(write_station.calls.size) == station }
  claim before Totals.text(totals) {
    write_station.calls.size == stations.size and totals.counted.size == entry.calls.size
  }

  claim if succeeds { Totals.text returned _ }

  var totals = Totals {}
  for station in stations { write_station(station, edit totals, add) }

  add(totals.text())
}

fn write_station<E>(station: Station, edit totals: Totals, add: fn([u8]) fails E) {
  claim if succeeds { are_entries(found(), station.missions, 86_400) }

  // Each of those is shown once, under this station, and is counted once in the totals.
  claim before entry(shown, dispute) {
    shown == station and found().size == entry.calls.size + 1 and found().last() == dispute
  }

  claim if succeeds {
    entry.calls.size == found().size and totals.counted == old totals.counted + found_at(station)
  }

  var sweep = Sweep.new(station.missions)
  while sweep.next() is some(dispute) {
    invariant sweep.missions == station.missions
    invariant are_entries(found(), station.missions, sweep.now)
    invariant entry.calls.size == found().size
    invariant totals.counted == old totals.counted + found_at(station)

    add(entry(station, dispute))
    totals.add(station, dispute)
  }
}

// The disputes that the call has found so far, in order.
spec fn found() -> [Dispute] { Sweep.next.calls.filter_map(call => call.result else none) }

spec fn found_at(station: Station) -> [Counted] {
  found().map(dispute => Counted { station, dispute })
}

fn entry(station: Station, dispute: Dispute) -> Text {
  Dispute { stretch, outcome, parties } = dispute
  var out = where_and_when(station.name, stretch)
  out.add(", {stretch.length()} s: {outcome.label}\n")
  for party in parties {
    name = station.missions[party.mission].name
    out.add("  {replace_control_chars(name)}: {party.part.label}\n")
  }

  out
}

// The seconds that each mission has spent in each part, at all stations.
type Totals {
  by_mission: Map<Text, [Int; 5]> = Map(),
  counted: ProofOnly<List<Counted>> = proof_only([]),
}
  claim every name: Text {
    every part: Part {
      total_in(@by_mission, name, part) == @counted.sum(each => each.seconds_in(name, part))
    }
  }
  // A mission's five totals add up to the length of the entries that name it. `schedule.read`
  // claims that no station has a mission twice.
  claim if every each in @counted { has_no_repeat(each.station.missions) } {
    every name: Text {
      all_five(@by_mission, name) == @counted.sum(each => each.length_for(name))
    }
  }

fn Totals.add(edit self, station: Station, dispute: Dispute) {
  proved require dispute.is_entry(station.missions)
  claim @counted == old @counted + [Counted { station, dispute }]

  for at, party in dispute.parties {
    invariant @counted == old @counted
    invariant every name: Text {
      every part: Part {
        so_far = Counted { station, dispute: Dispute { ..dispute, parties: dispute.parties[..at] } }
        total_in(@by_mission, name, part)
          == total_in(old @by_mission, name, part) + so_far.seconds_in(name, part)
      }
    }

    edit seconds = @by_mission.get_or_insert(station.missions[party.mission].name, [0; 5])
    seconds[Int(party.part)] += dispute.stretch.length()
  }

  @counted = proof_only(@counted + [Counted { station, dispute }])
  prove every name: Text {
    if has_no_repeat(station.missions) {
      all_five(@by_mission, name)
        == all_five(old @by_mission, name) + Counted { station, dispute }.length_for(name)
    }
  } by {
    if has_no_repeat(station.missions) { has_one_part(Counted { station, dispute }, name) }
  }
}

fn Totals.text(self) -> Text {
  if @by_mission.is_empty() { return "No disputes.\n" }

  var out = "\nBy mission:\n"
  for name in @by_mission.keys().sorted_by(name => names.key(name)) {
    seconds = @by_mission[name]
    parts = Part.all.map(part => "{seconds[Int(part)]} s {part.label}").join(", ")
    out.add("  {replace_control_chars(name)}: {parts}\n")
  }

  out
}
