// The terms and the lemma behind the claims on the totals.
part of listing

spec fn all_five(by_mission: Map<Text, [Int; 5]>, name: Text) -> Int {
  total_in(by_mission, name, :won)
    + total_in(by_mission, name, :lost)
    + total_in(by_mission, name, :waiting)
    + total_in(by_mission, name, :double_booked)
    + total_in(by_mission, name, :taken)
}

spec fn total_in(by_mission: Map<Text, [Int; 5]>, name: Text, part: Part) -> Int {
  if by_mission.get(name) is some(seconds) { seconds[Int(part)] } else { 0 }
}

data Counted { station: Station, dispute: Dispute }

spec fn Counted.is_named(self, party: Party, name: Text) -> Bool {
  @station.missions.get(party.mission) is some(mission) and mission.name == name
}

spec fn Counted.seconds_in(self, name: Text, part: Part) -> Int {
  @dispute.parties.sum(party => if @is_named(party, name) and party.part == part {
    @dispute.stretch.length()
  } else {
    0
  })
}

// The entry's length if it names the mission.
spec fn Counted.length_for(self, name: Text) -> Int {
  if any party in @dispute.parties { @is_named(party, name) } {
    @dispute.stretch.length()
  } else {
    0
  }
}

proof fn has_one_part(counted: Counted, name: Text) {
  require has_no_repeat(counted.station.missions),
    counted.dispute.is_entry(counted.station.missions)
  claim counted.length_for(name)
    == counted.seconds_in(name, :won)
      + counted.seconds_in(name, :lost)
      + counted.seconds_in(name, :waiting)
      + counted.seconds_in(name, :double_booked)
      + counted.seconds_in(name, :taken)

  parties = counted.dispute.parties
  if parties.first_where(party => counted.is_named(party, name)) is some(first) {
    disputes.is_named_once(counted.dispute, counted.station.missions, first.mission)
    prove every party in parties {
      counted.is_named(party, name) == (party.mission == first.mission)
    }
  }
}
