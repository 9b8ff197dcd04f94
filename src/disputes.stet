// Finds the stretches of a station's day that two or more missions requested or were granted.
part proofs/disputes

import ./day { Second, Stretch }
import ./schedule { Mission }
import ./seconds { Seconds, depth }
import ./timeline { Timeline, holds, wants }

pub table Outcome | label: Str {
  open            | "open"
  settled         | "settled"
  misgranted      | "misgranted"
  double_booked   | "double-booked"
}

// These are in the order of a mission's totals.
pub table Part  | label: Str {
  won           | "won"
  lost          | "lost"
  waiting       | "waiting"
  double_booked | "double-booked"
  taken         | "taken"
}

// `mission` is a position among the station's missions.
pub data Party { mission: Size, part: Part }

// A longest stretch in which the same missions have the same parts. They're in the station's order.
pub data Dispute { stretch: Stretch, outcome: Outcome, parties: List<Party> }

pub spec fn is_disputed(missions: [Mission], second: Int) -> Bool {
  missions.count(mission => wants(mission, second) or holds(mission, second)) >= 2
}

spec fn outcome_at(missions: [Mission], second: Int) -> Outcome {
  holders = missions.count(mission => holds(mission, second))
  if holders == 0 { return :open }
  if holders >= 2 { return :double_booked }
  had_asked = any mission in missions { holds(mission, second) and wants(mission, second) }
  if had_asked { :settled } else { :misgranted }
}

spec fn part_at(missions: [Mission], at: Int, second: Int) -> Part? {
  mission = missions.get(at) else return none
  other_holders = missions.count(each => holds(each, second)) - Int(holds(mission, second))
  if not wants(mission, second) {
    return if holds(mission, second) { :taken } else { none }
  }

  if holds(mission, second) {
    return if other_holders == 0 { :won } else { :double_booked }
  }

  if other_holders == 0 { :waiting } else { :lost }
}

// The second is in dispute, with this outcome, and with just these missions in these parts.
spec fn Dispute.is_true_at(self, missions: [Mission], second: Int) -> Bool {
  opaque

  is_disputed(missions, second)
    and @outcome == outcome_at(missions, second)
    and (every party in @parties { part_at(missions, party.mission, second) == party.part })
    and (every at in 0..missions.size {
      @parties.count(party => party.mission == at) == Int(part_at(missions, at, second) is not none)
    })
    and (every i in 1..@parties.size { @parties[i - 1].mission <= @parties[i].mission })
    and @requests() == missions.count(mission => wants(mission, second))
}

// How many of its missions requested the time.
spec fn Dispute.requests(self) -> Int { @parties.count(party => party.part is not :taken) }

// Some mission's part isn't what it was a second earlier.
spec fn parts_change(missions: [Mission], second: Int) -> Bool {
  opaque

  any at in 0..missions.size {
    part_at(missions, at, second - 1) != part_at(missions, at, second)
  }
}

// It's true of each of its seconds, and would be false if it were any longer.
pub spec fn Dispute.is_entry(self, missions: [Mission]) -> Bool {
  (every second in @stretch.start..@stretch.end { @is_true_at(missions, second) })
    and parts_change(missions, @stretch.start)
    and parts_change(missions, @stretch.end)
}

// These are the entries for the seconds before `until`. They're in order, each second in dispute is
// in just one, and no other second is in any.
pub spec fn are_entries(entries: [Dispute], missions: [Mission], until: Int) -> Bool {
  opaque

  (every entry in entries { entry.is_entry(missions) and entry.stretch.end <= until })
    and (every i in 1..entries.size { entries[i - 1].stretch.end <= entries[i].stretch.start })
    and every second in 0..until {
      entries.count(entry => entry.stretch.has(second)) == Int(is_disputed(missions, second))
    }
}

// The list never disagrees with the report about a station's contested or double-booked time.
pub proof fn entries_match_the_report(entries: [Dispute], missions: [Mission]) {
  require are_entries(entries, missions, 86_400)
  claim entries.filter(entry => entry.requests() >= 2).sum(entry => entry.stretch.length())
    == Timeline.of(missions).contested.size()
  claim entries
      .filter(entry => entry.outcome is :double_booked)
      .sum(entry => entry.stretch.length())
    == Timeline.of(missions).double_booked.size()

  contested = entries.filter(entry => entry.requests() >= 2).map(entry => entry.stretch)
  double_booked =
    entries.filter(entry => entry.outcome is :double_booked).map(entry => entry.stretch)
  prove every second in 0..86_400 {
    depth(contested, second) == Int(missions.count(mission => wants(mission, second)) >= 2)
      and depth(double_booked, second)
        == Int(missions.count(mission => holds(mission, second)) >= 2)
  } by {
    second_is_counted_once(entries, missions, second)
  }

  seconds.lengths_add_up(contested, Timeline.of(missions).contested)
  seconds.lengths_add_up(double_booked, Timeline.of(missions).double_booked)
}

// No mission is told that it won time that it can't use, or that it lost time that it holds.
pub proof fn a_winner_has_the_antenna(
  dispute: Dispute,
  missions: [Mission],
  party: Party,
  second: Int,
) {
  require dispute.is_entry(missions), dispute.parties.has(party), dispute.stretch.has(second)
  claim if party.part is :won {
    every at, mission in missions { holds(mission, second) == (at == party.mission) }
  }

  claim if party.part is :lost | :waiting { not holds(missions[party.mission], second) }

  prove part_at(missions, party.mission, second) == party.part
}

// An entry gives no mission two parts.
pub proof fn is_named_once(dispute: Dispute, missions: [Mission], at: Int) {
  require dispute.is_entry(missions)
  claim dispute.parties.count(party => party.mission == at) <= 1

  prove dispute.is_true_at(missions, dispute.stretch.start)
}

type Stance = only_requested | only_granted | both

// A longest stretch in which a mission has one stance. A new stance always means a new part, so a
// dispute ends just where a stake starts or ends.
data Stake { mission: Size, stance: Stance, stretch: Stretch }

// Goes through a station's day, a dispute at a time. Together they can be far larger than the
// passes that they come from, so they aren't kept.
pub type Sweep {
  pub readonly missions: ProofOnly<List<Mission>>,
  stakes: List<Stake>,        // in order of start
  started: Size = 0,          // how many of them start before `now`
  running: List<Stake> = [],  // those that have the second before `now`
  pub readonly now: Second = 0,
}
  claim are_stakes_of(@stakes, @missions) and is_by_start(@stakes)
  claim @started <= @stakes.size
  claim every at, stake in @stakes { (at < @started) == (stake.stretch.start < @now) }
  claim @running == running_at(@stakes, @now - 1)
  claim @now == 0 or @now == day.length or has_edge(@stakes, @now)

pub fn Sweep.new(missions: [Mission]) -> Sweep {
  claim result.missions == missions and result.now == 0

  var stakes = List<Stake>()
  for at, mission in missions {
    // The stakes so far are those of the missions so far.
    invariant are_stakes_of(stakes, missions[..at])

    own = stakes_of(mission, at)
    proof one_more_mission(stakes, own, missions, at)
    stakes.extend(own)
  }

  spec unsorted = stakes
  sorted = stakes.sorted_by(stake => stake.stretch.start)
  proof order_is_free(unsorted, sorted, missions)
  Sweep { missions: proof_only(missions), stakes: sorted }
}

fn stakes_of(mission: Mission, at: Size) -> List<Stake> {
  claim every stake in result { stake.mission == at and stake.is_of(mission) }
  claim every second: Int {
    every stance: Stance {
      count_with(result, stance, second) == Int(stance_at(mission, second) == stance)
    }
  }

  requested = timeline.seconds_of(mission.requests)
  granted = timeline.seconds_of(mission.grants)
  stakes_in(requested.without(granted), at, :only_requested)
    + stakes_in(granted.without(requested), at, :only_granted)
    + stakes_in(granted.shared_with(requested), at, :both)
}

fn stakes_in(set: Seconds, mission: Size, stance: Stance) -> List<Stake> {
  claim every stake in result {
    stake.mission == mission
      and stake.stance == stance
      and (every second in stake.stretch.start..stake.stretch.end { set.has(second) })
      and not set.has(stake.stretch.start - 1)
      and not set.has(stake.stretch.end)
  }

  claim every second: Int {
    every other: Stance {
      count_with(result, other, second) == Int(other == stance and set.has(second))
    }
  }

  set.stretches.map(stretch => Stake { mission, stance, stretch })
}

pub fn Sweep.next(edit self) -> Dispute? {
  claim @missions == old @missions
  claim if result is some(dispute) {
    dispute.is_entry(@missions)
      and old @now <= dispute.stretch.start
      and dispute.stretch.end == @now
  } else {
    @now == day.length
  }

  // It passes over no second that's in dispute.
  claim every second in old @now..if result is some(dispute) {
    dispute.stretch.start
  } else {
    day.length
  } {
    not is_disputed(@missions, second)
  }

  while @now < day.length {
    invariant @missions == old @missions and old @now <= @now
    invariant every second in old @now..@now { not is_disputed(@missions, second) }

    stretch = @advance()
    proof stakes_tell_the_truth(@stakes, @missions, @running, stretch)
    if @running.size >= 2 { return Dispute.of(stretch, @running) }
  }

  none
}

// Moves on to the next second at which a stake starts or ends, and returns the stretch up to it.
fn Sweep.advance(edit self) -> Stretch {
  require @now < day.length
  claim @missions == old @missions and @stakes == old @stakes
  claim result.start == old @now and result.end == @now
  claim runs_through(@stakes, @running, result)

  start = @now
  proof after_retain(@stakes, @started, start)
  @running.retain(stake => stake.stretch.end > start)
  while @stakes.get(@started) is some(stake) and stake.stretch.start == start {
    invariant @running == running_at(@stakes[..@started], start)

    @running.push(stake)
    @started += 1
  }

  @now = if @stakes.get(@started) is some(stake) { stake.stretch.start } else { day.length }
  if @running.min_by(stake => stake.stretch.end) is some(first) {
    @now = min(@now, first.stretch.end)
  }

  proof none_start_or_end(@stakes, @started, start, @now)
  Stretch { start, end: @now }
}

fn Dispute.of(stretch: Stretch, stakes: [Stake]) -> Dispute {
  claim every at: Int {
    result.parties.count(party => party.mission == at) == stakes.count(stake => stake.mission == at)
  }

  claim result.requests() == stakes.count(stake => stake.stance is not :only_granted)

  grants = stakes.count(stake => stake.stance is not :only_requested)
  is_any_taken = stakes.any(stake => stake.stance is :only_granted)
  parties = stakes
    .sorted_by(stake => stake.mission)
    .map(stake => Party { mission: stake.mission, part: part_of(stake.stance, grants) })
  Dispute { stretch, outcome: outcome_of(grants, is_any_taken), parties }
}

// `grants` is the number of missions that were granted the time.
table outcome_of(grants: Int, is_any_taken: Bool) -> Outcome {
  0 | _     => :open
  1 | false => :settled
  1 | true  => :misgranted
  _ | _     => :double_booked
}

table part_of(stance: Stance, grants: Int) -> Part {
  :only_requested | 0 => :waiting
  :only_requested | _ => :lost
  :both           | 1 => :won
  :both           | _ => :double_booked
  :only_granted   | _ => :taken
}
