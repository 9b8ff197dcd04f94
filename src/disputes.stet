// Finds the stretches of a station's day that two or more missions requested or were granted.
import ./day { Second, Stretch }
import ./schedule { Mission }
import ./seconds { Seconds }
import ./timeline

pub table Outcome | label: Str {
  open            | "open"
  settled         | "settled"
  misgranted      | "misgranted"
  double_booked   | "double-booked"
}

// These are in the order of a mission's totals.
pub table Part  | label: Str {
  won           | "won"
  lost          | "lost"
  waiting       | "waiting"
  double_booked | "double-booked"
  taken         | "taken"
}

// `mission` is a position among the station's missions.
pub data Party { mission: Size, part: Part }

// A longest stretch in which the same missions have the same parts. They're in the station's order.
pub data Dispute { stretch: Stretch, outcome: Outcome, parties: List<Party> }

type Stance = only_requested | only_granted | both

// A longest stretch in which a mission has one stance. A new stance always means a new part, so a
// dispute ends just where a stake starts or ends.
data Stake { mission: Size, stance: Stance, stretch: Stretch }

// Goes through a station's day, a dispute at a time. Together they can be far larger than the
// passes that they come from, so they aren't kept.
pub type Sweep {
  stakes: List<Stake>,        // in order of start
  started: Size = 0,          // how many of them start before `now`
  running: List<Stake> = [],  // those that have the second before `now`
  now: Second = 0,
}

pub fn Sweep.new(missions: [Mission]) -> Sweep {
  var stakes = List<Stake>()
  for at, mission in missions { stakes.extend(stakes_of(mission, at)) }
  Sweep { stakes: stakes.sorted_by(stake => stake.stretch.start) }
}

fn stakes_of(mission: Mission, at: Size) -> List<Stake> {
  requested = timeline.seconds_of(mission.requests)
  granted = timeline.seconds_of(mission.grants)
  unrequested = granted.without(requested)
  stakes_in(requested.without(granted), at, :only_requested)
    + stakes_in(unrequested, at, :only_granted)
    + stakes_in(granted.without(unrequested), at, :both)
}

fn stakes_in(set: Seconds, mission: Size, stance: Stance) -> List<Stake> {
  set.stretches.map(stretch => Stake { mission, stance, stretch })
}

pub fn Sweep.next(edit self) -> Dispute? {
  while @now < day.length {
    stretch = @advance()
    if @running.size >= 2 { return Dispute.of(stretch, @running) }
  }

  none
}

// Moves on to the next second at which a stake starts or ends, and returns the stretch up to it.
fn Sweep.advance(edit self) -> Stretch {
  require @now < day.length

  start = @now
  @running.retain(stake => stake.stretch.end > start)
  while @stakes.get(@started) is some(stake) and stake.stretch.start == start {
    @running.push(stake)
    @started += 1
  }

  @now = if @stakes.get(@started) is some(stake) { stake.stretch.start } else { day.length }
  for stake in @running { @now = min(@now, stake.stretch.end) }
  Stretch { start, end: @now }
}

fn Dispute.of(stretch: Stretch, stakes: [Stake]) -> Dispute {
  grants = stakes.count(stake => stake.stance is not :only_requested)
  is_any_taken = stakes.any(stake => stake.stance is :only_granted)
  parties = stakes
    .sorted_by(stake => stake.mission)
    .map(stake => Party { mission: stake.mission, part: part_of(stake.stance, grants) })
  Dispute { stretch, outcome: outcome_of(grants, is_any_taken), parties }
}

// `grants` is the number of missions that were granted the time.
table outcome_of(grants: Int, is_any_taken: Bool) -> Outcome {
  0 | _     => :open
  1 | false => :settled
  1 | true  => :misgranted
  _ | _     => :double_booked
}

table part_of(stance: Stance, grants: Int) -> Part {
  :only_requested | 0 => :waiting
  :only_requested | _ => :lost
  :both           | 1 => :won
  :both           | _ => :double_booked
  :only_granted   | _ => :taken
}
