// The terms and lemmas behind the sweep's claims.
part of disputes

spec fn stance_at(mission: Mission, second: Int) -> Stance? {
  if not wants(mission, second) {
    return if holds(mission, second) { :only_granted } else { none }
  }

  if holds(mission, second) { :both } else { :only_requested }
}

// The mission has this stance all through the stretch, and not just before or after it.
spec fn Stake.is_of(self, mission: Mission) -> Bool {
  (every second in @stretch.start..@stretch.end { stance_at(mission, second) == @stance })
    and stance_at(mission, @stretch.start - 1) != @stance
    and stance_at(mission, @stretch.end) != @stance
}

spec fn count_with(stakes: [Stake], stance: Stance, second: Int) -> Int {
  stakes.count(stake => stake.stance == stance and stake.stretch.has(second))
}

spec fn count_for(stakes: [Stake], mission: Int, second: Int) -> Int {
  stakes.count(stake => stake.mission == mission and stake.stretch.has(second))
}

// These are the missions' stakes, once each.
spec fn are_stakes_of(stakes: [Stake], missions: [Mission]) -> Bool {
  opaque

  (every stake in stakes {
    stake.mission < missions.size and stake.is_of(missions[stake.mission])
  })
    and (every second: Int {
      every at, mission in missions {
        count_for(stakes, at, second) == Int(stance_at(mission, second) is not none)
      }
    })
    and every second: Int {
      every stance: Stance {
        count_with(stakes, stance, second)
          == missions.count(mission => stance_at(mission, second) == stance)
      }
    }
}

spec fn is_by_start(stakes: [Stake]) -> Bool {
  every j, late in stakes {
    every i in 0..j { stakes[i].stretch.start <= late.stretch.start }
  }
}

spec fn running_at(stakes: [Stake], second: Int) -> [Stake] {
  stakes.filter(stake => stake.stretch.has(second))
}

spec fn has_edge(stakes: [Stake], second: Int) -> Bool {
  any stake in stakes { stake.stretch.start == second or stake.stretch.end == second }
}

// The same stakes run all through the stretch, and unless there are none, it can't be any longer.
spec fn runs_through(stakes: [Stake], running: [Stake], stretch: Stretch) -> Bool {
  (every second in stretch.start..stretch.end { running == running_at(stakes, second) })
    and if running.size > 0 {
      has_edge(stakes, stretch.start) and has_edge(stakes, stretch.end)
    }
}

proof fn one_more_mission(stakes: [Stake], own: [Stake], missions: [Mission], at: Int) {
  require 0 <= at < missions.size, are_stakes_of(stakes, missions[..at])
  require every stake in own { stake.mission == at and stake.is_of(missions[at]) }
  require every second: Int {
    every stance: Stance {
      count_with(own, stance, second) == Int(stance_at(missions[at], second) == stance)
    }
  }

  claim are_stakes_of(stakes + own, missions[..at + 1])
}

proof fn order_is_free(stakes: [Stake], sorted: [Stake], missions: [Mission]) {
  require are_stakes_of(stakes, missions), is_permutation(sorted, stakes)
  claim are_stakes_of(sorted, missions)
}

proof fn stakes_tell_the_truth(
  stakes: [Stake],
  missions: [Mission],
  running: [Stake],
  stretch: Stretch,
) {
  require are_stakes_of(stakes, missions), runs_through(stakes, running, stretch)
  claim every second in stretch.start..stretch.end {
    is_disputed(missions, second) == (running.size >= 2)
  }

  claim if running.size >= 2 { Dispute.of(stretch, running).is_entry(missions) }

  prove every second in stretch.start..stretch.end {
    is_roster(running, missions, second) and is_disputed(missions, second) == (running.size >= 2)
  } by {
    running_is_roster(stakes, missions, second)
  }

  if running.size >= 2 {
    prove every second in stretch.start..stretch.end {
      Dispute.of(stretch, running).is_true_at(missions, second)
    } by {
      roster_gives_parts(running, missions, stretch, second)
    }

    // The same argument serves for both ends.
    parts_change_at_edge(stakes, missions, stretch.start)
    parts_change_at_edge(stakes, missions, stretch.end)
  }
}

// There's one stake for each mission that has a stance at this second.
spec fn is_roster(running: [Stake], missions: [Mission], second: Int) -> Bool {
  opaque

  (every stake in running {
    stake.mission < missions.size and stance_at(missions[stake.mission], second) == stake.stance
  })
    and (every at, mission in missions {
      running.count(stake => stake.mission == at) == Int(stance_at(mission, second) is not none)
    })
    and every stance: Stance {
      running.count(stake => stake.stance == stance)
        == missions.count(mission => stance_at(mission, second) == stance)
    }
}

proof fn running_is_roster(stakes: [Stake], missions: [Mission], second: Int) {
  require are_stakes_of(stakes, missions)
  claim is_roster(running_at(stakes, second), missions, second)
  claim is_disputed(missions, second) == (running_at(stakes, second).size >= 2)

  roster_counts(running_at(stakes, second), missions, second)
}

proof fn roster_counts(running: [Stake], missions: [Mission], second: Int) {
  require is_roster(running, missions, second)
  claim running.size == missions.count(mission => wants(mission, second) or holds(mission, second))
  claim running.count(stake => stake.stance is not :only_requested)
    == missions.count(mission => holds(mission, second))
  claim running.count(stake => stake.stance is not :only_granted)
    == missions.count(mission => wants(mission, second))
  claim running.count(stake => stake.stance is :both)
    == missions.count(mission => holds(mission, second) and wants(mission, second))

  requested = missions.count(mission => stance_at(mission, second) == :only_requested)
  granted = missions.count(mission => stance_at(mission, second) == :only_granted)
  both = missions.count(mission => stance_at(mission, second) == :both)
  prove running.count(stake => stake.stance == :only_requested) == requested
  prove running.count(stake => stake.stance == :only_granted) == granted
  prove running.count(stake => stake.stance == :both) == both
  prove running.size == requested + granted + both
  prove missions.count(mission => holds(mission, second)) == granted + both
  prove missions.count(mission => wants(mission, second)) == requested + both
}

proof fn roster_gives_parts(running: [Stake], missions: [Mission], stretch: Stretch, second: Int) {
  require is_roster(running, missions, second), running.size >= 2
  claim Dispute.of(stretch, running).is_true_at(missions, second)

  roster_counts(running, missions, second)
  grants = running.count(stake => stake.stance is not :only_requested)
  taken = running.count(stake => stake.stance is :only_granted)
  both = running.count(stake => stake.stance is :both)
  prove grants == taken + both
  prove (taken > 0) == running.any(stake => stake.stance is :only_granted)
  prove (both > 0) == any mission in missions { holds(mission, second) and wants(mission, second) }
}

proof fn parts_change_at_edge(stakes: [Stake], missions: [Mission], second: Int) {
  require are_stakes_of(stakes, missions), has_edge(stakes, second)
  claim parts_change(missions, second)
}

proof fn after_retain(stakes: [Stake], started: Int, now: Int) {
  require 0 <= started <= stakes.size
  require every at, stake in stakes { (at < started) == (stake.stretch.start < now) }
  claim running_at(stakes, now - 1).filter(stake => stake.stretch.end > now)
    == running_at(stakes[..started], now)
}

proof fn none_start_or_end(stakes: [Stake], started: Int, start: Int, end: Int) {
  require 0 <= started <= stakes.size
  require every at, stake in stakes {
    if at < started { stake.stretch.start <= start } else { end <= stake.stretch.start }
  }

  require every stake in running_at(stakes[..started], start) { end <= stake.stretch.end }
  claim every second in start..end {
    running_at(stakes, second) == running_at(stakes[..started], start)
  }
}

proof fn second_is_counted_once(entries: [Dispute], missions: [Mission], second: Int) {
  require are_entries(entries, missions, 86_400), 0 <= second < 86_400
  claim entries.count(entry => entry.requests() >= 2 and entry.stretch.has(second))
    == Int(missions.count(mission => wants(mission, second)) >= 2)
  claim entries.count(entry => entry.outcome is :double_booked and entry.stretch.has(second))
    == Int(missions.count(mission => holds(mission, second)) >= 2)

  prove every entry in entries {
    if entry.stretch.has(second) { entry.is_true_at(missions, second) }
  }

  prove missions.count(mission => wants(mission, second))
    <= missions.count(mission => wants(mission, second) or holds(mission, second))
  prove missions.count(mission => holds(mission, second))
    <= missions.count(mission => wants(mission, second) or holds(mission, second))
}
