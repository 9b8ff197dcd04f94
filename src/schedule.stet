// Groups a day's requests and grants by station and mission.
part proofs/schedule

import csv
import ./day { Interval }
import ./names
import ./pass { Kind, Pass }
import ./reading { next_pass, passes_read }
import ./rows { Rows }

pub data Mission { name: Text, requests: List<Interval> = [], grants: List<Interval> = [] }
pub data Station { name: Text, missions: List<Mission> }

// Returns the stations of this CSV, and each one's missions, in order of name. Each pass is grouped
// as soon as it's read, so that no list of them all is kept.
pub fn read(text: Str) -> List<Station> {
  claim if succeeds { groups(result, passes_read()) }

  // The text is read to its end, and every row but the header goes through `next_pass`.
  claim if succeeds { last next_pass returned none }
  claim if succeeds { csv.Reader.next.calls.size == 1 + next_pass.calls.size }

  var rows = Rows.of(text), grouping = Grouping {}
  while next_pass(edit rows) is some(pass) {
    invariant grouping.passes == passes_read()
    invariant csv.Reader.next.calls.size == 1 + next_pass.calls.size

    grouping.add(pass)
  }

  grouping.stations()
}

// The stations hold just these passes, each under its own station, mission and kind.
pub spec fn groups(stations: [Station], passes: [Pass]) -> Bool {
  opaque

  has_one_entry_each(stations)
    and has_one_spelling_each(stations)
    and (every pass in passes { has_entry_for(stations, pass) })
    and every station in stations {
      station.missions.size > 0 and every mission in station.missions {
        has_its_passes(mission, key_of(station.name), passes)
      }
    }
}

// No station has two entries, and no mission has two at one station.
spec fn has_one_entry_each(stations: [Station]) -> Bool {
  (every j in 0..stations.size {
    every i in 0..j { key_of(stations[i].name) != key_of(stations[j].name) }
  }) and every station in stations { has_no_repeat(station.missions) }
}

pub spec fn has_no_repeat(missions: [Mission]) -> Bool {
  every j in 0..missions.size {
    every i in 0..j { key_of(missions[i].name) != key_of(missions[j].name) }
  }
}

// The report relies on this, since it gathers a mission's time from all stations by its name.
spec fn has_one_spelling_each(stations: [Station]) -> Bool {
  every one in stations {
    every other in stations {
      every a in one.missions {
        every b in other.missions {
          if key_of(a.name) == key_of(b.name) { a.name == b.name }
        }
      }
    }
  }
}

spec fn has_entry_for(stations: [Station], pass: Pass) -> Bool {
  any station in stations {
    key_of(station.name) == key_of(pass.station)
      and any mission in station.missions { key_of(mission.name) == key_of(pass.mission) }
  }
}

spec fn has_its_passes(mission: Mission, station: Text?, passes: [Pass]) -> Bool {
  opaque

  mission.requests == intervals_of(passes, station, key_of(mission.name), :request)
    and mission.grants == intervals_of(passes, station, key_of(mission.name), :grant)
    and mission.requests.size + mission.grants.size > 0
}

spec fn intervals_of(passes: [Pass], station: Text?, mission: Text?, kind: Kind) -> [Interval] {
  opaque

  passes.filter(pass => is_pass_of(pass, station, mission, kind)).map(pass => pass.interval)
}

pub spec fn is_pass_of(pass: Pass, station: Text?, mission: Text?, kind: Kind) -> Bool {
  key_of(pass.station) == station and key_of(pass.mission) == mission and pass.kind == kind
}

// Names with the same key are the same station or mission.
pub spec fn key_of(name: Str) -> Text? {
  opaque

  known_key(name)
}

// This is optional so that claims needn't show that `names.key` returns.
fn known_key(name: Str) -> Text? { names.key(name) }

// A station while it's being read, with its missions under their names' keys.
type Draft { name: Text, missions: Map<Text, Mission> = Map() }
  claim every key, mission in @missions { key_of(mission.name) == key }
  claim every _, mission in @missions { mission.requests.size + mission.grants.size > 0 }

spec fn Draft.filed(self, key: Text, kind: Kind) -> [Interval] {
  opaque

  mission = @missions.get(key) else return []
  if kind is :request { mission.requests } else { mission.grants }
}

// Adds a pass to the mission that has this key and name.
fn Draft.add(edit self, key: Str, name: Str, pass: Pass) {
  proved require key_of(name) == key
  claim @name == old @name
  claim every other: Text {
    @missions.has(other) == (other == key or (old @missions).has(other))
  }

  claim every other, mission in @missions {
    mission.name == if (old @missions).get(other) is some(was) { was.name } else { name }
  }

  claim every other: Text {
    every kind: Kind {
      added = if other == key and kind == pass.kind { [pass.interval] } else { [] }
      @filed(other, kind) == (old self).filed(other, kind) + added
    }
  }

  edit mission = @missions.get_or_insert(key, Mission { name })
  match pass.kind {
    :request => mission.requests.push(pass.interval)
    :grant => mission.grants.push(pass.interval)
  }
}

// The stations so far, and each mission's first spelling, under their names' keys.
type Grouping {
  drafts: Map<Text, Draft> = Map(),
  spellings: Map<Text, Text> = Map(),
  passes: ProofOnly<List<Pass>> = proof_only([]),
}
  claim every key, name in @spellings { key_of(name) == key }
  claim every key, draft in @drafts { key_of(draft.name) == key and draft.missions.size > 0 }
  claim every _, draft in @drafts {
    every key, mission in draft.missions { @spellings.get(key) == mission.name }
  }
  claim every station: Text {
    every mission: Text {
      every kind: Kind {
        filed(@drafts, station, mission, kind) == intervals_of(@passes, station, mission, kind)
      }
    }
  }
  claim every pass in @passes {
    key_of(pass.station) is some(station)
      and key_of(pass.mission) is some(mission)
      and @drafts.get(station) is some(draft)
      and draft.missions.has(mission)
  }

spec fn filed(drafts: Map<Text, Draft>, station: Text, mission: Text, kind: Kind) -> [Interval] {
  if drafts.get(station) is some(draft) { draft.filed(mission, kind) } else { [] }
}

fn Grouping.add(edit self, pass: Pass) {
  claim @passes == old @passes + [pass]

  // A mission is spelled the same way at every station.
  key = names.key(pass.mission)
  name = @spellings.get_or_insert(key, pass.mission)
  edit station = @drafts.get_or_insert(names.key(pass.station), Draft { name: pass.station })
  station.add(key, name, pass)

  @passes = proof_only(@passes + [pass])
  prove every station_key: Text {
    every mission_key: Text {
      every kind: Kind {
        filed(@drafts, station_key, mission_key, kind)
          == intervals_of(@passes, station_key, mission_key, kind)
      }
    }
  } by {
    one_more_pass(old @passes, pass, station_key, mission_key, kind)
    added = if is_pass_of(pass, station_key, mission_key, kind) { [pass.interval] } else { [] }
    prove filed(@drafts, station_key, mission_key, kind)
      == filed(old @drafts, station_key, mission_key, kind) + added
  }
}

fn Grouping.stations(self) -> List<Station> {
  claim groups(result, @passes)

  keys = sorted_keys(@drafts)
  stations = keys.map(key => @drafts[key].station())
  proof drafts_give_groups(self, keys, stations)
  stations
}

fn Draft.station(self) -> Station {
  claim @is_listed_as(result)

  Station { name: @name, missions: sorted_keys(@missions).map(key => @missions[key]) }
}

fn sorted_keys<T>(map: Map<Text, T>) -> List<Text> {
  claim lists_keys(result, map)

  map.keys().sorted()
}
