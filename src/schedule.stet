// Reads a day's requests and grants from CSV, and groups them by station and mission.
part proofs/schedule

import csv
import ./day { Interval }
import ./names

pub data Mission { name: Text, requests: List<Interval> = [], grants: List<Interval> = [] }
pub data Station { name: Text, missions: List<Mission> }

pub data Invalid { line: Int, message: Text }

pub type Kind = request | grant
type Name = Text where not names.is_blank(it), "can't be blank"

data Row { station: Name, mission: Name, kind: Text, start: Int, end: Int }
Row is csv.Csv

// A row that has been checked.
pub data Pass { station: Text, mission: Text, kind: Kind, interval: Interval }

// Returns the stations, and each one's missions, in order of name.
pub fn read(text: Str) -> List<Station> {
  claim if succeeds { groups(result, passes_read()) }

  group_rows(text) catch e {
    match e {
      csv.ParseError(error) => {
        check_quotes_up_to(text, error.line)
        fail Invalid { line: error.line, message: "{error.kind.message()}" }
      }
      Invalid(error) => fail error
    }
  }
}

// The passes that the call has read so far, in order.
pub spec fn passes_read() -> [Pass] { next_pass.calls.filter_map(call => call.result else none) }

// The stations hold just these passes, each under its own station, mission and kind.
pub spec fn groups(stations: [Station], passes: [Pass]) -> Bool {
  opaque

  has_one_entry_each(stations)
    and has_one_spelling_each(stations)
    and (every pass in passes { has_entry_for(stations, pass) })
    and every station in stations {
      station.missions.size > 0 and every mission in station.missions {
        has_its_passes(mission, key_of(station.name), passes)
      }
    }
}

// No station has two entries, and no mission has two at one station.
spec fn has_one_entry_each(stations: [Station]) -> Bool {
  (every j in 0..stations.size {
    every i in 0..j { key_of(stations[i].name) != key_of(stations[j].name) }
  }) and every station in stations { has_no_repeat(station.missions) }
}

pub spec fn has_no_repeat(missions: [Mission]) -> Bool {
  every j in 0..missions.size {
    every i in 0..j { key_of(missions[i].name) != key_of(missions[j].name) }
  }
}

// The report relies on this, since it gathers a mission's time from all stations by its name.
spec fn has_one_spelling_each(stations: [Station]) -> Bool {
  every one in stations {
    every other in stations {
      every a in one.missions {
        every b in other.missions {
          if key_of(a.name) == key_of(b.name) { a.name == b.name }
        }
      }
    }
  }
}

spec fn has_entry_for(stations: [Station], pass: Pass) -> Bool {
  any station in stations {
    key_of(station.name) == key_of(pass.station)
      and any mission in station.missions { key_of(mission.name) == key_of(pass.mission) }
  }
}

spec fn has_its_passes(mission: Mission, station: Text?, passes: [Pass]) -> Bool {
  opaque

  mission.requests == intervals_of(passes, station, key_of(mission.name), :request)
    and mission.grants == intervals_of(passes, station, key_of(mission.name), :grant)
    and mission.requests.size + mission.grants.size > 0
}

spec fn intervals_of(passes: [Pass], station: Text?, mission: Text?, kind: Kind) -> [Interval] {
  opaque

  passes.filter(pass => pass.is_of(station, mission, kind)).map(pass => pass.interval)
}

pub spec fn Pass.is_of(self, station: Text?, mission: Text?, kind: Kind) -> Bool {
  key_of(@station) == station and key_of(@mission) == mission and @kind == kind
}

// Names with the same key are the same station or mission.
pub spec fn key_of(name: Str) -> Text? {
  opaque

  known_key(name)
}

// This is optional so that claims needn't show that `names.key` returns.
fn known_key(name: Str) -> Text? { names.key(name) }

fn group_rows(text: Str) -> List<Station> {
  claim if succeeds { groups(result, passes_read()) }

  // The text is read to its end, and every row but the header goes through `next_pass`.
  claim if succeeds { last next_pass returned none }
  claim if succeeds { csv.Reader.next.calls.size == 1 + next_pass.calls.size }

  var reader = csv.named_reader(text, ','), grouping = Grouping {}
  header_line = reader.line
  check_quotes(reader.names, header_line)
  while next_pass(edit reader, header_line) is some(pass) {
    invariant grouping.passes == passes_read()
    invariant csv.Reader.next.calls.size == 1 + next_pass.calls.size

    grouping.add(pass)
  }

  grouping.stations()
}

fn next_pass(edit reader: csv.Reader, header_line: Int) -> Pass? {
  // No row is skipped, and a pass has just what its row says.
  claim csv.Reader.next.calls.size == 1
  claim if succeeds and result is none { csv.Reader.next returned false }
  claim if succeeds and result is some(pass) {
    last csv.Reader.decode<Row> returned row and row.spells(pass)
  }

  if not reader.next() { return none }
  check_quotes(reader.row, reader.line)
  row = reader.decode<Row>(csv.RecordOptions { trim_cells: true }) catch e {
    // A missing or repeated heading only comes to light here, but it's the header's mistake.
    line = if has_one_heading(reader.names, e.column) { e.line } else { header_line }
    fail Invalid { line, message: "{e.column}: {e.message}" }
  }

  kind = Kind.from_name(row.kind)
    else fail Invalid { line: reader.line, message: "kind: must be request or grant" }
  if row.end < row.start {
    fail Invalid { line: reader.line, message: "the end is before the start" }
  }

  interval = Interval { start: row.start, end: row.end }
  Pass { station: row.station, mission: row.mission, kind, interval }
}

// Two stray quotes, such as ditto marks, are valid CSV for one cell that holds all between them.
fn check_quotes(cells: [Text], line: Int) {
  if cells.any(cell => may_hold_a_pass(cell)) {
    fail Invalid { line, message: "a quote may have swallowed a pass" }
  }
}

fn may_hold_a_pass(cell: Str) -> Bool {
  if not cell.has('\n') { return false }

  pieces = cell.replace("\r\n", ",").replace("\n", ",")
  pieces.split(',').any(piece => Kind.from_name(piece.trim_chars(padding)) is not none)
}

// Stray quotes in different columns leave a row of the wrong length, which only a reader with no
// header will show.
fn check_quotes_up_to(text: Str, last_line: Int) {
  var reader = csv.reader(text, ',')
  while (reader.next() catch _ { false }) and reader.line <= last_line {
    check_quotes(reader.row, reader.line)
  }
}

// What `trim_cells` ignores around a cell or a heading.
const padding = ascii_set(" \t")

fn has_one_heading(headings: [Text], column: Str) -> Bool {
  headings.count(heading => heading.trim_chars(padding) == column.trim_chars(padding)) == 1
}

spec fn Row.spells(self, pass: Pass) -> Bool {
  @station == pass.station
    and @mission == pass.mission
    and @kind == pass.kind.name
    and @start == pass.interval.start
    and @end == pass.interval.end
}

// A station while it's being read, with its missions under their names' keys.
type Draft { name: Text, missions: Map<Text, Mission> = Map() }
  claim every key, mission in @missions { key_of(mission.name) == key }
  claim every _, mission in @missions { mission.requests.size + mission.grants.size > 0 }

spec fn Draft.filed(self, key: Text, kind: Kind) -> [Interval] {
  opaque

  mission = @missions.get(key) else return []
  if kind is :request { mission.requests } else { mission.grants }
}

// Adds a pass to the mission that has this key and name.
fn Draft.add(edit self, key: Str, name: Str, pass: Pass) {
  proved require key_of(name) == key
  claim @name == old @name
  claim every other: Text {
    @missions.has(other) == (other == key or (old @missions).has(other))
  }

  claim every other, mission in @missions {
    mission.name == if (old @missions).get(other) is some(was) { was.name } else { name }
  }

  claim every other: Text {
    every kind: Kind {
      added = if other == key and kind == pass.kind { [pass.interval] } else { [] }
      @filed(other, kind) == (old self).filed(other, kind) + added
    }
  }

  edit mission = @missions.get_or_insert(key, Mission { name })
  match pass.kind {
    :request => mission.requests.push(pass.interval)
    :grant => mission.grants.push(pass.interval)
  }
}

// The stations so far, and each mission's first spelling, under their names' keys.
type Grouping {
  drafts: Map<Text, Draft> = Map(),
  spellings: Map<Text, Text> = Map(),
  passes: ProofOnly<List<Pass>> = proof_only([]),
}
  claim every key, name in @spellings { key_of(name) == key }
  claim every key, draft in @drafts { key_of(draft.name) == key and draft.missions.size > 0 }
  claim every _, draft in @drafts {
    every key, mission in draft.missions { @spellings.get(key) == mission.name }
  }
  claim every station: Text {
    every mission: Text {
      every kind: Kind {
        filed(@drafts, station, mission, kind) == intervals_of(@passes, station, mission, kind)
      }
    }
  }
  claim every pass in @passes {
    key_of(pass.station) is some(station)
      and key_of(pass.mission) is some(mission)
      and @drafts.get(station) is some(draft)
      and draft.missions.has(mission)
  }

spec fn filed(drafts: Map<Text, Draft>, station: Text, mission: Text, kind: Kind) -> [Interval] {
  if drafts.get(station) is some(draft) { draft.filed(mission, kind) } else { [] }
}

fn Grouping.add(edit self, pass: Pass) {
  claim @passes == old @passes + [pass]

  // A mission is spelled the same way at every station.
  key = names.key(pass.mission)
  name = @spellings.get_or_insert(key, pass.mission)
  edit station = @drafts.get_or_insert(names.key(pass.station), Draft { name: pass.station })
  station.add(key, name, pass)

  @passes = proof_only(@passes + [pass])
  prove every station_key: Text {
    every mission_key: Text {
      every kind: Kind {
        filed(@drafts, station_key, mission_key, kind)
          == intervals_of(@passes, station_key, mission_key, kind)
      }
    }
  } by {
    one_more_pass(old @passes, pass, station_key, mission_key, kind)
    added = if pass.is_of(station_key, mission_key, kind) { [pass.interval] } else { [] }
    prove filed(@drafts, station_key, mission_key, kind)
      == filed(old @drafts, station_key, mission_key, kind) + added
  }
}

fn Grouping.stations(self) -> List<Station> {
  claim groups(result, @passes)

  keys = sorted_keys(@drafts)
  stations = keys.map(key => @drafts[key].station())
  proof listing_groups(self, keys, stations)
  stations
}

fn Draft.station(self) -> Station {
  claim @is_listed_as(result)

  Station { name: @name, missions: sorted_keys(@missions).map(key => @missions[key]) }
}

fn sorted_keys<T>(map: Map<Text, T>) -> List<Text> {
  claim lists_keys(result, map)

  map.keys().sorted()
}
