// Reads a day's requests and grants from CSV, and groups them by station and mission.
import csv
import unicode
import ./day { Interval }

pub data Mission { name: Text, requests: List<Interval> = [], grants: List<Interval> = [] }
pub data Station { name: Text, missions: List<Mission> }

pub data Invalid { line: Int, message: Text }

type Kind = request | grant
type Name = Text where not unicode.trim(it).is_empty(), "can't be blank"

data Row { station: Name, mission: Name, kind: Text, start: Int, end: Int }
Row is csv.Csv

// A station while it's being read, with its missions under their names' keys.
type Draft { name: Text, missions: Map<Text, Mission> = Map() }

// Returns the stations, and each one's missions, in order of name.
pub fn read(text: Str) -> List<Station> {
  var drafts = Map<Text, Draft>(), spellings = Map<Text, Text>()
  for_each_row(text, (row, kind, interval) => {
    // A mission is spelled the same way at every station.
    key = unicode.name_key(row.mission)
    name = spellings.get_or_insert(key, row.mission)
    edit station = drafts.get_or_insert(unicode.name_key(row.station), Draft { name: row.station })
    edit mission = station.missions.get_or_insert(key, Mission { name })
    match kind {
      :request => mission.requests.push(interval)
      :grant => mission.grants.push(interval)
    }
  }) catch e {
    match e {
      csv.ParseError(error) => fail Invalid { line: error.line, message: "{error.kind.message()}" }
      csv.RecordError(error) => fail Invalid {
        line: error.line,
        message: "{error.column}: {error.message}",
      }
      Invalid(error) => fail error
    }
  }

  in_key_order(drafts)
    .map(draft => Station { name: draft.name, missions: in_key_order(draft.missions) })
}

fn for_each_row(text: Str, handle: fn(Row, Kind, Interval)) {
  var reader = csv.named_reader(text, ',')
  while reader.next() {
    row = reader.decode<Row>(csv.RecordOptions { trim_cells: true })
    kind = Kind.from_name(row.kind)
      else fail Invalid { line: reader.line, message: "kind: must be request or grant" }
    if row.end < row.start {
      fail Invalid { line: reader.line, message: "the end is before the start" }
    }

    handle(row, kind, Interval { start: row.start, end: row.end })
  }
}

fn in_key_order<T: Copy>(map: Map<Text, T>) -> List<T> { map.keys().sorted().map(key => map[key]) }
