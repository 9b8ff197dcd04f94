// What the tests of several modules share. Those that run the whole command also use main.tests.
import random
import ./day { Interval }
import ./schedule { Mission }

pub const header = "station,mission,kind,start,end\n"

// With columns of six hours, Kiruna is requested, contested and then idle, and Troll ends granted.
pub const two_stations = header + """
  Troll,Aqua,request,64800,90000
  Troll,Aqua,grant,64800,86400
  Kiruna,Aqua,request,0,43200
  Kiruna,Terra,request,21600,43200
  """

// Aqua wins the 300 seconds that Terra requested too.
pub const one_dispute = header + """
  Troll,Terra,request,300,900
  Troll,Aqua,request,0,600
  Troll,Aqua,grant,0,600
  Troll,Terra,grant,600,900
  """

pub const old_report = "yesterday's report, which is longer than today's\n".repeat(20)

// Returns why this input is refused, or "accepted".
pub fn mistake_in(text: Str) -> Text {
  _ = schedule.read(text) catch e { return "line {e.line}: {e.message}" }
  "accepted"
}

// Returns a mission with these passes, each given as its start and end.
pub fn mission(requests: [(Int, Int)], grants: [(Int, Int)] = []) -> Mission {
  Mission { name: "Aqua", requests: intervals(requests), grants: intervals(grants) }
}

fn intervals(pairs: [(Int, Int)]) -> List<Interval> {
  pairs.map(((start, end)) => Interval { start, end })
}

pub fn char_of(code: Int) -> Char { Char.of(u32(code)) else panic("it isn't a character") }

// Returns up to two of these characters.
pub fn some_of(codes: [Int], edit rng: random.Rng) -> Text {
  var text = ""
  for _ in 0..rng.below(3) { text.push_char(char_of(codes[rng.below(codes.size)])) }
  text
}
