// What the tests of several modules share. Those that run the whole command also use main.tests.
import ./day { Interval }
import ./schedule { Mission }

// Returns a mission with these passes, each given as its start and end.
pub fn mission(requests: [(Int, Int)], grants: [(Int, Int)] = []) -> Mission {
  Mission { name: "Aqua", requests: intervals(requests), grants: intervals(grants) }
}

fn intervals(pairs: [(Int, Int)]) -> List<Interval> {
  pairs.map(((start, end)) => Interval { start, end })
}
