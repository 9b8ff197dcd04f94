// One request or grant, as a row of the input gives it.
import ./day { Interval }

pub type Kind = request | grant
pub data Pass { station: Text, mission: Text, kind: Kind, interval: Interval }
