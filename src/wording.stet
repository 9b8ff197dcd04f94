// The wording that the report and the list share.
import printf { replace_control_chars }
import ./day { Second, Stretch }

// Returns a stretch of a station's time, as in "Troll [0, 600), from 00:00:00".
pub fn where_and_when(station: Str, stretch: Stretch) -> Text {
  Stretch { start, end } = stretch
  "{replace_control_chars(station)} [{start}, {end}), from {clock(start)}"
}

fn clock(second: Second) -> Text {
  "{(second / 3600).zero_pad(2)}:{(second / 60 % 60).zero_pad(2)}:{(second % 60).zero_pad(2)}"
}
