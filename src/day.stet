// The day, intervals of time, and the columns that a picture cuts the day into.

pub const length = 86_400

// The seconds from `start` up to, but not including, `end`. They count from the start of the day,
// and may lie outside it.
pub data Interval { start: Int, end: Int } where start <= end

pub spec fn Interval.has(self, second: Int) -> Bool { @start <= second < @end }

pub type Second = Int where 0 <= it <= length

// An interval that lies within the day, and has at least one second.
pub data Stretch { start: Second, end: Second } where start < end

pub spec fn Stretch.has(self, second: Int) -> Bool { @start <= second < @end }

pub fn Stretch.length(self) -> Second { @end - @start }

// Returns the part that's within the day, if there is one.
pub fn Interval.clipped(self) -> Stretch? {
  claim every second: Int {
    (result is some(part) and part.has(second)) == (@has(second) and 0 <= second < 86_400)
  }

  start = max(@start, 0)
  end = min(@end, length)
  if start < end { Stretch { start, end } } else { none }
}

// Returns the number of seconds that are in both.
pub fn Stretch.overlap(self, other: Stretch) -> Second {
  claim result == range_list(@start, @end).count(second => other.has(second))

  proof counts_shared_seconds(@start, @end, other)
  max(min(@end, other.end) - max(@start, other.start), 0)
}

proof fn counts_shared_seconds(start: Int, end: Int, other: Stretch) {
  require start <= end
  claim range_list(start, end).count(second => other.has(second))
    == max(min(end, other.end) - max(start, other.start), 0)
  decreases end - start

  if start < end { counts_shared_seconds(start, end - 1, other) }
}

pub type Span = Int where 1 <= it <= length

// The day, cut into columns of `span` seconds. The last is shorter if that doesn't divide the day.
pub data Columns { span: Span }

pub fn Columns.count(self) -> Span { length.ceil_div(@span) }

// Returns the column that a second is in.
pub fn Columns.column_of(self, second: Int) -> Int {
  require 0 <= second < length
  claim 0 <= result < @count()
  claim result * @span <= second < (result + 1) * @span
  claim every column in 0..@count() { @stretch(column).has(second) == (column == result) }

  second / @span
}

pub fn Columns.stretch(self, column: Int) -> Stretch {
  require 0 <= column < @count()

  Stretch { start: column * @span, end: min((column + 1) * @span, length) }
}

pub data Coverage { column: Size, seconds: Second }

// Returns the columns that a pass touches, with the seconds that it covers of each.
pub fn Columns.coverage(self, pass: Stretch) -> List<Coverage> {
  claim every part in result {
    part.column < @count() and part.seconds == pass.overlap(@stretch(part.column))
  }

  claim every i in 1..result.size { result[i].column == result[i - 1].column + 1 }

  // No column that it touches is left out.
  claim every column in 0..@count() {
    (pass.overlap(@stretch(column)) > 0) == any part in result { part.column == column }
  }

  // No second is lost or counted twice at the boundary between two columns.
  claim result.sum(part => part.seconds) == pass.end - pass.start

  var parts = List<Coverage>()
  for column in @column_of(pass.start)..@column_of(pass.end - 1) + 1 {
    invariant parts.sum(part => part.seconds)
      == (column * @span).clamp(pass.start, pass.end) - pass.start

    parts.push(Coverage { column, seconds: pass.overlap(@stretch(column)) })
  }

  parts
}
