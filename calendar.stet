// The days on which no order can start.

import ./days { Day }

// `closed` has each closed day once, earliest first. Every other day is open.
pub type Calendar { pub readonly closed: List<Day> = [] }
  claim every j in 0..@closed.size {
    every i in 0..j { @closed[i] < @closed[j] }
  }

internal fn Calendar.new() -> Calendar {
  claim result.closed.is_empty()

  Calendar {}
}

internal fn Calendar.close(edit self, day: Day) {
  claim every other: Int {
    @is_closed(other) == (other == day or (old self).is_closed(other))
  }

  at = @closed.partition_point(each => each < day)
  if @closed.get(at) != day { @closed.insert(at, day) }
}

// Returns this day if it's open, and otherwise the nearest open day before it. It doesn't step back
// through the closed days, since thousands of orders may fall in a run of thousands of them.
internal fn Calendar.open_on_or_before(self, day: Int) -> Int {
  claim result == @last_open(day)

  at = @closed.partition_point(each => each < day)
  if @closed.get(at) != day { return day }

  // A closed day is in an earlier run if it's further back in days than it is in the list.
  run_start = at.partition_point(i => @closed[at] - @closed[i] > at - i)
  proof run_follows_open_day(self, run_start, at)
  @closed[run_start] - 1
}

pub spec fn Calendar.is_closed(self, day: Int) -> Bool {
  any each in @closed { each == day }
}

// The nearest open day on or before this one, found by stepping back.
pub spec fn Calendar.last_open(self, day: Int) -> Int {
  decreases day + 10_001

  claim result <= day and not @is_closed(result)
  claim every later in result + 1..=day { @is_closed(later) }

  if @is_closed(day) { @last_open(day - 1) } else { day }
}

// If the closed days from `first` to `last` have no gaps, and there's one just before them, then
// that's where stepping back ends.
proof fn run_follows_open_day(calendar: Calendar, first: Int, last: Int) {
  spec closed = calendar.closed

  require 0 <= first <= last < closed.size, closed[last] - closed[first] <= last - first
  require first == 0 or closed[last] - closed[first - 1] > last - first + 1

  claim calendar.last_open(closed[last]) == closed[first] - 1

  prove every day in closed[first]..=closed[last] { calendar.is_closed(day) } by {
    at = first + day - closed[first]
    days_are_apart(calendar, first, at)
    days_are_apart(calendar, at, last)

    // With no room for a gap on either side, this place can only hold this day.
    prove closed[at] == day
  }
}

proof fn days_are_apart(calendar: Calendar, i: Int, j: Int) {
  require 0 <= i <= j < calendar.closed.size
  decreases j

  claim calendar.closed[j] - calendar.closed[i] >= j - i

  if i < j { days_are_apart(calendar, i, j - 1) }
}
