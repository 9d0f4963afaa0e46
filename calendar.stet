// The days on which no order can start.

import ./days { Day }

// `closed` has each closed day once, earliest first. Every other day is open.
pub type Calendar { pub readonly closed: List<Day> = [] }
  claim every j in 0..@closed.size {
    every i in 0..j { @closed[i] < @closed[j] }
  }

internal fn Calendar.new() -> Calendar {
  claim result.closed.is_empty()

  Calendar {}
}

internal fn Calendar.close(edit self, day: Day) {
  claim every other: Int {
    @is_closed(other) == (other == day or (old self).is_closed(other))
  }

  at = @closed.partition_point(each => each < day)
  if @closed.get(at) != day { @closed.insert(at, day) }
}

// Returns this day if it's open, and otherwise the nearest open day before it. It doesn't step back
// through the closed days, since thousands of orders may fall in a run of thousands of them.
internal fn Calendar.open_on_or_before(self, day: Int) -> Int {
  at = @closed.partition_point(each => each < day)
  if @closed.get(at) != day { return day }

  // A closed day is in an earlier run if it's further back in days than it is in the list.
  run_start = at.partition_point(i => @closed[at] - @closed[i] > at - i)
  @closed[run_start] - 1
}

pub spec fn Calendar.is_closed(self, day: Int) -> Bool {
  any each in @closed { each == day }
}

// The nearest open day on or before this one, found by stepping back.
pub spec fn Calendar.last_open(self, day: Int) -> Int {
  decreases day + 10_001

  if @is_closed(day) { @last_open(day - 1) } else { day }
}
