// The days on which no order can start.

import ./days { Day }

// `closed` has each closed day once, earliest first. Every other day is open.
pub type Calendar { pub readonly closed: List<Day> = [] }
  claim every j in 0..@closed.size {
    every i in 0..j { @closed[i] < @closed[j] }
  }

internal fn Calendar.new() -> Calendar {
  claim result.closed.is_empty()

  Calendar {}
}

internal fn Calendar.close(edit self, day: Day) {
  claim every other: Int {
    @is_closed(other) == (other == day or (old self).is_closed(other))
  }

  at = @closed.partition_point(each => each < day)
  if @closed.get(at) != day { @closed.insert(at, day) }
}

pub spec fn Calendar.is_closed(self, day: Int) -> Bool {
  any each in @closed { each == day }
}
