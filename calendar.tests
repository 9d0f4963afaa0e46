fn calendar_of(days: [Day]) -> Calendar {
  var calendar = Calendar()
  for day in days { calendar.close(day) }
  calendar
}

test "whichever of ten days are closed, the open day is the one that stepping back finds" {
  for pattern in 0..1 << 10 {
    var closed = List<Day>()
    for bit in 0..10 {
      if ((pattern >> bit) & 1) == 1 { closed.push(4 - bit) }
    }

    calendar = calendar_of(closed)
    for day in -7..=6 {
      var open = day
      while closed.any(each => each == open) { open -= 1 }
      expect calendar.open_on_or_before(day) == open
    }
  }
}

test "days beyond the limits are open, even if all the rest are closed" {
  calendar = calendar_of(List.filled_by(20_001, i => Day(i - 10_000)))
  for day in [-10_000, 0, 10_000] { expect calendar.open_on_or_before(day) == -10_001 }
  for day in [Int.min_value(), -10_001, 10_001, Int.max_value()] {
    expect calendar.open_on_or_before(day) == day
  }
}
