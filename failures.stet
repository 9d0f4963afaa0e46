// What the package refuses. These are declared in the public module and not given aliases, since a
// `catch` can't name an alias of a generic type.

part of quantities

// A part contains itself. Each of these parts contains the next, and the last contains the first.
pub data Loop<Part> { parts: List<Part> }

pub Loop<Part: Shown> is Shown {
  fn text(self) -> Text {
    names = @parts.map(part => "{part}")
    "a part contains itself: {(names + names.first_items(1)).join(" -> ")}"
  }
}

// A part that isn't in the bill was named. If that were ignored, a misspelling would drop some
// demand, or leave real stock unused.
pub data UnknownPart<Part> { part: Part }

pub UnknownPart<Part: Shown> is Shown {
  fn text(self) -> Text { "{@part} isn't in the bill" }
}

// A batch size is zero, and no number of such batches could meet a demand.
pub data EmptyBatch<Part> { part: Part }

pub EmptyBatch<Part: Shown> is Shown {
  fn text(self) -> Text { "the batch size of {@part} is zero" }
}

// Demand or a delivery was given for a day that isn't from -10,000 to 10,000.
pub data DayOutOfRange<Part> { part: Part, day: Int }

pub DayOutOfRange<Part: Shown> is Shown {
  fn text(self) -> Text { "day {@day} for {@part} isn't from -10,000 to 10,000" }
}

// A day that was to be closed isn't from -10,000 to 10,000.
pub data ClosedDayOutOfRange { day: Int }

pub ClosedDayOutOfRange is Shown {
  fn text(self) -> Text { "closed day {@day} isn't from -10,000 to 10,000" }
}

// A lead time isn't from 0 to 10,000 days.
pub data LeadTimeOutOfRange<Part> { part: Part, days: Int }

pub LeadTimeOutOfRange<Part: Shown> is Shown {
  fn text(self) -> Text {
    "the lead time of {@part} is {@days}, which isn't from 0 to 10,000"
  }
}
