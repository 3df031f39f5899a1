// Runs of whole days.
import time { Date }

pub type Count = Int where it >= 1

// The days from `first` up to `end`, which isn't one of them. There may be none.
pub data Window { first: Date, end: Date } where first.day_number() <= end.day_number()

pub fn Window.size(self) -> Size { @end.day_number() - @first.day_number() }

pub fn Window.date(self, at: Size) -> Date {
  require at < @size()

  Date.from_day_number(@first.day_number() + at)
}

// Returns none if the window would begin before the calendar does.
pub fn days_before(end: Date, count: Count) -> Window? {
  claim if result is some(window) { window.end == end and window.size() == count }

  Window { first: try end.plus_days(-count), end }
}

pub fn year_so_far(end: Date) -> Window {
  Window { first: Date { year: end.year, month: 1, day: 1 }, end }
}
