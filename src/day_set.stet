// A set of days, kept as runs so that a long run costs no more than a short one.
import sorted { SortedMap }
import time { DayNumber }

// Each run's first day, by its last. Runs don't overlap or touch.
pub type DaySet { runs: SortedMap<Int, DayNumber> }

pub fn DaySet.new() -> DaySet { DaySet { runs: SortedMap.new() } }

// Returns the earliest day from `first` to `last` that's in the set.
pub fn DaySet.earliest_in(self, first: DayNumber, last: DayNumber) -> DayNumber? {
  run = try @runs.iter().at_least(first).next()
  day = max(first, run.value)
  if day <= last { day } else { none }
}

pub fn DaySet.add(edit self, first: DayNumber, last: DayNumber) {
  require first <= last

  var from = first, to: Int = last
  while @runs.iter().at_least(from - 1).next() is some(run) and run.value <= to + 1 {
    end = run.key
    from = min(from, run.value)
    to = max(to, end)
    _ = @runs.remove(end)
  }

  _ = @runs.put(to, from)
}
