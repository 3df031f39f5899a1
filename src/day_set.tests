type Day = Int where 0 <= it < 20
type MoreDays = Int where 0 <= it < 10

test "a set has just the days of its runs, however they overlap" (runs: List<(Day, MoreDays)>) {
  var days = DaySet.new(), is_added = [false; 30]
  for (first, more_days) in runs {
    days.add(first, first + more_days)
    for day in first..=first + more_days { is_added[day] = true }
  }

  for first in 0..30 {
    for last in first..30 {
      expect days.earliest_in(first, last)
        == is_added[first..=last].find(true).map(at => first + at)
    }
  }
}
