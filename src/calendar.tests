import ./testing/helpers { date, january }

test "a window ends on the day before the offer" {
  window = days_before(january(3), 7) else panic("it fits the calendar")
  expect window.size() == 7
  expect window.date(0) == date("2026-12-27")
  expect window.date(6) == january(2)
  expect days_before(january(3), Int.max_value()) is none
}

test "the year so far counts a leap day, and is empty on New Year's Day" {
  expect year_so_far(date("2028-03-01")).size() == 60
  expect year_so_far(january(1)).size() == 0
}
