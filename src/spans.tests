import ./testing/helpers { january }

fn day(number: Int, price: Money, channel: Str, unrecorded: [Text] = []) -> Day {
  Day { date: january(number), price, channel, unrecorded }
}

test "contradicting days are joined while they're consecutive on one channel" {
  days = [
    day(1, 80, "jd"),
    day(2, 90, "jd"),
    day(3, 200, "jd"),
    day(4, 95, "jd"),
    day(5, 70, "tmall"),
  ]
  runs = contradictions("serum", days, price => price < 100)
  expect runs.map(run => "{run.channel} {run.from.day}-{run.to.day} {run.lowest_price}")
    == ["jd 1-2 80.00", "jd 4-4 95.00", "tmall 5-5 70.00"]
}

test "gaps are listed for each channel" {
  days = [
    day(1, 9, "", ["jd"]),
    day(2, 9, "", ["jd", "tmall"]),
    day(3, 9, ""),
    day(4, 9, "", ["jd"]),
  ]
  expect gaps("serum", days, ["tmall", "jd"])
      .map(run => "{run.channel} {run.from.day}-{run.to.day}")
    == ["tmall 2-2", "jd 1-2", "jd 4-4"]
}
