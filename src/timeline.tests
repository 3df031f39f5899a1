import ./helpers { january }

fn entry(channel: Str, first: Int, last: Int, price: Money?, sales: Units = 0) -> Entry {
  Entry {
    channel,
    first: january(first).day_number(),
    last: january(last).day_number(),
    price,
    sales,
  }
}

fn fifth_to_seventh(entries: [Entry]) -> List<Day> {
  reconstruct(entries, ["tmall", "jd"], Window { first: january(5), end: january(8) })
}

test "a day has the lowest price and the total sales of the channels that count" {
  days = fifth_to_seventh([
    entry("jd", 6, 6, 150, sales: 2),
    entry("tmall", 1, 31, 200),
    entry("tmall", 6, 6, 180, sales: 3),
    entry("douyin", 7, 7, 99, sales: 9),
    entry("jd", 4, 4, 1, sales: 9),
    entry("jd", 8, 8, 1, sales: 9),
  ])
  expect days.map(day => "{day.date} {day.price else 0} {day.channel} {day.sales}")
    == ["2027-01-05 200.00 tmall 0", "2027-01-06 150.00 jd 5", "2027-01-07 200.00 tmall 0"]
}

test "a day off sale is recorded, and a day that a channel leaves out isn't" {
  days = fifth_to_seventh([entry("tmall", 5, 6, none), entry("jd", 5, 5, none)])
  expect days.map(day => day.unrecorded.join(" ")) == ["", "jd", "tmall jd"]
  expect days.all(day => day.price is none)
}
