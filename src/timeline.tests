import ./testing/helpers { january }

fn entry(channel: Str, first: Int, last: Int, price: Money?, sales: Units = 0) -> Entry {
  Entry {
    channel,
    first: january(first).day_number(),
    last: january(last).day_number(),
    price,
    sales,
  }
}

fn fifth_to_seventh(entries: [Entry]) -> List<Day> {
  unmerged = List.filled_by(entries.size, at => Merged { entry: entries[at], arrival: at })
  reconstruct(unmerged, ["tmall", "jd"], Window { first: january(5), end: january(8) })
}

test "a day has the lowest price and the total sales of the channels that count" {
  days = fifth_to_seventh([
    entry("jd", 6, 6, 150, sales: 2),
    entry("tmall", 1, 31, 200),
    entry("tmall", 6, 6, 180, sales: 3),
    entry("douyin", 7, 7, 99, sales: 9),
    entry("jd", 4, 4, 1, sales: 9),
    entry("jd", 8, 8, 1, sales: 9),
  ])
  expect days.map(day => "{day.date} {day.price else 0} {day.channel} {day.sales}")
    == ["2027-01-05 200.00 tmall 0", "2027-01-06 150.00 jd 5", "2027-01-07 200.00 tmall 0"]
}

test "a day off sale is recorded, and a day that a channel leaves out isn't" {
  days = fifth_to_seventh([entry("tmall", 5, 6, none), entry("jd", 5, 5, none)])
  expect days.map(day => day.unrecorded.join(" ")) == ["", "jd", "tmall jd"]
  expect days.all(day => day.price is none)
}

type Channel = tmall | jd | douyin
type DayOfMonth = Int where 5 <= it <= 6
type Few = Int where 0 <= it <= 2

data Row {
  channel: Channel,
  first: DayOfMonth,
  is_long: Bool,
  price: Few?,
  sales: Few,
  is_merged: Bool,
}

fn Row.entry(self) -> Entry {
  last = if @is_long { 7 } else { Int(@first) }
  entry(@channel.name, @first, last, @price.map(price => Money(price)), @sales)
}

test "merging records changes no day, nor which channel is named for a tied price" (
  rows: List<Row>,
) {
  entries = rows.map(row => row.entry())
  var ledger = Ledger.new()
  for row in rows {
    if row.is_merged { ledger.merge(row.entry()) } else { ledger.add(row.entry()) }
  }

  days = ledger.days(["tmall", "jd"], Window { first: january(5), end: january(8) })
  expect days == fifth_to_seventh(entries)
  expect ledger.merged.size <= 12 + rows.count(row => not row.is_merged)  // There are 12 slots.
}
