// Reconstructs, day by day, the least that an ordinary customer paid or could pay for one product.
import time { Date, DayNumber }
import ./calendar { Window }
import ./money { Money }

pub type Units = Int where it >= 0

// What one record says of a channel, on each day from `first` to `last`.
pub data Entry {
  channel: Text,
  first: DayNumber,
  last: DayNumber,
  price: Money?,  // This is after coupons, and is none if the product wasn't on sale.
  sales: Units = 0,
}

pub data Day {
  date: Date,
  price: Money? = none,
  channel: Text = "",  // Where that price was.
  sales: Units = 0,
  unrecorded: List<Text>,  // The channels with no record of this day, where it may have cost less.
}

pub fn Day.is_recorded(self) -> Bool { @unrecorded.is_empty() }

pub fn reconstruct(entries: [Entry], channels: [Text], window: Window) -> List<Day> {
  claim result.size == window.size()

  // No record of a lower price is overlooked, and no price, sale or record is made up.
  claim every at, day in result {
    is_faithful(day, window.first.day_number() + at, entries, channels)
  }

  start = window.first.day_number()
  var days =
    List.filled_by(window.size(), at => Day { date: window.date(at), unrecorded: channels })
  for done, entry in entries {
    invariant every at, day in days { is_faithful(day, start + at, entries[..done], channels) }

    if channels.has(entry.channel) { spread(edit days, start, entry) }
  }

  days
}

fn spread(edit days: List<Day>, start: DayNumber, entry: Entry) {
  claim days.size == (old days).size
  claim every at, day in days {
    if covers(entry, start + at) {
      has_taken_in((old days)[at], day, entry)
    } else {
      day == (old days)[at]
    }
  }

  from = max(entry.first - start, 0)
  to = min(entry.last - start + 1, days.size)
  if from >= to { return }
  for next in from..to { days[next].take_in(entry) }
}

fn Day.take_in(edit self, entry: Entry) {
  claim has_taken_in(old self, self, entry)

  @unrecorded.retain(channel => channel != entry.channel)
  @sales += entry.sales
  price = entry.price else return
  if @price is some(lowest) and lowest <= price { return }
  @price = price
  @channel = entry.channel
}

spec fn covers(entry: Entry, number: Int) -> Bool { entry.first <= number <= entry.last }

spec fn bears_on(entry: Entry, number: Int, channels: [Text]) -> Bool {
  covers(entry, number) and channels.has(entry.channel)
}

spec fn is_at_most(price: Money?, limit: Money?) -> Bool {
  if limit is some(most) { price is some(amount) and amount <= most } else { true }
}

spec fn has_taken_in(before: Day, after: Day, entry: Entry) -> Bool {
  is_at_most(after.price, before.price)
    and is_at_most(after.price, entry.price)
    and after.sales == before.sales + entry.sales
    and (after.price == before.price or after.price == entry.price)
    and every channel in before.unrecorded {
      channel == entry.channel or after.unrecorded.has(channel)
    }
}

spec fn is_faithful(day: Day, number: Int, entries: [Entry], channels: [Text]) -> Bool {
  is_lowest = every entry in entries {
    if bears_on(entry, number, channels) { is_at_most(day.price, entry.price) }
  }

  is_real = day.price is none or any entry in entries {
    bears_on(entry, number, channels) and entry.price == day.price
  }

  shows_gaps = every channel in channels {
    day.unrecorded.has(channel)
      or any entry in entries { covers(entry, number) and entry.channel == channel }
  }

  sales = entries.sum(entry => if bears_on(entry, number, channels) { entry.sales } else { 0 })
  is_lowest and is_real and shows_gaps and day.sales == sales
}
