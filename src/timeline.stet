// Reconstructs, day by day, the least that an ordinary customer paid or could pay for one product.
import time { Date, DayNumber }
import ./calendar { Window }
import ./money { Money }

part ledger

pub type Units = Int where it >= 0

// What one record says of a channel, on each day from `first` to `last`.
pub data Entry {
  channel: Text,
  first: DayNumber,
  last: DayNumber,
  price: Money?,  // This is after coupons, and is none if the product wasn't on sale.
  sales: Units = 0,
}

pub data Day {
  date: Date,
  price: Money? = none,
  channel: Text = "",  // Where that price was. Of equal prices, it's the one recorded first.
  sales: Units = 0,
  unrecorded: List<Text>,  // The channels with no record of this day, where it may have cost less.
}

pub fn Day.is_recorded(self) -> Bool { @unrecorded.is_empty() }

// A product's records and the channels that count. Claims about verdicts are stated in its terms,
// in which a day is its day number.
pub spec data Evidence { entries: List<Entry>, channels: List<Text> }

// The least that an ordinary customer paid or could pay that day.
pub spec fn Evidence.price(self, day: Int) -> Money? {
  opaque

  claim is_least(result, day, @entries, @channels)

  least_price(day, @entries, @channels)
}

pub spec fn Evidence.sales(self, day: Int) -> Int {
  opaque

  @entries.sum(entry => if bears_on(entry, day, @channels) { entry.sales } else { 0 })
}

pub spec fn Evidence.is_complete(self, day: Int) -> Bool {
  opaque

  every channel in @channels { has_record(channel, day, @entries) }
}

// No day from `first` up to `end` is missing or has a lower price.
pub spec fn Evidence.stays_at(self, price: Money, first: Int, end: Int) -> Bool {
  every day in first..end { @is_complete(day) and (@price(day) else price) >= price }
}

pub spec fn Evidence.has_gap(self, window: Window) -> Bool {
  opaque

  any day in window.first.day_number()..window.end.day_number() { not @is_complete(day) }
}

pub spec fn Evidence.had_price(self, price: Money, window: Window) -> Bool {
  opaque

  any day in window.first.day_number()..window.end.day_number() { @price(day) == price }
}

// These are the window's days, just as the records have them.
pub spec fn Evidence.shows(self, days: [Day], window: Window) -> Bool {
  start = window.first.day_number()
  days.size == window.end.day_number() - start and every at, day in days {
    day.price == @price(start + at)
      and day.sales == @sales(start + at)
      and (day.unrecorded.size == 0) == @is_complete(start + at)
  }
}

fn reconstruct(merged: [Merged], channels: [Text], window: Window) -> List<Day> {
  spec entries = entries_of(merged)
  claim result.size == window.size()

  // No record of a lower price is overlooked, and no price, sale or record is made up.
  claim every at, day in result {
    is_faithful(day, window.first.day_number() + at, entries, channels)
  }

  claim Evidence { entries, channels }.shows(result, window)

  start = window.first.day_number()
  var days =
    List.filled_by(window.size(), at => Day { date: window.date(at), unrecorded: channels })
  var day_arrivals = List.filled(days.size, 0)
  for done, each in merged {
    invariant every at, day in days { is_faithful(day, start + at, entries[..done], channels) }

    entry = each.entry

    // Dates are much quicker to compare than names.
    if entry.last < start or entry.first >= start + days.size { continue }
    if channels.has(entry.channel) {
      spread(edit days, edit day_arrivals, start, entry, each.arrival)
    }
  }

  spec evidence = Evidence { entries, channels }
  prove every at, day in days {
    day.price == evidence.price(start + at)
      and day.sales == evidence.sales(start + at)
      and (day.unrecorded.size == 0) == evidence.is_complete(start + at)
  } by {
    a_faithful_day_is_exact(day, start + at, evidence)
  }

  days
}

fn spread(
  edit days: List<Day>,
  edit day_arrivals: [Int],
  start: DayNumber,
  entry: Entry,
  arrival: Int,
) {
  require day_arrivals.size == days.size
  claim days.size == (old days).size
  claim every at, day in days {
    if covers(entry, start + at) {
      has_taken_in((old days)[at], day, entry)
    } else {
      day == (old days)[at]
    }
  }

  from = max(entry.first - start, 0)
  to = min(entry.last - start + 1, days.size)
  if from >= to { return }
  for next in from..to { days[next].take_in(edit day_arrivals[next], entry, arrival) }
}

fn Day.take_in(edit self, edit day_arrival: Int, entry: Entry, arrival: Int) {
  claim has_taken_in(old self, self, entry)

  @unrecorded.retain(channel => channel != entry.channel)
  @sales += entry.sales
  price = entry.price else return
  if @price is some(lowest) and (lowest, day_arrival) <= (price, arrival) { return }
  @price = price
  @channel = entry.channel
  day_arrival = arrival
}

spec fn covers(entry: Entry, number: Int) -> Bool { entry.first <= number <= entry.last }

spec fn bears_on(entry: Entry, number: Int, channels: [Text]) -> Bool {
  covers(entry, number) and channels.has(entry.channel)
}

spec fn is_at_most(price: Money?, limit: Money?) -> Bool {
  if limit is some(most) { price is some(amount) and amount <= most } else { true }
}

spec fn has_taken_in(before: Day, after: Day, entry: Entry) -> Bool {
  is_at_most(after.price, before.price)
    and is_at_most(after.price, entry.price)
    and after.sales == before.sales + entry.sales
    and (after.price == before.price or after.price == entry.price)
    and every channel in before.unrecorded {
      channel == entry.channel or after.unrecorded.has(channel)
    }
    and every channel in after.unrecorded {
      channel != entry.channel and before.unrecorded.has(channel)
    }
}

spec fn is_least(price: Money?, number: Int, entries: [Entry], channels: [Text]) -> Bool {
  is_lowest = every entry in entries {
    if bears_on(entry, number, channels) { is_at_most(price, entry.price) }
  }

  is_real = price is none
    or any entry in entries { bears_on(entry, number, channels) and entry.price == price }

  is_lowest and is_real
}

spec fn least_price(number: Int, entries: [Entry], channels: [Text]) -> Money? {
  claim is_least(result, number, entries, channels)

  entry = entries.last() else return none
  earlier = least_price(number, entries[..entries.size - 1], channels)
  is_lower = bears_on(entry, number, channels) and not is_at_most(earlier, entry.price)
  if is_lower { entry.price } else { earlier }
}

spec fn has_record(channel: Str, number: Int, entries: [Entry]) -> Bool {
  any entry in entries { covers(entry, number) and entry.channel == channel }
}

spec fn is_faithful(day: Day, number: Int, entries: [Entry], channels: [Text]) -> Bool {
  shows_gaps = every channel in channels {
    day.unrecorded.has(channel) or has_record(channel, number, entries)
  }

  has_real_gaps = every channel in day.unrecorded {
    channels.has(channel) and not has_record(channel, number, entries)
  }

  sales = entries.sum(entry => if bears_on(entry, number, channels) { entry.sales } else { 0 })
  is_least(day.price, number, entries, channels)
    and shows_gaps
    and has_real_gaps
    and day.sales == sales
}

proof fn a_faithful_day_is_exact(day: Day, number: Int, evidence: Evidence) {
  require is_faithful(day, number, evidence.entries, evidence.channels)

  claim day.price == evidence.price(number)
  claim day.sales == evidence.sales(number)
  claim (day.unrecorded.size == 0) == evidence.is_complete(number)
}

pub proof fn days_tell_all(days: [Day], evidence: Evidence, window: Window) {
  require evidence.shows(days, window)

  claim evidence.has_gap(window) == any day in days { day.unrecorded.size > 0 }
  claim every price: Money {
    evidence.had_price(price, window) == any day in days { day.price == price }
  }
}
