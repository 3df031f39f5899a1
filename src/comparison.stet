// Finds the price that a platform's rule lets an advertisement compare with.
import json { Json }
import ./calendar { Count, Window }
import ./money { Money }
import ./timeline { Day, Evidence }

part proofs/comparison

// A stretch is a run of recorded days on sale, which meets the rule's duration and sales count.
pub type Basis =
  | highest  // The highest price that held throughout any stretch.
  | latest   // The lowest price since the most recent stretch began.
  | lowest   // The lowest price in the whole window, provided that it has a stretch.

pub data Rule { lookback_days: Count, minimum_days: Count, minimum_sales: Count, basis: Basis }
  where minimum_days <= lookback_days, "minimum_days is more than lookback_days"

pub Rule is Json

pub type Outcome =
  | established(Money)
  | not_held    // There's no stretch.
  | unrecorded  // There is one, but a day that could lower the price is missing.

pub fn establish(days: [Day], rule: Rule) -> Outcome {
  claim if result is :established(price) {
    any from in 0..days.size {
      any to in 0..=days.size { was_held(days, from, to, price, rule) }
    }
  }

  claim if result is :established(price) and rule.basis is :lowest {
    every day in days { day.is_recorded() and costs_no_less(day, price) }
  }

  claim if result is :unrecorded {
    any day in days { day.unrecorded.size > 0 }
  }

  claim if result is :not_held {
    every to in 1..=days.size { has_no_stretch(days, to, rule) }
  }

  stretches = shortest_stretches(days, rule)
  chosen = match rule.basis {
    :highest => stretches.max_by(each => each.price)
    :latest | :lowest => stretches.last()
  }

  stretch = chosen else return :not_held

  match rule.basis {
    :highest => :established(stretch.price)
    :latest => lowered_by(days[stretch.from..], stretch.price)
    :lowest => lowered_by(days, stretch.price)
  }
}

// Ordinary customers paid at least this price for long enough, and bought enough meanwhile.
pub spec fn was_held(days: [Day], from: Int, to: Int, price: Money, rule: Rule) -> Bool {
  0 <= from <= to <= days.size
    and to - from >= rule.minimum_days
    and days[from..to].sum(day => day.sales) >= rule.minimum_sales
    and every at in from..to {
      days[at].unrecorded.size == 0 and days[at].price is some(paid) and paid >= price
    }
}

spec fn has_no_stretch(days: [Day], to: Int, rule: Rule) -> Bool {
  every from in 0..to { not was_held(days, from, to, 0, rule) }
}

spec fn costs_no_less(day: Day, price: Money) -> Bool {
  if day.price is some(paid) { paid >= price } else { true }
}

data Stretch { from: Size, to: Size, price: Money }

// Returns the shortest stretch that ends on each day. A longer one can't have a higher price.
fn shortest_stretches(days: [Day], rule: Rule) -> List<Stretch> {
  claim every each in result { was_held(days, each.from, each.to, each.price, rule) }
  claim if result.is_empty() {
    every to in 1..=days.size { has_no_stretch(days, to, rule) }
  }

  var stretches = List<Stretch>()
  for last in 0..days.size {
    if shortest_stretch(days, last + 1, rule) is some(stretch) { stretches.push(stretch) }
  }

  stretches
}

fn shortest_stretch(days: [Day], to: Size, rule: Rule) -> Stretch? {
  require 0 < to <= days.size
  claim if result is some(stretch) {
    was_held(days, stretch.from, stretch.to, stretch.price, rule)
  }

  claim if result is none { has_no_stretch(days, to, rule) }

  var price = try days[to - 1].price, sales = 0
  for from in reverse 0..to {
    invariant sales == days[from..to].sum(day => day.sales)

    if not days[from].is_recorded() { return none }
    price = min(price, try days[from].price)
    sales += days[from].sales
    if to - from >= rule.minimum_days and sales >= rule.minimum_sales {
      return Stretch { from, to, price }
    }
  }

  none
}

fn lowered_by(days: [Day], price: Money) -> Outcome {
  claim if result is :established(lowest) {
    lowest <= price and every day in days { day.is_recorded() and costs_no_less(day, lowest) }
  }

  var lowest = price
  for day in days {
    if not day.is_recorded() { return :unrecorded }
    if day.price is some(paid) { lowest = min(lowest, paid) }
  }

  :established(lowest)
}

// However high a seller puts the price between `from` and `to`, it gains nothing unless that lasts.
pub proof fn a_brief_rise_gains_nothing(
  days: [Day],
  rule: Rule,
  usual: Money,
  from: Size,
  to: Size,
) {
  require to - from < rule.minimum_days
  require every at, day in days { from <= at < to or (day.price else usual) <= usual }

  claim if establish(days, rule) is :established(price) { price <= usual }
}

// The records show at least this price on each of enough consecutive days, with enough sales.
pub spec fn held_from(evidence: Evidence, first: Int, end: Int, price: Money, rule: Rule) -> Bool {
  end - first >= rule.minimum_days
    and range_list(first, end).sum(day => evidence.sales(day)) >= rule.minimum_sales
    and every day in first..end {
      evidence.is_complete(day) and evidence.price(day) is some(paid) and paid >= price
    }
}

pub spec fn held_within(evidence: Evidence, window: Window, price: Money, rule: Rule) -> Bool {
  any first in window.first.day_number()..window.end.day_number() {
    any end in first..=window.end.day_number() { held_from(evidence, first, end, price, rule) }
  }
}
