// Finds the price that a platform's rule lets an advertisement compare with.
import json { Json }
import ./calendar { Count, Window }
import ./money { Money, Yuan }
import ./timeline { Day, Evidence }

part proofs/comparison

// A stretch is a run of recorded days on sale, which meets the rule's duration and sales count.
pub type Basis =
  | highest  // The highest price that held throughout any stretch.
  | latest   // The lowest price since the most recent stretch began.
  | lowest   // The lowest price in the whole window, provided that it has a stretch.

pub data Rule { lookback_days: Count, minimum_days: Count, minimum_sales: Count, basis: Basis }
  where minimum_days <= lookback_days, "minimum_days is more than lookback_days"

pub Rule is Json

pub type Outcome =
  | established(Money)
  | not_held    // There's no stretch.
  | unrecorded  // There is one, but a day that could lower the price is missing.

pub fn establish(days: [Day], rule: Rule) -> Outcome {
  claim if result is :unrecorded {
    any day in days { day.unrecorded.size > 0 }
  }

  claim if result is :not_held {
    every to in 1..=days.size { has_no_stretch(days, to, rule) }
  }

  // It's the highest price that the basis allows, and there's none only if it allows none.
  claim if result is :established(price) { is_allowed(days, price, rule) }
  claim every other: Money {
    if is_allowed(days, other, rule) { result is :established(price) and price >= other }
  }

  stretches = shortest_stretches(days, rule)
  chosen = match rule.basis {
    :highest => stretches.max_by(each => each.price)
    :latest | :lowest => stretches.last()
  }

  stretch = chosen else return :not_held

  match rule.basis {
    :highest => :established(stretch.price)
    :latest => lowered_by(days[stretch.from..], stretch.price)
    :lowest => lowered_by(days, stretch.price)
  }
}

// Ordinary customers paid at least this price for long enough, and bought enough in that time.
pub spec fn was_held(days: [Day], from: Int, to: Int, price: Money, rule: Rule) -> Bool {
  0 <= from <= to <= days.size
    and to - from >= rule.minimum_days
    and days[from..to].sum(day => day.sales) >= rule.minimum_sales
    and every at in from..to {
      days[at].unrecorded.size == 0 and days[at].price is some(paid) and paid >= price
    }
}

spec fn is_allowed(days: [Day], price: Money, rule: Rule) -> Bool {
  any from in 0..days.size {
    any to in from..=days.size {
      was_held(days, from, to, price, rule)
        and stays_from(days, rule.basis.counts_from(0, from, days.size), price)
    }
  }
}

// Besides a stretch's own days, each day from this one to the window's end counts.
spec fn Basis.counts_from(self, window_start: Int, stretch_start: Int, window_end: Int) -> Int {
  match self {
    :highest => window_end
    :latest => stretch_start
    :lowest => window_start
  }
}

spec fn stays_from(days: [Day], from: Int, price: Money) -> Bool {
  every at, day in days {
    at < from or (day.unrecorded.size == 0 and costs_no_less(day, price))
  }
}

spec fn has_no_stretch(days: [Day], to: Int, rule: Rule) -> Bool {
  every from in 0..to { not was_held(days, from, to, 0, rule) }
}

spec fn costs_no_less(day: Day, price: Money) -> Bool {
  if day.price is some(paid) { paid >= price } else { true }
}

data Stretch { from: Size, to: Size, price: Money }

spec fn Stretch.has_its_price(self, days: [Day]) -> Bool {
  any at, day in days { at >= @from and day.price == @price }
}

// Each stretch that ends here starts no later than the last of these, and is no dearer than one.
spec fn stands_for(stretches: [Stretch], days: [Day], to: Int, rule: Rule) -> Bool {
  every from in 0..to {
    every price: Money {
      if was_held(days, from, to, price, rule) {
        stretches.last() is some(latest)
          and latest.from >= from
          and any each in stretches { each.price >= price }
      }
    }
  }
}

// Returns the shortest stretch that ends on each day. A longer one can't have a higher price.
fn shortest_stretches(days: [Day], rule: Rule) -> List<Stretch> {
  claim every each in result { was_held(days, each.from, each.to, each.price, rule) }
  claim if result.is_empty() {
    every to in 1..=days.size { has_no_stretch(days, to, rule) }
  }

  claim every each in result { each.has_its_price(days) }
  claim every to in 1..=days.size { stands_for(result, days, to, rule) }

  var stretches = List<Stretch>()
  for last in 0..days.size {
    invariant every each in stretches {
      each.to <= last and was_held(days, each.from, each.to, each.price, rule)
    }

    invariant every to in 1..=last { stands_for(stretches, days, to, rule) }

    if shortest_stretch(days, last + 1, rule) is some(stretch) {
      // No earlier stretch starts later, since it would extend to a shorter one than this.
      prove if stretches.last() is some(earlier) and earlier.from > stretch.from {
        was_held(days, earlier.from, last + 1, 0, rule)
      }

      stretches.push(stretch)
    }
  }

  stretches
}

fn shortest_stretch(days: [Day], to: Size, rule: Rule) -> Stretch? {
  require 0 < to <= days.size
  claim if result is some(stretch) {
    was_held(days, stretch.from, stretch.to, stretch.price, rule)
  }

  claim if result is none { has_no_stretch(days, to, rule) }
  claim if result is some(stretch) { stretch.to == to and stretch.has_its_price(days) }
  claim every start in 0..to {
    every other: Money {
      if was_held(days, start, to, other, rule) {
        result is some(stretch) and stretch.from >= start and stretch.price >= other
      }
    }
  }

  var price = try days[to - 1].price, sales = 0
  for from in reverse 0..to {
    invariant sales == days[from..to].sum(day => day.sales)

    if not days[from].is_recorded() { return none }
    price = min(price, try days[from].price)
    sales += days[from].sales
    if to - from >= rule.minimum_days and sales >= rule.minimum_sales {
      return Stretch { from, to, price }
    }
  }

  none
}

fn lowered_by(days: [Day], price: Money) -> Outcome {
  claim if result is :established(lowest) {
    lowest <= price and every day in days { day.is_recorded() and costs_no_less(day, lowest) }
  }

  claim if result is :established(lowest) {
    lowest == price or any day in days { day.price == lowest }
  } else {
    result is :unrecorded and any day in days { day.unrecorded.size > 0 }
  }

  var lowest = price
  for day in days {
    if not day.is_recorded() { return :unrecorded }
    if day.price is some(paid) { lowest = min(lowest, paid) }
  }

  :established(lowest)
}

// However high a seller puts the price between `from` and `to`, it gains nothing unless that lasts.
pub proof fn a_brief_rise_gains_nothing(
  days: [Day],
  rule: Rule,
  usual: Money,
  from: Size,
  to: Size,
) {
  require to - from < rule.minimum_days
  require every at, day in days { from <= at < to or (day.price else usual) <= usual }

  claim if establish(days, rule) is :established(price) { price <= usual }
}

// The records show at least this price on each of enough consecutive days, with enough sales.
pub spec fn held_from(evidence: Evidence, first: Int, end: Int, price: Money, rule: Rule) -> Bool {
  end - first >= rule.minimum_days
    and range_list(first, end).sum(day => evidence.sales(day)) >= rule.minimum_sales
    and every day in first..end {
      evidence.is_complete(day) and evidence.price(day) is some(paid) and paid >= price
    }
}

pub spec fn held_within(evidence: Evidence, window: Window, price: Money, rule: Rule) -> Bool {
  any first in window.first.day_number()..window.end.day_number() {
    any end in first..=window.end.day_number() { held_from(evidence, first, end, price, rule) }
  }
}

// The price held for a stretch, and no other day that the basis counts is cheaper or missing.
pub spec fn allows(evidence: Evidence, window: Window, price: Money, rule: Rule) -> Bool {
  start = window.first.day_number()
  stop = window.end.day_number()
  any first in start..stop {
    any end in first..=stop {
      held_from(evidence, first, end, price, rule)
        and evidence.stays_at(price, rule.basis.counts_from(start, first, stop), stop)
    }
  }
}

// The highest price that the rule allows, or none if it allows none.
pub spec fn price_on_record(evidence: Evidence, window: Window, rule: Rule) -> Money? {
  opaque

  claim if result is some(found) { allows(evidence, window, found, rule) }
  claim every other: Money {
    if allows(evidence, window, other, rule) { result is some(found) and found >= other }
  }

  highest_allowed(evidence, window, rule, Yuan.units(Int.max_value()))
}

spec fn highest_allowed(evidence: Evidence, window: Window, rule: Rule, limit: Money) -> Money? {
  opaque

  decreases limit.units
  claim if result is some(found) { allows(evidence, window, found, rule) }
  claim every other: Money {
    if other <= limit and allows(evidence, window, other, rule) {
      result is some(found) and found >= other
    }
  }

  if allows(evidence, window, limit, rule) { return limit }
  if limit == 0 { none } else { highest_allowed(evidence, window, rule, limit - 0.01) }
}
