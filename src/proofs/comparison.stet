// Carries what is proved of a list of days over to the records that it came from.
part of comparison

// What `establish` finds in a window's days is true of the records themselves.
pub proof fn outcome_is_on_record(days: [Day], rule: Rule, evidence: Evidence, window: Window) {
  require evidence.shows(days, window)

  claim if establish(days, rule) returns outcome {
    (outcome is not :not_held) == held_within(evidence, window, 0, rule)
      and if outcome is :established(price) { held_within(evidence, window, price, rule) }
  }

  spec start = window.first.day_number()
  prove every price: Money {
    every from in 0..days.size {
      every to in from..=days.size {
        if was_held(days, from, to, price, rule) {
          held_within(evidence, window, price, rule) and held_within(evidence, window, 0, rule)
        }
      }
    }
  } by {
    same_stretch(days, evidence, window, from, to, price, rule)
  }

  prove every first in start..start + days.size {
    every end in first..=start + days.size {
      if held_from(evidence, first, end, 0, rule) { not has_no_stretch(days, end - start, rule) }
    }
  } by {
    same_stretch(days, evidence, window, first - start, end - start, 0, rule)
  }
}

proof fn same_stretch(
  days: [Day],
  evidence: Evidence,
  window: Window,
  from: Int,
  to: Int,
  price: Money,
  rule: Rule,
) {
  require evidence.shows(days, window), 0 <= from <= to <= days.size

  spec start = window.first.day_number()
  claim was_held(days, from, to, price, rule)
    == held_from(evidence, start + from, start + to, price, rule)
}

pub proof fn price_is_on_record(days: [Day], rule: Rule, evidence: Evidence, window: Window) {
  require evidence.shows(days, window)

  claim if establish(days, rule) returns outcome {
    price_on_record(evidence, window, rule)
      == if outcome is :established(price) { some(price) } else { none }
  }

  prove every price: Money {
    is_allowed(days, price, rule) == allows(evidence, window, price, rule)
  } by {
    same_allowance(days, evidence, window, price, rule)
  }
}

proof fn same_allowance(days: [Day], evidence: Evidence, window: Window, price: Money, rule: Rule) {
  require evidence.shows(days, window)

  claim is_allowed(days, price, rule) == allows(evidence, window, price, rule)

  spec start = window.first.day_number()
  spec stop = window.end.day_number()
  prove every from in 0..days.size {
    every to in from..=days.size {
      if was_held(days, from, to, price, rule)
          and stays_from(days, rule.basis.counts_from(0, from, days.size), price) {
        allows(evidence, window, price, rule)
      }
    }
  } by {
    same_stretch(days, evidence, window, from, to, price, rule)
  }

  prove every first in start..stop {
    every end in first..=stop {
      if held_from(evidence, first, end, price, rule)
          and evidence.stays_at(price, rule.basis.counts_from(start, first, stop), stop) {
        is_allowed(days, price, rule)
      }
    }
  } by {
    same_stretch(days, evidence, window, first - start, end - start, price, rule)
  }
}

pub proof fn a_stretch_outlasts_a_rise(
  evidence: Evidence,
  window: Window,
  price: Money,
  rule: Rule,
  rise: Window,
) {
  require held_within(evidence, window, price, rule), rise.size() < rule.minimum_days

  claim any day in window.first.day_number()..window.end.day_number() {
    not (rise.first.day_number() <= day < rise.end.day_number())
      and evidence.price(day) is some(paid)
      and paid >= price
  }
}
