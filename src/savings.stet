// The arithmetic of an advertised saving. Here `pay` is what the customer pays, and `reference` is
// the price or the value that the records support as a comparison.
import ./money { Money, Price }

pub type Tenths = Decimal(1)

// Tenths are needed for a discount such as 6.18折, which is 38.2% off.
pub type Percent = Tenths where 0 < it <= 100

pub type Saving = percent_off(Percent) | amount_off(Price) | was(Price) | worth(Price)

pub fn Saving.holds(self, pay: Price, reference: Money) -> Bool {
  claim result == is_true(self, pay, reference)

  match self {
    :percent_off(percent) => percent.units <= tenths_of_percent_off(pay, reference)
    :amount_off(amount) => amount <= reference - pay
    :was(former) => pay < former <= reference
    :worth(value) => value <= reference
  }
}

// The least reference that makes the figure right, which is all that a day's record can dispute.
// Returns none if no amount of money would.
pub fn Saving.least_reference(self, pay: Price) -> Money? {
  claim every reference: Money {
    is_true(self, pay, reference)
      == (result is some(least) and least <= reference and not @is_no_reduction(pay))
  }

  match self {
    :percent_off(percent) if percent == 100 => none
    :percent_off(percent) => try pay.mul_div(1000, 1000 - percent.units, :up)
    :amount_off(amount) => try pay.checked_add(amount)
    :was(figure) | :worth(figure) => figure
  }
}

// A former price that isn't above what's paid fails whatever the records say.
pub fn Saving.is_no_reduction(self, pay: Price) -> Bool { self is :was(former) and former <= pay }

// What a customer takes each saving to mean, in exact arithmetic.
pub spec fn is_true(saving: Saving, pay: Price, reference: Money) -> Bool {
  match saving {
    :percent_off(percent) => pay.units * 1000 <= reference.units * (1000 - percent.units)
    :amount_off(amount) => pay.units + amount.units <= reference.units
    :was(former) => former <= reference and former > pay
    :worth(value) => value <= reference
  }
}

// Returns the largest saving of the same kind that holds, or none if no such saving does.
pub fn Saving.strongest(self, pay: Price, reference: Money) -> Saving? {
  claim if result is some(best) { is_true(best, pay, reference) }
  claim if is_true(self, pay, reference) { result is some(best) and is_at_least(best, self) }

  match self {
    :percent_off(_) =>
      :percent_off(try Percent.of(Tenths.units(tenths_of_percent_off(pay, reference))))
    :amount_off(_) => :amount_off(try Price.of(reference - pay))
    :was(_) => if reference > pay { :was(reference) } else { none }
    :worth(_) => :worth(try Price.of(reference))
  }
}

pub spec fn is_at_least(saving: Saving, other: Saving) -> Bool {
  match saving {
    :percent_off(a) => other is :percent_off(b) and a >= b
    :amount_off(a) => other is :amount_off(b) and a >= b
    :was(a) => other is :was(b) and a >= b
    :worth(a) => other is :worth(b) and a >= b
  }
}

// Rounds the figure down to a whole percent or yuan, or returns none if no saving would be left.
pub fn Saving.rounded(self, pay: Price) -> Saving? {
  claim if result is some(best) { is_round(best) and is_at_least(self, best) }

  match self {
    :percent_off(percent) => :percent_off(try whole_percent(percent))
    :amount_off(amount) => :amount_off(try money.whole_yuan(amount))
    :was(former) => {
      whole = try money.whole_yuan(former)
      if whole > pay { :was(whole) } else { none }
    }
    :worth(value) => :worth(try money.whole_yuan(value))
  }
}

spec fn is_round(saving: Saving) -> Bool {
  match saving {
    :percent_off(percent) => percent.units % 10 == 0
    :amount_off(amount) | :was(amount) | :worth(amount) => amount.units % 100 == 0
  }
}

// Rounds down, and returns none for less than 1%.
pub fn whole_percent(percent: Percent) -> Percent? {
  Percent.of(Tenths.units(percent.units / 10 * 10))
}

// The division rounds down, so that a saving is never rounded upward.
pub fn tenths_of_percent_off(pay: Price, reference: Money) -> Int {
  if reference <= pay { return 0 }
  Int(i128((reference - pay).units) * 1000 / reference.units)
}

pub proof fn two_at_half_price_cost_no_more_than_one_did(pay: Price, reference: Money) {
  claim Saving.percent_off(50).holds(pay, reference) == (2 * pay.units <= reference.units)
}

pub proof fn rounding_passes_over_no_true_round_figure(
  other: Saving,
  pay: Price,
  reference: Money,
) {
  require is_round(other), is_true(other, pay, reference)

  claim other.strongest(pay, reference)?.rounded(pay) is some(best) and is_at_least(best, other)
}
