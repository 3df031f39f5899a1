// The arithmetic of a deal such as "buy 1 get 1 free". Here `single` is the single price.
import ./bundles { Bundle }
import ./calendar { Count }
import ./measure { Amount, Measure }
import ./money { Money, Price }
import ./savings { Percent, Tenths }

pub type Deal =
  | free_units(paid: Count, free: Count)
  | second_off(Percent)
  | free_amount(paid: Measure, free: Amount)  // Both are in the same unit.
  | free_gifts(worth: Price)

// Whether the offer holds the goods that the deal speaks of.
pub fn Deal.fits(self, bundle: Bundle) -> Bool {
  claim result == is_in(self, bundle)

  match self {
    :free_units(paid, free) => free <= bundle.units - paid
    :second_off(_) => bundle.units > 1
    :free_amount(paid, free) =>
      units_that_make(paid, bundle) is not none and free <= bundle.line_amount - paid.amount
    :free_gifts(_) => not bundle.gifts.is_empty()
  }
}

// Returns none unless some or all of the offer's units make exactly this amount.
pub fn units_that_make(wanted: Measure, bundle: Bundle) -> Count? {
  size = try bundle.size
  if size.unit != wanted.unit or wanted.amount.units % size.amount.units != 0 { return none }
  count = wanted.amount.units / size.amount.units
  if count <= bundle.units { count } else { none }
}

// Whether the customer pays no more than the deal says.
pub fn Deal.allows_pay(self, bundle: Bundle, single: Money) -> Bool {
  claim if is_in(self, bundle) { result == is_fair(self, bundle, single) }

  match self {
    :free_units(paid, _) => pays_for_at_most(paid, bundle, single)
    :second_off(percent) => off_second(bundle, single) is some(most) and percent <= most
    :free_amount(paid, _) =>
      units_that_make(paid, bundle) is some(count) and pays_for_at_most(count, bundle, single)
    :free_gifts(_) => pays_for_at_most(bundle.units, bundle, single)
  }
}

pub fn Deal.costs_too_much(self, bundle: Bundle) -> Bool {
  bundle.single_price() is some(single) and not @allows_pay(bundle, single)
}

// Whether the gifts that have a value are worth as much as the deal says, if it says.
pub fn Deal.allows_gifts(self, bundle: Bundle) -> Bool {
  if self is :free_gifts(worth) { worth <= bundle.gifts_value } else { true }
}

// A gift with no value might have made up the difference.
pub fn Deal.overstates_gifts(self, bundle: Bundle) -> Bool {
  not @allows_gifts(bundle) and bundle.gifts.all(gift => gift.appraisal is :valued(_))
}

fn pays_for_at_most(limit: Count, bundle: Bundle, single: Money) -> Bool {
  units_paid_for(bundle, single) is some(count) and count <= limit
}

// The division rounds up, since a unit isn't free if any of it is paid for.
fn units_paid_for(bundle: Bundle, single: Money) -> Count? {
  if single == 0 { none } else { bundle.pay.units.ceil_div(single.units) }
}

// The division rounds down, so that a saving is never rounded upward.
fn off_second(bundle: Bundle, single: Money) -> Percent? {
  second = bundle.pay - single
  if second <= 0 { return 100 }
  Percent.of(Tenths.units(savings.tenths_of_percent_off(second, single)))
}

// Returns the best deal of the same kind that's true, or none if no such deal is.
pub fn Deal.strongest(self, bundle: Bundle) -> Deal? {
  claim if result is some(best) { is_true(best, bundle) }
  claim if is_true(self, bundle) { result is some(best) and is_at_least(best, self) }

  single = try bundle.single_price()
  match self {
    :free_units(_, _) => {
      paid = try units_paid_for(bundle, single)
      :free_units(paid, try Count.of(bundle.units - paid))
    }
    :second_off(_) => if @fits(bundle) { :second_off(try off_second(bundle, single)) } else { none }
    :free_amount(_, _) => {
      (size, count) = (try bundle.size, try units_paid_for(bundle, single))
      if count > bundle.units { return none }
      paid = Measure { ..size, amount: size.amount * count }
      :free_amount(paid, try Amount.of(bundle.line_amount - paid.amount))
    }
    :free_gifts(_) => {
      if not @fits(bundle) or not @allows_pay(bundle, single) { return none }
      :free_gifts(try Price.of(bundle.gifts_value))
    }
  }
}

// Rounds a discount or a worth down. Returns none if nothing would be left, or the deal has
// neither.
pub fn Deal.rounded(self) -> Deal? {
  claim if result is some(best) { is_at_least(self, best) }

  match self {
    :second_off(percent) => :second_off(try savings.whole_percent(percent))
    :free_gifts(worth) => :free_gifts(try money.whole_yuan(worth))
    :free_units(_, _) | :free_amount(_, _) => none
  }
}

// What a customer takes each deal to mean, in exact arithmetic.
pub spec fn is_true(deal: Deal, bundle: Bundle) -> Bool {
  is_in(deal, bundle)
    and bundle.single_price() is some(single)
    and is_fair(deal, bundle, single)
    and not gifts_fall_short(deal, bundle)
}

// The offer or the records contradict it.
pub spec fn is_false(deal: Deal, bundle: Bundle) -> Bool {
  not is_in(deal, bundle)
    or (bundle.single_price() is some(single) and not is_fair(deal, bundle, single))
    or (gifts_fall_short(deal, bundle)
      and every gift in bundle.gifts { gift.appraisal is :valued(_) })
}

spec fn gifts_fall_short(deal: Deal, bundle: Bundle) -> Bool {
  deal is :free_gifts(worth) and bundle.gifts_value < worth
}

pub spec fn is_in(deal: Deal, bundle: Bundle) -> Bool {
  match deal {
    :free_units(paid, free) => bundle.units >= paid + free
    :second_off(_) => bundle.units >= 2
    :free_amount(paid, free) => bundle.size is some(size)
      and size.unit == paid.unit
      and paid.amount.units % size.amount.units == 0
      and paid.amount.units <= size.amount.units * bundle.units
      and bundle.line_amount.units >= paid.amount.units + free.units
    :free_gifts(_) => bundle.gifts.size > 0
  }
}

spec fn is_fair(deal: Deal, bundle: Bundle, single: Money) -> Bool {
  pay = bundle.pay.units
  match deal {
    :free_units(paid, _) => pay <= paid * single.units
    :second_off(percent) => pay * 1000 <= single.units * (2000 - percent.units)
    :free_amount(paid, _) =>
      bundle.size is some(size) and pay <= paid.amount.units / size.amount.units * single.units
    :free_gifts(_) => pay <= bundle.units * single.units
  }
}

spec fn is_at_least(deal: Deal, other: Deal) -> Bool {
  match deal {
    :free_units(paid, free) => other is :free_units(a, b) and paid <= a and free >= b
    :second_off(a) => other is :second_off(b) and a >= b
    :free_amount(paid, free) =>
      other is :free_amount(a, b) and paid.amount <= a.amount and free >= b
    :free_gifts(a) => other is :free_gifts(b) and a >= b
  }
}

pub proof fn an_amount_costs_its_share_at_most(
  paid: Measure,
  free: Amount,
  bundle: Bundle,
  price: Money,
) {
  require is_true(:free_amount(paid, free), bundle)

  claim if bundle.single_price() is some(single) and single <= price {
    bundle.size is some(size)
      and bundle.pay.units * size.amount.units <= paid.amount.units * price.units
  }
}
