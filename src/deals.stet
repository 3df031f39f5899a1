// The arithmetic of a deal such as "buy 1 get 1 free". Here `single` is the single price.
import ./bundles { Bundle }
import ./calendar { Count }
import ./money { Money }
import ./savings { Percent, Tenths }

pub type Deal = free_units(paid: Count, free: Count) | second_off(Percent)

// Whether the offer holds the goods that the deal speaks of.
pub fn Deal.fits(self, bundle: Bundle) -> Bool {
  claim result == is_in(self, bundle)

  match self {
    :free_units(paid, free) => free <= bundle.units - paid
    :second_off(_) => bundle.units > 1
  }
}

// Whether the customer pays no more than the deal says.
pub fn Deal.allows_pay(self, bundle: Bundle, single: Money) -> Bool {
  claim if is_in(self, bundle) { result == is_fair(self, bundle, single) }

  match self {
    :free_units(paid, _) => units_paid_for(bundle, single) is some(count) and count <= paid
    :second_off(percent) => off_second(bundle, single) is some(most) and percent <= most
  }
}

// The division rounds up, since a unit isn't free if any of it is paid for.
fn units_paid_for(bundle: Bundle, single: Money) -> Count? {
  if single == 0 { none } else { bundle.pay.units.ceil_div(single.units) }
}

// The division rounds down, so that a saving is never rounded upward.
fn off_second(bundle: Bundle, single: Money) -> Percent? {
  second = bundle.pay - single
  if second <= 0 { return 100 }
  Percent.of(Tenths.units(savings.tenths_of_percent_off(second, single)))
}

// Returns the best deal of the same kind that's true, or none if no such deal is.
pub fn Deal.strongest(self, bundle: Bundle) -> Deal? {
  claim if result is some(best) { is_true(best, bundle) }
  claim if is_true(self, bundle) { result is some(best) and is_at_least(best, self) }

  single = try bundle.single_price()
  match self {
    :free_units(_, _) => {
      paid = try units_paid_for(bundle, single)
      :free_units(paid, try Count.of(bundle.units - paid))
    }
    :second_off(_) => if @fits(bundle) { :second_off(try off_second(bundle, single)) } else { none }
  }
}

// What a customer takes each deal to mean, in exact arithmetic.
pub spec fn is_true(deal: Deal, bundle: Bundle) -> Bool {
  is_in(deal, bundle) and bundle.single_price() is some(single) and is_fair(deal, bundle, single)
}

// The offer or the records contradict it.
pub spec fn is_false(deal: Deal, bundle: Bundle) -> Bool {
  not is_in(deal, bundle)
    or (bundle.single_price() is some(single) and not is_fair(deal, bundle, single))
}

pub spec fn is_in(deal: Deal, bundle: Bundle) -> Bool {
  match deal {
    :free_units(paid, free) => bundle.units >= paid + free
    :second_off(_) => bundle.units >= 2
  }
}

spec fn is_fair(deal: Deal, bundle: Bundle, single: Money) -> Bool {
  pay = bundle.pay.units
  match deal {
    :free_units(paid, _) => pay <= paid * single.units
    :second_off(percent) => pay * 1000 <= single.units * (2000 - percent.units)
  }
}

spec fn is_at_least(deal: Deal, other: Deal) -> Bool {
  match deal {
    :free_units(paid, free) => other is :free_units(a, b) and paid <= a and free >= b
    :second_off(a) => other is :second_off(b) and a >= b
  }
}
