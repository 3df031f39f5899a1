// What a coupon does to one item's price. A coupon such as "50 off 300" may need a fuller basket
// than that item, and the doubt goes against the advertiser: past customers are taken to have
// filled the basket, and future ones are not.
import json { Json }
import ./money { Money }

pub type Audience = everyone | members | new_customers | staff | wholesale

pub data Coupon { amount: Money, minimum_spend: Money = 0, audience: Audience }

pub Coupon is Json

// The least that a past customer can have paid for one item, given that they used this coupon.
pub fn paid_with_coupon(price: Money, amount: Money, minimum_spend: Money) -> Money {
  claim result <= price
  claim if minimum_spend <= price and amount <= price { result == price - amount }

  // Whatever else was in the basket, the item's share of the bill was no less than this.
  claim every basket: Int {
    if basket >= price.units and basket >= minimum_spend.units and basket >= amount.units {
      result.units * basket <= price.units * (basket - amount.units)
    }
  }

  // And it's the share of the smallest such basket, to the fen.
  spec least = max(price.units, minimum_spend.units)
  claim least == 0 or (result.units + 1) * least > price.units * (least - amount.units)

  smallest_basket = max(price, minimum_spend)
  if amount >= smallest_basket { return 0 }
  price.mul_div((smallest_basket - amount).units, smallest_basket.units, :down)
    else panic("a share is no more than the price")
}

// What an ordinary customer will pay for this item alone, or none if its coupons come to more than
// its price. Each minimum spend has to be met by what the earlier coupons left.
pub fn price_after_coupons(price: Money, coupons: [Coupon]) -> Money? {
  claim if result is some(pay) {
    price.units - coupons.sum(coupon => open_amount(coupon, price)) <= pay.units <= price.units
  }

  // No coupon is counted once the earlier ones have taken the price below its minimum spend.
  claim if result is some(pay) { pay.units == left_after(price, coupons) }

  var pay = price
  for at, coupon in coupons {
    invariant pay.units == left_after(price, coupons[..at])

    if coupon.audience is :everyone and coupon.minimum_spend <= pay {
      pay = try Money.of(pay - coupon.amount)
    }
  }

  pay
}

// In fen.
spec fn left_after(price: Money, coupons: [Coupon]) -> Int {
  coupon = coupons.last() else return price.units
  before = left_after(price, coupons[..coupons.size - 1])
  if coupon.audience != :everyone or before < coupon.minimum_spend.units { return before }
  before - coupon.amount.units
}

pub spec fn open_amount(coupon: Coupon, price: Money) -> Int {
  if coupon.audience != :everyone or price < coupon.minimum_spend { 0 } else { coupon.amount.units }
}

pub spec fn basket_share(coupon: Coupon, price: Money) -> Int {
  if coupon.audience != :everyone { return 0 }
  price.units - paid_with_coupon(price, coupon.amount, coupon.minimum_spend).units
}
