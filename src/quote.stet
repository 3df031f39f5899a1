// What a shopper pays under one row of the price list, which depends on how many they buy.
import time { DayNumber }
import ./calendar { Count }
import ./money { Money, Price }

// A row of the price list that has a price.
pub data Quote {
  channel: Text,
  first: DayNumber,
  last: DayNumber,
  price: Price,
  coupon: Money,
  minimum_spend: Money,
}

// The least that each costs someone who buys up to this many, and nothing else.
pub fn Quote.unit_price(self, max_units: Count) -> Money {
  claim every count in 1..=max_units { result.units <= @bill(count) / count }
  claim any count in 1..=max_units { result.units == @bill(count) / count }

  fewest = max(@minimum_spend.units.ceil_div(@price.units), 1)
  if fewest > max_units { return @price }

  // Each unit's share of the coupon rounds up, so that its price rounds down.
  least = @price - min(@coupon.div(fewest, :up), @price)
  prove least.units == @bill(fewest) / fewest
  least
}

// In fen, what this many cost together. A coupon is used once, and gives no change.
pub spec fn Quote.bill(self, count: Int) -> Int {
  whole = @price.units * count
  if whole < @minimum_spend.units { whole } else { max(whole - @coupon.units, 0) }
}
