// The rows of the price list and of the sales, as they're supplied, and what each says about
// ordinary customers.
part of history

// The price that anyone could pay on a channel, from one date to another, inclusive.
pub data Listing {
  sku: Text,
  channel: Text,
  from: Date,
  to: Date,
  price: Price?,  // This is none if the product wasn't on sale.
  coupon: Money? = none,
  minimum_spend: Money? = none,
}

// Units that were sold on one day on the same terms.
pub data Sale {
  sku: Text,
  channel: Text,
  date: Date,
  price: Money,  // This is for one unit, before the coupon.
  units: Units,
  refunded: Units? = none,
  coupon: Money? = none,
  minimum_spend: Money? = none,
  audience: Audience,
}

Listing is csv.Csv
Sale is csv.Csv

fn Listing.quote(self) -> Quote? {
  claim if @price is some(listed) {
    result is some(quote)
      and quote.channel == @channel
      and quote.first == @from.day_number()
      and quote.last == @to.day_number()
      and quote.price == listed
      and quote.coupon == (@coupon else 0)
      and quote.minimum_spend == (@minimum_spend else 0)
  } else {
    result is none
  }

  Quote {
    channel: @channel,
    first: @from.day_number(),
    last: @to.day_number(),
    price: try @price,
    coupon: @coupon else 0,
    minimum_spend: @minimum_spend else 0,
  }
}

fn Listing.entry(self) -> Entry {
  Entry {
    channel: @channel,
    first: @from.day_number(),
    last: @to.day_number(),
    price: @price.map(price => paid_with_coupon(price, @coupon else 0, @minimum_spend else 0)),
  }
}

// Returns none for a private deal, a free gift or an order that was all refunded.
fn Sale.entry(self) -> Entry? {
  kept = Units.of(@units - (@refunded else 0))
    else fail Invalid { message: "more units were refunded than sold" }
  if kept == 0 or @price == 0 or @audience is not :everyone { return none }

  // If a coupon covered it all, anyone could have it for nothing that day, but none was sold.
  price = @paid()
  day = @date.day_number()
  Entry {
    channel: @channel,
    first: day,
    last: day,
    price,
    sales: if price == 0 { 0 } else { kept },
  }
}

fn Sale.paid(self) -> Money {
  paid_with_coupon(@price, @coupon else 0, @minimum_spend else 0)
}
