// What everyone can pay for a unit of a product while an offer runs, on the channels that count.
import time { Date, DayNumber }
import ./calendar { Count }
import ./campaign { Campaign, Offer, Promotion }
import ./money { Money }
import ./spans { Contradiction }

// Which ways of buying count against a claim.
pub type Reach =
  | separately(max_units: Count)  // One unit from the price list, or an offer of up to this many.
  | lowest                        // Any offer, or the price list.

fn Reach.takes_offer_of(self, units: Count) -> Bool {
  claim result != (self is :separately(most) and units > most)

  if self is :separately(max_units) { units <= max_units } else { true }
}

// How many units may go toward the minimum spend of a coupon on the price list.
fn Reach.basket(self, promotion: Promotion, sku: Str) -> Count {
  claim result
    == if self is :separately(_) or sku != promotion.offer.sku { 1 } else { promotion.offer.units }

  if self is :lowest and sku == promotion.offer.sku { promotion.offer.units } else { 1 }
}

// A row of the price list, or an offer, has the product at this unit price.
pub spec fn has_price(
  campaign: Campaign,
  promotion: Promotion,
  sku: Str,
  reach: Reach,
  price: Money,
) -> Bool {
  opaque

  is_listed(campaign, promotion, sku, reach, price)
    or is_offered(campaign, promotion, sku, reach, price)
}

spec fn is_listed(
  campaign: Campaign,
  promotion: Promotion,
  sku: Str,
  reach: Reach,
  price: Money,
) -> Bool {
  opaque

  any row in campaign.history.listed(sku) {
    row.unit_price(reach.basket(promotion, sku)) == price
      and runs_during_offer(promotion, row.channel, row.first, row.last)
  }
}

spec fn is_offered(
  campaign: Campaign,
  promotion: Promotion,
  sku: Str,
  reach: Reach,
  price: Money,
) -> Bool {
  opaque

  any other in campaign.promotions {
    offer = other.offer
    offer.sku == sku
      and reach.takes_offer_of(offer.units)
      and other.unit_price == price
      and runs_during_offer(
        promotion,
        offer.platform,
        offer.from.day_number(),
        offer.to.day_number(),
      )
  }
}

spec fn runs_during_offer(promotion: Promotion, channel: Str, first: Int, last: Int) -> Bool {
  promotion.channels.has(channel)
    and max(first, promotion.offer.from.day_number()) <= min(last, promotion.offer.to.day_number())
}

// Returns each such price of these products that's low enough to contradict the caller's claim,
// with the days that it shares with the offer.
pub fn low_prices(
  campaign: Campaign,
  promotion: Promotion,
  skus: [Text],
  reach: Reach,
  is_low: fn(Str, Money) -> Bool,
) -> List<Contradiction> {
  claim every run in result {
    skus.has(run.sku)
      and has_price(campaign, promotion, run.sku, reach, run.lowest_price)
      and is_low(run.sku, run.lowest_price)
  } by {
    prove shows(result, run.sku, run.lowest_price)
  }

  // None is left out.
  claim every sku: Text {
    every price: Money {
      if skus.has(sku)
          and has_price(campaign, promotion, sku, reach, price)
          and is_low(sku, price) {
        shows(result, sku, price)
      }
    }
  }

  offers = offered(campaign, promotion, skus, reach, is_low)
  var found = offers
  for done, sku in skus {
    invariant every each: Text {
      every price: Money {
        shows(found, each, price)
          == (shows(offers, each, price)
            or (skus[..done].has(each)
              and is_listed(campaign, promotion, each, reach, price)
              and is_low(each, price)))
      }
    }

    // An offer may be on the price list too.
    found += listed(campaign, promotion, sku, reach, is_low).filter(run => not offers.has(run))
  }

  found
}

// Takes the offer's own price out of what `low_prices` returned for one unit at a time. The offer
// can't just be skipped there, because a price-list row that repeats its line has to go with it,
// and of several offers with that line, it's the last that goes.
pub fn without_own_price(
  take runs: List<Contradiction>,
  promotion: Promotion,
) -> List<Contradiction> {
  Offer { sku, platform, from, to, units, .. } = promotion.offer
  own = Contradiction { sku, channel: platform, from, to, lowest_price: promotion.pay }
  if units == 1 and runs.find_last_where(run => run == own) is some(at) { _ = runs.remove(at) }
  runs
}

pub spec fn shows(runs: [Contradiction], sku: Str, price: Money) -> Bool {
  any run in runs { run.sku == sku and run.lowest_price == price }
}

fn offered(
  campaign: Campaign,
  promotion: Promotion,
  skus: [Text],
  reach: Reach,
  is_low: fn(Str, Money) -> Bool,
) -> List<Contradiction> {
  claim every sku: Text {
    every price: Money {
      shows(result, sku, price)
        == (skus.has(sku)
          and is_offered(campaign, promotion, sku, reach, price)
          and is_low(sku, price))
    }
  }

  campaign.promotions.filter_map(other => {
    offer = other.offer
    if not skus.has(offer.sku) or not reach.takes_offer_of(offer.units) { return none }
    if not is_low(offer.sku, other.unit_price) { return none }
    (first, last) = (offer.from.day_number(), offer.to.day_number())
    shared_days(promotion, offer.sku, offer.platform, first, last, other.unit_price)
  })
}

fn listed(
  campaign: Campaign,
  promotion: Promotion,
  sku: Str,
  reach: Reach,
  is_low: fn(Str, Money) -> Bool,
) -> List<Contradiction> {
  claim every each: Text {
    every price: Money {
      shows(result, each, price)
        == (each == sku
          and is_listed(campaign, promotion, sku, reach, price)
          and is_low(sku, price))
    }
  }

  basket = reach.basket(promotion, sku)
  campaign.history.price_list(sku).filter_map(row => {
    price = row.unit_price(basket)
    run = try shared_days(promotion, sku, row.channel, row.first, row.last, price)
    if is_low(sku, price) { run } else { none }
  })
}

fn shared_days(
  promotion: Promotion,
  sku: Str,
  channel: Str,
  first: DayNumber,
  last: DayNumber,
  price: Money,
) -> Contradiction? {
  from = max(first, promotion.offer.from.day_number())
  to = min(last, promotion.offer.to.day_number())
  if from > to or not promotion.channels.has(channel) { return none }
  Contradiction {
    sku,
    channel,
    from: Date.from_day_number(from),
    to: Date.from_day_number(to),
    lowest_price: price,
  }
}
