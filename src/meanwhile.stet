// What everyone can pay for a product by itself while an offer runs, on the channels that count.
import time { Date, DayNumber }
import ./campaign { Campaign, Promotion }
import ./money { Money }
import ./spans { Contradiction }

// A row of the price list, or an offer, has the product at this price.
pub spec fn has_price(campaign: Campaign, promotion: Promotion, sku: Str, price: Money) -> Bool {
  opaque

  is_listed(campaign, promotion, sku, price) or is_offered(campaign, promotion, sku, price)
}

spec fn is_listed(campaign: Campaign, promotion: Promotion, sku: Str, price: Money) -> Bool {
  opaque

  any row in campaign.history.listed(sku) {
    row.pay == price and runs_beside(promotion, row.channel, row.first, row.last)
  }
}

spec fn is_offered(campaign: Campaign, promotion: Promotion, sku: Str, price: Money) -> Bool {
  opaque

  any other in campaign.promotions {
    offer = other.offer
    offer.sku == sku
      and other.pay == price
      and runs_beside(promotion, offer.platform, offer.from.day_number(), offer.to.day_number())
  }
}

spec fn runs_beside(promotion: Promotion, channel: Str, first: Int, last: Int) -> Bool {
  promotion.channels.has(channel)
    and max(first, promotion.offer.from.day_number()) <= min(last, promotion.offer.to.day_number())
}

// Returns each such price of these products, with the days that it shares with the offer. The
// caller keeps those that are low enough to contradict its claim.
pub fn prices(campaign: Campaign, promotion: Promotion, skus: [Text]) -> List<Contradiction> {
  claim every run in result {
    skus.has(run.sku) and has_price(campaign, promotion, run.sku, run.lowest_price)
  } by {
    prove shows(result, run.sku, run.lowest_price)
  }

  // None is left out.
  claim every sku: Text {
    every price: Money {
      if skus.has(sku) and has_price(campaign, promotion, sku, price) { shows(result, sku, price) }
    }
  }

  offers = offered(campaign, promotion, skus)
  var found = offers
  for done, sku in skus {
    invariant every each: Text {
      every price: Money {
        shows(found, each, price)
          == (shows(offers, each, price)
            or (skus[..done].has(each) and is_listed(campaign, promotion, each, price)))
      }
    }

    // An offer may be on the price list too.
    found += listed(campaign, promotion, sku).filter(run => not offers.has(run))
  }

  found
}

pub spec fn shows(runs: [Contradiction], sku: Str, price: Money) -> Bool {
  any run in runs { run.sku == sku and run.lowest_price == price }
}

fn offered(campaign: Campaign, promotion: Promotion, skus: [Text]) -> List<Contradiction> {
  claim every sku: Text {
    every price: Money {
      shows(result, sku, price) == (skus.has(sku) and is_offered(campaign, promotion, sku, price))
    }
  }

  campaign.promotions.filter_map(other => {
    offer = other.offer
    if not skus.has(offer.sku) { return none }
    first = offer.from.day_number()
    shared_days(promotion, offer.sku, offer.platform, first, offer.to.day_number(), other.pay)
  })
}

fn listed(campaign: Campaign, promotion: Promotion, sku: Str) -> List<Contradiction> {
  claim every each: Text {
    every price: Money {
      shows(result, each, price) == (each == sku and is_listed(campaign, promotion, sku, price))
    }
  }

  campaign.history.price_list(sku).filter_map(row => {
    shared_days(promotion, sku, row.channel, row.first, row.last, row.pay)
  })
}

fn shared_days(
  promotion: Promotion,
  sku: Str,
  channel: Str,
  first: DayNumber,
  last: DayNumber,
  price: Money,
) -> Contradiction? {
  from = max(first, promotion.offer.from.day_number())
  to = min(last, promotion.offer.to.day_number())
  if from > to or not promotion.channels.has(channel) { return none }
  Contradiction {
    sku,
    channel,
    from: Date.from_day_number(from),
    to: Date.from_day_number(to),
    lowest_price: price,
  }
}
