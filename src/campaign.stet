// The planned offers, and the rules of the platforms that they'll run on.
import json { Json }
import time { Date }
import ./calendar { Window }
import ./catalog { Catalog, Product }
import ./comparison { Rule }
import ./coupons { Coupon }
import ./history { History, Listing }
import ./invalid { Invalid }
import ./money { Money, Price }
import ./savings { Percent }

pub data Platform {
  comparison: Rule,
  other_channels: List<Text> = [],  // Their records count as well as the platform's own.
  compares_sizes: Bool = false,
  unsold_sample_percent: Percent? = none,  // The share of a full size's unit price that it's worth.
}

pub data Offer {
  id: Text,
  sku: Text,
  platform: Text,
  from: Date,
  to: Date,
  price: Price,
  coupons: List<Coupon> = [],
  claims: List<Text>,
}

// A campaign as it's supplied, before its parts have been checked against each other.
pub data Plan {
  channels: List<Text>,
  platforms: Map<Text, Platform>,  // By channel.
  products: Map<Text, Product>,    // By SKU.
  offers: List<Offer>,
}

Plan is Json

// An offer that has been checked, with the terms on which its claims are judged.
pub data Promotion {
  offer: Offer,
  pay: Price,
  platform: Platform,
  channels: List<Text>,
  lookback: Window,
}

pub type Campaign {
  pub readonly catalog: Catalog,
  pub readonly promotions: List<Promotion>,
  pub history: History,  // It starts with the offers themselves. Add prices and sales to it.
}

pub fn Campaign.from_json(source: Str) -> Campaign {
  Campaign.new(json.decode_strict<Plan>(source) catch e { fail Invalid { message: "{e}" } })
}

pub fn Campaign.new(plan: Plan) -> Campaign {
  for name, platform in plan.platforms {
    for channel in counted_channels(name, platform) {
      if not plan.channels.has(channel) {
        fail Invalid { message: "platform {name}: {channel} isn't one of the channels" }
      }
    }
  }

  catalog = Catalog.new(plan.products)
  var history = History.new(plan.products.keys(), plan.channels)
  var promotions = List<Promotion>(), ids = Set<Text>()
  for offer in plan.offers {
    {
      if ids.has(offer.id) { fail Invalid { message: "another offer has that id" } }
      ids.add(offer.id)
      history.add_to_days(as_listing(offer))
      promotions.push(promotion(offer, plan.platforms))
    } catch e {
      fail Invalid { message: "offer {offer.id}: {e}" }
    }
  }

  Campaign { catalog, promotions, history }
}

fn counted_channels(name: Str, platform: Platform) -> List<Text> {
  var channels: List<Text> = [name]
  for other in platform.other_channels { channels.push_unique(other) }
  channels
}

fn promotion(offer: Offer, platforms: Map<Text, Platform>) -> Promotion {
  platform = platforms.get(offer.platform)
    else fail Invalid { message: "{offer.platform} isn't one of the platforms" }
  left = coupons.price_after_coupons(offer.price, offer.coupons)
    else fail Invalid { message: "its coupons come to more than its price" }
  pay = Price.of(left) else fail Invalid { message: "its coupons leave nothing to pay" }
  lookback = calendar.days_before(offer.from, platform.comparison.lookback_days)
    else fail Invalid { message: "lookback_days goes back before the calendar begins" }
  Promotion { offer, pay, platform, channels: counted_channels(offer.platform, platform), lookback }
}

// By the time that a later offer starts, this one is history, and its customers may have filled a
// basket to get every coupon that was open to them.
fn as_listing(offer: Offer) -> Listing {
  var left: Money = offer.price
  for coupon in offer.coupons {
    if coupon.audience is not :everyone { continue }
    saved = offer.price - coupons.paid_with_coupon(offer.price, coupon.amount, coupon.minimum_spend)
    left -= min(saved, left)  // A coupon gives no change.
  }

  Listing {
    sku: offer.sku,
    channel: offer.platform,
    from: offer.from,
    to: offer.to,
    price: offer.price,
    coupon: offer.price - left,
  }
}
