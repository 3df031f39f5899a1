// The planned offers, and the rules of the platforms that they'll run on.
import json { Json }
import time { Date }
import ./calendar { Count, Window }
import ./catalog { Catalog, Product }
import ./comparison { Rule }
import ./coupons { Coupon }
import ./history { History }
import ./invalid { Invalid }
import ./money { Money, Price }
import ./savings { Percent }
import ./timeline { Entry }

pub data Platform {
  comparison: Rule,
  other_channels: List<Text> = [],  // Their records count as well as the platform's own.
  compares_sizes: Bool = false,
  unsold_sample_percent: Percent? = none,  // The share of a full size's unit price that it's worth.
  round_figures: Bool = false,             // It affects only the strongest wording.
}

pub data Offer {
  id: Text,
  sku: Text,
  platform: Text,
  from: Date,
  to: Date,
  price: Price,  // This and the coupons cover all the units and gifts together.
  coupons: List<Coupon> = [],
  units: Count = 1,
  gifts: Map<Text, Count> = Map(),  // How many it gives of each SKU.
  claims: List<Text>,
}

// A campaign as it's supplied, before its parts have been checked against each other.
pub data Plan {
  channels: List<Text>,
  platforms: Map<Text, Platform>,  // By channel.
  products: Map<Text, Product>,    // By SKU.
  offers: List<Offer>,
}

Plan is Json

// An offer that has been checked, with the terms on which its claims are judged.
pub type Promotion {
  pub readonly offer: Offer,
  pub readonly pay: Price,
  pub readonly unit_price: Money,
  pub readonly platform: Platform,
  pub readonly channels: List<Text>,
  pub readonly lookback: Window,
}
  // What's paid is the offer's price, less the coupons that any customer can use on it alone.
  claim coupons.price_after_coupons(@offer.price, @offer.coupons) is some(left) and left == @pay
  // The unit price is rounded down, and the gifts have no part in it.
  claim @unit_price.units == @pay.units / @offer.units
  // The channels are the offer's own and those that its platform counts, and no others.
  claim every channel: Text {
    @channels.has(channel) == (channel == @offer.platform or @platform.other_channels.has(channel))
  }
  // The lookback is as long as the platform says, and ends on the eve of the offer.
  claim @lookback.end == @offer.from and @lookback.size() == @platform.comparison.lookback_days

pub type Campaign {
  pub readonly catalog: Catalog,
  pub readonly promotions: List<Promotion>,
  pub history: History,  // It starts with the offers themselves. Add prices and sales to it.
}

pub fn Campaign.from_json(source: Str) -> Campaign {
  Campaign.new(json.decode_strict<Plan>(source) catch e { fail unreadable(source, e) })
}

// Every refusal of an offer's units or gifts has to name the offer. `check_gifts` has the offer at
// hand, but a bad count stops the decoding before there is one, so its id is looked up in the text.
// Other faults in the JSON are given by their place alone.
fn unreadable(source: Str, fault: json.Error) -> Invalid {
  if position_of_bad_count(fault.path) is some(at) and offer_id(source, at) is some(id) {
    return Invalid { message: "offer {id}: {fault}" }
  }

  Invalid { message: "{fault}" }
}

// A JSON error says where it is only as text. Returns 2 for offers[2].units or offers[2].gifts.
fn position_of_bad_count(path: Str) -> Int? {
  (position, some(field)) = (try path.strip_prefix("offers[")).cut(']') else return none
  if field == ".units" or field.starts_with(".gifts") { position.to_int() } else { none }
}

fn offer_id(source: Str, position: Int) -> Text? {
  document = json.parse(source) catch _ { return none }
  try document.at("offers").item(position).at("id").as_text()
}

pub fn Campaign.new(plan: Plan) -> Campaign {
  claim if succeeds { identical(result.catalog.products, plan.products) }

  // Each offer is judged under the rules of its own platform.
  claim if succeeds { are_planned(result.promotions, plan.offers, plan.platforms) }

  // Each offer is part of a later one's history.
  claim if succeeds {
    every each in result.promotions { is_in_history(each, result.history) }
  }

  // Nothing else is, so no missing day is papered over. No offer is a sale or a price-list row.
  claim if succeeds { has_offers_alone(result.history, plan.offers) }

  for name, platform in plan.platforms {
    for channel in counted_channels(name, platform) {
      if not plan.channels.has(channel) {
        fail Invalid { message: "platform {name}: {channel} isn't one of the channels" }
      }
    }
  }

  catalog = Catalog.new(plan.products)
  var history = History.new(plan.products.keys(), plan.channels)
  var promotions = List<Promotion>(), ids = Set<Text>()
  for offer in plan.offers {
    // The prover finds this by itself, but only after a long search.
    invariant every each in promotions { is_in_history(each, history) }

    {
      if ids.has(offer.id) { fail Invalid { message: "another offer has that id" } }
      ids.add(offer.id)
      check_gifts(offer, catalog)
      history.add_offer(offer.sku, offer.platform, offer.from, offer.to, past_unit_price(offer))
      promotions.push(promotion(offer, plan.platforms))
    } catch e {
      fail Invalid { message: "offer {offer.id}: {e}" }
    }
  }

  Campaign { catalog, promotions, history }
}

spec fn are_planned(promotions: [Promotion], offers: [Offer], rules: Map<Text, Platform>) -> Bool {
  promotions.size == offers.size and every at, each in promotions {
    each.offer == offers[at] and rules.get(each.offer.platform) == each.platform
  }
}

pub spec fn is_in_history(planned: Promotion, history: History) -> Bool {
  any entry in history.records(planned.offer.sku) {
    is_entry_for(planned.offer, entry)
      and entry.price is some(price)
      and price <= planned.unit_price
  }
}

spec fn has_offers_alone(history: History, offers: [Offer]) -> Bool {
  every sku: Text {
    history.listed(sku).is_empty() and every entry in history.records(sku) {
      entry.sales == 0 and any offer in offers { offer.sku == sku and is_entry_for(offer, entry) }
    }
  }
}

spec fn is_entry_for(offer: Offer, entry: Entry) -> Bool {
  entry.channel == offer.platform
    and entry.first == offer.from.day_number()
    and entry.last == offer.to.day_number()
    and entry.price is some(price)
    and price.units == (offer.price.units - basket_total(offer.coupons, offer.price)) / offer.units
}

fn check_gifts(offer: Offer, catalog: Catalog) {
  for sku, _ in offer.gifts {
    if not catalog.has(sku) {
      fail Invalid { message: "its gift {sku} isn't one of the products" }
    }

    if catalog.is_set(sku) { fail Invalid { message: "its gift {sku} is a set" } }
    if sku == offer.sku {
      fail Invalid { message: "its gift {sku} is its own product" }
    }
  }
}

fn counted_channels(name: Str, platform: Platform) -> List<Text> {
  var channels: List<Text> = [name]
  for other in platform.other_channels { channels.push_unique(other) }
  channels
}

fn promotion(offer: Offer, platforms: Map<Text, Platform>) -> Promotion {
  claim if succeeds {
    identical(result.offer, offer)
      and platforms.get(offer.platform) == result.platform
      and result.pay.units >= offer.price.units - open_total(offer.coupons, offer.price)
  }

  // So as history, it counts at no more than it charges.
  claim if succeeds and past_unit_price(offer) returns past { past <= result.unit_price }

  platform = platforms.get(offer.platform)
    else fail Invalid { message: "{offer.platform} isn't one of the platforms" }
  left = coupons.price_after_coupons(offer.price, offer.coupons)
    else fail Invalid { message: "its coupons come to more than its price" }
  pay = Price.of(left) else fail Invalid { message: "its coupons leave nothing to pay" }
  lookback = calendar.days_before(offer.from, platform.comparison.lookback_days)
    else fail Invalid { message: "lookback_days goes back before the calendar begins" }
  unit_price = money.per_unit(pay, offer.units)
  channels = counted_channels(offer.platform, platform)
  Promotion { offer, pay, unit_price, platform, channels, lookback }
}

// By the time that a later offer starts, this one is history, and its customers may have filled a
// basket to get every coupon that was open to them.
fn past_unit_price(offer: Offer) -> Money {
  claim open_total(offer.coupons, offer.price) <= basket_total(offer.coupons, offer.price)
  claim result.units == (offer.price.units - basket_total(offer.coupons, offer.price)) / offer.units

  var left: Money = offer.price
  for done, coupon in offer.coupons {
    invariant left.units == offer.price.units - basket_total(offer.coupons[..done], offer.price)

    if coupon.audience is not :everyone { continue }
    saved = offer.price - coupons.paid_with_coupon(offer.price, coupon.amount, coupon.minimum_spend)
    left -= min(saved, left)  // A coupon gives no change.
  }

  money.per_unit(left, offer.units)
}

// In fen, the most that these coupons can take off the item by itself.
spec fn open_total(listed: [Coupon], price: Price) -> Int {
  min(listed.sum(coupon => coupons.open_amount(coupon, price)), price.units)
}

// In fen, the item's shares of these coupons, each in the smallest basket that could use it.
spec fn basket_total(listed: [Coupon], price: Price) -> Int {
  min(listed.sum(coupon => coupons.basket_share(coupon, price)), price.units)
}
