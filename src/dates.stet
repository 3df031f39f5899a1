// Chooses the dates that are listed with a verdict: those that contradict the claim, and those that
// are missing from the records. No verdict depends on this.
import time { Date }
import ./bundles { Bundle }
import ./calendar { Window }
import ./campaign { Campaign, Promotion }
import ./deals { Deal }
import ./during_offer
import ./lowest { Rival }
import ./money { Money }
import ./savings { Saving }
import ./spans { Contradiction, Gap }
import ./timeline { Day }
import ./valuation { Item }

// Lists the days before the offer, if past prices alone fall short, and then each price during the
// offer that's below its item's value.
pub fn against_saving(
  campaign: Campaign,
  promotion: Promotion,
  saving: Saving,
  items: [Item],
) -> List<Contradiction> {
  by_past_prices = items.map(item => Item { ..item, lower_price: none })
  needed = saving.least_reference(promotion.pay)
  var found = List<Contradiction>()
  if not reaches(valuation.total(by_past_prices), needed) {
    shortfall = Shortfall.new(campaign, promotion, by_past_prices, needed)
    found = shortfall.days_together()
    if found.is_empty() { found = shortfall.days_one_by_one() }
  }

  for item in items {
    if item.lower_price is none { continue }
    found += valuation.prices_below_value(campaign, promotion, item)
  }

  found
}

// Lists the dates against the deal's price, before the offer and during it, and then those against
// its gifts. The gifts are taken one by one only if the deal would have no day before the offer.
pub fn against_deal(
  campaign: Campaign,
  promotion: Promotion,
  deal: Deal,
  bundle: Bundle,
) -> List<Contradiction> {
  for_price = days_against_price(campaign, promotion, deal, bundle)
  var found = for_price
  if deal.costs_too_much(bundle) {
    alone = valuation.prices_below_value(campaign, promotion, bundle.single)
    found += during_offer.without_own_price(alone, promotion)
  }

  if deal is :free_gifts(worth) and deal.overstates_gifts(bundle) {
    shortfall = Shortfall.new(campaign, promotion, bundle.gifts, worth)
    var for_gifts = shortfall.days_together()
    if for_gifts.is_empty() and for_price.is_empty() { for_gifts = shortfall.days_one_by_one() }

    // A sample may be valued by the product on offer, whose days are then listed already.
    for run in for_gifts { found.push_unique(run) }
  }

  found
}

// Returns the days before the offer at whose prices the deal costs too much, if it does at the
// comparison price.
fn days_against_price(
  campaign: Campaign,
  promotion: Promotion,
  deal: Deal,
  bundle: Bundle,
) -> List<Contradiction> {
  :valued(usual) = bundle.single.appraisal else return []
  if deal.allows_pay(bundle, usual.price) { return [] }
  days = valuation.lookback_days(campaign, promotion, usual.sku)
  spans.contradictions(usual.sku, days, price => not deal.allows_pay(bundle, price))
}

pub fn cheaper_in_period(promotion: Promotion, rivals: [Rival]) -> List<Contradiction> {
  rivals.flat_map(rival => {
    spans.contradictions(
      rival.sku,
      rival.days,
      price => rival.is_cheaper_at(price, promotion.unit_price),
    )
  })
}

pub fn missing_in_period(promotion: Promotion, rivals: [Rival]) -> List<Gap> {
  rivals
    .filter(rival => rival.needs_records)
    .flat_map(rival => spans.gaps(rival.sku, rival.days, promotion.channels))
}

pub fn missing_for_items(campaign: Campaign, promotion: Promotion, items: [Item]) -> List<Gap> {
  skus = Set.of(items.flat_map(item => valuation.lacking_records(campaign, promotion, item)))
  skus.keys().flat_map(sku => {
    spans.gaps(sku, valuation.lookback_days(campaign, promotion, sku), promotion.channels)
  })
}

pub fn missing_for_deal(
  campaign: Campaign,
  promotion: Promotion,
  deal: Deal,
  bundle: Bundle,
) -> List<Gap> {
  var items: List<Item> = [bundle.single]
  if not deal.allows_gifts(bundle) { items += bundle.gifts }
  missing_for_items(campaign, promotion, items)
}

// Items whose values come to less than a claim needs.
type Shortfall {
  items: [Item],
  needed: Money?,                   // This is none if no amount of money would do.
  timelines: Map<Text, List<Day>>,  // The lookback of each product that an item is valued by.
  lookback: Window,
}

fn Shortfall.new(
  campaign: Campaign,
  promotion: Promotion,
  items: [Item],
  needed: Money?,
) -> Shortfall {
  var timelines = Map<Text, List<Day>>()
  for item in items {
    :valued(source) = item.appraisal else continue
    if timelines.has(source.sku) { continue }
    timelines[source.sku] = valuation.lookback_days(campaign, promotion, source.sku)
  }

  Shortfall { items, needed, timelines, lookback: promotion.lookback }
}

// Returns each product's low days, apart from those on which all the prices together were enough.
fn Shortfall.days_together(self) -> List<Contradiction> {
  var enough = Set<Date>()
  for at in 0..@lookback.size() {
    if @was_enough_on(at) { enough.add(@lookback.date(at)) }
  }

  @days_one_by_one(except: enough)
}

// Returns the days on which one product's price is too low, with the others at their values.
fn Shortfall.days_one_by_one(self, except: Set<Date> = Set()) -> List<Contradiction> {
  var found = List<Contradiction>()
  for sku, days in @timelines {
    found += spans.contradictions(sku, days, price => @is_too_low(sku, price), except)
  }

  found
}

fn Shortfall.is_too_low(self, sku: Str, price: Money) -> Bool {
  not reaches(@total_at(other => if other == sku { price } else { none }), @needed)
}

fn Shortfall.was_enough_on(self, at: Size) -> Bool {
  needed = @needed else return false

  // Prices that are too large to add up come to more than any amount that could be needed.
  (@total_at(sku => @timelines.get(sku)?.get(at)?.price) >= needed) catch _ { true }
}

// An item keeps its value if there's no price for the product that it's valued by.
fn Shortfall.total_at(self, price_of: fn(Str) -> Money?) -> Money {
  var repriced = copy @items
  for edit item in repriced {
    if edit item.appraisal is :valued(source) and price_of(source.sku) is some(price) {
      source.price = price
    }
  }

  valuation.total(repriced)
}

fn reaches(total: Money, needed: Money?) -> Bool { needed is some(least) and total >= least }
