// Looks for anything that stands against calling an offer the lowest price of a period.
import time { Date }
import ./calendar { Count, Window }
import ./campaign { Campaign, Promotion }
import ./comparison { Rule }
import ./invalid { Invalid }
import ./money { Money, Price }
import ./spans { Contradiction }
import ./timeline { Day }
import ./valuation { Sizes }

pub type Period = this_year | days(Count)
pub type Scope = this_size | all_sizes

// One product's days in the period. `sizes` is none for the product that's on offer.
pub data Rival { sku: Text, sizes: Sizes?, days: List<Day> }

pub fn Period.before(self, start: Date) -> Window {
  match self {
    :this_year => calendar.year_so_far(start)
    :days(count) => calendar.days_before(start, count)
      else fail Invalid { message: "{count} days goes back before the calendar begins" }
  }
}

// Returns the product on offer, and any other sizes that the claim takes in. Samples aren't sizes.
pub fn find_rivals(
  campaign: Campaign,
  promotion: Promotion,
  scope: Scope,
  window: Window,
) -> List<Rival> {
  sku = promotion.offer.sku
  var rivals: List<Rival> = [
    Rival { sku, sizes: none, days: campaign.history.days(sku, promotion.channels, window) },
  ]
  if scope is :this_size { return rivals }
  for other in campaign.catalog.siblings(sku) {
    if campaign.catalog.product(other.sku).is_sample { continue }
    wanted = campaign.catalog.product(sku).size else panic("a product in a line has a size")
    rivals.push(Rival {
      sku: other.sku,
      sizes: Sizes { sold: other.size, wanted },
      days: campaign.history.days(other.sku, promotion.channels, window),
    })
  }

  rivals
}

// Returns the days on which another offer in the campaign will be cheaper while this one runs.
pub fn cheaper_offers(
  campaign: Campaign,
  promotion: Promotion,
  rivals: [Rival],
) -> List<Contradiction> {
  campaign.promotions.filter_map(other => {
    rival = try rivals.first_where(each => each.sku == other.offer.sku)
    channel = other.offer.platform
    from = max(other.offer.from, promotion.offer.from)
    to = min(other.offer.to, promotion.offer.to)
    if from > to or not promotion.channels.has(channel) { return none }
    if not rival.is_cheaper_at(other.pay, promotion.pay) { return none }
    Contradiction { sku: rival.sku, channel, from, to, lowest_price: other.pay }
  })
}

pub type Standing = lowest | undercut | unrecorded | not_held

pub fn standing(rivals: [Rival], pay: Price, rule: Rule) -> Standing {
  spec was_cheaper = any rival in rivals {
    any day in rival.days {
      day.price is some(price) and is_cheaper(price, rival.sizes, pay)
    }
  }

  spec has_gap = any rival in rivals {
    any day in rival.days { day.unrecorded.size > 0 }
  }

  spec has_stretch = any rival in rivals { comparison.establish(rival.days, rule) != :not_held }
  claim (result is :undercut) == was_cheaper
  claim (result is :lowest) == (has_stretch and not was_cheaper and not has_gap)

  if rivals.any(rival => rival.days.any(day => rival.undercuts(day, pay))) { return :undercut }
  if rivals.any(rival => rival.days.any(day => not day.is_recorded())) { return :unrecorded }

  // Without this, a two-day rise would be enough for "lowest in 2 days".
  if rivals.all(rival => comparison.establish(rival.days, rule) is :not_held) { return :not_held }
  :lowest
}

fn Rival.undercuts(self, day: Day, pay: Price) -> Bool {
  day.price is some(price) and @is_cheaper_at(price, pay)
}

// Unit prices are compared by cross-multiplying, so that nothing is rounded.
pub fn Rival.is_cheaper_at(self, price: Money, pay: Price) -> Bool {
  sizes = @sizes else return price < pay
  i128(price.units) * sizes.wanted.amount.units < i128(pay.units) * sizes.sold.amount.units
}

spec fn is_cheaper(price: Money, sizes: Sizes?, pay: Price) -> Bool {
  if sizes is some(both) {
    price.units * both.wanted.amount.units / both.sold.amount.units < pay.units
  } else {
    price < pay
  }
}

// Returns the most days, counting back from the end, in which this is the lowest price.
pub fn longest_run(rivals: [Rival], pay: Price, rule: Rule) -> Count? {
  count = try Count.of(try rivals.map(rival => rival.clear_days(pay)).min())
  recent = rivals.map(rival => Rival { ..rival, days: rival.days.last_items(count) })
  if standing(recent, pay, rule) is :lowest { count } else { none }
}

fn Rival.clear_days(self, pay: Price) -> Size {
  obstacle = @days.find_last_where(day => @undercuts(day, pay) or not day.is_recorded())
  if obstacle is some(at) { @days.size - at - 1 } else { @days.size }
}
