// Looks for anything that stands against calling an offer the lowest price of a period.
import time { Date, DayNumber }
import ./calendar { Count, Window }
import ./campaign { Campaign, Promotion }
import ./comparison { Rule }
import ./history { Quote }
import ./invalid { Invalid }
import ./money { Money, Price }
import ./spans { Contradiction }
import ./timeline { Day }
import ./valuation { Sizes }

pub type Period = this_year | days(Count)
pub type Scope = this_size | all_sizes

// One product's days in the period. `sizes` is none for the product that's on offer.
pub data Rival { sku: Text, sizes: Sizes?, days: List<Day> }

pub fn Period.before(self, start: Date) -> Window {
  match self {
    :this_year => calendar.year_so_far(start)
    :days(count) => calendar.days_before(start, count)
      else fail Invalid { message: "{count} days goes back before the calendar begins" }
  }
}

// Returns the product on offer, and any other sizes that the claim takes in. Samples aren't sizes.
pub fn find_rivals(
  campaign: Campaign,
  promotion: Promotion,
  scope: Scope,
  window: Window,
) -> List<Rival> {
  sku = promotion.offer.sku
  var rivals: List<Rival> = [
    Rival { sku, sizes: none, days: campaign.history.days(sku, promotion.channels, window) },
  ]
  if scope is :this_size { return rivals }
  for other in campaign.catalog.siblings(sku) {
    if campaign.catalog.product(other.sku).is_sample { continue }
    wanted = campaign.catalog.product(sku).size else panic("a product in a line has a size")
    rivals.push(Rival {
      sku: other.sku,
      sizes: Sizes { sold: other.size, wanted },
      days: campaign.history.days(other.sku, promotion.channels, window),
    })
  }

  rivals
}

// Returns the days on which another offer or the price list is cheaper while this offer runs.
pub fn cheaper_alongside(
  campaign: Campaign,
  promotion: Promotion,
  rivals: [Rival],
) -> List<Contradiction> {
  claim if result.is_empty() { lists_nothing_cheaper(campaign, promotion, rivals) }

  offers = campaign.promotions.filter_map(other => {
    offer = other.offer
    rival = try rivals.first_where(each => each.sku == offer.sku)
    rival.clash(
      promotion,
      offer.platform,
      offer.from.day_number(),
      offer.to.day_number(),
      other.pay,
    )
  })

  var listed = List<Contradiction>()
  for rival in rivals {
    rows = campaign.history.price_list(rival.sku)
    for at, row in rows {
      invariant if offers.is_empty() and listed.is_empty() {
        every each in rows[..at] { not beats(each, rival.sizes, promotion) }
      }

      run = rival.clash(promotion, row.channel, row.first, row.last, row.pay) else continue
      if not offers.has(run) { listed.push(run) }  // An offer may be on the price list too.
    }
  }

  offers + listed
}

// Returns the days that a price shares with the offer, if it's cheaper and its channel counts.
fn Rival.clash(
  self,
  promotion: Promotion,
  channel: Str,
  first: DayNumber,
  last: DayNumber,
  price: Money,
) -> Contradiction? {
  from = max(first, promotion.offer.from.day_number())
  to = min(last, promotion.offer.to.day_number())
  if from > to or not promotion.channels.has(channel) { return none }
  if not @is_cheaper_at(price, promotion.pay) { return none }
  Contradiction {
    sku: @sku,
    channel,
    from: Date.from_day_number(from),
    to: Date.from_day_number(to),
    lowest_price: price,
  }
}

// The price list shows no lower price during the offer, on a channel that counts.
pub spec fn lists_nothing_cheaper(
  campaign: Campaign,
  promotion: Promotion,
  rivals: [Rival],
) -> Bool {
  every rival in rivals {
    every row in campaign.history.price_list(rival.sku) { not beats(row, rival.sizes, promotion) }
  }
}

spec fn beats(row: Quote, sizes: Sizes?, promotion: Promotion) -> Bool {
  offer = promotion.offer
  promotion.channels.has(row.channel)
    and max(row.first, offer.from.day_number()) <= min(row.last, offer.to.day_number())
    and is_cheaper(row.pay, sizes, promotion.pay)
}

pub type Standing = lowest | undercut | unrecorded | not_held

pub fn standing(rivals: [Rival], pay: Price, rule: Rule) -> Standing {
  spec was_cheaper = any rival in rivals {
    any day in rival.days {
      day.price is some(price) and is_cheaper(price, rival.sizes, pay)
    }
  }

  spec has_gap = any rival in rivals {
    any day in rival.days { day.unrecorded.size > 0 }
  }

  spec has_stretch = any rival in rivals { comparison.establish(rival.days, rule) != :not_held }
  claim (result is :undercut) == was_cheaper
  claim (result is :lowest) == (has_stretch and not was_cheaper and not has_gap)

  if rivals.any(rival => rival.days.any(day => rival.undercuts(day, pay))) { return :undercut }
  if rivals.any(rival => rival.days.any(day => not day.is_recorded())) { return :unrecorded }

  // Without this, a two-day rise would be enough for "lowest in 2 days".
  if rivals.all(rival => comparison.establish(rival.days, rule) is :not_held) { return :not_held }
  :lowest
}

fn Rival.undercuts(self, day: Day, pay: Price) -> Bool {
  day.price is some(price) and @is_cheaper_at(price, pay)
}

// Unit prices are compared by cross-multiplying, so that nothing is rounded.
pub fn Rival.is_cheaper_at(self, price: Money, pay: Price) -> Bool {
  sizes = @sizes else return price < pay
  i128(price.units) * sizes.wanted.amount.units < i128(pay.units) * sizes.sold.amount.units
}

spec fn is_cheaper(price: Money, sizes: Sizes?, pay: Price) -> Bool {
  if sizes is some(both) {
    price.units * both.wanted.amount.units / both.sold.amount.units < pay.units
  } else {
    price < pay
  }
}

// Returns the most days, counting back from the end, in which this is the lowest price.
pub fn longest_run(rivals: [Rival], pay: Price, rule: Rule) -> Count? {
  count = try Count.of(try rivals.map(rival => rival.clear_days(pay)).min())
  recent = rivals.map(rival => Rival { ..rival, days: rival.days.last_items(count) })
  if standing(recent, pay, rule) is :lowest { count } else { none }
}

fn Rival.clear_days(self, pay: Price) -> Size {
  obstacle = @days.find_last_where(day => @undercuts(day, pay) or not day.is_recorded())
  if obstacle is some(at) { @days.size - at - 1 } else { @days.size }
}
