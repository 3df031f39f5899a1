// Looks for anything that stands against calling an offer the lowest price of a period.
import time { Date }
import ./calendar { Count, Window }
import ./campaign { Campaign, Promotion }
import ./comparison { Rule }
import ./invalid { Invalid }
import ./during_offer
import ./money { Money }
import ./spans { Contradiction }
import ./timeline { Day }
import ./valuation { Sizes }

part lowest_rules, proofs/lowest

pub type Period = this_year | days(Count)
pub type Scope = this_size | all_sizes

// One product's days in the period.
pub data Rival {
  sku: Text,
  sizes: Sizes?,               // This is none for the product that's on offer.
  may_vouch: Bool = true,      // Whether a stretch of its days meets the duration and sales count.
  needs_records: Bool = true,  // Whether a missing day leaves the claim unproven.
  days: List<Day>,
}

pub fn Period.before(self, start: Date) -> Window {
  claim if succeeds { @is_window(start, result) }

  match self {
    :this_year => calendar.year_so_far(start)
    :days(count) => calendar.days_before(start, count)
      else fail Invalid { message: "{count} days goes back before the calendar begins" }
  }
}

// Returns the product on offer, and any other sizes that the claim takes in. Samples come and go,
// so another sample can only contradict the claim.
pub fn find_rivals(
  campaign: Campaign,
  promotion: Promotion,
  scope: Scope,
  window: Window,
) -> List<Rival> {
  claim are_rivals(campaign, promotion, scope, result)
  claim have_days(campaign, promotion, window, result)

  sku = promotion.offer.sku
  var rivals: List<Rival> = [
    Rival { sku, sizes: none, days: campaign.history.days(sku, promotion.channels, window) },
  ]
  if scope is :this_size { return rivals }

  is_new = not campaign.history.was_sold_before(sku, promotion.offer.from)
  for other in campaign.catalog.siblings(sku) {
    is_full_size = not campaign.catalog.product(other.sku).is_sample
    wanted = campaign.catalog.product(sku).size else panic("a product in a line has a size")
    rivals.push(Rival {
      sku: other.sku,
      sizes: Sizes { sold: other.size, wanted },
      may_vouch: is_new and is_full_size,
      needs_records: is_full_size,
      days: campaign.history.days(other.sku, promotion.channels, window),
    })
  }

  rivals
}

// These are all the products that the claim takes in and no others, each with its right sizes.
pub spec fn are_rivals(
  campaign: Campaign,
  promotion: Promotion,
  scope: Scope,
  rivals: [Rival],
) -> Bool {
  none_is_left_out = every sku: Text {
    if counts(campaign, promotion, scope, sku) {
      any rival in rivals { rival.sku == sku }
    }
  }

  none_is_left_out and every rival in rivals {
    counts(campaign, promotion, scope, rival.sku)
      and has_its_sizes(campaign, promotion, rival.sku, rival.sizes)
      and rival.may_vouch == may_vouch(campaign, promotion, rival.sku)
      and rival.needs_records == not is_other_sample(campaign, promotion, rival.sku)
  }
}

spec fn has_its_sizes(campaign: Campaign, promotion: Promotion, sku: Str, sizes: Sizes?) -> Bool {
  both = sizes else return sku == promotion.offer.sku
  sku != promotion.offer.sku
    and campaign.catalog.size_of(sku) == both.sold
    and campaign.catalog.size_of(promotion.offer.sku) == both.wanted
}

pub spec fn have_days(
  campaign: Campaign,
  promotion: Promotion,
  window: Window,
  rivals: [Rival],
) -> Bool {
  every rival in rivals {
    campaign.history.evidence(rival.sku, promotion.channels).shows(rival.days, window)
  }
}

// Returns the days on which another offer or the price list is cheaper while this offer runs.
pub fn cheaper_during_offer(
  campaign: Campaign,
  promotion: Promotion,
  rivals: [Rival],
) -> List<Contradiction> {
  claim every scope: Scope {
    if are_rivals(campaign, promotion, scope, rivals) {
      result.is_empty() == not is_undercut_during_offer(campaign, promotion, scope)
    }
  } by {
    rivals_compare_rightly(campaign, promotion, scope, rivals)
  }

  skus = rivals.map(rival => rival.sku)
  during_offer.low_prices(campaign, promotion, skus, :lowest, (sku, price) => {
    rivals.any(rival => rival.sku == sku and rival.is_cheaper_at(price, promotion.unit_price))
  })
}

pub type Standing = lowest | undercut | unrecorded | not_held

pub fn standing(rivals: [Rival], unit_price: Money, rule: Rule) -> Standing {
  spec was_cheaper = any rival in rivals {
    any day in rival.days {
      day.price is some(price) and is_cheaper(price, rival.sizes, unit_price)
    }
  }

  spec has_gap = any rival in rivals {
    rival.needs_records and any day in rival.days { day.unrecorded.size > 0 }
  }

  spec has_stretch = any rival in rivals {
    rival.may_vouch and comparison.establish(rival.days, rule) != :not_held
  }

  claim (result is :undercut) == was_cheaper
  claim (result is :lowest) == (has_stretch and not was_cheaper and not has_gap)

  if rivals.any(rival => rival.days.any(day => rival.undercuts(day, unit_price))) {
    return :undercut
  }

  if rivals.any(rival => rival.days.any(day => rival.lacks(day))) { return :unrecorded }

  // Without this, a two-day rise would be enough for "lowest in 2 days".
  if rivals.any(rival => rival.vouches(rule)) { :lowest } else { :not_held }
}

fn Rival.vouches(self, rule: Rule) -> Bool {
  @may_vouch and comparison.establish(@days, rule) is not :not_held
}

fn Rival.lacks(self, day: Day) -> Bool { @needs_records and not day.is_recorded() }

fn Rival.undercuts(self, day: Day, unit_price: Money) -> Bool {
  day.price is some(price) and @is_cheaper_at(price, unit_price)
}

// Unit prices are compared by cross-multiplying, so that nothing is rounded.
pub fn Rival.is_cheaper_at(self, price: Money, unit_price: Money) -> Bool {
  claim result == is_cheaper(price, @sizes, unit_price)

  sizes = @sizes else return price < unit_price
  i128(price.units) * sizes.wanted.amount.units < i128(unit_price.units) * sizes.sold.amount.units
}

spec fn is_cheaper(price: Money, sizes: Sizes?, unit_price: Money) -> Bool {
  if sizes is some(both) {
    price.units * both.wanted.amount.units / both.sold.amount.units < unit_price.units
  } else {
    price < unit_price
  }
}

// Returns the most days, counting back from the end, in which this is the lowest price.
pub fn longest_run(rivals: [Rival], unit_price: Money, rule: Rule) -> Count? {
  claim if result is some(count) { is_lowest_run(rivals, count, unit_price, rule) }

  count = try Count.of(try rivals.map(rival => rival.clear_days(unit_price)).min())
  if standing(most_recent(rivals, count), unit_price, rule) is :lowest { count } else { none }
}

pub spec fn is_lowest_run(rivals: [Rival], count: Size, unit_price: Money, rule: Rule) -> Bool {
  (every rival in rivals { count <= rival.days.size })
    and most_recent(rivals, count) returns _
    and standing(most_recent(rivals, count), unit_price, rule) returns _
    and standing(most_recent(rivals, count), unit_price, rule) is :lowest
}

fn most_recent(rivals: [Rival], count: Size) -> List<Rival> {
  rivals.map(rival => Rival { ..rival, days: rival.days.last_items(count) })
}

fn Rival.clear_days(self, unit_price: Money) -> Size {
  obstacle = @days.find_last_where(day => @undercuts(day, unit_price) or @lacks(day))
  if obstacle is some(at) { @days.size - at - 1 } else { @days.size }
}
