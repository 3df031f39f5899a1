// What "lowest" means, in terms of the records and the catalog. None of this runs.
part of lowest

// The window is this period, for an offer that starts on this date.
pub spec fn Period.is_window(self, start: Date, window: Window) -> Bool {
  window.end == start and match self {
    :this_year =>
      window.first.year == start.year and window.first.month == 1 and window.first.day == 1
    :days(count) => window.first.day_number() + count == start.day_number()
  }
}

pub spec fn is_true(
  campaign: Campaign,
  promotion: Promotion,
  scope: Scope,
  window: Window,
) -> Bool {
  not was_undercut(campaign, promotion, scope, window)
    and not is_undercut_during_offer(campaign, promotion, scope)
    and not lacks_records(campaign, promotion, scope, window)
    and has_a_stretch(campaign, promotion, scope, window)
}

// An ordinary customer paid less, or could have, on a day of the period.
pub spec fn was_undercut(
  campaign: Campaign,
  promotion: Promotion,
  scope: Scope,
  window: Window,
) -> Bool {
  opaque

  any sku: Text {
    counts(campaign, promotion, scope, sku) and any price: Money {
      campaign.history.evidence(sku, promotion.channels).had_price(price, window)
        and costs_less(campaign, promotion, sku, price)
    }
  }
}

// The price list or another offer is cheaper while this one runs, on a channel that counts.
pub spec fn is_undercut_during_offer(
  campaign: Campaign,
  promotion: Promotion,
  scope: Scope,
) -> Bool {
  opaque

  any sku: Text {
    counts(campaign, promotion, scope, sku) and any price: Money {
      during_offer.has_price(campaign, promotion, sku, :lowest, price)
        and costs_less(campaign, promotion, sku, price)
    }
  }
}

spec fn lacks_records(
  campaign: Campaign,
  promotion: Promotion,
  scope: Scope,
  window: Window,
) -> Bool {
  opaque

  any sku: Text {
    counts(campaign, promotion, scope, sku)
      and not is_other_sample(campaign, promotion, sku)
      and campaign.history.evidence(sku, promotion.channels).has_gap(window)
  }
}

spec fn has_a_stretch(
  campaign: Campaign,
  promotion: Promotion,
  scope: Scope,
  window: Window,
) -> Bool {
  opaque

  any sku: Text {
    evidence = campaign.history.evidence(sku, promotion.channels)
    counts(campaign, promotion, scope, sku)
      and may_vouch(campaign, promotion, sku)
      and comparison.held_within(evidence, window, 0, promotion.platform.comparison)
  }
}

// Only a product that was never sold may rely on another's duration and sales, and never a
// sample's.
spec fn may_vouch(campaign: Campaign, promotion: Promotion, sku: Str) -> Bool {
  if is_other_sample(campaign, promotion, sku) { return false }
  sku == promotion.offer.sku
    or not campaign.history.has_sale_before(promotion.offer.sku, promotion.offer.from)
}

spec fn is_other_sample(campaign: Campaign, promotion: Promotion, sku: Str) -> Bool {
  sku != promotion.offer.sku and campaign.catalog.is_sample(sku)
}

spec fn counts(campaign: Campaign, promotion: Promotion, scope: Scope, sku: Str) -> Bool {
  sku == promotion.offer.sku
    or (scope is :all_sizes and campaign.catalog.is_other_size(promotion.offer.sku, sku))
}

// Another size is compared by its exact unit price.
spec fn costs_less(campaign: Campaign, promotion: Promotion, sku: Str, price: Money) -> Bool {
  opaque

  if sku == promotion.offer.sku { return price < promotion.unit_price }
  ours = campaign.catalog.size_of(promotion.offer.sku) else return false
  theirs = campaign.catalog.size_of(sku) else return false
  price.units * ours.amount.units / theirs.amount.units < promotion.unit_price.units
}
