// What an item's value has to be, in terms of the records and the catalog. None of this runs.
part of valuation

// These are the items that the benchmark takes in, each once, with its quantity and its value.
pub spec fn are_right(
  campaign: Campaign,
  promotion: Promotion,
  benchmark: Benchmark,
  items: [Item],
) -> Bool {
  opaque

  are_on_offer(campaign, promotion.offer, benchmark, items) and every item in items {
    is_right(campaign, promotion, benchmark, item.sku, item.appraisal)
      and if benchmark is :separately and offers_several(campaign, promotion) {
        most = most_at_once(promotion, item)
        is_lower_price(campaign, promotion, item.sku, most, item.appraisal, item.lower_price)
      } else {
        item.lower_price is none
      }
  }
}

// These are the offer's gifts, each once, with its quantity and its value by past prices.
pub spec fn are_right_gifts(campaign: Campaign, promotion: Promotion, gifts: [Item]) -> Bool {
  opaque

  are_given = every sku: Text {
    quantity_of(sku, gifts) == (promotion.offer.gifts.get(sku) else 0)
  }

  are_given and gifts.size == promotion.offer.gifts.size and every gift in gifts {
    is_right(campaign, promotion, :contents, gift.sku, gift.appraisal) and gift.lower_price is none
  }
}

// It's the lower of the comparison price, which there has to be, and the lowest price alone.
pub spec fn is_single_price(campaign: Campaign, promotion: Promotion, single: Money?) -> Bool {
  opaque

  sku = promotion.offer.sku
  usual = comparison_price(campaign, promotion, sku) else return single is none
  lowest = single else return false
  (lowest == usual
      or (lowest < usual
        and during_offer.has_price(campaign, promotion, sku, :separately(1), lowest)))
    and every price: Money {
      if during_offer.has_price(campaign, promotion, sku, :separately(1), price) { lowest <= price }
    }
}

spec fn offers_several(campaign: Campaign, promotion: Promotion) -> Bool {
  if promotion.offer.units >= 2 { return true }
  campaign.catalog.products.get(promotion.offer.sku) is some(product) and product.contents.size > 0
}

// Buying separately means one at a time for the product on offer, but any way for a set's item.
spec fn most_at_once(promotion: Promotion, item: Item) -> Count {
  if item.sku != promotion.offer.sku { item.quantity } else { 1 }
}

// It's the product's lowest price during the offer if that's below its value, and otherwise none.
spec fn is_lower_price(
  campaign: Campaign,
  promotion: Promotion,
  sku: Str,
  max_units: Count,
  appraisal: Appraisal,
  lower: Money?,
) -> Bool {
  opaque

  :valued(source) = appraisal else return lower is none
  is_real = if lower is some(price) {
    during_offer.has_price(campaign, promotion, sku, :separately(max_units), price)
      and price.units < unit_value(source)
  } else {
    true
  }

  is_real and every price: Money {
    if during_offer.has_price(campaign, promotion, sku, :separately(max_units), price) {
      (lower?.units else unit_value(source)) <= price.units
    }
  }
}

spec fn are_on_offer(
  campaign: Campaign,
  offer: Offer,
  benchmark: Benchmark,
  items: [Item],
) -> Bool {
  if benchmark is :own_price | :size(_) {
    return items is [only] and only.sku == offer.sku and only.quantity == offer.units
  }

  every held: Text {
    quantity_of(held, items) == campaign.catalog.quantity_in(offer.sku, held) * offer.units
  }
}

spec fn quantity_of(sku: Str, items: [Item]) -> Int {
  items.sum(item => if item.sku == sku { Int(item.quantity) } else { 0 })
}

spec fn is_right(
  campaign: Campaign,
  promotion: Promotion,
  benchmark: Benchmark,
  sku: Str,
  appraisal: Appraisal,
) -> Bool {
  opaque

  match benchmark {
    :size(size) if promotion.platform.compares_sizes =>
      goes_by_cheapest(campaign, promotion, sku, size, appraisal)
    :size(_) => appraisal is :unvalued(_)
    :contents | :separately if needs_sample_rule(campaign, promotion, sku) =>
      goes_by_whole_line(campaign, promotion, sku, appraisal)
    :contents | :separately | :own_price => goes_by_own_price(campaign, promotion, sku, appraisal)
  }
}

// It comes from the offer's own lookback, channels and rule.
spec fn comparison_price(campaign: Campaign, promotion: Promotion, sku: Str) -> Money? {
  if not was_sold(campaign, promotion, sku) { return none }
  evidence = campaign.history.evidence(sku, promotion.channels)
  comparison.price_on_record(evidence, promotion.lookback, promotion.platform.comparison)
}

spec fn was_sold(campaign: Campaign, promotion: Promotion, sku: Str) -> Bool {
  campaign.history.has_sale_before(sku, promotion.offer.from)
}

pub spec fn needs_sample_rule(campaign: Campaign, promotion: Promotion, sku: Str) -> Bool {
  campaign.catalog.is_sample(sku) and not was_sold(campaign, promotion, sku)
}

// The share of another size's unit price that this product may be valued at.
spec fn share(campaign: Campaign, promotion: Promotion, sku: Str) -> Percent? {
  if needs_sample_rule(campaign, promotion, sku) { return promotion.platform.unsold_sample_percent }
  100
}

spec fn goes_by_own_price(
  campaign: Campaign,
  promotion: Promotion,
  sku: Str,
  appraisal: Appraisal,
) -> Bool {
  price = comparison_price(campaign, promotion, sku) else return appraisal is :unvalued(_)
  appraisal == :valued(Source { sku, price, sizes: none, percent: 100 })
}

// The source is a full size of this product's line that was sold, with the right sizes and share.
spec fn is_scaled(campaign: Campaign, promotion: Promotion, sku: Str, source: Source) -> Bool {
  campaign.catalog.is_full_size(sku, source.sku)
    and was_sold(campaign, promotion, source.sku)
    and source.sizes is some(sizes)
    and campaign.catalog.size_of(source.sku) == sizes.sold
    and campaign.catalog.size_of(sku) == sizes.wanted
    and share(campaign, promotion, sku) == source.percent
}

// The other product is a full size with a comparison price, and is of the named size if any.
spec fn can_value(
  campaign: Campaign,
  promotion: Promotion,
  sku: Str,
  named: Measure?,
  other: Str,
) -> Bool {
  campaign.catalog.is_full_size(sku, other)
    and (named is none or campaign.catalog.size_of(other) == named)
    and comparison_price(campaign, promotion, other) is not none
}

// The value is the least that such a size's comparison price gives.
spec fn goes_by_cheapest(
  campaign: Campaign,
  promotion: Promotion,
  sku: Str,
  named: Measure?,
  appraisal: Appraisal,
) -> Bool {
  :valued(source) = appraisal
    else return share(campaign, promotion, sku) is none
      or every other: Text { not can_value(campaign, promotion, sku, named, other) }

  is_scaled(campaign, promotion, sku, source)
    and can_value(campaign, promotion, sku, named, source.sku)
    and comparison_price(campaign, promotion, source.sku) == source.price
    and every other: Text {
      if can_value(campaign, promotion, sku, named, other) {
        is_no_cheaper(campaign, promotion, other, source)
      }
    }
}

// A sold size with no comparison price may lower the value or leave it unknown, but can't give one.
spec fn goes_by_whole_line(
  campaign: Campaign,
  promotion: Promotion,
  sku: Str,
  appraisal: Appraisal,
) -> Bool {
  has_priced_size = any other: Text { can_value(campaign, promotion, sku, none, other) }
  :valued(source) = appraisal
    else return share(campaign, promotion, sku) is none
      or not has_priced_size
      or any other: Text { leaves_unknown(campaign, promotion, sku, other) }

  has_priced_size
    and is_scaled(campaign, promotion, sku, source)
    and has_real_price(campaign, promotion, source)
    and overlooks_no_size(campaign, promotion, sku, appraisal)
}

spec fn is_unestablished(campaign: Campaign, promotion: Promotion, sku: Str, other: Str) -> Bool {
  campaign.catalog.is_full_size(sku, other)
    and was_sold(campaign, promotion, other)
    and comparison_price(campaign, promotion, other) is none
}

spec fn leaves_unknown(campaign: Campaign, promotion: Promotion, sku: Str, other: Str) -> Bool {
  is_unestablished(campaign, promotion, sku, other)
    and campaign.history.evidence(other, promotion.channels).has_gap(promotion.lookback)
}

spec fn has_real_price(campaign: Campaign, promotion: Promotion, source: Source) -> Bool {
  if comparison_price(campaign, promotion, source.sku) is some(price) {
    return source.price == price
  }

  campaign.history.evidence(source.sku, promotion.channels)
    .had_price(source.price, promotion.lookback)
}

// A value has to come from something that was sold, and an unsold sample's also needs a rule.
spec fn is_justified(
  campaign: Campaign,
  promotion: Promotion,
  sku: Str,
  appraisal: Appraisal,
) -> Bool {
  :valued(source) = appraisal else return true
  was_sold(campaign, promotion, source.sku)
    and (was_sold(campaign, promotion, sku)
      or not campaign.catalog.is_sample(sku)
      or promotion.platform.unsold_sample_percent == source.percent)
}

// An unsold sample is worth no more than any full size that was sold would make it.
spec fn overlooks_no_size(
  campaign: Campaign,
  promotion: Promotion,
  sku: Str,
  appraisal: Appraisal,
) -> Bool {
  :valued(source) = appraisal else return true
  if not needs_sample_rule(campaign, promotion, sku) { return true }
  every other: Text {
    if campaign.catalog.is_full_size(sku, other) and was_sold(campaign, promotion, other) {
      is_no_cheaper(campaign, promotion, other, source)
    }
  }
}

// Without a comparison price, it takes every day's record to show that a size is no cheaper.
spec fn is_no_cheaper(
  campaign: Campaign,
  promotion: Promotion,
  other: Str,
  source: Source,
) -> Bool {
  sold = campaign.catalog.size_of(other) else return false
  if comparison_price(campaign, promotion, other) is some(price) {
    return gives_no_less(price, sold, source)
  }

  evidence = campaign.history.evidence(other, promotion.channels)
  not evidence.has_gap(promotion.lookback) and every paid: Money {
    if evidence.had_price(paid, promotion.lookback) { gives_no_less(paid, sold, source) }
  }
}

spec fn gives_no_less(price: Money, sold: Measure, source: Source) -> Bool {
  sizes = source.sizes else return false
  whole = price.units * sizes.wanted.amount.units / sold.amount.units
  unit_value(source) <= whole * source.percent.units / 1000
}
