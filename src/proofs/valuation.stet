// Steps toward the claims on an item's value.
part of valuation

proof fn lowering_keeps_it_cheapest(
  campaign: Campaign,
  promotion: Promotion,
  before: Source,
  after: Source,
) {
  require is_lowered(before, after)

  claim every other: Text {
    if is_no_cheaper(campaign, promotion, other, before) {
      is_no_cheaper(campaign, promotion, other, after)
    }
  }
}

proof fn a_right_value_keeps_the_rules(
  campaign: Campaign,
  promotion: Promotion,
  benchmark: Benchmark,
  sku: Str,
  appraisal: Appraisal,
) {
  about is_right(campaign, promotion, benchmark, sku, appraisal)
  claim if is_right(campaign, promotion, benchmark, sku, appraisal) {
    is_justified(campaign, promotion, sku, appraisal)
      and (benchmark is :size(_) or overlooks_no_size(campaign, promotion, sku, appraisal))
  }
}

pub proof fn an_own_price_was_held(
  campaign: Campaign,
  promotion: Promotion,
  items: [Item],
  sum: Price,
) {
  require are_right(campaign, promotion, :own_price, items)
  require sum.units == items.sum(item => item_value(item))

  spec evidence = campaign.history.evidence(promotion.offer.sku, promotion.channels)
  claim items is [only]
    and only.counted_price() is some(each)
    and sum.units == each.units * promotion.offer.units
    and comparison.held_within(evidence, promotion.lookback, each, promotion.platform.comparison)

  prove items.size == 1
    and goes_by_own_price(campaign, promotion, promotion.offer.sku, items[0].appraisal)
}

pub proof fn a_lone_sample_needs_a_rule(
  campaign: Campaign,
  promotion: Promotion,
  benchmark: Benchmark,
  items: [Item],
) {
  require are_right(campaign, promotion, benchmark, items)
  require share(campaign, promotion, promotion.offer.sku) is none
  require campaign.catalog.products.get(promotion.offer.sku) is some(product)
    and product.contents.is_empty()

  claim every item in items { item.appraisal is :unvalued(_) }

  prove every item in items { quantity_of(item.sku, items) > 0 }
}

pub proof fn a_single_caps_its_item(
  campaign: Campaign,
  promotion: Promotion,
  items: [Item],
  sku: Str,
  price: Money,
) {
  require are_right(campaign, promotion, :separately, items)
  require offers_several(campaign, promotion)
  require during_offer.has_price(campaign, promotion, sku, :separately(1), price)

  claim every item in items {
    if item.sku == sku { item_value(item) <= price.units * item.quantity }
  }
}
