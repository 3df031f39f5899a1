// Steps toward the claims on an item's value.
part of valuation

proof fn lowering_keeps_it_cheapest(
  campaign: Campaign,
  promotion: Promotion,
  before: Source,
  after: Source,
) {
  require is_lowered(before, after)

  claim every other: Text {
    if is_no_cheaper(campaign, promotion, other, before) {
      is_no_cheaper(campaign, promotion, other, after)
    }
  }
}

proof fn a_right_value_keeps_the_rules(
  campaign: Campaign,
  promotion: Promotion,
  benchmark: Benchmark,
  sku: Str,
  appraisal: Appraisal,
) {
  about is_right(campaign, promotion, benchmark, sku, appraisal)
  claim if is_right(campaign, promotion, benchmark, sku, appraisal) {
    is_justified(campaign, promotion, sku, appraisal)
      and (benchmark is :size(_) or overlooks_no_size(campaign, promotion, sku, appraisal))
  }
}
