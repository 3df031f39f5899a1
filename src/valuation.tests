import ./campaign { Platform }
import ./helpers { size }
import ./shop

// The small bottle has sold at ¥10 for each ml, and the large one at ¥8.
fn offering(sku: Str, rules: fn(edit Platform)) -> Campaign {
  var plan = shop.plan(shop.offer(sku, 100))
  rules(edit shop.tmall(edit plan))
  var campaign = Campaign.new(plan)
  shop.sell(edit campaign, "small", 1, 10, 300)
  shop.sell(edit campaign, "large", 1, 10, 400)
  campaign
}

fn value(campaign: Campaign, benchmark: Benchmark) -> Text {
  items = appraise(campaign, campaign.promotions[0], benchmark)
  var summary = "{total(items)}"
  for item in items {
    if item.appraisal is :unvalued(lack) { summary += " {lack.name}" }
  }

  summary
}

test "an unsold sample has no value without a rule, however it's compared" {
  expect value(offering("set", _ => {}), :contents) == "300.00 no_sample_rule"

  alone = offering("sample", rules => rules.compares_sizes = true)
  expect value(alone, :size(size("30ml"))) == "0.00 no_sample_rule"
  expect value(alone, :own_price) == "0.00 never_sold"
}

test "under a rule, it gets its share of the cheapest unit price" {
  expect value(offering("set", rules => rules.unsold_sample_percent = 50), :contents) == "340.00"
}

test "a sample that was sold goes by its own sales, whatever the rule" {
  var campaign = offering("set", rules => rules.unsold_sample_percent = 100)
  shop.sell(edit campaign, "sample", 1, 1, 9.90, "jd")
  expect value(campaign, :contents) == "300.00 not_held"
  shop.sell(edit campaign, "sample", 1, 3, 9.90)
  expect value(campaign, :contents) == "319.80"
}

test "the rule on samples doesn't value a full size that was never sold" {
  campaign = offering("jumbo", rules => rules.unsold_sample_percent = 100)
  expect value(campaign, :contents) == "0.00 never_sold"
}

test "sizes are compared only where the platform allows, and never with a sample" {
  expect value(offering("jumbo", _ => {}), :size(size("30ml"))) == "0.00 sizes_not_compared"

  var campaign = offering("jumbo", rules => rules.compares_sizes = true)
  shop.sell(edit campaign, "sample", 1, 10, 99)
  expect value(campaign, :size(size("30ml"))) == "1000.00"
  expect value(campaign, :size(size("50ml"))) == "800.00"
  expect value(campaign, :size(size(each("5ml", "40ml", "30g")))) == "0.00 no_other_size"
}

test "a value that's too large is refused" {
  var campaign = offering("set", _ => {})
  shop.sell(edit campaign, "sample", 1, 10, 90_000_000_000_000_000)
  expect value(campaign, :contents) fails Invalid { .. }
}
