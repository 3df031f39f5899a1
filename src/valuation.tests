import ./campaign { Platform }
import ./comparison { Basis }
import ./testing/helpers { january, size }
import ./history { Listing }
import ./invalid { Invalid }
import ./money { Yuan }
import ./testing/shop

// The small bottle has sold at ¥10 for each ml, and the large one at ¥8.
fn offering(sku: Str, rules: fn(edit Platform)) -> Campaign {
  var plan = shop.plan(shop.offer(sku, 100))
  rules(edit shop.tmall(edit plan))
  var campaign = Campaign.new(plan)
  shop.sell(edit campaign, "small", 1, 10, 300)
  shop.sell(edit campaign, "large", 1, 10, 400)
  campaign
}

fn value(campaign: Campaign, benchmark: Benchmark) -> Text {
  items = appraise(campaign, campaign.promotions[0], benchmark)
  var summary = "{total(items)}"
  for item in items {
    if item.appraisal is :unvalued(lack) { summary += " {lack.name}" }
  }

  summary
}

test "an unsold sample has no value without a rule, however it's compared" {
  expect value(offering("set", _ => {}), :contents) == "300.00 no_sample_rule"

  alone = offering("sample", rules => rules.compares_sizes = true)
  expect value(alone, :size(size("30ml"))) == "0.00 no_sample_rule"
  expect value(alone, :own_price) == "0.00 never_sold"
}

test "under a rule, it gets its share of the cheapest unit price" {
  expect value(offering("set", rules => rules.unsold_sample_percent = 50), :contents) == "340.00"
}

test "a sample that was sold goes by its own sales, whatever the rule" {
  var campaign = offering("set", rules => rules.unsold_sample_percent = 100)
  shop.sell(edit campaign, "sample", 1, 1, 9.90, "jd")
  expect value(campaign, :contents) == "300.00 not_held"
  shop.sell(edit campaign, "sample", 1, 3, 9.90)
  expect value(campaign, :contents) == "319.80"
}

test "the rule on samples doesn't value a full size that was never sold" {
  campaign = offering("jumbo", rules => rules.unsold_sample_percent = 100)
  expect value(campaign, :contents) == "0.00 never_sold"
}

test "sizes are compared only where the platform allows, and never with a sample" {
  expect value(offering("jumbo", _ => {}), :size(size("30ml"))) == "0.00 sizes_not_compared"

  var campaign = offering("jumbo", rules => rules.compares_sizes = true)
  shop.sell(edit campaign, "sample", 1, 10, 99)
  expect value(campaign, :size(size("30ml"))) == "1000.00"
  expect value(campaign, :size(size("50ml"))) == "800.00"
  expect value(campaign, :size(size(each("5ml", "40ml", "30g")))) == "0.00 no_other_size"
}

test "a value that's too large is refused" {
  var campaign = offering("set", _ => {})
  shop.sell(edit campaign, "sample", 1, 10, 90_000_000_000_000_000)
  expect value(campaign, :contents) fails Invalid { .. }
}

// The ways that a bottle's records can stand. Only a steady seller has a comparison price.
type Records = steady | few_sales | day_missing | sold_elsewhere | off_sale | never_sold
type PerMl = Int where 1 <= it <= 20
data Bottle { records: Records, yuan_per_ml: PerMl }

fn Bottle.record(self, edit campaign: Campaign, sku: Str, ml: Int) {
  price = Yuan(@yuan_per_ml * ml)
  row = Listing { sku, channel: "tmall", from: january(1), to: january(10), price: price + 50 }
  match @records {
    :steady => shop.sell(edit campaign, sku, 1, 10, price)
    :few_sales => {
      campaign.history.add_listing(row)
      shop.sell(edit campaign, sku, 4, 4, price)
    }
    :day_missing => {
      campaign.history.add_listing(Listing { ..row, to: january(9) })
      shop.sell(edit campaign, sku, 4, 4, price)
    }
    :sold_elsewhere => shop.sell(edit campaign, sku, 1, 10, price, "jd")
    :off_sale => {
      campaign.history.add_listing(Listing { ..row, price: none })
      shop.sell(edit campaign, sku, 1, 10, price, "jd")
    }
    :never_sold => campaign.history.add_listing(Listing { ..row, to: january(9) })
  }
}

test "an unsold sample's value accounts for every bottle that was sold" (
  bottles: [Bottle; 3],
  basis: Basis,
) {
  var plan = shop.plan(shop.offer("sample", 1))
  shop.tmall(edit plan).comparison.basis = basis
  shop.tmall(edit plan).unsold_sample_percent = 40  // So its 5ml are worth 2ml of a bottle.
  var campaign = Campaign.new(plan)
  bottles[0].record(edit campaign, "small", 30)
  bottles[1].record(edit campaign, "large", 50)
  bottles[2].record(edit campaign, "jumbo", 100)

  priced = bottles.filter(each => each.records is :steady | :few_sales)
  expected = if bottles.any(each => each.records is :day_missing | :sold_elsewhere) {
    "0.00 unrecorded"
  } else if priced.any(each => each.records is :steady) {
    "{2 * priced.map(each => each.yuan_per_ml).sorted()[0]}.00"
  } else {
    "0.00 no_other_size"
  }

  expect value(campaign, :contents) == expected
}
