import ./campaign { Offer }
import ./coupons { Coupon }
import ./testing/helpers { january, refusal }
import ./testing/reports { verdicts }
import ./testing/shop

test "half of a brief rise is overstated, and half of a lasting one is supported" {
  (rise, expected) = each((9, "overstated, small tmall 1-8"), (8, "supported"))
  var campaign = Campaign.new(shop.plan(shop.offer("small", 200, ["half price"])))
  shop.sell(edit campaign, "small", 1, rise - 1, 250)
  shop.sell(edit campaign, "small", rise, 10, 400)
  expect verdicts(campaign) == [expected]
}

test "an offer's coupon helps its claim only if anyone can use it" {
  var plan = shop.plan(shop.offer("small", 250, ["直降170元", "半价"]))
  plan.offers[0].coupons = [
    Coupon { amount: 20, audience: :everyone },
    Coupon { amount: 30, audience: :members },
  ]
  var campaign = Campaign.new(plan)
  shop.sell(edit campaign, "small", 1, 10, 400)
  expect verdicts(campaign) == ["supported", "overstated, small tmall 1-10"]
}

test "another channel counts only if the platform says so" {
  counts = each(false, true)
  var plan = shop.plan(shop.offer("small", 200, ["lowest this year", "lowest in 5 days"]))
  if counts { shop.tmall(edit plan).other_channels = ["jd"] }
  var campaign = Campaign.new(plan)
  shop.sell(edit campaign, "small", 1, 10, 400)
  shop.sell(edit campaign, "small", 1, 2, 199, "jd")
  expect verdicts(campaign)
    == if counts {
      ["overstated, small jd 1-2, no jd 3-10", "unproven, no jd 6-10"]
    } else {
      ["supported", "supported"]
    }
}

test "an earlier offer in the campaign counts against a later one" {
  var plan = shop.plan(shop.offer("small", 200, ["lowest this year"]))
  plan.offers.push(Offer { ..shop.offer("small", 180), id: "presale", from: january(9) })
  var campaign = Campaign.new(plan)
  shop.sell(edit campaign, "small", 1, 10, 400)
  expect verdicts(campaign) == ["overstated, small tmall 9-10, small tmall 11-12"]
}

test "a smaller bottle at a lower price may not be the lowest unit price" {
  claims: List<Text> = [
    "lowest this year",
    "lowest this year (unit price of all sizes)",
    "5% off (unit price vs. 50ml)",
  ]
  var plan = shop.plan(shop.offer("small", 250, claims))
  shop.tmall(edit plan).compares_sizes = true
  var campaign = Campaign.new(plan)
  shop.sell(edit campaign, "jumbo", 1, 10, 900)
  shop.sell(edit campaign, "small", 1, 10, 300)
  shop.sell(edit campaign, "large", 1, 8, 400)
  shop.sell(edit campaign, "large", 9, 10, 500)
  shop.sell(edit campaign, "sample", 1, 10, 1)
  expect verdicts(campaign) == [
    "supported",
    "overstated, sample tmall 1-10, large tmall 1-8",
    "overstated, large tmall 1-8",
  ]
}

test "a set's value is unproven while a sample has none, and overstated once it has" {
  has_rule = each(false, true)
  var plan = shop.plan(shop.offer("set", 250, ["worth ¥300", "worth ¥400", "worth ¥400.01"]))
  if has_rule { shop.tmall(edit plan).unsold_sample_percent = 100 }
  var campaign = Campaign.new(plan)
  shop.sell(edit campaign, "small", 1, 9, 300)
  shop.sell(edit campaign, "small", 10, 10, 301)
  expect verdicts(campaign)
    == if has_rule {
      ["supported", "supported", "overstated, small tmall 1-9"]
    } else {
      ["supported", "unproven", "unproven"]
    }
}

test "thin records and unknown words are unproven" {
  var campaign = Campaign.new(shop.plan(shop.offer("small", 1, ["half price", "best deal ever"])))
  expect verdicts(campaign) == ["unproven", "unproven"]
  shop.sell(edit campaign, "small", 9, 20, 400)
  expect verdicts(campaign) == ["unproven, no tmall 1-8", "unproven"]
}

test "a period or a value that's too large stops the review, and names its offer" {
  (sku, claim_text, reason) = each(
    ("small", "lowest in 999999 days", "999999 days goes back before the calendar begins"),
    ("jumbo", "half price (unit price vs. 30ml)", "a value is too large to work out"),
    ("set", "worth ¥1", "a value is too large to work out"),
  )
  var plan = shop.plan(shop.offer(sku, 1, [claim_text]))
  shop.tmall(edit plan).compares_sizes = true
  shop.tmall(edit plan).unsold_sample_percent = 100
  var campaign = Campaign.new(plan)
  shop.sell(edit campaign, "small", 1, 10, 90_000_000_000_000_000)
  expect refusal(() => review(campaign)) == "offer sale: {reason}"
}

test "nothing is the lowest this year on New Year's Day" {
  offer = Offer { ..shop.offer("small", 1, ["lowest this year"]), from: january(1) }
  var campaign = Campaign.new(shop.plan(offer))
  shop.sell(edit campaign, "small", 1, 10, 400)
  expect verdicts(campaign) == ["unproven"]
}
