import ./campaign { Offer }
import ./coupons { Coupon }
import ./testing/helpers { january, prices_header, refusal }
import ./history { Listing }
import ./money { Yuan }
import ./testing/reports
import ./testing/shop

fn verdicts(campaign: Campaign) -> List<Text> {
  review(campaign)[0].findings.map(finding => {
    var line: Text = finding.judgment.verdict.name
    for run in finding.judgment.contradictions {
      line += ", {run.sku} {run.channel} {run.from.day}-{run.to.day}"
    }

    for gap in finding.judgment.gaps { line += ", no {gap.channel} {gap.from.day}-{gap.to.day}" }
    line
  })
}

test "half of a brief rise is overstated, and half of a lasting one is supported" {
  (rise, expected) = each((9, "overstated, small tmall 1-8"), (8, "supported"))
  var campaign = Campaign.new(shop.plan(shop.offer("small", 200, ["half price"])))
  shop.sell(edit campaign, "small", 1, rise - 1, 250)
  shop.sell(edit campaign, "small", rise, 10, 400)
  expect verdicts(campaign) == [expected]
}

test "an offer's coupon helps its claim only if anyone can use it" {
  var plan = shop.plan(shop.offer("small", 250, ["直降170元", "半价"]))
  plan.offers[0].coupons = [
    Coupon { amount: 20, audience: :everyone },
    Coupon { amount: 30, audience: :members },
  ]
  var campaign = Campaign.new(plan)
  shop.sell(edit campaign, "small", 1, 10, 400)
  expect verdicts(campaign) == ["supported", "overstated, small tmall 1-10"]
}

test "another channel counts only if the platform says so" {
  counts = each(false, true)
  var plan = shop.plan(shop.offer("small", 200, ["lowest this year", "lowest in 5 days"]))
  if counts { shop.tmall(edit plan).other_channels = ["jd"] }
  var campaign = Campaign.new(plan)
  shop.sell(edit campaign, "small", 1, 10, 400)
  shop.sell(edit campaign, "small", 1, 2, 199, "jd")
  expect verdicts(campaign)
    == if counts {
      ["overstated, small jd 1-2, no jd 3-10", "unproven, no jd 6-10"]
    } else {
      ["supported", "supported"]
    }
}

test "an earlier offer in the campaign counts against a later one" {
  var plan = shop.plan(shop.offer("small", 200, ["lowest this year"]))
  plan.offers.push(Offer { ..shop.offer("small", 180), id: "presale", from: january(9) })
  var campaign = Campaign.new(plan)
  shop.sell(edit campaign, "small", 1, 10, 400)
  expect verdicts(campaign) == ["overstated, small tmall 9-10, small tmall 11-12"]
}

test "an offer isn't the lowest while a cheaper one runs beside it" {
  (platform, from, price, expected) = each(
    ("tmall", 12, 199, "overstated, small tmall 12-12"),
    ("tmall", 11, 200, "supported"),
    ("tmall", 13, 199, "supported"),
    ("jd", 11, 199, "supported"),
  )
  var plan = shop.plan(shop.offer("small", 200, ["lowest this year"]))
  plan.platforms["jd"] = shop.tmall(plan)
  plan.offers.push(Offer {
    ..shop.offer("small", Yuan(price)),
    id: "flash",
    platform,
    from: january(from),
    to: january(20),
  })

  var campaign = Campaign.new(plan)
  shop.sell(edit campaign, "small", 1, 10, 400)
  expect verdicts(campaign) == [expected]
  expect review(campaign)[0].findings[0].strongest_wording
    == if expected == "supported" { "lowest this year" } else { "half price" }
}

test "a cheaper offer that's on the price list too is reported once" {
  var plan = shop.plan(shop.offer("small", 200, ["lowest this year"]))
  plan.offers.push(Offer { ..shop.offer("small", 99), id: "flash" })
  var campaign = Campaign.new(plan)
  shop.sell(edit campaign, "small", 1, 10, 400)
  campaign.history.read_prices(prices_header + "small,tmall,2027-01-11,2027-01-12,99,,")
  expect verdicts(campaign) == ["overstated, small tmall 11-12"]
}

test "a smaller bottle at a lower price may not be the lowest unit price" {
  claims: List<Text> = [
    "lowest this year",
    "lowest this year (unit price of all sizes)",
    "5% off (unit price vs. 50ml)",
  ]
  var plan = shop.plan(shop.offer("small", 250, claims))
  shop.tmall(edit plan).compares_sizes = true
  var campaign = Campaign.new(plan)
  shop.sell(edit campaign, "jumbo", 1, 10, 900)
  shop.sell(edit campaign, "small", 1, 10, 300)
  shop.sell(edit campaign, "large", 1, 8, 400)
  shop.sell(edit campaign, "large", 9, 10, 500)
  shop.sell(edit campaign, "sample", 1, 10, 1)
  expect verdicts(campaign) == [
    "supported",
    "overstated, sample tmall 1-10, large tmall 1-8",
    "overstated, large tmall 1-8",
  ]
}

test "a set's value is unproven while a sample has none, and overstated once it has" {
  has_rule = each(false, true)
  var plan = shop.plan(shop.offer("set", 250, ["worth ¥300", "worth ¥400", "worth ¥400.01"]))
  if has_rule { shop.tmall(edit plan).unsold_sample_percent = 100 }
  var campaign = Campaign.new(plan)
  shop.sell(edit campaign, "small", 1, 9, 300)
  shop.sell(edit campaign, "small", 10, 10, 301)
  expect verdicts(campaign)
    == if has_rule {
      ["supported", "supported", "overstated, small tmall 1-9"]
    } else {
      ["supported", "unproven", "unproven"]
    }
}

test "thin records and unknown words are unproven" {
  var campaign = Campaign.new(shop.plan(shop.offer("small", 1, ["half price", "best deal ever"])))
  expect verdicts(campaign) == ["unproven", "unproven"]
  shop.sell(edit campaign, "small", 9, 20, 400)
  expect verdicts(campaign) == ["unproven, no tmall 1-8", "unproven"]
}

test "a period or a value that's too large stops the review, and names its offer" {
  (sku, claim_text, reason) = each(
    ("small", "lowest in 999999 days", "999999 days goes back before the calendar begins"),
    ("jumbo", "half price (unit price vs. 30ml)", "a value is too large to work out"),
    ("set", "worth ¥1", "a value is too large to work out"),
  )
  var plan = shop.plan(shop.offer(sku, 1, [claim_text]))
  shop.tmall(edit plan).compares_sizes = true
  shop.tmall(edit plan).unsold_sample_percent = 100
  var campaign = Campaign.new(plan)
  shop.sell(edit campaign, "small", 1, 10, 90_000_000_000_000_000)
  expect refusal(() => review(campaign)) == "offer sale: {reason}"
}

test "nothing is the lowest this year on New Year's Day" {
  offer = Offer { ..shop.offer("small", 1, ["lowest this year"]), from: january(1) }
  var campaign = Campaign.new(shop.plan(offer))
  shop.sell(edit campaign, "small", 1, 10, 400)
  expect verdicts(campaign) == ["unproven"]
}

// A row of the price list that starts on the offer's first day or later. Amounts are in hundreds.
type Sku = small | large | sample
type Channel = tmall | jd
type Few = Int where 0 <= it <= 2
type Hundreds = Int where 1 <= it <= 5

data Row {
  sku: Sku,
  channel: Channel,
  starts_after: Few,
  more_days: Few,
  price: Hundreds?,
  coupon: Few,
  minimum_spend: Hundreds?,
}

fn Row.listing(self) -> Listing {
  Listing {
    sku: @sku.name,
    channel: @channel.name,
    from: january(11 + @starts_after),
    to: january(11 + @starts_after + @more_days),
    price: @price.map(price => Price(100 * price)),
    coupon: Yuan(100 * @coupon),
    minimum_spend: @minimum_spend.map(spend => Money(100 * spend)),
  }
}

fn Row.disagrees_with(self, other: Row) -> Bool {
  (ours, theirs) = (@listing(), other.listing())
  @sku == other.sku
    and @channel == other.channel
    and (@price is none) != (other.price is none)
    and ours.from <= theirs.to
    and theirs.from <= ours.to
}

// What the row says against 30ml for ¥300, on 11 and 12 January.
fn Row.against(self, jd_counts: Bool, all_sizes: Bool) -> Contradiction? {
  if @starts_after > 1 or (@channel is :jd and not jd_counts) { return none }
  price = try @price
  pay = if price >= (@minimum_spend else 0) { max(price - @coupon, 0) } else { price }
  is_cheaper = match @sku {
    :small => pay < 3
    :large => all_sizes and pay < 5
    :sample => all_sizes and pay == 0
  }

  if not is_cheaper { return none }
  Contradiction {
    sku: @sku.name,
    channel: @channel.name,
    from: january(11 + @starts_after),
    to: january(if @starts_after + @more_days == 0 { 11 } else { 12 }),
    lowest_price: Yuan(100 * pay),
  }
}

test "lowest is supported or suggested exactly when no row is cheaper during the offer" (
  rows: List<Row>,
  jd_counts: Bool,
  all_sizes: Bool,
) {
  scope = if all_sizes { " (unit price of all sizes)" } else { "" }
  var plan =
    shop.plan(shop.offer("small", 300, ["lowest this year{scope}", "lowest in 5 days{scope}"]))
  if jd_counts { shop.tmall(edit plan).other_channels = ["jd"] }

  // Neither the offer's own basket coupon nor the sales while it runs may count against it.
  plan.offers[0].coupons = [Coupon { amount: 50, minimum_spend: 400, audience: :everyone }]
  var campaign = Campaign.new(plan)
  for sku in ["small", "large", "jumbo"] {
    for channel in Channel.all { shop.sell(edit campaign, sku, 1, 10, 1200, channel.name) }
    shop.sell(edit campaign, sku, 11, 12, 1)
  }

  var accepted = List<Row>()
  for row in rows {
    if accepted.any(other => row.disagrees_with(other)) {
      expect campaign.history.add_listing(row.listing()) fails Invalid { .. }
    } else {
      campaign.history.add_listing(row.listing())
      accepted.push(row)
    }
  }

  expected = accepted.filter_map(row => row.against(jd_counts, all_sizes))
  expect reports.gives_reason(review(campaign), "there's a lower price during the offer")
    == not expected.is_empty()

  for finding in review(campaign)[0].findings {
    found = finding.judgment.contradictions
    expect found.size == expected.size
    expect found.all(run => expected.has(run)) and expected.all(run => found.has(run))
    expect finding.judgment.verdict == if expected.is_empty() { :supported } else { :overstated }
    expect finding.strongest_wording
      == if expected.is_empty() { "lowest this year{scope}" } else { "75% off" }
  }
}
