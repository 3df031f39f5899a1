// Checks "lowest" against drawn rows of the price list that fall during the offer.
import ../audit
import ../campaign { Campaign }
import ../coupons { Coupon }
import ../history { Listing }
import ../invalid { Invalid }
import ../money { Money, Price, Yuan }
import ../spans { Contradiction }
import ../testing/helpers { january }
import ../testing/november { lowest, lowest_of_all, plan, several, stocked }
import ../testing/reports { gives_reason }
import ../testing/shop

// A row of the price list that starts on the offer's first day or later. Amounts are in hundreds.
type Sku = small | large | sample
type Channel = tmall | jd
type Few = Int where 0 <= it <= 2
type Hundreds = Int where 1 <= it <= 5

data Row {
  sku: Sku,
  channel: Channel,
  starts_after: Few,
  more_days: Few,
  price: Hundreds?,
  coupon: Few,
  minimum_spend: Hundreds?,
}

fn Row.listing(self) -> Listing {
  Listing {
    sku: @sku.name,
    channel: @channel.name,
    from: january(11 + @starts_after),
    to: january(11 + @starts_after + @more_days),
    price: @price.map(price => Price(100 * price)),
    coupon: Yuan(100 * @coupon),
    minimum_spend: @minimum_spend.map(spend => Money(100 * spend)),
  }
}

fn Row.disagrees_with(self, other: Row) -> Bool {
  (ours, theirs) = (@listing(), other.listing())
  @sku == other.sku
    and @channel == other.channel
    and (@price is none) != (other.price is none)
    and ours.from <= theirs.to
    and theirs.from <= ours.to
}

// What the row says against 30ml for ¥300, on 11 and 12 January.
fn Row.against(self, jd_counts: Bool, all_sizes: Bool) -> Contradiction? {
  if @starts_after > 1 or (@channel is :jd and not jd_counts) { return none }
  price = try @price
  unit_price = if price >= (@minimum_spend else 0) { max(price - @coupon, 0) } else { price }
  is_cheaper = match @sku {
    :small => unit_price < 3
    :large => all_sizes and unit_price < 5
    :sample => all_sizes and unit_price == 0
  }

  if not is_cheaper { return none }
  Contradiction {
    sku: @sku.name,
    channel: @channel.name,
    from: january(11 + @starts_after),
    to: january(if @starts_after + @more_days == 0 { 11 } else { 12 }),
    lowest_price: Yuan(100 * unit_price),
  }
}

test "lowest is supported or suggested exactly when no row is cheaper during the offer" (
  rows: List<Row>,
  jd_counts: Bool,
  all_sizes: Bool,
) {
  scope = if all_sizes { " (unit price of all sizes)" } else { "" }
  var planned =
    shop.plan(shop.offer("small", 300, ["lowest this year{scope}", "lowest in 5 days{scope}"]))
  if jd_counts { shop.tmall(edit planned).other_channels = ["jd"] }

  // Neither the offer's own basket coupon nor the sales while it runs may count against it.
  planned.offers[0].coupons = [Coupon { amount: 50, minimum_spend: 400, audience: :everyone }]
  var campaign = Campaign.new(planned)
  for sku in ["small", "large", "jumbo"] {
    for channel in Channel.all { shop.sell(edit campaign, sku, 1, 10, 1200, channel.name) }
    shop.sell(edit campaign, sku, 11, 12, 1)
  }

  var accepted = List<Row>()
  for row in rows {
    if accepted.any(other => row.disagrees_with(other)) {
      expect campaign.history.add_listing(row.listing()) fails Invalid { .. }
    } else {
      campaign.history.add_listing(row.listing())
      accepted.push(row)
    }
  }

  expected = accepted.filter_map(row => row.against(jd_counts, all_sizes))
  expect gives_reason(audit.review(campaign), "there's a lower price during the offer")
    == not expected.is_empty()

  for finding in audit.review(campaign)[0].findings {
    found = finding.judgment.contradictions
    expect found.size == expected.size
    expect found.all(run => expected.has(run)) and expected.all(run => found.has(run))
    expect finding.judgment.verdict == if expected.is_empty() { :supported } else { :overstated }
    expect finding.strongest_wording
      == if expected.is_empty() { "lowest this year{scope}" } else { "75% off" }
  }
}

type Units = Int where 1 <= it <= 5
type Step = Int where 0 <= it <= 12
type Fen = Int where 0 <= it <= 2

// An amount in steps of ¥50, and a few fen over to try the rounding.
data Amount { steps: Step, fen: Fen }

fn Amount.in_fen(self) -> Int { 5000 * @steps + @fen }

data CouponRow { price: Amount, coupon: Amount, minimum_spend: Amount, is_on_jd: Bool }

// In fen, the least that a shopper pays for each, if they try every basket of up to this many.
fn CouponRow.best_for(self, units: Units) -> Int {
  var best = @price.in_fen() + 1
  for count in 1..=units {
    var bill = count * (@price.in_fen() + 1)
    if bill >= @minimum_spend.in_fen() { bill = max(bill - @coupon.in_fen(), 0) }
    best = min(best, bill / count)
  }

  best
}

fn CouponRow.line(self, sku: Str) -> Text {
  terms = [@price.in_fen() + 1, @coupon.in_fen(), @minimum_spend.in_fen()]
  channel = if @is_on_jd { "jd" } else { "tmall" }
  "{sku},{channel},2027-11-11,2027-11-12,{terms.map(fen => Yuan.units(fen).text()).join(",")}"
}

test "lowest is supported or suggested exactly when no basket of up to its units costs less each" (
  rows: List<CouponRow>,
  units: Units,
  unit_price: Amount,
) {
  each_costs = min(unit_price.in_fen() + 1, 30_000)
  only = several(units, Yuan.units(each_costs * units), [lowest])
  campaign = stocked(plan([only]), rows.map(row => row.line("serum-30")).join("\n"))
  lower = rows
    .filter(row => not row.is_on_jd)
    .map(row => row.best_for(units))
    .filter(best => best < each_costs)

  found = audit.review(campaign)[0].findings[0]
  expect found.judgment.contradictions.map(run => run.lowest_price.units) == lower
  expect found.judgment.verdict == if lower.is_empty() { :supported } else { :overstated }
  expect (found.strongest_wording == lowest) == lower.is_empty()
}

test "another size's row is still priced for one unit" (row: CouponRow, units: Units) {
  only = several(units, Yuan(300 * units), [lowest_of_all])
  found = audit.review(stocked(plan([only]), row.line("serum-5")))[0].findings[0]
  expect (found.judgment.verdict is :supported) == (row.is_on_jd or row.best_for(1) >= 5000)
}
