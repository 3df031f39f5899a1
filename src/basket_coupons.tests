// Cases in which the price list has a coupon during the offer, and one unit may be too few for it.
import ./audit
import ./campaign { Campaign, Offer }
import ./money { Yuan }
import ./testing/november { lowest, lowest_of_all, plan, several, stocked }
import ./testing/reports { contradictions, finding }

fn beside_coupon(only: Offer, minimum_spend: Int = 500, channel: Str = "tmall") -> Campaign {
  stocked(plan([only]), "serum-30,{channel},2027-11-11,2027-11-12,300,200,{minimum_spend}")
}

test "an offer isn't the lowest if some of its units cost less each with a listed coupon" {
  (planned, percent) = each((several(2, 540), "10"), (several(3, 690), "23.3"))
  claim_text = each(lowest, lowest_of_all)
  campaign = beside_coupon(Offer { ..planned, claims: [claim_text] })
  expect finding(campaign).starts_with("OVERSTATED")
  expect finding(campaign).ends_with("strongest wording: {percent}% off")
  expect contradictions(campaign) == ["2027-11-11 to 2027-11-12: serum-30 on tmall, as low as ¥200"]
}

test "such a coupon lowers neither the single price nor the price of buying separately" {
  claim_text = each("10% off (vs. buying separately)", "second 20% off")
  expect finding(beside_coupon(several(2, 540, [claim_text]))).starts_with("SUPPORTED")
}

test "it's the lowest if it ties, holds too few units, or the coupon's channel doesn't count" {
  campaign = each(
    beside_coupon(several(2, 400, [lowest])),
    beside_coupon(several(1, 250, [lowest])),
    beside_coupon(several(2, 540, [lowest]), channel: "jd"),
    beside_coupon(several(2, 540, [lowest]), 601),
    beside_coupon(several(3, 700, [lowest]), 601),
  )
  expect finding(campaign).starts_with("SUPPORTED")
}

test "the coupon is taken off once, and the unit price is rounded down" {
  campaign = beside_coupon(several(3, 720, [lowest]), 601)
  expect finding(campaign).starts_with("OVERSTATED")
  expect contradictions(campaign)
    == ["2027-11-11 to 2027-11-12: serum-30 on tmall, as low as ¥233.33"]
}

type Units = Int where 1 <= it <= 5
type Step = Int where 0 <= it <= 12
type Fen = Int where 0 <= it <= 2

// An amount in steps of ¥50, and a few fen over to try the rounding.
data Amount { steps: Step, fen: Fen }

fn Amount.in_fen(self) -> Int { 5000 * @steps + @fen }

data Row { price: Amount, coupon: Amount, minimum_spend: Amount, is_on_jd: Bool }

// In fen, the least that a shopper pays for each, if they try every basket of up to this many.
fn Row.best_for(self, units: Units) -> Int {
  var best = @price.in_fen() + 1
  for count in 1..=units {
    var bill = count * (@price.in_fen() + 1)
    if bill >= @minimum_spend.in_fen() { bill = max(bill - @coupon.in_fen(), 0) }
    best = min(best, bill / count)
  }

  best
}

fn Row.line(self, sku: Str) -> Text {
  terms = [@price.in_fen() + 1, @coupon.in_fen(), @minimum_spend.in_fen()]
  channel = if @is_on_jd { "jd" } else { "tmall" }
  "{sku},{channel},2027-11-11,2027-11-12,{terms.map(fen => Yuan.units(fen).text()).join(",")}"
}

test "lowest is supported or suggested exactly when no basket of up to its units costs less each" (
  rows: List<Row>,
  units: Units,
  unit_price: Amount,
) {
  each_costs = min(unit_price.in_fen() + 1, 30_000)
  only = several(units, Yuan.units(each_costs * units), [lowest])
  campaign = stocked(plan([only]), rows.map(row => row.line("serum-30")).join("\n"))
  lower = rows
    .filter(row => not row.is_on_jd)
    .map(row => row.best_for(units))
    .filter(best => best < each_costs)

  found = audit.review(campaign)[0].findings[0]
  expect found.judgment.contradictions.map(run => run.lowest_price.units) == lower
  expect found.judgment.verdict == if lower.is_empty() { :supported } else { :overstated }
  expect (found.strongest_wording == lowest) == lower.is_empty()
}

test "another size's row is still priced for one unit" (row: Row, units: Units) {
  only = several(units, Yuan(300 * units), [lowest_of_all])
  found = audit.review(stocked(plan([only]), row.line("serum-5")))[0].findings[0]
  expect (found.judgment.verdict is :supported) == (row.is_on_jd or row.best_for(1) >= 5000)
}
