// Cases in which another offer or the price list is cheaper while a "lowest" offer runs.
import ../audit
import ../campaign { Campaign, Offer }
import ../money { Yuan }
import ../testing/helpers { date, january, prices_header }
import ../testing/november {
  judged, lowest, lowest_of_all, offer, plan, serum_30, serum_75, several, stocked, two_bottle_plan,
  with_bottles, with_records,
}
import ../testing/reports { contradictions, csv_reasons, finding, verdicts }
import ../testing/shop

test "a lower price during the offer is given as a reason against lowest" {
  campaign = stocked(plan([offer("serum-30", 200, ["lowest this year"]), several(1, 150)]))
  expect finding(campaign) == """
    OVERSTATED: lowest this year
    no price was lower in the 314 days before the offer
    there's a lower price during the offer
    contradicted by 2027-11-11 to 2027-11-12: serum-30 on tmall, as low as ¥150
    strongest wording: 33.3% off
    """
  expect csv_reasons(campaign).ends_with("; there's a lower price during the offer")
}

test "that reason follows the one for missing records, which are still listed" {
  planned = plan([offer("serum-30", 200, [lowest]), several(1, 150)])
  expect finding(with_records(planned, "serum-30,tmall,2027-01-03,2027-11-10,300,,")) == """
    OVERSTATED: lowest this year
    records are missing in the 314 days before the offer
    there's a lower price during the offer
    contradicted by 2027-11-11 to 2027-11-12: serum-30 on tmall, as low as ¥150
    no record for 2027-01-01 to 2027-01-02: serum-30 on tmall
    strongest wording: 33.3% off
    """
}

test "an offer isn't the lowest if a cheaper one runs during it" {
  (platform, from, price, expected) = each(
    ("tmall", 12, 199, "overstated, small tmall 12-12"),
    ("tmall", 11, 200, "supported"),
    ("tmall", 13, 199, "supported"),
    ("jd", 11, 199, "supported"),
  )
  var planned = shop.plan(shop.offer("small", 200, ["lowest this year"]))
  planned.platforms["jd"] = shop.tmall(planned)
  planned.offers.push(Offer {
    ..shop.offer("small", Yuan(price)),
    id: "flash",
    platform,
    from: january(from),
    to: january(20),
  })

  var campaign = Campaign.new(planned)
  shop.sell(edit campaign, "small", 1, 10, 400)
  expect verdicts(campaign) == [expected]
  expect audit.review(campaign)[0].findings[0].strongest_wording
    == if expected == "supported" { "lowest this year" } else { "half price" }
}

test "one unit isn't the lowest if two cost less each during its offer" {
  expect judged([offer("serum-30", 200, [lowest]), several(2, 300)]) == """
    OVERSTATED: lowest this year
    no price was lower in the 314 days before the offer
    there's a lower price during the offer
    contradicted by 2027-11-11 to 2027-11-12: serum-30 on tmall, as low as ¥150
    strongest wording: 33.3% off
    """
}

test "lowest of all sizes goes by the unit prices of both offers" {
  pair = several(2, 300, [lowest_of_all])
  expect judged([pair, several(4, 100, sku: "serum-5")]).starts_with("SUPPORTED")
  expect contradictions(stocked(plan([pair, several(4, 99.99, sku: "serum-5")])))
    == ["2027-11-11 to 2027-11-12: serum-5 on tmall, as low as ¥24.99"]
}

test "a sample that's cheaper during the offer contradicts it, in a row or in another offer" {
  var planned = plan([offer("serum-30", 150, [lowest_of_all])])
  row = each("serum-5,tmall,2027-11-12,2027-11-20,9.90,,", "")
  if row.is_empty() {
    planned.offers.push(Offer { ..offer("serum-5", 9.90), from: date("2027-11-12") })
  }

  expect finding(stocked(planned, row)) == """
    OVERSTATED: lowest this year (unit price of all sizes)
    no price was lower in the 314 days before the offer
    there's a lower price during the offer
    contradicted by 2027-11-12: serum-5 on tmall, as low as ¥9.9
    strongest wording: half price
    """
}

// serum-30 is offered at ¥150, and jd counts as well. These rows are added to the price list.
fn lowest_with_rows(rows: Str) -> Text {
  var planned = two_bottle_plan(offer("serum-30", 150, ["lowest this year"]))
  shop.tmall(edit planned).other_channels = ["jd"]
  var campaign = with_bottles(planned, [serum_30, serum_75])
  campaign.history.read_prices("{prices_header}serum-30,jd,2027-01-01,2027-11-10,300,,\n{rows}")
  finding(campaign)
}

test "an offer isn't the lowest while the price list has it cheaper" {
  (row, contradiction) = each(
    ("2027-11-12,2027-11-20,99,,", "2027-11-12: serum-30 on jd, as low as ¥99"),
    ("2027-11-11,2027-11-12,160,20,", "2027-11-11 to 2027-11-12: serum-30 on jd, as low as ¥140"),
    ("2027-11-11,2027-11-11,160,20,160", "2027-11-11: serum-30 on jd, as low as ¥140"),
    ("2027-11-11,2027-11-11,160,200,", "2027-11-11: serum-30 on jd, as low as ¥0"),
  )
  expect lowest_with_rows("serum-30,jd,{row}") == """
    OVERSTATED: lowest this year
    no price was lower in the 314 days before the offer
    there's a lower price during the offer
    contradicted by {contradiction}
    strongest wording: half price
    """
}

test "a row that's later, no cheaper, off sale or needs a fuller basket doesn't contradict it" {
  row = each(
    "2027-11-13,2027-11-20,99,,",
    "2027-11-12,2027-11-20,150,,",
    "2027-11-11,2027-11-12,,,",
    "2027-11-11,2027-11-12,160,50,300",
  )
  expect lowest_with_rows("serum-30,jd,{row}") == """
    SUPPORTED: lowest this year
    no price was lower in the 314 days before the offer
    strongest wording: lowest this year
    """
}

test "a cheaper offer that's on the price list too is reported once" {
  var planned = shop.plan(shop.offer("small", 200, ["lowest this year"]))
  planned.offers.push(Offer { ..shop.offer("small", 99), id: "flash" })
  var campaign = Campaign.new(planned)
  shop.sell(edit campaign, "small", 1, 10, 400)
  campaign.history.read_prices(prices_header + "small,tmall,2027-01-11,2027-01-12,99,,")
  expect verdicts(campaign) == ["overstated, small tmall 11-12"]
}

// The price list has ¥300 with ¥200 off during the offer, and one unit may be too few for that.
fn with_listed_coupon(only: Offer, minimum_spend: Int = 500, channel: Str = "tmall") -> Campaign {
  stocked(plan([only]), "serum-30,{channel},2027-11-11,2027-11-12,300,200,{minimum_spend}")
}

test "an offer isn't the lowest if some of its units cost less each with a listed coupon" {
  (planned, percent) = each((several(2, 540), "10"), (several(3, 690), "23.3"))
  claim_text = each(lowest, lowest_of_all)
  campaign = with_listed_coupon(Offer { ..planned, claims: [claim_text] })
  expect finding(campaign).starts_with("OVERSTATED")
  expect finding(campaign).ends_with("strongest wording: {percent}% off")
  expect contradictions(campaign) == ["2027-11-11 to 2027-11-12: serum-30 on tmall, as low as ¥200"]
}

test "such a coupon lowers neither the single price nor the price of buying separately" {
  claim_text = each("10% off (vs. buying separately)", "second 20% off")
  expect finding(with_listed_coupon(several(2, 540, [claim_text]))).starts_with("SUPPORTED")
}

test "it's the lowest if it ties, holds too few units, or the coupon's channel doesn't count" {
  campaign = each(
    with_listed_coupon(several(2, 400, [lowest])),
    with_listed_coupon(several(1, 250, [lowest])),
    with_listed_coupon(several(2, 540, [lowest]), channel: "jd"),
    with_listed_coupon(several(2, 540, [lowest]), 601),
    with_listed_coupon(several(3, 700, [lowest]), 601),
  )
  expect finding(campaign).starts_with("SUPPORTED")
}

test "the coupon is taken off once, and the unit price is rounded down" {
  campaign = with_listed_coupon(several(3, 720, [lowest]), 601)
  expect finding(campaign).starts_with("OVERSTATED")
  expect contradictions(campaign)
    == ["2027-11-11 to 2027-11-12: serum-30 on tmall, as low as ¥233.33"]
}
