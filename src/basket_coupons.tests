// Cases in which the price list has a coupon during the offer, and one unit may be too few for it.
import ./campaign { Campaign, Offer }
import ./shop { finding }
import ./singles_day { contradictions, lowest_of_all, plan, stocked }
import ./units_and_gifts { several }

const lowest: Str = "lowest this year"

fn beside_coupon(only: Offer, minimum_spend: Int = 500, channel: Str = "tmall") -> Campaign {
  stocked(plan([only]), "serum-30,{channel},2027-11-11,2027-11-12,300,200,{minimum_spend}")
}

test "an offer isn't the lowest if some of its units cost less each with a listed coupon" {
  (planned, percent) = each((several(2, 540), "10"), (several(3, 690), "23.3"))
  claim_text = each(lowest, lowest_of_all)
  campaign = beside_coupon(Offer { ..planned, claims: [claim_text] })
  expect finding(campaign).starts_with("OVERSTATED")
  expect finding(campaign).ends_with("strongest wording: {percent}% off")
  expect contradictions(campaign) == ["2027-11-11 to 2027-11-12: serum-30 on tmall, as low as ¥200"]
}

test "such a coupon lowers neither the single price nor the price of buying separately" {
  claim_text = each("10% off (vs. buying separately)", "second 20% off")
  expect finding(beside_coupon(several(2, 540, [claim_text]))).starts_with("SUPPORTED")
}

test "it's the lowest if it ties, holds too few units, or the coupon's channel doesn't count" {
  campaign = each(
    beside_coupon(several(2, 400, [lowest])),
    beside_coupon(several(1, 250, [lowest])),
    beside_coupon(several(2, 540, [lowest]), channel: "jd"),
    beside_coupon(several(2, 540, [lowest]), 601),
    beside_coupon(several(3, 700, [lowest]), 601),
  )
  expect finding(campaign).starts_with("SUPPORTED")
}

test "the coupon is taken off once, and the unit price is rounded down" {
  campaign = beside_coupon(several(3, 720, [lowest]), 601)
  expect finding(campaign).starts_with("OVERSTATED")
  expect contradictions(campaign)
    == ["2027-11-11 to 2027-11-12: serum-30 on tmall, as low as ¥233.33"]
}
