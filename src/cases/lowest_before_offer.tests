// Cases in which "lowest" turns on the days before the offer, for one size or for all of them.
import ../campaign { Offer, Plan }
import ../coupons { Coupon }
import ../testing/helpers { prices_header, sales_header }
import ../testing/november {
  Bottle, earlier, judged, lowest, lowest_of_all, offer, plan, sample_sold, serum_30, serum_75,
  several, stocked, two_bottle_plan, usual_sales, with_bottles,
}
import ../testing/reports { contradictions, finding }
import ../testing/shop

test "several units are the lowest by their unit price" {
  expect judged([several(2, each(300, 600, 600.01), [lowest])]).starts_with("SUPPORTED")
  expect judged([several(2, 600.02, [lowest])]).starts_with("OVERSTATED")
}

test "an earlier offer is history at its unit price, and an equal deal ties with it" {
  three = earlier(several(3, 400))
  expect judged([offer("serum-30", 150, [lowest]), three]) == """
    OVERSTATED: lowest this year
    there was a lower price in the 314 days before the offer
    contradicted by 2027-11-05 to 2027-11-06: serum-30 on tmall, as low as ¥133.33
    strongest wording: none
    """

  equal = each(several(3, 400, [lowest]), several(6, 800, [lowest]))
  expect judged([equal, three]).starts_with("SUPPORTED")
}

test "a basket's coupon is shared out before the price is divided, and only in history" {
  coupon = Coupon { amount: 100, minimum_spend: 800, audience: :everyone }
  pair = Offer { ..several(2, 400), coupons: [coupon] }
  one = offer("serum-30", 200, [lowest])
  expect contradictions(stocked(plan([one, pair, earlier(pair)])))
    == ["2027-11-05 to 2027-11-06: serum-30 on tmall, as low as ¥175"]
}

test "a unit price may round down to nothing" {
  expect judged([several(2, 0.01, [lowest])]).starts_with("SUPPORTED")
  expect contradictions(stocked(plan([
    offer("serum-30", 0.01, [lowest]),
    earlier(several(2, 0.01)),
  ]))) == ["2027-11-05 to 2027-11-06: serum-30 on tmall, as low as ¥0"]
}

fn serum_alone(claim_text: Str = lowest_of_all) -> Plan {
  plan([offer("serum-30", 150, [claim_text])])
}

test "a bottle isn't the lowest of all sizes if its sample sold for less by unit" {
  expect finding(stocked(serum_alone(), sales: sample_sold)) == """
    OVERSTATED: lowest this year (unit price of all sizes)
    there was a lower price in the 314 days before the offer
    contradicted by 2027-10-01: serum-5 on tmall, as low as ¥9.9
    strongest wording: lowest in 40 days (unit price of all sizes)
    """
  expect finding(stocked(serum_alone("lowest this year"), sales: sample_sold))
    .starts_with("SUPPORTED")
}

test "a sample that's no cheaper, a private deal or a free gift doesn't contradict it" {
  terms = each("25,3,,,,everyone", "9.90,3,,,,new_customers", "0,3,,,,everyone")
  sales = "{usual_sales}serum-5,tmall,2027-10-01,{terms}"
  expect finding(stocked(serum_alone(), sales: sales)) == """
    SUPPORTED: lowest this year (unit price of all sizes)
    no price was lower in the 314 days before the offer
    strongest wording: lowest this year (unit price of all sizes)
    """
}

test "a sample's sales aren't a stretch for a bottle that was never sold" {
  row = "serum-5,tmall,2027-01-01,2027-11-10,50,,"
  expect finding(stocked(serum_alone(), row, "serum-5,tmall,2027-11-02,50,50,,,,everyone")) == """
    UNPROVEN: lowest this year (unit price of all sizes)
    no price held for 7 days and 20 sales in the 314 days before the offer
    strongest wording: none
    """
}

test "a sample that's itself on offer still needs a record of every day" {
  found = finding(stocked(plan([offer("serum-5", 9.90, [lowest_of_all])])))
  expect found.starts_with("UNPROVEN")
  expect found.contains("no record for 2027-01-01 to 2027-11-10: serum-5 on tmall")
}

test "another bottle's sales don't make a rise that sold nothing a period to be lowest in" {
  var campaign = with_bottles(
    two_bottle_plan(offer("serum-30", 170, ["lowest in 7 days (unit price of all sizes)"])),
    [Bottle { ..serum_30, price: 150, until: "2027-11-03" }, serum_75],
  )
  campaign.history.read_prices(prices_header + "serum-30,tmall,2027-11-04,2027-11-10,399,,")
  campaign.history.read_sales(sales_header + "serum-75,tmall,2027-11-05,450,50,,,,everyone")
  expect finding(campaign) == """
    UNPROVEN: lowest in 7 days (unit price of all sizes)
    no price held for 7 days and 20 sales in the 7 days before the offer
    strongest wording: none
    """
}

test "only a size that was never sold may rely on another's sales to be lowest of all sizes" {
  (units, verdict) = each((0, "SUPPORTED"), (1, "UNPROVEN"), (19, "UNPROVEN"), (20, "SUPPORTED"))
  planned = two_bottle_plan(offer("serum-75", 400, ["lowest this year (unit price of all sizes)"]))
  expect finding(with_bottles(planned, [serum_30, Bottle { ..serum_75, units }]))
    .starts_with(verdict)
}

test "of two channels that tie for a day's price, the one whose row came first is named" {
  (first, second) = each(("jd", "tmall"), ("tmall", "jd"))
  var planned = plan([offer("serum-30", 255, [lowest])])
  shop.tmall(edit planned).other_channels = ["jd"]
  sales = usual_sales + """
    serum-30,tmall,2027-11-05,260,1,,,,everyone
    serum-30,{first},2027-11-05,250,1,,,,everyone
    serum-30,{second},2027-11-05,250,1,,,,everyone
    """
  campaign = stocked(planned, "serum-30,jd,2027-01-01,2027-11-10,300,,", sales)
  expect finding(campaign).starts_with("OVERSTATED")
  expect contradictions(campaign) == ["2027-11-05: serum-30 on {first}, as low as ¥250"]
}
