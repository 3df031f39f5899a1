// Cases from the Singles' Day campaign, with offers of several units and offers with gifts.
import ./campaign { Offer }
import ./coupons { Coupon }
import ./testing/helpers { refusal }
import ./testing/november {
  earlier, forty_off, judged, judged_with_samples_at_half, lowest, lowest_of_all, offer,
  pair_for_300, plan, several, stocked, with_gifts, with_six_samples,
}
import ./testing/reports { contradictions }

test "several units are the lowest by their unit price" {
  expect judged([several(2, each(300, 600, 600.01), [lowest])]).starts_with("SUPPORTED")
  expect judged([several(2, 600.02, [lowest])]).starts_with("OVERSTATED")
}

test "an earlier offer is history at its unit price, and an equal deal ties with it" {
  three = earlier(several(3, 400))
  expect judged([offer("serum-30", 150, [lowest]), three]) == """
    OVERSTATED: lowest this year
    there was a lower price in the 314 days before the offer
    contradicted by 2027-11-05 to 2027-11-06: serum-30 on tmall, as low as ¥133.33
    strongest wording: none
    """

  equal = each(several(3, 400, [lowest]), several(6, 800, [lowest]))
  expect judged([equal, three]).starts_with("SUPPORTED")
}

test "a basket's coupon is shared out before the price is divided, and only in history" {
  coupon = Coupon { amount: 100, minimum_spend: 800, audience: :everyone }
  pair = Offer { ..several(2, 400), coupons: [coupon] }
  one = offer("serum-30", 200, [lowest])
  expect contradictions(stocked(plan([one, pair, earlier(pair)])))
    == ["2027-11-05 to 2027-11-06: serum-30 on tmall, as low as ¥175"]
}

test "a unit price may round down to nothing" {
  expect judged([several(2, 0.01, [lowest])]).starts_with("SUPPORTED")
  expect contradictions(stocked(plan([
    offer("serum-30", 0.01, [lowest]),
    earlier(several(2, 0.01)),
  ]))) == ["2027-11-05 to 2027-11-06: serum-30 on tmall, as low as ¥0"]
}

test "a saving speaks of all the units together" {
  claim_text = each("half price", "¥300 off", "was ¥600", "worth ¥600", lowest)
  found = judged([pair_for_300(claim_text)])
  expect found.starts_with("SUPPORTED") and found.ends_with("wording: {claim_text}")
}

test "against buying separately, several units count at the lowest price of one alone" {
  pair = several(2, 300, ["half price (vs. buying separately)"])
  expect judged([pair, offer("serum-30", 200), Offer { ..several(2, 100), id: "rival" }]) == """
    OVERSTATED: half price (vs. buying separately)
    2 x serum-30: price during the offer ¥200
    compared with ¥400
    contradicted by 2027-11-11 to 2027-11-12: serum-30 on tmall, as low as ¥200
    strongest wording: 25% off (vs. buying separately)
    """
}

test "two units lower an item of a set only if the set's offer holds at least two" {
  (set, verdict, total, percent) = each(
    (several(1, 300, [forty_off], "duo"), "SUPPORTED", 500, "40"),
    (several(2, 600, [forty_off], "duo"), "OVERSTATED", 700, "14.2"),
    (several(3, 900, [forty_off], "duo"), "OVERSTATED", 1050, "14.2"),
    (several(1, 270, [forty_off], "twin"), "OVERSTATED", 300, "10"),
  )
  found = judged([set, several(2, 300)])
  expect found.starts_with(verdict) and found.contains("compared with ¥{total}\n")
  expect found.ends_with("wording: {percent}% off (vs. buying separately)")
}

test "too many units to value are refused" {
  huge = several(Int.max_value(), 300, [forty_off], each("serum-30", "twin"))
  expect refusal(() => judged([huge])) == "offer {huge.id}: a value is too large to work out"
}

test "what an offer is worth takes in its gifts, if they have a value" {
  worth = with_six_samples("worth ¥450")
  expect judged_with_samples_at_half([worth]) == """
    SUPPORTED: worth ¥450
    serum-30: comparison price ¥300
    6 x serum-5: 5ml at 50% of the unit price of serum-30 (¥300 for 30ml)
    compared with ¥450
    strongest wording: worth ¥450
    """
  expect judged([worth]).starts_with("UNPROVEN") and judged([worth]).ends_with("worth ¥300")
}

test "gifts count once for all the units, whatever the qualifier" {
  qualifier = each("", "(vs. buying separately)", "(unit price vs. 30ml)")
  samples = with_gifts(several(2, 40, ["worth ¥250 {qualifier}"], "serum-5"), 1, "cream-50")
  found = judged_with_samples_at_half([samples])
  expect found.starts_with("SUPPORTED") and found.contains("compared with ¥250\n")
}

test "no other saving counts the gifts" {
  claim_text = each("10% off", "¥1 off", "was ¥301", "10% off (vs. buying separately)")
  found = judged_with_samples_at_half([with_six_samples(claim_text)])
  expect found.starts_with("OVERSTATED") and found.contains("compared with ¥300\n")
  expect found.ends_with("wording: none")
}

test "a gift doesn't bring a set up to another offer's units" {
  duo = with_gifts(offer("duo", 300, [forty_off]), 1, "serum-30")
  expect judged([duo, several(2, 300)]).contains("compared with ¥500\n")
}

test "gifts change no product's price" {
  serum = with_gifts(offer("serum-30", each(300, 100)), 1, "cream-50")
  expect judged([offer("cream-50", 180, [lowest]), serum, earlier(serum)]).starts_with("SUPPORTED")
  expect judged([with_six_samples(each(lowest, lowest_of_all), 300.01)]).starts_with("OVERSTATED")
}
