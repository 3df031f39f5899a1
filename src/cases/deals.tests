// Cases for each kind of deal.
import ../campaign { Offer, Plan }
import ../catalog { Product }
import ../testing/helpers { size }
import ../testing/november {
  after_rise, cream_sale, judged, judged_with_samples_at_half, offer, pair_for_300, plan,
  sample_sold, serum_sale, several, stocked, with_gifts, with_six_samples,
}
import ../testing/reports { contradictions, finding }
import ../testing/shop

test "two for the price of one is buy 1 get 1 free, and no more" {
  expect judged([pair_for_300("买一送一")]) == """
    SUPPORTED: 买一送一
    serum-30: comparison price ¥300
    single price ¥300
    strongest wording: 买1送1
    """
  expect judged([pair_for_300("buy 1 get 2 free")]) == """
    OVERSTATED: buy 1 get 2 free
    the offer holds only 2 units
    strongest wording: buy 1 get 1 free
    """
}

test "a unit that costs one fen isn't free" {
  expect judged([several(2, 300.01, ["买一送一"])]) == """
    OVERSTATED: 买一送一
    serum-30: comparison price ¥300
    single price ¥300, at which the offer costs too much
    contradicted by 2027-10-12 to 2027-11-10: serum-30 on tmall, as low as ¥300
    strongest wording: 5.01折
    """
}

test "a brief rise doesn't pay for the free unit" {
  expect finding(after_rise(several(2, 400, ["buy 1 get 1 free"]))) == """
    OVERSTATED: buy 1 get 1 free
    serum-30: comparison price ¥300
    single price ¥300, at which the offer costs too much
    contradicted by 2027-10-12 to 2027-11-07: serum-30 on tmall, as low as ¥300
    strongest wording: 33.3% off
    """

  second = finding(after_rise(several(2, 400, ["第二件半价"])))
  expect second.starts_with("SUPPORTED") and second.ends_with("wording: 第二件3.34折")
}

test "a cheaper unit during the offer sets the single price" {
  one = offer("serum-30", 200)
  expect judged([several(2, 300, ["buy 1 get 1 free"]), one]) == """
    OVERSTATED: buy 1 get 1 free
    serum-30: price during the offer ¥200
    single price ¥200, at which the offer costs too much
    contradicted by 2027-11-11 to 2027-11-12: serum-30 on tmall, as low as ¥200
    strongest wording: half price
    """
  expect judged([several(2, 300, ["second half price"]), one]).starts_with("SUPPORTED")
}

test "the strongest deal has the fewest paid units, or the most off the second" {
  (planned, verdict, strongest) = each(
    (several(4, 600, ["buy 1 get 1 free"]), "OVERSTATED", "buy 2 get 2 free"),
    (several(12, 301, ["买三送一"]), "SUPPORTED", "买2送10"),
    (several(2, 250, ["second 30% off"]), "SUPPORTED", "second 100% off"),
    (several(2, 450.01, ["second half price"]), "OVERSTATED", "second 49.9% off"),
    (several(2, 600, ["second half price"]), "OVERSTATED", "none"),
    (several(1, 150, ["second half price"]), "OVERSTATED", "half price"),
  )
  found = judged([planned])
  expect found.starts_with(verdict) and found.ends_with("wording: {strongest}")
}

test "without a comparison price a deal is unproven, whatever one costs during the offer" {
  var planned = plan([several(2, 300, ["buy 1 get 1 free"]), offer("serum-30", 200)])
  shop.tmall(edit planned).other_channels = ["jd"]
  expect finding(stocked(planned, "serum-30,jd,2027-10-14,2027-11-10,300,,")) == """
    UNPROVEN: buy 1 get 1 free
    serum-30: no value, as records are missing
    no record for 2027-10-12 to 2027-10-13: serum-30 on jd
    strongest wording: none
    """
}

test "no deal holds while a coupon makes one unit free" {
  pair = several(2, 300, [each("buy 1 get 1 free", "second 1% off")])
  found = finding(stocked(plan([pair]), "serum-30,tmall,2027-11-12,2027-11-12,300,300,"))
  expect found.starts_with("OVERSTATED") and found.ends_with("wording: half price")
}

test "samples make up a free amount, though they have no value" {
  expect judged([with_six_samples("买30ml送30ml")]).starts_with("SUPPORTED")
  expect judged([with_six_samples("买30ml送35ml")]) == """
    OVERSTATED: 买30ml送35ml
    the offer holds only 60ml of its line
    strongest wording: 买30ml送30ml
    """
}

test "some or all of the units have to make exactly the amount that's bought" {
  bought = each("15ml", "45ml", "90ml", "30g")
  pair = with_gifts(several(2, 600, ["buy {bought} get {bought} free"]), 30, "serum-5")
  expect judged([pair]).lines()[1..] == [
    "no number of the offer's units makes exactly {bought}",
    "strongest wording: buy 60ml get 150ml free",
  ]
}

const thirty_free: Str = "buy 30ml get 30ml free"

fn with_cream(claim_text: Str) -> Plan {
  plan([with_gifts(offer("serum-30", 300, [claim_text]), 1, "cream-50")])
}

test "a gift of another line is no part of the amount, with a single price or without" {
  expect finding(stocked(with_cream(thirty_free), sales: each(serum_sale, ""))) == """
    OVERSTATED: buy 30ml get 30ml free
    the offer holds only 30ml of its line
    strongest wording: none
    """
}

test "a product with no line counts just its own units" {
  var planned = plan([with_gifts(several(2, 300, [thirty_free]), 1, "cream-50")])
  for sku in ["serum-30", "cream-50"] { planned.products[sku] = Product { size: size("30ml") } }
  expect finding(stocked(planned)).ends_with("wording: {thirty_free}")
}

test "an offer's own price isn't listed against it" {
  flash = Offer { ..offer("serum-30", 200), id: "flash" }
  expect contradictions(stocked(plan([with_six_samples(thirty_free, 250), flash])))
    == ["2027-11-11 to 2027-11-12: serum-30 on tmall, as low as ¥200"]
}

test "a row of the price list that repeats an offer's own price isn't listed against it" {
  rows = """
    serum-30,tmall,2027-11-11,2027-11-12,250,,
    serum-30,tmall,2027-11-11,2027-11-12,200,,
    """
  expect contradictions(stocked(plan([with_six_samples(thirty_free, 250)]), rows))
    == ["2027-11-11 to 2027-11-12: serum-30 on tmall, as low as ¥200"]
}

test "another offer at the same price is listed, in the offer's own place" {
  campaign = stocked(plan([
    with_six_samples(thirty_free, 250),
    several(1, 200),
    Offer { ..offer("serum-30", 250), id: "same" },
  ]))
  expect finding(campaign).starts_with("OVERSTATED")
  expect finding(campaign).ends_with("wording: 16.6% off")
  expect contradictions(campaign) == [
    "2027-11-11 to 2027-11-12: serum-30 on tmall, as low as ¥250",
    "2027-11-11 to 2027-11-12: serum-30 on tmall, as low as ¥200",
  ]
}

test "gifts that were never sold are worth something only under the platform's rule" {
  samples = with_six_samples("赠品价值300元")
  expect judged([samples]).starts_with("UNPROVEN") and judged([samples]).ends_with("wording: none")
  expect judged_with_samples_at_half([samples]) == """
    OVERSTATED: 赠品价值300元
    serum-30: comparison price ¥300
    single price ¥300
    6 x serum-5: 5ml at 50% of the unit price of serum-30 (¥300 for 30ml)
    gifts valued at ¥150
    contradicted by 2027-10-12 to 2027-11-10: serum-30 on tmall, as low as ¥300
    strongest wording: 赠品价值150元
    """
}

test "gifts aren't free if the price has gone up for them" {
  claim_text = each("买30ml送30ml", "赠品价值150元", "赠品价值300元")
  found = judged_with_samples_at_half([with_six_samples(claim_text, 320)])
  expect found.starts_with("OVERSTATED") and found.ends_with("wording: none")
  expect found.count("contradicted by") == 1
  expect judged([with_six_samples(claim_text, 320)]).starts_with("OVERSTATED")
}

test "gifts with a value need a single price to be free, but not to fall short" {
  planned = with_cream("free gifts worth ¥200")
  expect finding(stocked(planned)).starts_with("SUPPORTED")
  expect finding(stocked(planned, sales: cream_sale)).starts_with("UNPROVEN")
  expect contradictions(stocked(with_cream("free gifts worth ¥200.01"), sales: cream_sale))
    == ["2027-10-12 to 2027-11-10: cream-50 on tmall, as low as ¥200"]
}

test "a gift with no value matters only if the others fall short" {
  (worth, verdict) = each(("200", "SUPPORTED"), ("200.01", "UNPROVEN"))
  both = with_gifts(with_six_samples("free gifts worth ¥{worth}"), 1, "cream-50")
  found = finding(stocked(plan([both]), sales: sample_sold))
  expect found.starts_with(verdict) and found.ends_with("wording: free gifts worth ¥200")
  expect found.contains("no record for 2027-10-12 to 2027-11-10: serum-5")
    == (verdict == "UNPROVEN")
}

test "an offer's own units aren't gifts" {
  expect judged([several(2, 300, ["free gifts worth ¥300"])]) == """
    OVERSTATED: free gifts worth ¥300
    the offer has no gifts to value
    strongest wording: half price
    """
}
