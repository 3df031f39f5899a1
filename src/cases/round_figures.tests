// Cases on a platform that asks for round figures.
import ../audit
import ../campaign { Offer, Plan, Platform }
import ../catalog { Product }
import ../coupons { Coupon }
import ../money { Price }
import ../report
import ../testing/helpers { size }
import ../testing/november {
  offer, plan, serum_sale, several, stocked, with_gifts, with_six_samples,
}
import ../testing/reports { finding }
import ../testing/shop

fn rounding(offers: [Offer]) -> Plan {
  var planned = plan(offers)
  shop.tmall(edit planned).round_figures = true
  planned
}

// The first claim's verdict and strongest wording.
fn answer(planned: Plan, more_prices: Str = "") -> Text {
  reviews = audit.review(stocked(planned, more_prices))
  first = reviews[0].findings[0]
  "{first.judgment.verdict.name}: {first.strongest_wording else "none"}"
}

test "a percentage is rounded down to a whole one, whatever the claim's own figure" {
  (claim_text, expected) = each(
    ("half price", "overstated: 33% off"),
    ("半价", "overstated: 6.7折"),
    ("33.3% off", "supported: 33% off"),
    ("33.4% off", "overstated: 33% off"),
    ("lowest in 30 days", "supported: lowest this year"),
  )
  expect answer(rounding([offer("serum-30", 200, [claim_text])])) == expected
}

test "a figure isn't rounded up, however near the next one is" {
  (claim_text, expected) =
    each(("half price", "49% off"), ("半价", "5.1折"), ("¥150 off", "¥149 off"))
  expect answer(rounding([offer("serum-30", 150.01, [claim_text])])) == "overstated: {expected}"
}

const serum_at_299_25: Str = "serum-30,tmall,2027-01-01,2027-11-10,299.25,,"

test "an amount is in whole yuan, but the price that it's compared with isn't" {
  (claim_text, expected) =
    each(("¥120 off", "¥100 off"), ("原价399元", "原价299元"), ("worth ¥399", "worth ¥299"))
  planned = rounding([offer("serum-30", 199, [claim_text])])
  sale = "serum-30,tmall,2027-11-02,299.25,50,,,,everyone"
  expect finding(stocked(planned, serum_at_299_25, sale)) == """
    OVERSTATED: {claim_text}
    serum-30: comparison price ¥299.25
    compared with ¥299.25
    contradicted by 2027-10-12 to 2027-11-10: serum-30 on tmall, as low as ¥299.25
    strongest wording: {expected}
    """
}

test "a percentage that comes to 50 is half price, with its qualifier" {
  (claim_text, expected) = each(
    ("60% off (vs. buying separately)", "overstated: half price (vs. buying separately)"),
    ("今年最低价", "unproven: 半价（对比单买）"),
  )
  expect answer(rounding([offer("duo", 249, [claim_text])])) == expected
}

test "a saving that would come to nothing keeps its exact figure" {
  (claim_text, expected) =
    each(("10% off", "0.1% off"), ("9折", "9.99折"), ("¥10 off", "¥0.35 off"))
  expect answer(rounding([offer("serum-30", 299.65, [claim_text])])) == "overstated: {expected}"
}

test "an amount under a yuan keeps its kind, though a whole percentage would hold" {
  (claim_text, expected) =
    each(("¥10 off", "¥0.6 off"), ("was ¥10", "was ¥0.9"), ("worth ¥10", "worth ¥0.9"))
  row = "serum-30,tmall,2027-11-01,2027-11-01,0.90,,"
  expect answer(rounding([offer("serum-30", 0.30, [claim_text])]), row) == "overstated: {expected}"
}

fn pair_after_coupon(pay: Price, claim_text: Str) -> Text {
  coupon = Coupon { amount: 10, audience: :everyone }
  pair = Offer { ..several(2, pay + 10, [claim_text]), coupons: [coupon] }
  answer(rounding([pair]), serum_at_299_25)
}

test "a round former price has to be above all that's paid, but a worth needn't be" {
  expect pair_after_coupon(597.99, "was ¥600") == "overstated: was ¥598"
  expect pair_after_coupon(each(598, 598.49), "was ¥600") == "overstated: was ¥598.5"
  expect pair_after_coupon(598.50, "was ¥600") == "overstated: none"
  expect pair_after_coupon(598.49, "worth ¥600") == "overstated: worth ¥598"
}

test "each offer goes by its own platform's setting" {
  on_tmall = offer("serum-30", 200, ["半价"])
  var planned = rounding([on_tmall, Offer { ..on_tmall, id: "other", platform: "jd" }])
  unset = Platform { comparison: shop.tmall(planned).comparison }
  planned.platforms["jd"] = each(
    unset,
    Platform { ..unset, round_figures: false },
    Platform { ..unset, other_channels: ["tmall"] },
  )
  sales = serum_sale + serum_sale.replace("tmall", "jd")
  sheet =
    report.as_csv(audit.review(stocked(planned, "serum-30,jd,2027-01-01,2027-11-10,300,,", sales)))
  expect sheet.contains(`"tmall","200.00","半价","overstated","6.7折"`)
  expect sheet.contains(`"jd","200.00","半价","overstated","6.67折"`)
}

test "a discount on the second unit is rounded, and so is the percentage that a deal falls back on" {
  (pay, claim_text, expected) = each(
    (Price(407), "第二件半价", "supported: 第二件3.6折"),
    (407, "buy 1 get 1 free", "overstated: 32% off"),
    (448, "第二件3折", "overstated: 第二件半价"),
    (300, "second half price", "supported: second 100% off"),
    (300.01, "第二件半价", "supported: 第二件0.1折"),
    (597, "second half price", "overstated: second 1% off"),
    (597.01, "second half price", "overstated: second 0.9% off"),
  )
  expect answer(rounding([several(2, pay, [claim_text])])) == expected
}

test "what gifts are worth is in whole yuan" {
  (claim_text, expected) = each(
    ("赠品价值300元", "赠品价值100元"),
    ("worth ¥500", "worth ¥400"),
    ("买30ml送35ml", "买30ml送30ml"),
  )
  var planned = rounding([with_six_samples(claim_text)])
  shop.tmall(edit planned).unsold_sample_percent = 33.4
  expect answer(planned) == "overstated: {expected}"
}

test "gifts that are worth less than a yuan keep their exact figure" {
  var planned = rounding([with_six_samples("free gifts worth ¥300", 200)])
  shop.tmall(edit planned).unsold_sample_percent = 0.3
  expect answer(planned) == "overstated: free gifts worth ¥0.9"
}

test "sizes aren't rounded" {
  (offered, expected) = each(
    (with_gifts(offer("serum-30", 300, ["买30ml送9ml"]), 1, "mini"), "买30ml送7.5ml"),
    (offer("serum-30", 200, ["9折（按单价对比7.5ml）"]), "6.7折（按单价对比7.5ml）"),
  )
  var planned = rounding([offered])
  planned.products["mini"] = Product { line: "serum", size: size("7.5ml") }
  shop.tmall(edit planned).compares_sizes = true
  sales = serum_sale + "mini,tmall,2027-11-02,75,50,,,,everyone"
  expect finding(stocked(planned, "mini,tmall,2027-01-01,2027-11-10,75,,", sales))
    .ends_with("wording: {expected}")
}
