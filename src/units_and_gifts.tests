// Cases from the Singles' Day campaign, with offers of several units and offers with gifts.
import ./calendar { Count }
import ./campaign { Offer }
import ./coupons { Coupon }
import ./helpers { date }
import ./money { Price }
import ./shop { finding }
import ./singles_day { contradictions, lowest_of_all, offer, plan, stocked }

pub fn several(units: Count, price: Price, claims: [Text] = [], sku: Str = "serum-30") -> Offer {
  Offer { ..offer(sku, price, claims), id: "{units} of {sku}", units }
}

pub fn judged(offers: [Offer]) -> Text { finding(stocked(plan(offers))) }

fn earlier(planned: Offer) -> Offer {
  Offer { ..planned, id: "earlier", from: date("2027-11-05"), to: date("2027-11-06") }
}

const lowest: Str = "lowest this year"

test "several units are the lowest by their unit price" {
  expect judged([several(2, each(300, 600, 600.01), [lowest])]).starts_with("SUPPORTED")
  expect judged([several(2, 600.02, [lowest])]).starts_with("OVERSTATED")
}

test "one unit isn't the lowest beside two that cost less each" {
  expect judged([offer("serum-30", 200, [lowest]), several(2, 300)]) == """
    OVERSTATED: lowest this year
    no price was lower in the 314 days before the offer
    contradicted by 2027-11-11 to 2027-11-12: serum-30 on tmall, as low as ¥150
    strongest wording: 33.3% off
    """
}

test "an earlier offer is history at its unit price, and an equal deal ties with it" {
  three = earlier(several(3, 400))
  expect judged([offer("serum-30", 150, [lowest]), three]) == """
    OVERSTATED: lowest this year
    there was a lower price in the 314 days before the offer
    contradicted by 2027-11-05 to 2027-11-06: serum-30 on tmall, as low as ¥133.33
    strongest wording: none
    """

  equal = each(several(3, 400, [lowest]), several(6, 800, [lowest]))
  expect judged([equal, three]).starts_with("SUPPORTED")
}

test "a basket's coupon is shared out before the price is divided, and only in history" {
  coupon = Coupon { amount: 100, minimum_spend: 800, audience: :everyone }
  pair = Offer { ..several(2, 400), coupons: [coupon] }
  one = offer("serum-30", 200, [lowest])
  expect contradictions(stocked(plan([one, pair, earlier(pair)])))
    == ["2027-11-05 to 2027-11-06: serum-30 on tmall, as low as ¥175"]
}

test "a unit price may round down to nothing" {
  expect judged([several(2, 0.01, [lowest])]).starts_with("SUPPORTED")
  expect contradictions(stocked(plan([
    offer("serum-30", 0.01, [lowest]),
    earlier(several(2, 0.01)),
  ]))) == ["2027-11-05 to 2027-11-06: serum-30 on tmall, as low as ¥0"]
}

test "lowest of all sizes goes by the unit prices of both offers" {
  pair = several(2, 300, [lowest_of_all])
  expect judged([pair, several(4, 100, sku: "serum-5")]).starts_with("SUPPORTED")
  expect contradictions(stocked(plan([pair, several(4, 99.99, sku: "serum-5")])))
    == ["2027-11-11 to 2027-11-12: serum-5 on tmall, as low as ¥24.99"]
}
