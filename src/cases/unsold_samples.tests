// Cases in which a sample that was never sold is valued by the bottles of its line.
import ../testing/helpers { sales_header }
import ../testing/november { Bottle, offer, serum_30, serum_75, two_bottle_plan, with_bottles }
import ../testing/reports { finding }
import ../testing/shop

fn gift_set(bottles: [Bottle]) -> Text {
  finding(with_bottles(two_bottle_plan(offer("sampler", 300, ["worth ¥600"])), bottles))
}

test "a sample has no value while a bottle that we've sold has a day missing" {
  expect gift_set([serum_30, Bottle { ..serum_75, until: "2027-11-09", units: each(50, 19) }])
    == """
      UNPROVEN: worth ¥600
      serum-30: comparison price ¥300
      6 x serum-5: no value, as records are missing
      compared with ¥300
      no record for 2027-11-10: serum-75 on tmall
      strongest wording: worth ¥300
      """
}

test "a cheaper bottle sets a sample's value, however few it sold" {
  expect gift_set([serum_30, Bottle { ..serum_75, units: each(50, 19) }]) == """
    OVERSTATED: worth ¥600
    serum-30: comparison price ¥300
    6 x serum-5: 5ml at the unit price of serum-75 (¥450 for 75ml)
    compared with ¥480
    contradicted by 2027-10-12 to 2027-11-10: serum-30 on tmall, as low as ¥300
    contradicted by 2027-10-12 to 2027-11-10: serum-75 on tmall, as low as ¥450
    strongest wording: worth ¥480
    """
}

test "a bottle that's no cheaper, or was never sold, leaves a sample's value alone" {
  others: List<Bottle> = each(
    [Bottle { ..serum_75, price: 900, units: 19 }],
    [Bottle { ..serum_75, price: 750, units: 19 }],
    [Bottle { ..serum_75, units: 0 }],
    [],
  )
  expect gift_set(others + [serum_30]) == """
    SUPPORTED: worth ¥600
    serum-30: comparison price ¥300
    6 x serum-5: 5ml at the unit price of serum-30 (¥300 for 30ml)
    compared with ¥600
    strongest wording: worth ¥600
    """
}

test "a sample has no value unless some bottle has a comparison price" {
  expect gift_set([Bottle { ..serum_30, units: 19 }, Bottle { ..serum_75, units: 19 }]) == """
    UNPROVEN: worth ¥600
    serum-30: no value, as no price held for 7 days and 20 sales
    6 x serum-5: no value, as no full size to compare it with has a comparison price
    strongest wording: none
    """
}

test "a bottle's missing days are listed once, however many items they leave without a value" {
  bottles = [Bottle { ..serum_30, until: "2027-11-08" }, Bottle { ..serum_75, until: "2027-11-09" }]
  expect gift_set(bottles) == """
    UNPROVEN: worth ¥600
    serum-30: no value, as records are missing
    6 x serum-5: no value, as records are missing
    no record for 2027-11-09 to 2027-11-10: serum-30 on tmall
    no record for 2027-11-10: serum-75 on tmall
    strongest wording: none
    """
}

fn sample_alone(claim_text: Str, large: Bottle) -> Text {
  var planned = two_bottle_plan(offer("serum-5", 25, [claim_text]))
  shop.tmall(edit planned).compares_sizes = true
  finding(with_bottles(planned, [serum_30, large]))
}

test "a claim that names a size goes by that size's comparison price alone" {
  thin = each(Bottle { ..serum_75, units: 19 }, Bottle { ..serum_75, until: "2027-11-09" })
  expect sample_alone("half price (unit price vs. 30ml)", thin).starts_with("SUPPORTED")
  expect sample_alone("10% off (unit price vs. 75ml)", thin) == """
    UNPROVEN: 10% off (unit price vs. 75ml)
    serum-5: no value, as no full size to compare it with has a comparison price
    strongest wording: none
    """
}

test "thin records don't get a dearer size suggested for a sample" {
  thin = each(Bottle { ..serum_75, units: 19 }, Bottle { ..serum_75, until: "2027-11-09" })
  text = each("half price", "10% off (unit price vs. 75ml)", "10% off (unit price vs. 1ml)")
  expect sample_alone(text, serum_75).ends_with("wording: 16.6% off (unit price vs. 75ml)")
  expect sample_alone(text, thin).ends_with("wording: none")
}

test "a sample that a coupon made free hasn't been sold" {
  terms = each("0,1,,,", "9.90,1,,9.90,", "9.90,1,,10,")
  var planned = two_bottle_plan(offer("serum-5", 25, ["worth ¥50 (unit price vs. 30ml)"]))
  shop.tmall(edit planned).compares_sizes = true
  shop.tmall(edit planned).unsold_sample_percent = none
  var campaign = with_bottles(planned, [serum_30])
  campaign.history.read_sales("{sales_header}serum-5,tmall,2027-03-01,{terms},everyone")
  expect finding(campaign) == """
    UNPROVEN: worth ¥50 (unit price vs. 30ml)
    serum-5: no value, as it's a sample that was never sold, and the platform has no rule for those
    strongest wording: none
    """
}
