import ./testing/helpers { january, refusal }
import ./testing/shop

fn refusal_after(change: fn(edit Plan)) -> Text {
  var plan = shop.plan(shop.offer("small", 100))
  change(edit plan)
  refusal(() => Campaign.new(plan))
}

test "a plan that doesn't hang together is refused" {
  expect refusal_after(plan => plan.offers[0].sku = "smol")
    == "offer sale: smol isn't one of the products"
  expect refusal_after(plan => plan.offers[0].platform = "jd")
    == "offer sale: jd isn't one of the platforms"
  expect refusal_after(plan => plan.offers[0].to = january(10))
    == "offer sale: it ends before it starts"
  expect refusal_after(plan => plan.offers.push(shop.offer("large", 9)))
    == "offer sale: another offer has that id"
  expect refusal_after(plan => plan.offers[0].coupons = [
    Coupon { amount: 100, audience: :everyone },
  ]) == "offer sale: its coupons leave nothing to pay"
  expect refusal_after(plan => plan.offers[0].coupons = [
    Coupon { amount: 100.01, audience: :everyone },
  ]) == "offer sale: its coupons come to more than its price"
  expect refusal_after(plan => shop.tmall(edit plan).other_channels = ["JD"])
    == "platform tmall: JD isn't one of the channels"
  expect refusal_after(plan => shop.tmall(edit plan).comparison.lookback_days = 999_999)
    == "offer sale: lookback_days goes back before the calendar begins"
}

test "a misspelled field is refused" {
  source = `{"channels": [], "platforms": {}, "products": {"a": {"smaple": true}}, "offers": []}`
  expect refusal(() => Campaign.from_json(source)).contains("smaple")
}

test "a basket's coupon lowers an offer's price as history, but not what it may advertise" {
  var plan = shop.plan(shop.offer("small", 200))
  plan.offers[0].coupons = [
    Coupon { amount: 10, audience: :everyone },
    Coupon { amount: 30, minimum_spend: 300, audience: :everyone },
    Coupon { amount: 99, audience: :members },
  ]
  campaign = Campaign.new(plan)
  expect campaign.promotions[0].pay == 190

  days = campaign.history.days("small", ["tmall"], Window { first: january(12), end: january(14) })
  expect days[0].price == 170 and days[0].sales == 0 and days[1].price is none
}
