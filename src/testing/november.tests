// The campaign that most cases start from. Its offers run on tmall on 11 and 12 November 2027, and
// tmall looks back 30 days for a price that held for 7 days and 20 sales.
import ../calendar { Count }
import ../campaign { Campaign, Offer, Plan, Platform }
import ../catalog { Product }
import ../comparison { Rule }
import ../coupons { Coupon }
import ../money { Price }
import ./helpers { date, prices_header, sales_header, size }
import ./reports { finding }
import ./shop

pub const lowest: Str = "lowest this year"
pub const lowest_of_all: Str = "lowest this year (unit price of all sizes)"
pub const forty_off: Str = "40% off (vs. buying separately)"

pub fn offer(sku: Str, price: Price, claims: [Text] = []) -> Offer {
  from = date("2027-11-11")
  to = date("2027-11-12")
  Offer { id: sku, sku, platform: "tmall", from, to, price, claims }
}

pub fn several(units: Count, price: Price, claims: [Text] = [], sku: Str = "serum-30") -> Offer {
  Offer { ..offer(sku, price, claims), id: "{units} of {sku}", units }
}

// Two for ¥300, with or without a coupon.
pub fn pair_for_300(claim_text: Str) -> Offer {
  coupon = Coupon { amount: 30, minimum_spend: 320, audience: :everyone }
  each(several(2, 300, [claim_text]), Offer { ..several(2, 330, [claim_text]), coupons: [coupon] })
}

pub fn with_gifts(planned: Offer, count: Count, sku: Str) -> Offer {
  var given = planned
  given.gifts[sku] = count
  given
}

pub fn with_six_samples(claim_text: Str, price: Price = 300) -> Offer {
  with_gifts(offer("serum-30", price, [claim_text]), 6, "serum-5")
}

// The same offer, on 5 and 6 November.
pub fn earlier(planned: Offer) -> Offer {
  Offer { ..planned, id: "earlier", from: date("2027-11-05"), to: date("2027-11-06") }
}

pub fn plan(offers: [Offer]) -> Plan {
  rule = Rule { lookback_days: 30, minimum_days: 7, minimum_sales: 20, basis: :lowest }
  Plan {
    channels: ["tmall", "jd"],
    platforms: Map.of_pairs([("tmall", Platform { comparison: rule })]),
    products: Map.of_pairs([
      ("serum-30", Product { line: "serum", size: size("30ml") }),
      ("serum-5", Product { line: "serum", size: size("5ml"), is_sample: true }),
      ("cream-50", Product { line: "cream", size: size("50g") }),
      ("duo", Product { contents: Map.of_pairs([("serum-30", 1), ("cream-50", 1)]) }),
      ("twin", Product { contents: Map.of_pairs([("serum-30", 2)]) }),
    ]),
    offers,
  }
}

pub const serum_sale: Str = "serum-30,tmall,2027-11-02,300,50,,,,everyone\n"
pub const cream_sale: Str = "cream-50,tmall,2027-11-02,200,50,,,,everyone\n"
pub const usual_sales: Text = serum_sale + cream_sale
pub const sample_sold: Text = usual_sales + "serum-5,tmall,2027-10-01,9.90,3,,,,everyone"

// It has these rows and no others.
pub fn with_records(planned: Plan, prices: Str, sales: Str = usual_sales) -> Campaign {
  var campaign = Campaign.new(planned)
  campaign.history.read_prices(prices_header + prices)
  campaign.history.read_sales(sales_header + sales)
  campaign
}

// The serum is listed at ¥300 and the cream at ¥200, from New Year's Day to the offers' eve.
pub fn stocked(planned: Plan, more_prices: Str = "", sales: Str = usual_sales) -> Campaign {
  prices = """
    serum-30,tmall,2027-01-01,2027-11-10,300,,
    cream-50,tmall,2027-01-01,2027-11-10,200,,
    {more_prices}
    """
  with_records(planned, prices, sales)
}

// The same, except that they're listed at these prices for the last three days.
pub fn after_rise(only: Offer, serum: Int = 400, cream: Int = 200) -> Campaign {
  with_records(plan([only]), """
    serum-30,tmall,2027-01-01,2027-11-07,300,,
    serum-30,tmall,2027-11-08,2027-11-10,{serum},,
    cream-50,tmall,2027-01-01,2027-11-07,200,,
    cream-50,tmall,2027-11-08,2027-11-10,{cream},,
    """)
}

pub fn judged(offers: [Offer]) -> Text { finding(stocked(plan(offers))) }

pub fn judged_with_samples_at_half(offers: [Offer]) -> Text {
  var planned = plan(offers)
  shop.tmall(edit planned).unsold_sample_percent = 50
  shop.tmall(edit planned).compares_sizes = true
  finding(stocked(planned))
}

// The serum comes in 75ml too, the sampler is serum-30 with six samples, and tmall values unsold
// samples in full.
pub fn two_bottle_plan(only: Offer) -> Plan {
  var planned = plan([only])
  planned.products["serum-75"] = Product { line: "serum", size: size("75ml") }
  planned.products["sampler"] = Product {
    contents: Map.of_pairs([("serum-30", 1), ("serum-5", 6)]),
  }

  shop.tmall(edit planned).unsold_sample_percent = 100
  planned
}

// A bottle that's listed on tmall from New Year's Day, and sold there on 2 November.
pub data Bottle { sku: Text, price: Int, until: Text = "2027-11-10", units: Int = 50 }

pub const serum_30 = Bottle { sku: "serum-30", price: 300 }
pub const serum_75 = Bottle { sku: "serum-75", price: 450 }

pub fn with_bottles(planned: Plan, bottles: [Bottle]) -> Campaign {
  prices = bottles.map(each => "{each.sku},tmall,2027-01-01,{each.until},{each.price},,")
  sales = bottles.map(each => "{each.sku},tmall,2027-11-02,{each.price},{each.units},,,,everyone")
  with_records(planned, prices.join("\n"), sales.join("\n"))
}
