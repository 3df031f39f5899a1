// Cases from a campaign in which a set's items, and a sample, can also be bought by themselves.
import ./campaign { Campaign, Offer, Plan, Platform }
import ./catalog { Product }
import ./comparison { Rule }
import ./helpers { date, prices_header, sales_header, size }
import ./money { Price }
import ./shop { finding }

fn offer(sku: Str, price: Price, claims: [Text] = []) -> Offer {
  from = date("2027-11-11")
  to = date("2027-11-12")
  Offer { id: sku, sku, platform: "tmall", from, to, price, claims }
}

fn plan(offers: [Offer]) -> Plan {
  rule = Rule { lookback_days: 30, minimum_days: 7, minimum_sales: 20, basis: :lowest }
  Plan {
    channels: ["tmall", "jd"],
    platforms: Map.of_pairs([("tmall", Platform { comparison: rule })]),
    products: Map.of_pairs([
      ("serum-30", Product { line: "serum", size: size("30ml") }),
      ("serum-5", Product { line: "serum", size: size("5ml"), is_sample: true }),
      ("cream-50", Product { line: "cream", size: size("50g") }),
      ("duo", Product { contents: Map.of_pairs([("serum-30", 1), ("cream-50", 1)]) }),
    ]),
    offers,
  }
}

const serum_sale: Str = "serum-30,tmall,2027-11-02,300,50,,,,everyone\n"
const usual_sales: Text = serum_sale + "cream-50,tmall,2027-11-02,200,50,,,,everyone\n"

fn stocked(planned: Plan, more_prices: Str = "", sales: Str = usual_sales) -> Campaign {
  var campaign = Campaign.new(planned)
  campaign.history.read_prices(
    prices_header + """
      serum-30,tmall,2027-01-01,2027-11-10,300,,
      cream-50,tmall,2027-01-01,2027-11-10,200,,
      {more_prices}
      """
  )
  campaign.history.read_sales(sales_header + sales)
  campaign
}

const forty_off: Str = "40% off (vs. buying separately)"

fn duo_beside_serum(claim_text: Str) -> Plan {
  plan([offer("duo", 300, [claim_text]), offer("serum-30", 150)])
}

test "a set's saving is overstated while one of its items is on offer too" {
  expect finding(stocked(duo_beside_serum(forty_off))) == """
    OVERSTATED: 40% off (vs. buying separately)
    serum-30: price during the offer ¥150
    cream-50: comparison price ¥200
    compared with ¥350
    contradicted by 2027-11-11 to 2027-11-12: serum-30 on tmall, as low as ¥150
    strongest wording: 14.2% off (vs. buying separately)
    """
}
