// A small shop for tests. Its offers start on 11 January 2027, and its platform looks back to New
// Year's Day for a price that held for three days and five sales.
import ../campaign { Campaign, Offer, Plan, Platform }
import ../catalog { Product }
import ../comparison { Rule }
import ../history { Sale }
import ../money { Price }
import ./helpers { january, size }

pub fn offer(sku: Str, price: Price, claims: [Text] = []) -> Offer {
  Offer { id: "sale", sku, platform: "tmall", from: january(11), to: january(12), price, claims }
}

pub fn plan(take only: Offer) -> Plan {
  rule = Rule { lookback_days: 10, minimum_days: 3, minimum_sales: 5, basis: :highest }
  Plan {
    channels: ["tmall", "jd"],
    platforms: Map.of_pairs([("tmall", Platform { comparison: rule })]),
    products: Map.of_pairs([
      ("sample", Product { line: "serum", size: size("5ml"), is_sample: true }),
      ("small", Product { line: "serum", size: size("30ml") }),
      ("large", Product { line: "serum", size: size("50ml") }),
      ("jumbo", Product { line: "serum", size: size("100ml") }),
      ("set", Product { contents: Map.of_pairs([("small", 1), ("sample", 2)]) }),
    ]),
    offers: [only],
  }
}

pub fn tmall(of: Plan) -> edit Platform { of.platforms.get("tmall") else panic("it's in the plan") }

// Sells two a day on these days of January.
pub fn sell(
  edit campaign: Campaign,
  sku: Str,
  first: Int,
  last: Int,
  price: Price,
  channel: Str = "tmall",
) {
  for day in first..=last {
    campaign.history.add_sale(Sale {
      sku,
      channel,
      date: january(day),
      price,
      units: 2,
      audience: :everyone,
    })
  }
}
