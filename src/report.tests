import ./campaign { Campaign }
import ./testing/shop

fn reviews() -> List<Review> {
  var plan = shop.plan(shop.offer("set", 200, ["价值400元", "lowest this year", "=1\u{1b}"]))
  shop.tmall(edit plan).unsold_sample_percent = 50
  var campaign = Campaign.new(plan)
  shop.sell(edit campaign, "small", 1, 10, 300)
  audit.review(campaign)
}

test "the report gives each verdict with its reasons and dates" {
  expect as_text(reviews()) == """
    sale: set on tmall for ¥200 from 2027-01-11
      OVERSTATED: 价值400元
        small: comparison price ¥300
        2 x sample: 5ml at 50% of the unit price of small (¥300 for 30ml)
        compared with ¥350
        contradicted by 2027-01-01 to 2027-01-10: small on tmall, as low as ¥300
        strongest wording: 价值350元
      UNPROVEN: lowest this year
        records are missing in the 10 days before the offer
        no record for 2027-01-01 to 2027-01-10: set on tmall
        strongest wording: 42.8% off (vs. buying separately)
      UNPROVEN: =1\u{fffd}
        this isn't a wording that can be checked
        strongest wording: none

    0 supported, 1 overstated, 2 unproven

    """
}

test "the spreadsheet has a row for each claim, and no formulas" {
  rows = csv.rows(as_csv(reviews()), ',')
  expect rows.size == 4 and rows.all(row => row.size == columns.size)
  expect rows[1][..7].join("|") == "sale|set|tmall|200.00|价值400元|overstated|价值350元"
  expect rows[1][8] == "2027-01-01 to 2027-01-10: small on tmall, as low as ¥300"
  expect rows[2][9] == "2027-01-01 to 2027-01-10: set on tmall"
  expect rows[3][4].starts_with("'=")
}

test "the heading and the last two columns show the units and the gifts" {
  var offer = shop.offer("small", 200, ["half price"])
  offer.units = 2
  offer.gifts = Map.of_pairs([("sample", 6), ("large", 1)])
  found = audit.review(Campaign.new(shop.plan(offer)))
  expect as_text(found).lines()[0]
    == "sale: 2 x small with gifts (6 x sample, 1 x large) on tmall for ¥200 from 2027-01-11"

  rows = csv.rows(as_csv(found + reviews()), ',')
  expect rows[..3].map(row => row[10..].join("|"))
    == ["units|gifts", "2|6 x sample; 1 x large", "1|"]
}
