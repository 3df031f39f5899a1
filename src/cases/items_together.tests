// Cases in which the prices of a set's items, or of several gifts, move before the offer.
import ../campaign { Campaign, Offer }
import ../testing/november { after_rise, offer, plan, serum_sale, with_gifts, with_records }
import ../testing/reports { contradictions, finding }

fn duo(claim_text: Str) -> Offer { offer("duo", 350, [claim_text]) }

fn giving_both(planned: Offer) -> Offer {
  with_gifts(with_gifts(planned, 1, "serum-30"), 1, "cream-50")
}

fn both_until(last: Str) -> List<Text> {
  [
    "2027-10-12 to {last}: serum-30 on tmall, as low as ¥300",
    "2027-10-12 to {last}: cream-50 on tmall, as low as ¥200",
  ]
}

test "days on which the items together bear a claim out aren't listed against it" {
  campaign = each(
    after_rise(duo("worth ¥700"), cream: 300),
    after_rise(duo("half price (vs. buying separately)"), cream: 300),
    after_rise(giving_both(duo("free gifts worth ¥700")), cream: 300),
    after_rise(duo("worth ¥600")),
  )
  expect finding(campaign).starts_with("OVERSTATED")
  expect contradictions(campaign) == both_until("2027-11-07")
}

test "days on which they still fall short are" {
  expect contradictions(after_rise(duo("worth ¥701"), cream: 300)) == both_until("2027-11-10")
}

// The two come to ¥600 on every day, but their comparison prices to ¥500.
fn on_seesaw(only: Offer, more_prices: Str = "", more_sales: Str = "") -> Campaign {
  prices = """
    serum-30,tmall,2027-01-01,2027-10-31,400,,
    serum-30,tmall,2027-11-01,2027-11-10,300,,
    cream-50,tmall,2027-01-01,2027-10-31,200,,
    cream-50,tmall,2027-11-01,2027-11-10,300,,
    {more_prices}
    """
  sales = "{serum_sale}cream-50,tmall,2027-11-02,300,50,,,,everyone\n{more_sales}"
  with_records(plan([only]), prices, sales)
}

const duo_sale: Str = "duo,tmall,2027-11-02,500,50,,,,everyone"

test "if that would leave no day, each item's own low days are listed" {
  only = each(duo("worth ¥600"), giving_both(duo("free gifts worth ¥600")))
  campaign = on_seesaw(only)
  expect finding(campaign).starts_with("OVERSTATED") and finding(campaign).contains(" ¥500\n")
  expect contradictions(campaign) == [
    "2027-11-01 to 2027-11-10: serum-30 on tmall, as low as ¥300",
    "2027-10-12 to 2027-10-31: cream-50 on tmall, as low as ¥200",
  ]
}

test "a price during the offer isn't a day before it" {
  only = duo("¥250 off (vs. buying separately)")
  campaign = on_seesaw(only, "serum-30,tmall,2027-11-11,2027-11-12,250,,")
  expect contradictions(campaign) == [
    "2027-11-01 to 2027-11-10: serum-30 on tmall, as low as ¥300",
    "2027-10-12 to 2027-10-31: cream-50 on tmall, as low as ¥200",
    "2027-11-11 to 2027-11-12: serum-30 on tmall, as low as ¥250",
  ]
}

test "gifts get no dates of their own back if the deal has others, for costing too much" {
  only = giving_both(offer("duo", 501, ["free gifts worth ¥600"]))
  campaign = on_seesaw(only, "duo,tmall,2027-01-01,2027-11-10,500,,", duo_sale)
  expect contradictions(campaign) == ["2027-10-12 to 2027-11-10: duo on tmall, as low as ¥500"]
}

test "gifts get their own dates back if the deal's only others are during the offer" {
  rows = """
    duo,tmall,2027-01-01,2027-11-10,500,,
    duo,tmall,2027-11-11,2027-11-12,450,,
    """
  campaign = on_seesaw(giving_both(offer("duo", 500, ["free gifts worth ¥600"])), rows, duo_sale)
  expect finding(campaign).starts_with("OVERSTATED")
    and finding(campaign).ends_with("wording: none")
  expect contradictions(campaign) == [
    "2027-11-11 to 2027-11-12: duo on tmall, as low as ¥450",
    "2027-11-01 to 2027-11-10: serum-30 on tmall, as low as ¥300",
    "2027-10-12 to 2027-10-31: cream-50 on tmall, as low as ¥200",
  ]
}

const huge = 50_000_000_000_000_000

test "a day's prices that are too large to add up bear a claim out" {
  campaign = after_rise(duo("worth ¥700"), huge, huge)
  expect contradictions(campaign) == both_until("2027-11-07")
}

test "prices too large to add up don't bear out a claim that no amount of money would" {
  saving = each("100% off", "¥92233720368547758 off")
  campaign = after_rise(duo("{saving} (vs. buying separately)"), huge, huge)
  expect contradictions(campaign) == both_until("2027-11-10")
}
