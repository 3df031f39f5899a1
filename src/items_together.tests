// Cases in which the prices of a set's items, or of several gifts, move before the offer.
import ./campaign { Campaign, Offer }
import ./helpers { prices_header, sales_header }
import ./shop { finding }
import ./singles_day { contradictions, offer, plan }
import ./units_and_gifts { with_gifts }

fn with_records(only: Offer, prices: Str, cream_sold_at: Int = 200) -> Campaign {
  var campaign = Campaign.new(plan([only]))
  campaign.history.read_prices(prices_header + prices)
  campaign.history.read_sales(
    sales_header + """
      serum-30,tmall,2027-11-02,300,50,,,,everyone
      cream-50,tmall,2027-11-02,{cream_sold_at},50,,,,everyone
      """
  )
  campaign
}

// The serum rises to ¥400 for the last three days, and the cream to this price.
fn after_rise(only: Offer, cream: Int) -> Campaign {
  with_records(only, """
    serum-30,tmall,2027-01-01,2027-11-07,300,,
    serum-30,tmall,2027-11-08,2027-11-10,400,,
    cream-50,tmall,2027-01-01,2027-11-07,200,,
    cream-50,tmall,2027-11-08,2027-11-10,{cream},,
    """)
}

fn duo(claim_text: Str) -> Offer { offer("duo", 350, [claim_text]) }

fn giving_both(planned: Offer) -> Offer {
  with_gifts(with_gifts(planned, 1, "serum-30"), 1, "cream-50")
}

fn both_until(last: Str) -> List<Text> {
  [
    "2027-10-12 to {last}: serum-30 on tmall, as low as ¥300",
    "2027-10-12 to {last}: cream-50 on tmall, as low as ¥200",
  ]
}

test "days on which the items together bear a claim out aren't listed against it" {
  campaign = each(
    after_rise(duo("worth ¥700"), 300),
    after_rise(duo("half price (vs. buying separately)"), 300),
    after_rise(giving_both(duo("free gifts worth ¥700")), 300),
    after_rise(duo("worth ¥600"), 200),
  )
  expect finding(campaign).starts_with("OVERSTATED")
  expect contradictions(campaign) == both_until("2027-11-07")
}

test "days on which they still fall short are" {
  expect contradictions(after_rise(duo("worth ¥701"), 300)) == both_until("2027-11-10")
}

// The two come to ¥600 on every day, but their comparison prices to ¥500.
const seesaw: Str = """
  serum-30,tmall,2027-01-01,2027-10-31,400,,
  serum-30,tmall,2027-11-01,2027-11-10,300,,
  cream-50,tmall,2027-01-01,2027-10-31,200,,
  cream-50,tmall,2027-11-01,2027-11-10,300,,
  """

test "if that would leave no day, each item's own low days are listed" {
  only = each(duo("worth ¥600"), giving_both(duo("free gifts worth ¥600")))
  campaign = with_records(only, seesaw, 300)
  expect finding(campaign).starts_with("OVERSTATED") and finding(campaign).contains(" ¥500\n")
  expect contradictions(campaign) == [
    "2027-11-01 to 2027-11-10: serum-30 on tmall, as low as ¥300",
    "2027-10-12 to 2027-10-31: cream-50 on tmall, as low as ¥200",
  ]
}

test "a price during the offer isn't a day before it" {
  only = duo("¥250 off (vs. buying separately)")
  campaign = with_records(only, seesaw + "\nserum-30,tmall,2027-11-11,2027-11-12,250,,", 300)
  expect contradictions(campaign) == [
    "2027-11-01 to 2027-11-10: serum-30 on tmall, as low as ¥300",
    "2027-10-12 to 2027-10-31: cream-50 on tmall, as low as ¥200",
    "2027-11-11 to 2027-11-12: serum-30 on tmall, as low as ¥250",
  ]
}

test "gifts get no dates of their own back if the deal has others, for costing too much" {
  only = giving_both(offer("duo", 501, ["free gifts worth ¥600"]))
  var campaign = with_records(only, seesaw + "\nduo,tmall,2027-01-01,2027-11-10,500,,", 300)
  campaign.history.read_sales(sales_header + "duo,tmall,2027-11-02,500,50,,,,everyone")
  expect contradictions(campaign) == ["2027-10-12 to 2027-11-10: duo on tmall, as low as ¥500"]
}

test "a day's prices that are too large to add up bear a claim out" {
  campaign = with_records(duo("worth ¥700"), """
    serum-30,tmall,2027-01-01,2027-11-07,300,,
    serum-30,tmall,2027-11-08,2027-11-10,50000000000000000,,
    cream-50,tmall,2027-01-01,2027-11-07,200,,
    cream-50,tmall,2027-11-08,2027-11-10,50000000000000000,,
    """)
  expect contradictions(campaign) == both_until("2027-11-07")
}
