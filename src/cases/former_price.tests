// Cases in which a "was" price isn't above what's paid.
import ../testing/november { after_rise, offer, plan, serum_sale, several, stocked }
import ../testing/reports { csv_reasons, finding }

test "a former price that the records bear out has no dates against it, though it's too low" {
  campaign = stocked(plan([several(2, 300, ["原价300元"])]))
  expect finding(campaign) == """
    OVERSTATED: 原价300元
    2 x serum-30: comparison price ¥300
    compared with ¥600
    the former price isn't above what's paid
    strongest wording: 原价600元
    """
  expect csv_reasons(campaign).ends_with("; the former price isn't above what's paid")
}

test "a former price that's just what's paid is overstated, or unproven without any sales" {
  planned = plan([offer("serum-30", 250, ["was ¥250"])])
  expect finding(stocked(planned)) == """
    OVERSTATED: was ¥250
    serum-30: comparison price ¥300
    compared with ¥300
    the former price isn't above what's paid
    strongest wording: was ¥300
    """
  expect finding(stocked(planned, sales: "")) == """
    UNPROVEN: was ¥250
    serum-30: no value, as it was never sold to an ordinary customer
    the former price isn't above what's paid
    strongest wording: none
    """
  expect csv_reasons(stocked(planned, sales: each("", serum_sale)))
    .ends_with("; the former price isn't above what's paid")
}

test "a former price below what's paid is contradicted only by days that were too low for it" {
  campaign = after_rise(offer("serum-30", 400, ["was ¥350"]), 380)
  expect finding(campaign) == """
    OVERSTATED: was ¥350
    serum-30: comparison price ¥300
    compared with ¥300
    the former price isn't above what's paid
    contradicted by 2027-10-12 to 2027-11-07: serum-30 on tmall, as low as ¥300
    strongest wording: none
    """
  expect csv_reasons(campaign).ends_with("; the former price isn't above what's paid")
}
