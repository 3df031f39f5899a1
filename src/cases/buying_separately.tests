// Cases in which a set's items, or one of several units, can also be bought during the offer.
import ../campaign { Offer, Plan }
import ../catalog { Product }
import ../testing/november {
  forty_off, judged, offer, plan, serum_sale, several, stocked, with_gifts,
}
import ../testing/reports { contradictions, finding }
import ../testing/shop

fn duo_and_serum(claim_text: Str) -> Plan {
  plan([offer("duo", 300, [claim_text]), offer("serum-30", 150)])
}

test "a set's saving is overstated while one of its items is on offer too" {
  expect finding(stocked(duo_and_serum(forty_off))) == """
    OVERSTATED: 40% off (vs. buying separately)
    serum-30: price during the offer ¥150
    cream-50: comparison price ¥200
    compared with ¥350
    contradicted by 2027-11-11 to 2027-11-12: serum-30 on tmall, as low as ¥150
    strongest wording: 14.2% off (vs. buying separately)
    """
}

test "every saving against buying separately goes by that price, but what it's worth doesn't" {
  (claim_text, verdict, strongest) = each(
    ("half price", "UNPROVEN", "14.2% off (vs. buying separately)"),
    ("lowest this year", "UNPROVEN", "14.2% off (vs. buying separately)"),
    ("直降200元（对比单买）", "OVERSTATED", "直降50元（对比单买）"),
    ("¥50 off (vs. buying separately)", "SUPPORTED", "¥50 off (vs. buying separately)"),
    ("worth ¥500", "SUPPORTED", "worth ¥500"),
    ("worth ¥500 (vs. buying separately)", "SUPPORTED", "worth ¥500"),
    ("价值501元（对比单买）", "OVERSTATED", "价值500元"),
  )
  found = finding(stocked(duo_and_serum(claim_text)))
  expect found.starts_with(verdict) and found.ends_with("wording: {strongest}")
  if strongest.contains("500") { expect not found.contains("¥150") }
}

test "each item counts at its own lowest price, whichever day that's on" {
  row = "cream-50,tmall,2027-11-12,2027-11-20,160,20,"
  expect finding(stocked(duo_and_serum(forty_off), row)) == """
    OVERSTATED: 40% off (vs. buying separately)
    serum-30: price during the offer ¥150
    cream-50: price during the offer ¥140
    compared with ¥290
    contradicted by 2027-11-11 to 2027-11-12: serum-30 on tmall, as low as ¥150
    contradicted by 2027-11-12: cream-50 on tmall, as low as ¥140
    strongest wording: none
    """
}

test "a row that needs a fuller basket, is elsewhere or is later leaves a set's saving alone" {
  row = each(
    "tmall,2027-11-11,2027-11-12,200,50,300",
    "jd,2027-11-11,2027-11-12,99,,",
    "tmall,2027-11-13,2027-11-20,99,,",
  )
  expect finding(stocked(plan([offer("duo", 300, [forty_off])]), "cream-50,{row}")) == """
    SUPPORTED: 40% off (vs. buying separately)
    serum-30: comparison price ¥300
    cream-50: comparison price ¥200
    compared with ¥500
    strongest wording: 40% off (vs. buying separately)
    """
}

test "being on offer doesn't give an item a value" {
  var planned = duo_and_serum(forty_off)
  planned.offers.push(offer("cream-50", 100))
  expect finding(stocked(planned, sales: serum_sale)) == """
    UNPROVEN: 40% off (vs. buying separately)
    serum-30: price during the offer ¥150
    cream-50: no value, as it was never sold to an ordinary customer
    compared with ¥150
    strongest wording: none
    """
}

test "a saving that past prices contradict keeps those dates, and gains each cheaper price once" {
  rows = """
    serum-30,tmall,2027-11-11,2027-11-12,150,,
    serum-30,tmall,2027-11-11,2027-11-11,299.99,,
    serum-30,tmall,2027-11-12,2027-11-12,300,,
    """
  expect contradictions(stocked(duo_and_serum("41% off (vs. buying separately)"), rows)) == [
    "2027-10-12 to 2027-11-10: serum-30 on tmall, as low as ¥300",
    "2027-10-12 to 2027-11-10: cream-50 on tmall, as low as ¥200",
    "2027-11-11 to 2027-11-12: serum-30 on tmall, as low as ¥150",
    "2027-11-11: serum-30 on tmall, as low as ¥299.99",
  ]
}

test "a past low that the platform overlooks isn't listed against a set's saving" {
  var planned = duo_and_serum(forty_off)
  shop.tmall(edit planned).comparison.basis = each(:highest, :latest)
  expect contradictions(stocked(planned, "serum-30,tmall,2027-10-15,2027-10-15,99,,"))
    == ["2027-11-11 to 2027-11-12: serum-30 on tmall, as low as ¥150"]
}

test "an unsold sample in a set is lowered by its own price, and not by its bottle's" {
  (price, line, total) = each(
    ("9.90", "price during the offer ¥9.9", "169.8"),
    ("50", "5ml at the unit price of serum-30 (¥300 for 30ml)", "250"),
  )
  var planned = duo_and_serum(forty_off)
  planned.products["duo"] = Product { contents: Map.of_pairs([("serum-30", 1), ("serum-5", 2)]) }
  shop.tmall(edit planned).unsold_sample_percent = 100
  expect finding(stocked(planned, "serum-5,tmall,2027-11-11,2027-11-11,{price},,"))
    .contains("2 x serum-5: {line}\ncompared with ¥{total}\n")
}

test "a product that isn't a set is compared with its past price, even against buying separately" {
  offers = [offer("serum-30", 180, [forty_off]), Offer { ..offer("serum-30", 150), id: "flash" }]
  expect finding(stocked(plan(offers))) == """
    SUPPORTED: 40% off (vs. buying separately)
    serum-30: comparison price ¥300
    compared with ¥300
    strongest wording: 40% off (vs. buying separately)
    """
}

test "against buying separately, several units count at the lowest price of one alone" {
  pair = several(2, 300, ["half price (vs. buying separately)"])
  expect judged([pair, offer("serum-30", 200), Offer { ..several(2, 100), id: "rival" }]) == """
    OVERSTATED: half price (vs. buying separately)
    2 x serum-30: price during the offer ¥200
    compared with ¥400
    contradicted by 2027-11-11 to 2027-11-12: serum-30 on tmall, as low as ¥200
    strongest wording: 25% off (vs. buying separately)
    """
}

test "two units lower an item of a set only if the set's offer holds at least two" {
  (set, verdict, total, percent) = each(
    (several(1, 300, [forty_off], "duo"), "SUPPORTED", 500, "40"),
    (several(2, 600, [forty_off], "duo"), "OVERSTATED", 700, "14.2"),
    (several(3, 900, [forty_off], "duo"), "OVERSTATED", 1050, "14.2"),
    (several(1, 270, [forty_off], "twin"), "OVERSTATED", 300, "10"),
  )
  found = judged([set, several(2, 300)])
  expect found.starts_with(verdict) and found.contains("compared with ¥{total}\n")
  expect found.ends_with("wording: {percent}% off (vs. buying separately)")
}

test "a gift doesn't bring a set up to another offer's units" {
  duo = with_gifts(offer("duo", 300, [forty_off]), 1, "serum-30")
  expect judged([duo, several(2, 300)]).contains("compared with ¥500\n")
}
