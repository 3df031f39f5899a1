// Cases from a campaign in which a set's items, and a sample, can also be bought by themselves.
import ./campaign { Campaign, Offer, Plan }
import ./catalog { Product }
import ./testing/helpers { refusal, size }
import ./testing/november {
  forty_off, lowest_of_all, offer, plan, sample_sold, serum_sale, stocked, usual_sales,
}
import ./testing/reports { contradictions, finding }
import ./testing/shop

fn duo_beside_serum(claim_text: Str) -> Plan {
  plan([offer("duo", 300, [claim_text]), offer("serum-30", 150)])
}

test "a set's saving is overstated while one of its items is on offer too" {
  expect finding(stocked(duo_beside_serum(forty_off))) == """
    OVERSTATED: 40% off (vs. buying separately)
    serum-30: price during the offer ¥150
    cream-50: comparison price ¥200
    compared with ¥350
    contradicted by 2027-11-11 to 2027-11-12: serum-30 on tmall, as low as ¥150
    strongest wording: 14.2% off (vs. buying separately)
    """
}

test "every saving against buying separately goes by that price, but what it's worth doesn't" {
  (claim_text, verdict, strongest) = each(
    ("half price", "UNPROVEN", "14.2% off (vs. buying separately)"),
    ("lowest this year", "UNPROVEN", "14.2% off (vs. buying separately)"),
    ("直降200元（对比单买）", "OVERSTATED", "直降50元（对比单买）"),
    ("¥50 off (vs. buying separately)", "SUPPORTED", "¥50 off (vs. buying separately)"),
    ("worth ¥500", "SUPPORTED", "worth ¥500"),
    ("worth ¥500 (vs. buying separately)", "SUPPORTED", "worth ¥500"),
    ("价值501元（对比单买）", "OVERSTATED", "价值500元"),
  )
  found = finding(stocked(duo_beside_serum(claim_text)))
  expect found.starts_with(verdict) and found.ends_with("wording: {strongest}")
  if strongest.contains("500") { expect not found.contains("¥150") }
}

test "each item counts at its own lowest price, whichever day that's on" {
  row = "cream-50,tmall,2027-11-12,2027-11-20,160,20,"
  expect finding(stocked(duo_beside_serum(forty_off), row)) == """
    OVERSTATED: 40% off (vs. buying separately)
    serum-30: price during the offer ¥150
    cream-50: price during the offer ¥140
    compared with ¥290
    contradicted by 2027-11-11 to 2027-11-12: serum-30 on tmall, as low as ¥150
    contradicted by 2027-11-12: cream-50 on tmall, as low as ¥140
    strongest wording: none
    """
}

test "a row that needs a fuller basket, is elsewhere or is later leaves a set's saving alone" {
  row = each(
    "tmall,2027-11-11,2027-11-12,200,50,300",
    "jd,2027-11-11,2027-11-12,99,,",
    "tmall,2027-11-13,2027-11-20,99,,",
  )
  expect finding(stocked(plan([offer("duo", 300, [forty_off])]), "cream-50,{row}")) == """
    SUPPORTED: 40% off (vs. buying separately)
    serum-30: comparison price ¥300
    cream-50: comparison price ¥200
    compared with ¥500
    strongest wording: 40% off (vs. buying separately)
    """
}

test "being on offer doesn't give an item a value" {
  var planned = duo_beside_serum(forty_off)
  planned.offers.push(offer("cream-50", 100))
  expect finding(stocked(planned, sales: serum_sale)) == """
    UNPROVEN: 40% off (vs. buying separately)
    serum-30: price during the offer ¥150
    cream-50: no value, as it was never sold to an ordinary customer
    compared with ¥150
    strongest wording: none
    """
}

test "a saving that past prices contradict keeps those dates, and gains each cheaper price once" {
  rows = """
    serum-30,tmall,2027-11-11,2027-11-12,150,,
    serum-30,tmall,2027-11-11,2027-11-11,299.99,,
    serum-30,tmall,2027-11-12,2027-11-12,300,,
    """
  expect contradictions(stocked(duo_beside_serum("41% off (vs. buying separately)"), rows)) == [
    "2027-10-12 to 2027-11-10: serum-30 on tmall, as low as ¥300",
    "2027-10-12 to 2027-11-10: cream-50 on tmall, as low as ¥200",
    "2027-11-11 to 2027-11-12: serum-30 on tmall, as low as ¥150",
    "2027-11-11: serum-30 on tmall, as low as ¥299.99",
  ]
}

test "a past low that the platform overlooks isn't listed against a set's saving" {
  var planned = duo_beside_serum(forty_off)
  shop.tmall(edit planned).comparison.basis = each(:highest, :latest)
  expect contradictions(stocked(planned, "serum-30,tmall,2027-10-15,2027-10-15,99,,"))
    == ["2027-11-11 to 2027-11-12: serum-30 on tmall, as low as ¥150"]
}

test "an unsold sample in a set is lowered by its own price, and not by its bottle's" {
  (price, line, total) = each(
    ("9.90", "price during the offer ¥9.9", "169.8"),
    ("50", "5ml at the unit price of serum-30 (¥300 for 30ml)", "250"),
  )
  var planned = duo_beside_serum(forty_off)
  planned.products["duo"] = Product { contents: Map.of_pairs([("serum-30", 1), ("serum-5", 2)]) }
  shop.tmall(edit planned).unsold_sample_percent = 100
  expect finding(stocked(planned, "serum-5,tmall,2027-11-11,2027-11-11,{price},,"))
    .contains("2 x serum-5: {line}\ncompared with ¥{total}\n")
}

test "a product that isn't a set is compared with its past price, even against buying separately" {
  offers = [offer("serum-30", 180, [forty_off]), Offer { ..offer("serum-30", 150), id: "flash" }]
  expect finding(stocked(plan(offers))) == """
    SUPPORTED: 40% off (vs. buying separately)
    serum-30: comparison price ¥300
    compared with ¥300
    strongest wording: 40% off (vs. buying separately)
    """
}

fn serum_alone(claim_text: Str = lowest_of_all) -> Plan {
  plan([offer("serum-30", 150, [claim_text])])
}

test "a bottle isn't the lowest of all sizes if its sample sold for less by unit" {
  expect finding(stocked(serum_alone(), sales: sample_sold)) == """
    OVERSTATED: lowest this year (unit price of all sizes)
    there was a lower price in the 314 days before the offer
    contradicted by 2027-10-01: serum-5 on tmall, as low as ¥9.9
    strongest wording: lowest in 40 days (unit price of all sizes)
    """
  expect finding(stocked(serum_alone("lowest this year"), sales: sample_sold))
    .starts_with("SUPPORTED")
}

test "a sample that's no cheaper, a private deal or a free gift doesn't contradict it" {
  terms = each("25,3,,,,everyone", "9.90,3,,,,new_customers", "0,3,,,,everyone")
  sales = "{usual_sales}serum-5,tmall,2027-10-01,{terms}"
  expect finding(stocked(serum_alone(), sales: sales)) == """
    SUPPORTED: lowest this year (unit price of all sizes)
    no price was lower in the 314 days before the offer
    strongest wording: lowest this year (unit price of all sizes)
    """
}

test "a sample's sales aren't a stretch for a bottle that was never sold" {
  row = "serum-5,tmall,2027-01-01,2027-11-10,50,,"
  expect finding(stocked(serum_alone(), row, "serum-5,tmall,2027-11-02,50,50,,,,everyone")) == """
    UNPROVEN: lowest this year (unit price of all sizes)
    no price held for 7 days and 20 sales in the 314 days before the offer
    strongest wording: none
    """
}

test "a sample that's itself on offer still needs a record of every day" {
  found = finding(stocked(plan([offer("serum-5", 9.90, [lowest_of_all])])))
  expect found.starts_with("UNPROVEN")
  expect found.contains("no record for 2027-01-01 to 2027-11-10: serum-5 on tmall")
}

test "a price list that has a product both on sale and not is refused" {
  expect refusal(() => stocked(serum_alone(), "serum-30,tmall,2027-11-10,2027-11-15,,,"))
    == "line 4: serum-30 on tmall is listed both with a price and without one on 2027-11-10"
}

test "not being on sale later, elsewhere or during an offer is no contradiction" {
  row = each("tmall,2027-11-13", "jd,2027-11-10", "tmall,2027-11-11")
  expect finding(stocked(serum_alone(), "serum-30,{row},2027-11-15,,,")).starts_with("SUPPORTED")
}

fn with_sample_in(line: Str) -> Plan {
  var planned = serum_alone()
  planned.products["serum-5"] = Product { line, size: size("5ml"), is_sample: true }
  planned
}

test "a line that's typed with a stray space or capital is refused" {
  line = each("serum ", "Serum")
  expect refusal(() => Campaign.new(with_sample_in(line)))
    == "product serum-5: the lines \"{line}\" and \"serum\" differ only in spaces or case"
}

test "any other name makes a separate line" {
  expect finding(stocked(with_sample_in("serum2"), sales: sample_sold)).starts_with("SUPPORTED")
}
