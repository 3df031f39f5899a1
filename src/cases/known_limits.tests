// Cases for the limits that README.md warns of.
import ../catalog { Product }
import ../testing/helpers { size }
import ../testing/november {
  Bottle, lowest, lowest_of_all, offer, plan, serum_30, stocked, with_bottles, with_six_samples,
}
import ../testing/reports { finding }
import ../testing/shop

test "a repeated sales row counts twice" {
  planned = plan([offer("serum-30", 150, ["half price"])])
  row = "serum-30,tmall,2027-11-02,300,10,,,,everyone\n"
  expect finding(stocked(planned, sales: row)) == """
    UNPROVEN: half price
    serum-30: no value, as no price held for 7 days and 20 sales
    strongest wording: none
    """
  expect finding(stocked(planned, sales: row + row)).starts_with("SUPPORTED")
}

fn with_cheaper_twin(claim_text: Str) -> Text {
  var planned = plan([offer("serum-30", 200, [claim_text])])
  planned.products["serum-30b"] = Product { line: "serum", size: size("30ml") }
  finding(with_bottles(planned, [serum_30, Bottle { sku: "serum-30b", price: 150 }]))
}

test "two products of one line and size share prices only in a claim that compares sizes" {
  expect with_cheaper_twin(each(lowest, "was ¥300")).starts_with("SUPPORTED")
  expect with_cheaper_twin(lowest_of_all) == """
    OVERSTATED: lowest this year (unit price of all sizes)
    there was a lower price in the 314 days before the offer
    contradicted by 2027-01-01 to 2027-11-10: serum-30b on tmall, as low as ¥150
    strongest wording: 33.3% off
    """
}

test "an unsold sample's own listed price doesn't limit its value" {
  var planned = plan([with_six_samples("赠品价值300元")])
  shop.tmall(edit planned).unsold_sample_percent = 100
  found = finding(stocked(planned, "serum-5,tmall,2027-01-01,2027-11-12,9.90,,"))
  expect found.starts_with("SUPPORTED") and found.contains("gifts valued at ¥300\n")
}
