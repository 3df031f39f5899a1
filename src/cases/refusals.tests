// Cases in which a campaign's input is refused, or only looks as if it might be.
import ../campaign { Campaign, Plan }
import ../catalog { Product }
import ../testing/helpers { refusal, size }
import ../testing/november {
  forty_off, judged, lowest_of_all, offer, plan, sample_sold, several, stocked,
}
import ../testing/reports { finding }

fn serum_alone() -> Plan { plan([offer("serum-30", 150, [lowest_of_all])]) }

test "a price list that has a product both on sale and not is refused" {
  expect refusal(() => stocked(serum_alone(), "serum-30,tmall,2027-11-10,2027-11-15,,,"))
    == "line 4: serum-30 on tmall is listed both with a price and without one on 2027-11-10"
}

test "not being on sale later, elsewhere or during an offer is no contradiction" {
  row = each("tmall,2027-11-13", "jd,2027-11-10", "tmall,2027-11-11")
  expect finding(stocked(serum_alone(), "serum-30,{row},2027-11-15,,,")).starts_with("SUPPORTED")
}

fn with_sample_in(line: Str) -> Plan {
  var planned = serum_alone()
  planned.products["serum-5"] = Product { line, size: size("5ml"), is_sample: true }
  planned
}

test "a line that's typed with a stray space or capital is refused" {
  line = each("serum ", "Serum")
  expect refusal(() => Campaign.new(with_sample_in(line)))
    == "product serum-5: the lines \"{line}\" and \"serum\" differ only in spaces or case"
}

test "any other name makes a separate line" {
  expect finding(stocked(with_sample_in("serum2"), sales: sample_sold)).starts_with("SUPPORTED")
}

test "too many units to value are refused" {
  huge = several(Int.max_value(), 300, [forty_off], each("serum-30", "twin"))
  expect refusal(() => judged([huge])) == "offer {huge.id}: a value is too large to work out"
}
