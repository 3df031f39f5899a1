// Cases on what an offer's several units and its gifts count for.
import ../testing/november {
  earlier, judged, judged_with_samples_at_half, lowest, lowest_of_all, offer, pair_for_300, several,
  with_gifts, with_six_samples,
}

test "a saving speaks of all the units together" {
  claim_text = each("half price", "¥300 off", "was ¥600", "worth ¥600", lowest)
  found = judged([pair_for_300(claim_text)])
  expect found.starts_with("SUPPORTED") and found.ends_with("wording: {claim_text}")
}

test "what an offer is worth takes in its gifts, if they have a value" {
  worth = with_six_samples("worth ¥450")
  expect judged_with_samples_at_half([worth]) == """
    SUPPORTED: worth ¥450
    serum-30: comparison price ¥300
    6 x serum-5: 5ml at 50% of the unit price of serum-30 (¥300 for 30ml)
    compared with ¥450
    strongest wording: worth ¥450
    """
  expect judged([worth]).starts_with("UNPROVEN") and judged([worth]).ends_with("worth ¥300")
}

test "gifts count once for all the units, whatever the qualifier" {
  qualifier = each("", "(vs. buying separately)", "(unit price vs. 30ml)")
  samples = with_gifts(several(2, 40, ["worth ¥250 {qualifier}"], "serum-5"), 1, "cream-50")
  found = judged_with_samples_at_half([samples])
  expect found.starts_with("SUPPORTED") and found.contains("compared with ¥250\n")
}

test "no other saving counts the gifts" {
  claim_text = each("10% off", "¥1 off", "was ¥301", "10% off (vs. buying separately)")
  found = judged_with_samples_at_half([with_six_samples(claim_text)])
  expect found.starts_with("OVERSTATED") and found.contains("compared with ¥300\n")
  expect found.ends_with("wording: none")
}

test "gifts change no product's price" {
  serum = with_gifts(offer("serum-30", each(300, 100)), 1, "cream-50")
  expect judged([offer("cream-50", 180, [lowest]), serum, earlier(serum)]).starts_with("SUPPORTED")
  expect judged([with_six_samples(each(lowest, lowest_of_all), 300.01)]).starts_with("OVERSTATED")
}
