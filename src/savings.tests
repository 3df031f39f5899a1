test "one fen over half is not half price" {
  half = Saving.percent_off(50)
  expect half.holds(199.50, 399)
  expect not half.holds(199.51, 399)
  expect half.strongest(199.51, 399) == :percent_off(49.9)
}

test "amounts are exact to the fen" {
  expect Saving.amount_off(100).holds(299, 399)
  expect not Saving.amount_off(100).holds(299.01, 399)
  expect Saving.amount_off(100).strongest(299.01, 399) == :amount_off(99.99)
  expect not Saving.was(400).holds(299, 399.99)
  expect Saving.was(400).strongest(299, 399.99) == :was(399.99)
}

test "a price that hasn't fallen supports no saving" {
  saving = each(Saving.percent_off(0.1), Saving.amount_off(0.01), Saving.was(199))
  pay: Price = each(199, 250)
  expect not saving.holds(pay, 199)
  expect saving.strongest(pay, 199) is none
}

test "a value can be true without being a saving" {
  expect Saving.worth(199).holds(250, 199)
  expect Saving.worth(199).strongest(250, 0) is none
}

test "the largest amounts don't overflow" {
  expect Saving.percent_off(100).strongest(0.01, 92_233_720_368_547_758.07) == :percent_off(99.9)
}

test "a saving holds from its least reference, and not a fen below" (saving: Saving, pay: Price) {
  if saving.is_no_reduction(pay) { return }
  if saving.least_reference(pay) is some(least) {
    expect saving.holds(pay, least) and not saving.holds(pay, least - 0.01)
  } else {
    expect not saving.holds(pay, 92_233_720_368_547_758.07)
  }
}
