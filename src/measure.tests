import ./testing/helpers { size }

test "sizes are read as people write them" {
  expect "{size("1.50 mL")}" == "1.5ml"
  expect size("50克") == size("50g")
  expect Measure.read(each("", "ml", "0ml", "-1g", "30", "1oz", "1kg", "1.005g")) is none
}

test "a price for another size is rounded down" {
  expect pro_rata(200, size("30ml"), size("100ml")) == 666.66
  expect pro_rata(300, size("30ml"), size("1.5ml")) == 15
  expect pro_rata(90_000_000_000_000_000, size("1ml"), size("2ml")) is none
}
