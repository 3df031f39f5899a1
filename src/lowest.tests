import ./helpers { january, size }

fn selling_at(prices: [Money]) -> Rival {
  days = prices.map(price => Day { date: january(1), price, sales: 1, unrecorded: [] })
  Rival { sku: "serum", sizes: none, days }
}

test "a tie is still the lowest, and one fen more isn't" {
  rival = selling_at([200, 150, 200, 200])
  expect standing([rival], 150) == :lowest
  expect longest_run([rival], 150) == 4
  expect standing([rival], 150.01) == :undercut
  expect longest_run([rival], 150.01) == 2
  expect longest_run([rival], 201) is none
}

test "a missing day leaves it open, unless a known day settles it" {
  var rival = selling_at([150, 200, 200])
  rival.days[1].unrecorded = ["jd"]
  expect standing([rival], 100) == :unrecorded
  expect longest_run([rival], 100) == 1
  expect standing([rival], 160) == :undercut
}

test "a period without a sale shows nothing" {
  var rival = selling_at([100, 200])
  rival.days[1].sales = 0
  expect longest_run([rival], 150) is none
  expect standing([selling_at([])], 150) == :no_sales
}

test "another size is compared by its exact unit price" {
  small = Rival { ..selling_at([200]), sizes: Sizes { sold: size("30ml"), wanted: size("100ml") } }
  expect standing([selling_at([900]), small], 666.66) == :lowest
  expect standing([selling_at([900]), small], 666.67) == :undercut
}
