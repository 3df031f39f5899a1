import ./testing/helpers { january, size }

const one_sale = Rule { lookback_days: 7, minimum_days: 1, minimum_sales: 1, basis: :highest }

fn selling_at(prices: [Money]) -> Rival {
  days = prices.map(price => Day { date: january(1), price, sales: 1, unrecorded: [] })
  Rival { sku: "serum", sizes: none, days }
}

test "a tie is still the lowest, and one fen more isn't" {
  rival = selling_at([200, 150, 200, 200])
  expect standing([rival], 150, one_sale) == :lowest
  expect longest_run([rival], 150, one_sale) == 4
  expect standing([rival], 150.01, one_sale) == :undercut
  expect longest_run([rival], 150.01, one_sale) == 2
  expect longest_run([rival], 201, one_sale) is none
}

test "a missing day leaves it open, unless a known day settles it" {
  var rival = selling_at([150, 200, 200])
  rival.days[1].unrecorded = ["jd"]
  expect standing([rival], 100, one_sale) == :unrecorded
  expect longest_run([rival], 100, one_sale) == 1
  expect standing([rival], 160, one_sale) == :undercut
}

test "a period without a sale shows nothing" {
  var rival = selling_at([100, 200])
  rival.days[1].sales = 0
  expect longest_run([rival], 150, one_sale) is none
  expect standing([selling_at([])], 150, one_sale) == :not_held
}

test "another size is compared by its exact unit price" {
  small = Rival { ..selling_at([200]), sizes: Sizes { sold: size("30ml"), wanted: size("100ml") } }
  expect standing([selling_at([900]), small], 666.66, one_sale) == :lowest
  expect standing([selling_at([900]), small], 666.67, one_sale) == :undercut
}

test "a brief rise isn't a period to be lowest in" {
  rule = Rule { ..one_sale, minimum_days: 3 }
  expect standing([selling_at([400, 400])], 250, rule) == :not_held
  expect longest_run([selling_at([200, 400, 400])], 250, rule) is none
  expect longest_run([selling_at([200, 400, 400, 400])], 250, rule) == 3
}
