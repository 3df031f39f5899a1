fn open_coupon(amount: Money, minimum_spend: Money = 0) -> Coupon {
  Coupon { amount, minimum_spend, audience: :everyone }
}

test "a past sale gets all of a coupon that it met alone" {
  expect paid_with_coupon(300, 50, 300) == 250
  expect paid_with_coupon(399, 0, 0) == 399
  expect paid_with_coupon(9.90, 10, 0) == 0
}

test "a past sale gets its share of a basket's coupon" {
  expect paid_with_coupon(200, 50, 300) == 166.66
}

test "an offer gets only the coupons that anyone can use on it alone" {
  expect price_after_coupons(300, [open_coupon(50, 300)]) == 250
  expect price_after_coupons(299.99, [open_coupon(50, 300)]) == 299.99
  expect price_after_coupons(300, [Coupon { amount: 50, audience: :members }]) == 300
}

test "an offer's coupons apply in order" {
  expect price_after_coupons(300, [open_coupon(50, 300), open_coupon(20)]) == 230
  expect price_after_coupons(300, [open_coupon(20), open_coupon(50, 300)]) == 280
  expect price_after_coupons(30, [open_coupon(20), open_coupon(20)]) is none
}
