#!/bin/sh
# Checks a set's saving against 600,000 rows for its one bottle, latest first, which put it on sale
# and off on alternate days. Comparing those rows pair by pair would take minutes.
set -eu
. "$(dirname "$0")/helpers.sh"

awk 'BEGIN {
  print "sku,channel,from,to,price,coupon,minimum_spend"
  for (y = 3800; y >= 2015; y--) for (m = 12; m >= 1; m--) for (d = 28; d >= 1; d--) {
    day = sprintf("%d-%02d-%02d", y, m, d)
    printf "serum,tmall,%s,%s,%s,,\n", day, day, (d % 2 ? "" : day == "2027-11-12" ? 150 : 300)
  }
}' > prices.csv

cat > sales.csv <<END
sku,channel,date,price,units,refunded,coupon,minimum_spend,audience
serum,tmall,2027-11-02,300,50,,,,everyone
END

cat > campaign.json <<END
{
  "channels": ["tmall"],
  "platforms": {"tmall": {
    "comparison": {"lookback_days": 10, "minimum_days": 1, "minimum_sales": 20, "basis": "lowest"}
  }},
  "products": {"serum": {}, "pair": {"contents": {"serum": 2}}},
  "offers": [{
    "id": "pair", "sku": "pair", "platform": "tmall", "from": "2027-11-11", "to": "2027-11-12",
    "price": 270, "claims": ["half price (vs. buying separately)"]
  }]
}
END

expect_exit 1 "$PROGRAM" campaign.json prices.csv sales.csv
grep -qF 'strongest wording: 10% off (vs. buying separately)' out

echo 'serum,tmall,3800-12-28,3801-12-31,,,' >> prices.csv
expect_exit 2 "$PROGRAM" campaign.json prices.csv sales.csv
test ! -s out
grep -q 'serum on tmall .* 3800-12-28$' err
