#!/bin/sh
# Checks 900 claims against a year of sales of 300 products on three channels, in a million rows.
set -eu
. "$(dirname "$0")/helpers.sh"

awk 'BEGIN {
  split("tmall jd douyin", channel)
  split("31 28 31 30 31 30 31 31 30 31 30 30", days_in)
  print "sku,channel,from,to,price,coupon,minimum_spend" > "prices.csv"
  print "sku,channel,date,price,units,refunded,coupon,minimum_spend,audience" > "sales.csv"
  for (p = 1; p <= 300; p++) {
    comma = p > 1 ? "," : ""
    products = products comma sprintf("\"p%d\": {\"line\": \"l%d\", \"size\": \"50ml\"}", p, p % 100)
    offers = offers comma sprintf("{\"id\": \"o%d\", \"sku\": \"p%d\", ", p, p) \
      "\"platform\": \"tmall\", \"from\": \"2027-12-31\", \"to\": \"2027-12-31\", \"price\": 190, " \
      "\"claims\": [\"half price\", \"40% off\", \"lowest this year (unit price of all sizes)\"]}"
    for (c = 1; c <= 3; c++) {
      printf "p%d,%s,2027-01-01,2027-12-30,400,,\n", p, channel[c] > "prices.csv"
      for (m = 1; m <= 12; m++) for (d = 1; d <= days_in[m]; d++) for (k = 1; k <= 3; k++)
        printf "p%d,%s,2027-%02d-%02d,400,2,,%d,,everyone\n", p, channel[c], m, d, 10 * k > "sales.csv"
    }
  }
  print "{\"channels\": [\"tmall\", \"jd\", \"douyin\"], \"platforms\": {\"tmall\": {" \
    "\"other_channels\": [\"jd\", \"douyin\"], \"comparison\": {\"lookback_days\": 364, " \
    "\"minimum_days\": 180, \"minimum_sales\": 100, \"basis\": \"lowest\"}}}, " \
    "\"products\": {" products "}, \"offers\": [" offers "]}" > "campaign.json"
}'

expect_exit 1 "$PROGRAM" campaign.json prices.csv sales.csv
test "$(tail -n 1 out)" = "600 supported, 300 overstated, 0 unproven"

# The best coupon brought the price to 370, and 190 is 48.64% less.
test "$(grep -c 'strongest wording: 48.6% off' out)" = 600

# Round figures change nothing else in the report.
sed 's/"other_channels"/"round_figures": true, &/' campaign.json > round.json
sed 's/wording: 48.6% off/wording: 48% off/' out > rounded
expect_exit 1 "$PROGRAM" round.json prices.csv sales.csv
cmp rounded out

# The same records, with 1,200 deals on offers of three units and a gift for the price of two.
deals='"buy 2 get 1 free", "second half price", "buy 100ml get 55ml free", "free gifts worth ¥37"'
sed -e 's/"price": 190/"price": 740, "units": 3, "gifts": {"sample": 1}/g' \
  -e "s/\"claims\": \[[^]]*\]/\"claims\": [$deals]/g" \
  -e 's/"products": {/&"sample": {"line": "l1", "size": "5ml", "sample": true}, /' \
  -e 's/"other_channels"/"unsold_sample_percent": 100, &/' campaign.json > deals.json

# No second unit is half price, and the sample is in the line of just three products.
expect_exit 1 "$PROGRAM" deals.json prices.csv sales.csv
test "$(tail -n 1 out)" = "603 supported, 597 overstated, 0 unproven"
