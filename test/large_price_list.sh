#!/bin/sh
# Checks 100 gift sets and 300 "lowest" claims against a price list with a row for every day of a
# year, for 300 bottles on three channels.
set -eu
. "$(dirname "$0")/helpers.sh"

awk 'function offer(sku, claim) {
  return sprintf("{\"id\": \"%s\", \"sku\": \"%s\", \"platform\": \"tmall\", ", sku, sku) \
    "\"from\": \"2027-12-31\", \"to\": \"2027-12-31\", \"price\": 190, \"claims\": [\"" claim "\"]}"
}
BEGIN {
  split("tmall jd douyin", channel)
  split("31 28 31 30 31 30 31 31 30 31 30 31", days_in)
  print "sku,channel,from,to,price,coupon,minimum_spend" > "prices.csv"
  print "sku,channel,date,price,units,refunded,coupon,minimum_spend,audience" > "sales.csv"
  for (l = 1; l <= 100; l++) {
    comma = l > 1 ? "," : ""
    products = products comma \
      sprintf("\"s%d\": {\"line\": \"l%d\", \"size\": \"5ml\", \"sample\": true},", l, l) \
      sprintf("\"set%d\": {\"contents\": {\"s%d\": 6}}", l, l)
    offers = offers comma offer("set" l, "worth ¥480")
    for (ml = 25; ml <= 75; ml += 25) {
      sku = "b" l "-" ml
      products = products sprintf(",\"%s\": {\"line\": \"l%d\", \"size\": \"%dml\"}", sku, l, ml)
      offers = offers "," offer(sku, "lowest this year")
      printf "%s,tmall,2027-06-01,400,%d,,,,everyone\n", sku, (ml == 75 ? 1 : 100) > "sales.csv"
      for (c = 1; c <= 3; c++) for (m = 1; m <= 12; m++) for (d = 1; d <= days_in[m]; d++) {
        day = sprintf("2027-%02d-%02d", m, d)
        price = day == "2027-12-31" && c == 3 && ml == 25 ? 99 : 400
        printf "%s,%s,%s,%s,%d,,\n", sku, channel[c], day, day, price > "prices.csv"
      }
    }
  }
  print "{\"channels\": [\"tmall\", \"jd\", \"douyin\"], \"platforms\": {\"tmall\": {" \
    "\"other_channels\": [\"jd\", \"douyin\"], \"unsold_sample_percent\": 100, \"comparison\": " \
    "{\"lookback_days\": 364, \"minimum_days\": 180, \"minimum_sales\": 100, \"basis\": \"lowest\"}}}, " \
    "\"products\": {" products "}, \"offers\": [" offers "]}" > "campaign.json"
}'

expect_exit 1 "$PROGRAM" campaign.json prices.csv sales.csv
test "$(tail -n 1 out)" = "100 supported, 200 overstated, 100 unproven"

# The 75ml bottle sold too few to be called lowest, but still makes each sample worth ¥26.66.
test "$(grep -c 'strongest wording: worth ¥159.96$' out)" = 100
test "$(grep -c 'contradicted by 2027-12-31: b.*-25 on douyin, as low as ¥99$' out)" = 100
