#!/bin/sh
# Checks 900 claims on never-sold samples against a million sales of their line's four full sizes.
set -eu
. "$(dirname "$0")/helpers.sh"

awk 'BEGIN {
  split("31 28 31 30 31 30 31 31 30 31 10", days_in)
  print "sku,channel,from,to,price,coupon,minimum_spend" > "prices.csv"
  print "sku,channel,date,price,units,refunded,coupon,minimum_spend,audience" > "sales.csv"
  for (p = 1; p <= 4; p++) {
    comma = p > 1 ? "," : ""
    ml = 10 + 20 * p
    products = products comma sprintf("\"b%d\": {\"line\": \"serum\", \"size\": \"%dml\"},", ml, ml) \
      sprintf("\"s%d\": {\"line\": \"serum\", \"size\": \"%dml\", \"sample\": true}", p, p)
    printf "b%d,tmall,2027-01-01,2027-11-10,300,,\n", ml > "prices.csv"
    for (m = 1; m <= 11; m++) for (d = 1; d <= days_in[m]; d++) for (k = 1; k <= 800; k++)
      printf "b%d,tmall,2027-%02d-%02d,300,1,,,,everyone\n", ml, m, d > "sales.csv"
  }
  for (o = 0; o < 300; o++)
    offers = offers (o ? ",\n" : "") sprintf("{\"id\": \"o%d\", \"sku\": \"b%d\", ", o, 30 + 20 * (o % 4)) \
      "\"platform\": \"tmall\", \"from\": \"2027-11-11\", \"to\": \"2027-11-12\", \"price\": 300, " \
      "\"gifts\": {\"s1\": 2, \"s2\": 2, \"s3\": 2, \"s4\": 2}, " \
      "\"claims\": [\"赠品价值900元\", \"价值900元\", \"买30ml送30ml\"]}"
  print "{\"channels\": [\"tmall\", \"jd\"], \"platforms\": {\"tmall\": {" \
    "\"unsold_sample_percent\": 50, \"comparison\": {\"lookback_days\": 30, " \
    "\"minimum_days\": 7, \"minimum_sales\": 20, \"basis\": \"lowest\"}}}, " \
    "\"products\": {" products "}, \"offers\": [" offers "]}" > "campaign.json"
}'

# The limit is the time that the owner accepted, counted in seconds of CPU.
in_time() (
  ulimit -t 25
  exec "$@"
)

check() {
  expect_exit 1 in_time "$PROGRAM" "$1" prices.csv "$2"
  test "$(tail -n 1 out)" = "0 supported, 900 overstated, 0 unproven"

  # Each sample is worth half as much by the ml as the 90ml bottle, rounded down.
  test "$(grep -c 'strongest wording: 赠品价值33.3元$' out)" = 300
  test "$(grep -c 'strongest wording: 价值333.3元$' out)" = 300
}

check campaign.json sales.csv
test "$(grep -c 'contradicted by 2027-10-12 to 2027-11-10: b90 on tmall, as low as ¥300$' out)" = 600

# Nor may the time depend on how alike the rows or the offers are. Here each row of a day is cheaper
# than the last, two channels take turns, and the offers look back 270 days from 31 different dates.
awk -F, -v OFS=, 'NR > 1 {
  $2 = NR % 2 ? "tmall" : "jd"
  $4 = sprintf("%.2f", 300 + (799 - (NR - 2) % 800) / 100)
} 1' sales.csv > falling.csv
sed -e 's/"lookback_days": 30/"lookback_days": 270/' \
  -e 's/"unsold_sample_percent"/"other_channels": ["jd"], &/' campaign.json |
  awk '{ sub(/"from": "2027-11-11"/, sprintf("\"from\": \"2027-10-%02d\"", 1 + NR % 31)) } 1' > varied.json
check varied.json falling.csv
