# Honest Discount Claims

A Stet library, with a small command, that checks claims such as "half price" or "今年最低价" against
what ordinary customers really paid. Each claim comes back **supported**, **overstated** (with the
dates that contradict it) or **unproven**, along with the strongest wording that the records support.

    stet build
    tmp/main example/campaign.json example/prices.csv example/sales.csv

The example's serum went up to ¥399 three days before its sale, so its
[report](example/report.txt) begins:

    serum: serum-30 on tmall for ¥199 from 2027-01-20
      OVERSTATED: half price
        serum-30: comparison price ¥299
        compared with ¥299
        contradicted by 2027-01-05 to 2027-01-16: serum-30 on tmall, as low as ¥299
        strongest wording: 33.4% off

Add `--csv` for a spreadsheet. The command exits with 0 if every claim is supported, 1 if any isn't,
2 for input that it can't use, and 3 if the report couldn't be written.

## What you supply

Files are UTF-8, amounts are yuan with up to two decimals, and date ranges include both ends.

**The [campaign](example/campaign.json)** lists the `channels`, the `products`, the `offers` with
their claims, and the `platforms`, which are the channels that offers run on. Products that share a
`line` are sizes of one thing, in `ml`, `g` or `pcs`. A gift set has `contents`. A platform has:

| Setting | Meaning |
|-|-|
| `comparison.lookback_days` | How many days before the offer are looked at. |
| `comparison.minimum_days`, `.minimum_sales` | What it takes to make a *stretch*: at least that many consecutive recorded days on sale, with that many units sold and kept. Without a stretch there's no comparison price. |
| `comparison.basis` | `lowest` price in the lookback, lowest since the `latest` stretch began, or `highest` that held throughout any stretch. |
| `other_channels` | Channels whose records count as well. Optional. |
| `compares_sizes` | Whether a saving may be measured against another size. Off unless set. |
| `unsold_sample_percent` | Values a sample that was never sold at this share of the cheapest full size's unit price. Every full size that was sold is accounted for, even one with no comparison price. Without this setting, such a sample has no value. |

**The [price list](example/prices.csv)** has the price, and any coupon, that was open to everyone. A
blank price means "not on sale". It should run to the eve of each offer, since a day with no price
row, ordinary sale or planned offer is a gap in the records. The offer's own days need no rows, but a
cheaper one there contradicts "lowest".

**The [sales](example/sales.csv)** have the price of one unit before its coupon. The `audience` is who
could get those terms: `everyone`, `members`, `new_customers`, `staff` or `wholesale`. Only `everyone`
counts. The file is trusted to have every sale for the days that the price list covers.

## Claims that it understands

| English | Chinese |
|-|-|
| half price, 15% off, ¥100 off | 半价, 8.5折 (or 85折, 八五折), 直降100元 |
| was ¥399 | 原价399元 |
| worth ¥540 | 价值540元 |
| lowest this year, lowest in 30 days | 今年最低价, 30天最低价 |
| 30% off (vs. buying separately) | 7折（对比单买） |
| 30% off (unit price vs. 30ml) | 7折（按单价对比30ml） |
| lowest this year (unit price of all sizes) | 今年最低价（所有规格单价） |

Any other wording is unproven. [NOTES.md](NOTES.md) has the finer rules and the open questions.

## As a library

Only src/main.stet touches files. From another module in src/:

```stet
import ./audit
import ./campaign { Campaign }

pub fn check_claims(plan: Str, prices: Str, sales: Str) -> List<audit.Review> {
  var planned = Campaign.from_json(plan)
  planned.history.read_prices(prices)
  planned.history.read_sales(sales)
  audit.review(planned)
}
```

`Campaign.new`, `History.add_listing` and `History.add_sale` take values in place of text. All of
these fail with an `Invalid`, whose message says what's wrong.

## What's proved, and what's tested

These are proved for every call that returns:

- Given a product's records, each day gets the lowest price and the exact sales of the channels that
  count, and a day that one of them leaves out is marked as missing.
- A comparison price is never above a price that held for the required consecutive days and sales, so
  a rise that's too short gains nothing. It's refused for want of a stretch only if there is none.
- A saving is supported exactly when it's true, without rounding, of the amount that it's compared
  with. The strongest saving of a kind is true too, and no true one is larger.
- Prices for other sizes are rounded down, and a set's total is the sum of its items' values.
- Every value comes from a product that was sold, and an unsold sample's also needs the platform's
  rule. Finding whether something was sold is only tested.
- An unsold sample in a set is worth no more than any full size that was sold would make it, at that
  size's comparison price. If such a size has none, the sample has a value only if the size's whole
  lookback is recorded, and no day's price would make it less. Finding a line's sizes is only tested.
- The days before an offer support "lowest" exactly when none was cheaper, none is missing and they
  include a stretch. Finding cheaper offers that run at the same time is only tested.
- "Lowest" is never supported while a price-list row for one of the sizes that were looked at is cheaper
  during the offer, on a channel that counts. That it isn't suggested then is only tested, as is that
  no other row counts against it.
- A past price after a coupon is no more than its share of any basket that could use the coupon. An
  offer is lowered by no more than the coupons that are open to everyone and that its price qualifies
  for. Private deals, free gifts and fully refunded rows never enter the history.

The rest is only tested: reading files and wordings, choosing the dates, channels and sizes to look at,
passing each step's answer to the next, which price each basis picks (against a model), the
contradicting dates, the reports, and that a suggested wording passes the check. A script checks 900
claims against a million rows of sales, which takes about a second and 135 MB.
