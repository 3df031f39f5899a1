# Honest Discount Claims

A Stet library, with a small command, that checks claims such as "half price" or "今年最低价" against
what ordinary customers really paid. Each claim comes back **supported**, **overstated** (with the
dates that contradict it) or **unproven**, along with the strongest wording that the records support.

    stet build
    tmp/main example/campaign.json example/prices.csv example/sales.csv

The example's serum went up to ¥399 three days before its sale, so its
[report](example/report.txt) begins:

    serum: serum-30 on tmall for ¥199 from 2027-01-20
      OVERSTATED: half price
        serum-30: comparison price ¥299
        compared with ¥299
        contradicted by 2027-01-05 to 2027-01-16: serum-30 on tmall, as low as ¥299
        strongest wording: 33.4% off

Add `--csv` for a spreadsheet. The command exits with 0 if every claim is supported, 1 if any isn't,
2 for input that it can't use, and 3 if the report couldn't be written (141 for a closed pipe).

## What you supply

Files are UTF-8, amounts are yuan with up to two decimals, and date ranges include both ends.

**The [campaign](example/campaign.json)** lists the `channels`, the `products`, the `offers` with
their claims, and the `platforms`, which are the channels that offers run on. Products that share a
`line` are sizes of one thing, in `ml`, `g` or `pcs`. For a product with no line, leave it out or
make it `null`. A line that's empty or only spaces, ordinary or full-width, is refused. So are two line
names that differ only in such spaces, or in the case of A to Z. **Any other misspelling still makes a
separate line,** whose sizes drop out of comparisons. A gift set has `contents`. A platform has:

| Setting | Meaning |
|-|-|
| `comparison.lookback_days` | How many days before the offer are looked at. |
| `comparison.minimum_days`, `.minimum_sales` | What it takes to make a *stretch*: at least that many consecutive recorded days on sale, with that many units sold and kept. Without a stretch there's no comparison price. |
| `comparison.basis` | `lowest` price in the lookback, lowest since the `latest` stretch began, or `highest` that held throughout any stretch. |
| `other_channels` | Channels whose records count as well. Optional. |
| `compares_sizes` | Whether a saving may be measured against another size. Off unless set. |
| `unsold_sample_percent` | Values a sample that was never sold at this share of the cheapest full size's unit price. Every full size that was sold is accounted for, even one with no comparison price. Without this setting, such a sample has no value. |
| `round_figures` | `true` or `false`, and off unless set. Rounds the strongest wording's saving or worth down to a whole percent or yuan, so 6.67折 becomes 6.7折 and 价值400.2元 becomes 价值400元. Where no round figure will do, as for "0.1% off", the exact wording stays. Days, counts and sizes aren't rounded, and your own claims can still have exact figures. |

An offer may have `units`, which is 1 by default, and `gifts`, such as `{"serum-5": 6}`. Its price and
coupons cover everything together. A gift can't be a set or the offer's own product. For "lowest", and in
other offers' history, an offer counts at its *unit price*: its price after coupons, divided by its units
and rounded down to the fen. Gifts change no product's price or records.

**The [price list](example/prices.csv)** has the price, and any coupon, that was open to everyone. A
blank price means "not on sale". It should run to the eve of each offer, since a day with no price
row, ordinary sale or planned offer is a gap in the records. The offer's own days need no rows, but a
cheaper one there contradicts "lowest", and lowers a set's saving against buying separately. The list
is refused if a row with a price and a row without one share a day, for the same product and channel.
Other rows may overlap, and a sale or an offer may fall on a "not on sale" day.

**The [sales](example/sales.csv)** have the price of one unit before its coupon. The `audience` is who
could get those terms: `everyone`, `members`, `new_customers`, `staff` or `wholesale`. Only `everyone`
counts. The file is trusted to have every sale for the days that the price list covers.

**Enter past deals at their unit price,** in both files. Two for ¥300 is a price of ¥150, and each such
order is two units sold. Take any coupon off first, round down to the fen, and leave the coupon's columns
blank. Enter a planned deal only as an offer, since the price in a price-list row during it is taken for
that of one unit alone.

## Claims that it understands

| English | Chinese |
|-|-|
| half price, 15% off, ¥100 off | 半价, 8.5折 (or 85折, 八五折), 直降100元 |
| was ¥399 | 原价399元 |
| worth ¥540 | 价值540元 |
| lowest this year, lowest in 30 days | 今年最低价, 30天最低价 |
| 30% off (vs. buying separately) | 7折（对比单买） |
| 30% off (unit price vs. 30ml) | 7折（按单价对比30ml） |
| lowest this year (unit price of all sizes) | 今年最低价（所有规格单价） |

A set's percentage or amount off against buying separately counts each item at the lower of its value
by past prices and its lowest price during the offer, in another offer or the price list. So does that
of several units of one product. "Worth" goes by past prices alone, however it's worded, and so does any
saving for one unit of a product that isn't a set. A saving speaks of all the units together, and only
"worth" adds the gifts, which are valued as a set's items are.
"All sizes" takes in the prices of the line's samples, but their records needn't be complete.

For "lowest", a price-list row of the offer's own product during the offer counts at the unit price of the
fewest units that meet its coupon's minimum spend, if the offer holds that many. The coupon is taken off
once, and the price is rounded down to the fen, never below ¥0. So ¥300 with ¥200 off ¥500 counts as ¥200
against two units or more, and as ¥300 against one. For other sizes, single prices and buying separately,
a row's coupon counts only if one unit meets its minimum spend.

The *deals* below take no qualifier. The *single price* is the lower of the product's comparison price and
its lowest price alone during the offer, on a channel that counts. Without a comparison price there's none.

| Deal | The offer must hold | The customer pays at most |
|-|-|-|
| buy 2 get 1 free, 买2送1 (also with 一 to 九) | At least 2 + 1 units | 2 single prices |
| second 30% off, 第二件7折; second half price, 第二件半价 | At least 2 units | One single price, plus another at that discount |
| buy 30ml get 15ml free, 买30ml送15ml (also g, pcs) | At least 45ml of the product's line, gifts included. Some or all of its units make exactly 30ml | One single price for each of those |
| free gifts worth ¥200, 赠品价值200元 | Gifts worth at least that | One single price for each unit |

Any other wording is unproven, and so is a figure with a sign, an extra leading zero or more than two
decimals. The size in a qualifier is the exception, since it's read as a product's is: "030ml", "+30ml",
"30.000ml" and "3e1ml" all mean 30ml there. [NOTES.md](NOTES.md) has the finer rules.

## Limits

- A repeated sales row counts twice, so make sure that your exports don't overlap.
- Two products of the same line and size don't share prices, except in claims that compare sizes.
- Past coupons that could be used together have to be combined by hand, since a row has room for one.
- An unsold sample's own listed price doesn't limit its value.
- After a refusal, a library caller has to start from a fresh campaign, since the rows before the refused
  one stay in its history.

## As a library

Only src/main.stet touches files. From another module in src/:

```stet
import ./audit
import ./campaign { Campaign }

pub fn check_claims(plan: Str, prices: Str, sales: Str) -> List<audit.Review> {
  var planned = Campaign.from_json(plan)
  planned.history.read_prices(prices)
  planned.history.read_sales(sales)
  audit.review(planned)
}
```

`Campaign.new`, `History.add_listing` and `History.add_sale` take values in place of text. All of
these fail with an `Invalid`, whose message says what's wrong.

## What's proved, and what's tested

The rule numbers are those of [NOTES.md](NOTES.md). The proofs cover every call that succeeds, and have
two limits:

- **They go by the meaning that a claim's words were read to have.** Reading the words is only tested.
- **They go by the prices that count, which may not be all that a shopper could find.** These never count
  against a claim: a fully refunded sale, a sale from the offer's first day on, and a set's price taken as
  a price of its items. During the offer, nor does a coupon whose minimum spend takes more than its own
  offer or the one listed unit, except that "lowest" tries its own product's rows with up to as many units
  as the offer holds. [REVIEWS.md](REVIEWS.md) has examples.

**Of every verdict and suggestion from `audit.review`** ([src/audit_rules.stet](src/audit_rules.stet)),
it's proved that:

- **Comparison prices (rule 1).** Each is the highest that the platform's basis allows, on the offer's own
  lookback days and channels. The product cost at least that much throughout a stretch.
- **Savings (rule 2).** A saving is supported exactly when it's true, without rounding, of the sum of its
  items' values. It's overstated exactly when it isn't true and every item has a value. The items are the
  offer's units. For a set's "worth" or saving against buying separately, they're its contents, and "worth"
  adds any gifts. Each is at its own comparison price or, where that's allowed, at another size's price,
  scaled and rounded down ([src/value_rules.stet](src/value_rules.stet)).
- **Buying separately (rule 7).** In this kind of percentage or amount off, for a set or for several units,
  an item counts at its lowest price during the offer if that's below its value. That takes in every
  price-list row and offer of one unit on those days, on the channels that count. For a set's item, it also
  takes in offers of up to as many units as the set's offer holds. Several sets are compared with their
  contents, and not with the price of one set.
- **Unsold samples (rule 3).** Every value comes from a product that was sold before the offer, and an
  unsold sample has one only under `unsold_sample_percent`. A set that's marked as a sample is still valued
  by what it holds.
- **Which size values them (rule 3).** Unless the claim names a size, an unsold sample is worth no more
  than any full size of its line that was sold would make it. If such a size has no comparison price, its
  whole lookback has to be recorded, and it counts at its lowest price there. A suggestion can't get round
  this by naming a size that the claim didn't.
- **"Lowest" (rule 4).** It's overstated exactly when a day of its period was cheaper, or a
  price-list row or another offer is cheaper during the offer. Otherwise it's supported exactly when the
  period has no missing day and has a stretch, which has to be the product's own unless it was never sold.
  Offers are compared by unit price, on just the channels and sizes that count
  ([src/lowest_rules.stet](src/lowest_rules.stet)). A row of the offer's own product counts at the least
  that each unit costs in any basket of up to as many as the offer holds.
- **"Lowest" of all sizes (rule 4).** Another sample's prices count just as a full size's do. Its missing
  days don't, and it never supplies the stretch.
- **Deals (rule 8).** A deal is supported exactly when it has a single price and meets its row of the
  table above, without rounding. It's overstated exactly when the offer lacks the units, the amount or any
  gifts, or costs too much, or its gifts all have values and fall short ([src/deals.stet](src/deals.stet)).
- **Gifts (rule 9).** No gift is counted in a percentage, an amount off, a former price or a unit price.
- **Suggestions (rule 6).** A suggested wording is supported if it's checked for the same offer, so the
  rules above hold of it too, with round figures or without. One link is **checked on every call** and not
  proved: each wording is read back as it's written, and the program panics if its meaning has changed.

[src/harms.stet](src/harms.stet) proves ten consequences of these rules in terms of single records. For
example, if "lowest in 30 days" is supported, no record of that product in those days has a lower price,
on a channel that counts.

**Of the steps that lead up to those,** it's proved that:

- **Lines (rule 11).** Every line in a catalog has something in it besides ordinary and full-width spaces.
- **Records.** Every CSV row is passed on to be recorded, or else the file is refused. Each ordinary sale
  and each price-list row is recorded once, with its own product, channel, dates, price and kept units, and
  is never lost. Private deals, free gifts and fully refunded rows are left out. Price-list rows, offers
  and units that a coupon made free never count as sales. Merging sales changes no day's price, count or gaps.
- **Offers.** Each is judged by its own platform's rules. As a past price for a later offer, it counts at
  no more than it charges: its price less its share of each coupon that's open to everyone, divided by its
  units and rounded down. The history holds nothing else until prices and sales are added.
- **Coupons (rule 5).** An offer is lowered by just the coupons that are open to everyone and whose minimum
  spend it meets by itself, in their order. A past price after a coupon is its share of the smallest basket
  that could use the coupon, rounded down.
- **Rounding (part of rule 10).** The step that rounds a suggestion never drops one or adds one, and it
  changes nothing unless `round_figures` is on.

**Only tested:**

- Turning JSON, CSV cells and a claim's words into values, and which inputs are refused. That includes
  a price list that contradicts itself and a line that's typed in two ways, which have generated cases.
- The contradicting and missing dates, the reasons given, and that a finding has a suggestion and it's
  the strongest of its kind. [src/models/lowest_and_was.tests](src/models/lowest_and_was.tests) checks dates and suggestions against a
  plain model, for "lowest" and "was", and [src/models/deals.tests](src/models/deals.tests) does for deals.
- Rule 10 from end to end, and that `round_figures` gives the closest round figure.
  [src/suggestion.tests](src/suggestion.tests) and the deals' model compare generated campaigns with
  the setting on and off.
- The command, its reports and its exit codes, and that nothing panics.
- Speed: a script checks 900 claims against a million rows of sales, in about a second and 100 MB, and
  1,200 deals, each with a sample as a gift, in about 3 seconds. Another checks 900 claims on four unsold
  samples, whose line has all those rows, in about a second, or 3 with a lookback of 270 days.
  A product's sales are merged by channel and day, so a claim's time grows with the days, channels,
  sizes and price-list rows that it looks at. Those 900 take about 12 seconds if 40 channels count.
  Time also grows with the square of a run of listed days with too few sales: 5 seconds for a century.
