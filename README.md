# Honest Discount Claims

Before a shopping festival, a cosmetics team writes hundreds of price claims, such as "half price" or
"今年最低价". This Stet library and its small command check each one against what ordinary customers
really paid, after coupons, and across gift sets and bottle sizes. Each claim gets one of three verdicts:

- It's **supported** if the records bear it out.
- It's **overstated** if they contradict it, and the report lists the dates that do.
- It's **unproven** if they don't settle it, and the report lists the dates that are missing.

The report also suggests the strongest wording that the records support.

## Run it

Build the command, and give it a campaign, a price list and the sales:

    stet build
    tmp/main example/campaign.json example/prices.csv example/sales.csv

The example's serum went up to ¥399 just three days before its sale, so it isn't really at half price.
The [report](example/report.txt) begins:

    serum: serum-30 on tmall for ¥199 from 2027-01-20
      OVERSTATED: half price
        serum-30: comparison price ¥299
        compared with ¥299
        contradicted by 2027-01-05 to 2027-01-16: serum-30 on tmall, as low as ¥299
        strongest wording: 33.4% off

Add `--csv` to get a spreadsheet. The command exits with 0 if every claim is supported, and with 1 if any
isn't, as here. It exits with 2 for input that it can't use, and with 3 if it couldn't write the report
(or 141 for a closed pipe).

## The three files

The easiest start is to copy the files in [example/](example). All three are UTF-8, amounts are yuan with
up to two decimals, and date ranges include both ends.

### The campaign

[campaign.json](example/campaign.json) lists your `channels`, `products`, `platforms` and `offers`.

Products that share a `line` are sizes of one thing, and each has a `size` in `ml`, `g` or `pcs`. For a
product with no line, leave it out or make it `null`. A sample has `"sample": true`, and a gift set has
`contents`.

An offer has an `id`, a `sku`, a `platform`, the dates `from` and `to`, a `price` and its `claims`. It may
also have `coupons`, `units` (1 by default) and `gifts`, such as `{"serum-5": 6}`. Its price and coupons
cover everything together. A gift can't be a set or the offer's own product.

A platform is a channel that offers run on. Its settings say which past price a claim may be compared
with, which is called the *comparison price*.

| Setting | Meaning |
|-|-|
| `comparison.lookback_days` | This many days before the offer are looked at. |
| `comparison.minimum_days`, `.minimum_sales` | A *stretch* is at least that many consecutive recorded days on sale, with that many units sold and kept. Without a stretch there's no comparison price. |
| `comparison.basis` | The comparison price is the `lowest` in the lookback, the lowest since the `latest` stretch began, or the `highest` that held throughout any stretch. |
| `other_channels` | The *channels that count* are the platform's own and these. It's optional. |
| `compares_sizes` | A saving may be measured against another size. It's off unless set. |
| `unsold_sample_percent` | A sample that was never sold is valued at this share of the cheapest full size's unit price. Without this setting, it has no value. |
| `round_figures` | If this is `true`, the strongest wording's saving or worth is rounded down to a whole percent or yuan, so 6.67折 becomes 6.7折 and 价值400.2元 becomes 价值400元. It's off unless set, and your own claims can still have exact figures. |

### The price list

[prices.csv](example/prices.csv) has the price, and any coupon, that was open to everyone. A blank price
means "not on sale". The list should run to the eve of each offer, since a day with no price row, ordinary
sale or planned offer is a gap in the records. The offer's own days need no rows, but a cheaper one there
counts against it.

Rows may overlap, but the list is refused if one with a price and one without share a day, for the same
product and channel. A sale or an offer may fall on a "not on sale" day.

### The sales

[sales.csv](example/sales.csv) has the price of one unit before its coupon. The `audience` is who could
get those terms: `everyone`, `members`, `new_customers`, `staff` or `wholesale`. Only `everyone` counts.

**Enter past deals at their unit price,** in both CSV files. Two for ¥300 is a price of ¥150, and each such
order is two units sold. Take any coupon off first, round down to the fen, and leave the coupon's columns
blank. Enter a planned deal only as an offer, since a price-list row during it is taken for the price of
one unit alone.

## Claims that it understands

| English | Chinese |
|-|-|
| half price, 15% off, ¥100 off | 半价, 8.5折 (or 85折, 八五折), 直降100元 |
| was ¥399 | 原价399元 |
| worth ¥540 | 价值540元 |
| lowest this year, lowest in 30 days | 今年最低价, 30天最低价 |
| 30% off (vs. buying separately) | 7折（对比单买） |
| 30% off (unit price vs. 30ml) | 7折（按单价对比30ml） |
| lowest this year (unit price of all sizes) | 今年最低价（所有规格单价） |

It also understands the *deals* below, which take no qualifier in parentheses. They're measured by the
*single price*, which is the lower of the product's comparison price and its lowest price alone during the
offer, on a channel that counts. Without a comparison price there's none.

| Deal | The offer must hold | The customer pays at most |
|-|-|-|
| buy 2 get 1 free, 买2送1 (also with 一 to 九) | At least 2 + 1 units | 2 single prices |
| second 30% off, 第二件7折; second half price, 第二件半价 | At least 2 units | One single price, plus another at that discount |
| buy 30ml get 15ml free, 买30ml送15ml (also g, pcs) | At least 45ml of the product's line, gifts included. Some or all of its units make exactly 30ml | One single price for each of those |
| free gifts worth ¥200, 赠品价值200元 | Gifts worth at least that | One single price for each unit |

Any other wording is unproven. [NOTES.md](NOTES.md) has the finer rules on how each kind of claim is
measured, and on which dates are listed.

## As a library

Only src/main.stet touches files. Another module in src/ can check a campaign like this:

```stet
import ./audit
import ./campaign { Campaign }

pub fn check_claims(plan: Str, prices: Str, sales: Str) -> List<audit.Review> {
  var planned = Campaign.from_json(plan)
  planned.history.read_prices(prices)
  planned.history.read_sales(sales)
  audit.review(planned)
}
```

`Campaign.new`, `History.add_listing` and `History.add_sale` take values in place of text. All of
these fail with an `Invalid`, whose message says what's wrong.

## What's proved, and what's only tested

The compiler proves these statements for every call that succeeds. They speak of the channels that count,
and the rule numbers are those of [NOTES.md](NOTES.md).

- **The records are kept faithfully.** Every CSV row is passed on to be recorded, or else the file is
  refused. Each price-list row and ordinary sale is recorded once and never lost, and nothing else counts
  as a sale. Each offer is part of later offers' history, at no more than it charges. The price that it
  advertises is lowered only by coupons that anyone can use on it alone (rule 5). No product has a blank
  line (rule 11).
- **A comparison price is the highest that the offer's own platform allows,** and the product cost at
  least that much throughout a stretch (rule 1).
- **Items are valued from products that were really sold.** An unsold sample has a value only under the
  platform's setting. Unless the claim names a size, it's worth no more than any full size that was sold
  would make it (rule 3). In a percentage or amount off against buying separately, a set's item counts for
  no more than it costs alone during the offer (rule 7).
- **A saving or a deal is supported exactly when it's true** of those values, without rounding (rules 2
  and 8). Otherwise a saving is overstated if every item has a value, and a deal if the offer lacks the
  goods, costs too much, or has gifts that all have values and fall short. No gift counts in a percentage,
  an amount off, a former price or a unit price (rule 9).
- **"Lowest" is overstated exactly when the sizes that it takes in were cheaper** by the unit, in its period
  or during the offer. Otherwise it's supported exactly when the period has a stretch, and no day is missing
  for the product or for a full size that it's compared with (rule 4).
- **A suggested wording passes the check** for the same offer (rule 6). Rounding never drops or adds one, and
  happens only under `round_figures` (part of rule 10). One link is checked on every call and not proved:
  each wording is read back as it's written, and the program panics if its meaning has changed.

[src/audit_rules.stet](src/audit_rules.stet) states the verdicts exactly, and
[src/harms.stet](src/harms.stet) proves what follows for single records. For example, if "lowest in 30
days" is supported, no record of that product in those days has a lower price, on a channel that counts.

The proofs go by the meaning that a claim's words were read to have, and by the prices that count, which
[may not be all](#limits) that a shopper could find. These things are **only tested:**

- The tests cover how JSON, CSV cells and a claim's words are read, and which inputs are refused.
- They cover the dates and reasons in a report, and that a suggestion is given and is the strongest of its
  kind. The dates and suggestions are also compared with plain models, on generated campaigns.
- They check that `round_figures` gives the closest round figure, and changes nothing else (rule 10).
- They cover the command, its two reports, its exit codes and its speed, and that nothing panics.

Run `stet prove` for the proofs, and `stet test --scripts` for the tests. A module's own tests are beside it
in src/. Whole campaigns are in src/cases/ by subject, the models are in src/models/, and the helpers that
they share are in src/testing/. The scripts in test/ run the built command.

## Limits

**Your records are trusted.**

- The sales file is taken to have every sale for the days that the price list covers.
- A repeated sales row counts twice, so make sure that your exports don't overlap.
- A line that's empty or only spaces, ordinary or full-width, is refused. So are two line names that differ
  only in such spaces, or in the case of A to Z. Any other misspelling still makes a separate line, whose
  sizes drop out of comparisons.
- Past coupons that could be used together have to be combined by hand, since a row has room for one.
- After a refusal, a library caller has to start from a fresh campaign, since the rows before the refused
  one stay in its history.

**Some prices that a shopper could find never count against a claim.**

- A fully refunded sale doesn't count, and nor does a sale from the offer's first day on.
- A set's price is never taken for a price of its items. Several sets, against buying separately, are
  compared with their contents and not with the price of one set.
- During the offer, a coupon doesn't count if its minimum spend takes more than its own offer or the one
  listed unit. The exception is "lowest", which tries its own product's rows with up to as many units as
  the offer holds.
- "Worth" goes by past prices alone, however it's worded, and so does any saving for one unit of a product
  that isn't a set.
- Two products of the same line and size don't share prices, except in claims that compare sizes.
- An unsold sample's own listed price doesn't limit its value.
- "All sizes" takes in the prices of the line's samples, but their records needn't be complete.

**Figures have to be plain.** A claim is unproven if its figure has a sign, an extra leading zero or more
than two decimals. The size in a qualifier is the exception, since it's read as a product's is: "030ml",
"+30ml", "30.000ml" and "3e1ml" all mean 30ml there.

**Large campaigns take seconds.** Against a million rows of sales, 900 claims take about a second and
100 MB, and 1,200 deals that each have a sample as a gift take about 3 seconds. A claim's time grows with the
days, channels, sizes and price-list rows that it looks at. So 900 claims on four unsold samples, whose line
has all those rows, take about a second, or 3 with a lookback of 270 days, or 12 if 40 channels count. Time
also grows with the square of a run of listed days with too few sales, to 5 seconds for a century.
