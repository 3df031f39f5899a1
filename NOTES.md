# Notes

## Open questions

None.

## Rules that must always hold

1. A brief price rise never establishes a comparison price unless it meets the required duration and
   sales count.
2. Advertised savings are never rounded upward.
3. A sample that was never sold gets a value only under an explicit rule. It's never valued by a dearer
   size because a cheaper one that we've sold lacks records or sales.
4. Nothing is called lowest if an ordinary customer could pay less by the unit, on a channel that counts,
   in the claim's period or during the offer. That takes in offers of several units, the price list during
   the offer for as many units as the offer holds or fewer, and for "all sizes" the samples of its line.
   Nor is anything called lowest if a day of the period is missing from the records of the product or of a
   full size that it's compared with.
5. A coupon never makes a saving look larger than it is for an ordinary customer.
6. Any wording that is suggested to us would itself pass the check.
7. A set's saving against buying separately never counts an item above a price at which everyone can buy
   it alone during the offer, on a channel that counts.
8. Nothing is called free if the customer pays more than the paid units would cost at the single price.
9. A gift never enlarges a percentage or an amount off, and never makes a price the lowest.
10. `round_figures` changes nothing but the strongest wording: no verdict, reason, price, date or exit code.
    A claim has a strongest wording with it on exactly when it has one with it off.
11. A blank line never makes two products sizes of one thing.

## Other rules

- The price list is taken at its word for days that haven't happened yet. They have no sales, so the
  check should be run again on the eve of the festival.
- An ordinary customer is one whose price and coupon were open to everyone. If a platform regards free
  membership as ordinary, those sales have to be entered as `everyone`.
- Matching an earlier low counts as "lowest". Only a lower price contradicts it. An offer's unit price
  is rounded down first, and may come to ¥0. The owner has settled that rule 4 counts no fraction of a
  fen, so two for ¥600.01 ties with one for ¥300.
- A day's price is the lowest that any ordinary customer paid or was offered, not an average.
- A past coupon such as "50 off 300" is shared out pro rata if the item cost less than 300. An offer
  can't advertise such a coupon, and its other coupons apply in the order that they're listed.
- A row at ¥0 is a free gift. It isn't a sale, and nor is a private deal or a fully refunded row, so a
  sample with only those has never been sold. A row whose coupon leaves nothing to pay isn't a sale
  either, but if everyone could use the coupon, that day's price is ¥0.
- In a set, a sample that has been sold is valued by its own sales alone. No sample sets another
  size's price.
- A never-sold sample's value accounts for every full size of its line that an ordinary customer bought
  before the offer, on any channel, unless the claim names a size:
  - One with a comparison price counts at that price, and wins a tie with one without.
  - One without, and with a lookback day missing on a channel that counts, leaves the sample with no
    value. An unproven claim lists that size's missing dates, once.
  - One without, but fully recorded, counts at its lowest price in the lookback, or not at all if it
    was off sale throughout. It can only lower the value: some full size needs a comparison price.
- A suggestion for a never-sold sample may keep the size that the claim named. It names no other that
  would value the sample above what its whole line does.
- History ends on the day before an offer starts, and "this year" is the calendar year of its start.
- An earlier offer in the campaign is part of a later one's price history. A cheaper offer that runs at
  the same time, on a channel that counts, contradicts "lowest". So check rival drafts separately.
- A planned offer counts as a record of its days, so a leftover draft hides days that the price list lacks.
- An earlier offer's coupon shares are added, each from its own smallest basket. So ¥200 with 30 off 300,
  80 off 600 and 150 off 1,000 counts as ¥123.33.
- A cheaper price-list row contradicts "lowest" on the days that it shares with the offer. On those days
  its coupon counts only if the item alone meets the minimum spend, apart from rule 4, and a coupon above
  the price makes it ¥0. Each row is reported by itself, unless another offer gives the very same line.
- Sales from an offer's first day on are ignored, and its own days need no price-list rows.
- A "lowest" claim's period has to meet the platform's duration and sales count too. If it takes in
  all sizes, just one has to meet those, and it may be another only if the product on offer was never sold.
- Another sample of the line can only contradict "lowest of all sizes". It never supplies the stretch,
  and its missing days don't matter and aren't listed. A free gift doesn't contradict it, but a sample
  that a coupon made free for everyone does, at ¥0.
- A claim that understates is supported, but a "was" price has to be above the offer's. If it isn't, both
  reports give that as a reason, whatever the verdict. Only days that were too low for the figure itself
  are listed, and none is if the comparison price bears it out. Missing dates are listed as for any saving.
- A lower price during the offer is always among the reasons against "lowest", after what its period showed.
- Under the basis `highest`, a saving is overstated even if missing days might have borne it out, and
  those days aren't listed.
- An unproven saving lists no missing dates for a full size that was never sold, or for one that it names.
- If an item in a set has no value, a claim that the other items don't bear out is unproven, and not
  overstated. Selling a set isn't a sale of its items, and a set can't hold another.
- For a set's percentage or amount off against buying separately, prices during the offer are those that
  could contradict "lowest". Each item is taken by itself, on its own cheapest day, and is lowered only
  by a price of that same product. One with no value still has none. An offer of several units counts
  only if the set's offer holds at least that many of the item, gifts aside, and then lowers them all.
- If that saving is overstated, it lists each such price that's below its item's value. It lists earlier
  dates only if past prices alone would make it overstated.
- Against a claim on several items or gifts, a product's day is listed if the claim fails at that price with
  the others at their values. It's left out if the items together bear the claim out, each at its price that
  day, or at its value if it had none. One that's valued by another size goes by that size's price. If that
  would leave the claim no day before the offer, none is left out.
- A set that's marked as a sample is still valued by what it holds.
- Exact percentages go to a tenth. The strongest wording keeps the claim's kind and language, and otherwise
  falls back on a percentage off. For "lowest" it looks back a year, or the claim's period if longer.
  It never drops "(unit price of all sizes)" to get a "lowest" that passes.
- Under `round_figures`, the exact wording is chosen first, and then its figure is rounded down, even if
  the one above is nearer (rule 2). So a supported "33.3% off" gets the weaker "33% off".
  - The exact wording stays if its figure is under 1% or ¥1, or if a former price in whole yuan wouldn't
    be above what the customer pays for the whole offer, after coupons.
  - A worth isn't a saving on the price, so it's rounded even if it then comes to the price or less.
  - Only the offer's own platform's setting counts, and not that of one of its `other_channels`.
- A saving speaks of all of an offer's units. "Worth" adds its gifts, with or without a qualifier.
- A product's price *alone* is that of a price-list row or of an offer of one unit, with gifts or not.
- A *deal* is a wording such as "buy 1 get 1 free", "second half price" or "free gifts worth ¥200".
  - Its limit is on the whole offer's price, so four for the price of two isn't "buy 1 get 1 free".
  - If it costs too much, the offer's own price isn't listed against it. If its gifts fall short as
    well, it lists the dates for both, each line once. A day before the offer that's listed for the price
    counts as a day left, so days on which the gifts together were worth enough then stay out.
  - If it's unproven, it lists the product's missing dates, and the gifts' only if they fall short.
  - Its two amounts have to be in one unit, or it's unproven. A product with no size lacks every amount,
    and one with a size but no line counts just its own units.
  - A second unit at exactly 50% off is suggested as "second half price".
- A record with an unknown SKU or channel stops the run, since skipping it could hide a lower price.
  Every CSV column has to be there, even if it's blank or the file has no rows. Extra ones are ignored.
- A price list is refused at the first row that contradicts an earlier one about being on sale, whether
  or not any claim looks at that channel or day. The message names the row's earliest such day.
