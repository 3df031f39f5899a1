# Notes

## Open questions

None.

## Rules that must always hold

1. A brief price rise never establishes a comparison price unless it meets the required duration and
   sales count.
2. Advertised savings are never rounded upward.
3. A sample that was never sold gets a value only under an explicit rule. It's never valued by a dearer
   size because a cheaper one that we've sold lacks records or sales.
4. Nothing is called lowest if an ordinary customer could pay less by the unit, on a channel that counts,
   in the claim's period or during the offer. That takes in offers of several units, the price list during
   the offer for as many units as the offer holds or fewer, and for "all sizes" the samples of its line.
   Nor is anything called lowest if a day of the period is missing from the records of the product or of a
   full size that it's compared with.
5. A coupon never makes a saving look larger than it is for an ordinary customer.
6. Any wording that is suggested to us would itself pass the check.
7. A set's saving against buying separately never counts an item above a price at which everyone can buy
   it alone during the offer, on a channel that counts.
8. Nothing is called free if the customer pays more than the paid units would cost at the single price.
9. A gift never enlarges a percentage or an amount off, and never makes a price the lowest.
10. `round_figures` changes nothing but the strongest wording: no verdict, reason, price, date or exit code.
    A claim has a strongest wording with it on exactly when it has one with it off.
11. A blank line never makes two products sizes of one thing.

## Other rules

### Records

- An ordinary customer is one whose price and coupon were open to everyone. If a platform regards free
  membership as ordinary, those sales have to be entered as `everyone`.
- A day's price is the lowest that any ordinary customer paid or was offered. If channels tie, the one whose
  record came first is named: offers come first, then the price list, and then the sales.
- The price list is taken at its word for days that haven't happened yet. They have no sales, so the
  check should be run again on the eve of the festival.
- A row at ¥0 is a free gift. It isn't a sale, and nor is a private deal or a fully refunded row, so a
  sample with only those has never been sold. A row whose coupon leaves nothing to pay isn't a sale
  either, but if everyone could use the coupon, that day's price is ¥0.
- Selling a set isn't a sale of its items, and gifts change no product's price or records.
- Every offer counts in the others' history, so check rival drafts separately, and remove leftover ones.
  There and for "lowest", it counts at its *unit price*: its price after coupons, divided by its units and
  rounded down to the fen, which may come to ¥0.
- A past coupon such as "50 off 300" is shared out pro rata if the item cost less than 300, rounding down.
  An earlier offer's shares are added, each from its own smallest basket, so ¥200 with 30 off 300, 80 off
  600 and 150 off 1,000 counts as ¥123.33. An offer can't advertise such a coupon, and its other coupons
  apply in the order that they're listed. A row's coupon never takes its price below ¥0.
- A record with an unknown SKU or channel stops the run, and so does a set that holds another set. Every
  CSV column has to be there, even if it's blank or the file has no rows. Extra ones are ignored.
- A price list that contradicts itself is refused at the first row that does, whether or not any claim
  looks at that channel or day. The message names the row's earliest such day.

### Savings and values

- A saving speaks of all of an offer's units, and only "worth" adds its gifts, which are valued as a set's
  items are. For "worth" and against buying separately, a set counts as its contents, even if it's marked
  as a sample.
- A claim that understates is supported, but a "was" price has to be above the offer's. If it isn't, both
  reports give that as a reason, whatever the verdict.
- If an item has no value, a claim that the other items don't bear out is unproven. But under the basis
  `highest`, a saving is overstated even if missing days might have borne it out, and they aren't listed.
- A product's price *alone* is that of a price-list row or of an offer of one unit, with gifts or not.
- In a percentage or amount off against buying separately, for a set or for several units, each item
  counts at the lower of its value and its own lowest price alone during the offer, on whichever day that
  is. One with no value still has none. An offer of several units counts too if the set's offer holds at
  least that many of the item, gifts aside, and then it lowers them all.
- A price that's scaled to another size is rounded down. No sample sets another size's price, and in a
  set, one that has been sold is valued by its own sales alone.
- A never-sold sample's value accounts for every full size of its line that an ordinary customer bought
  before the offer, on any channel, unless the claim names a size:
  - One with a comparison price counts at that price, and wins a tie with one without.
  - One without, and with a lookback day missing on a channel that counts, leaves the sample with no value.
  - One without, but fully recorded, counts at its lowest price in the lookback, or not at all if it
    was off sale throughout. It can only lower the value: some full size needs a comparison price.

### "Lowest"

- Its period ends on the eve of the offer, and "this year" is the calendar year of the offer's start.
- A tie is still the lowest, and no fraction of a fen counts, so two for ¥600.01 ties with one for ¥300.
- The period's stretch has to be the product's own, unless the claim takes in all sizes and the product
  was never sold. Then any full size's will do, but never a sample's.
- During the offer, a price-list row of its own product counts at the unit price of the fewest units that
  meet the coupon's minimum spend, if the offer holds that many. The coupon is taken off once, and the price
  is rounded down to the fen, never below ¥0. So ¥300 with ¥200 off ¥500 counts as ¥200 against two units
  or more, and as ¥300 against one.
- A lower price during the offer is always among the reasons, after what the period showed.

### Deals

- A deal's limit is on the whole offer's price, so four for the price of two isn't "buy 1 get 1 free".
- It's overstated if the offer lacks the units, the amount or any gifts, even without a single price.
- Its two amounts have to be in one unit, or it's unproven. A product with no size lacks every amount,
  and one with a size but no line counts just its own units.

### The dates that are listed

- A price during the offer is listed for the days that it shares with the offer. Each price-list row has a
  line of its own, unless an offer gives the very same line.
- An overstated saving lists earlier days only if past prices alone would make it overstated, and only those
  that were too low for its figure. Against buying separately, it then lists each price during the offer
  that's below its item's value.
- Against a claim on several items or gifts, a product's day is listed if the claim fails at that price with
  the others at their values. It's left out if the items together bear the claim out, each at its price that
  day, or at its value if it had none. One that's valued by another size goes by that size's price. If that
  would leave the claim no day before the offer, none is left out.
- A deal that costs too much lists the dates for its price, and then any for its gifts, each line once. A
  day before the offer that's listed for the price counts as a day left. The offer's own price isn't listed.
- An unproven saving lists, once each, the missing dates of the products that left an item with no value.
  It lists none for a full size that was never sold, or for one that it names.
- An unproven deal lists the product's missing dates, and the gifts' only if they fall short. "Lowest" of
  all sizes lists none for another sample.

### The strongest wording

- It keeps the claim's kind and language, and otherwise falls back on a percentage off. Exact percentages
  go to a tenth, and 50% is written as "half price", for a second unit too.
- For "lowest" it looks back a year, or the claim's period if that's longer. It never drops "(unit price of
  all sizes)" to get a "lowest" that passes.
- For a never-sold sample it may keep the size that the claim named. It names no other that would value
  the sample above what its whole line does.
- Under `round_figures`, the exact wording is chosen first, and then its figure is rounded down, even if
  the one above is nearer (rule 2). So a supported "33.3% off" gets the weaker "33% off".
  - The exact wording stays if its figure is under 1% or ¥1, or if a former price in whole yuan wouldn't
    be above what the customer pays for the whole offer, after coupons.
  - A worth is rounded even if it then comes to the price or less. Days, counts and sizes aren't rounded.
  - Only the offer's own platform's setting counts, and not that of one of its `other_channels`.
