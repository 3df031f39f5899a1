# Reviews

These describe the program as it was then. Their bugs have since been fixed, except for the oddly written
size, which the owner accepts. "Lowest" now counts the coupon in the first review's first question. The
owner has settled the other questions as the program answers them.

## 2027-01-08, of commit 1389887

I found three small bugs, and no wrong price or sum. The cases start from the setup under "Cases" in the
ticket on round figures (`git show f641e53:TICKET.md`), with that setting off: serum-30 is listed and sold
at ¥300 and cream-50 at ¥200, and offers run on tmall from 2027-11-11 to 2027-11-12.

**Tried,** all through the built command:

- About 100 odd inputs: figures, sizes and dates at their limits, nulls, repeated keys and columns, stray
  quotes, line endings, encodings, and files that were swapped, doubled, empty or cut short. Also a full
  disk, and formulas in the spreadsheet. Each was read rightly or refused, apart from what's below.
- About 9,000 drawn campaigns across a new year, with every kind of claim, sets, gifts and all three bases.
  Nothing panicked, and every suggestion passed when it was checked in turn. `round_figures` changed just
  the strongest wording, to the figure that I worked out separately. Reordering rows and products changed
  no verdict or suggested figure, only which of two tied sizes was named.
- A million rows of sales, and a catalog of 50,000 products (14 seconds, against 2.5 for 20,000).

### Bugs, worst first

1. **A "was" price that isn't above the offer's is "contradicted" by days that bear it out.**
   - Input: two of serum-30 for ¥300, as "原价300元", which is an easy slip for one bottle's former price.
     Or one for ¥250, as "was ¥250".
   - Right answer: overstated, with no contradicting dates. The claim fails only because the former price
     isn't above what's paid (NOTES.md). No day's price was too low for it, and no records could mend it.
   - It did: overstated, and "contradicted by 2027-10-12 to 2027-11-10: serum-30 on tmall, as low as
     ¥300". So the whole lookback at ¥300 is said to contradict "was ¥300", and the real reason isn't given.
2. **Claims on gifts take minutes against a best-selling line.**
   - Input: one line has four full sizes (30, 50, 70 and 90ml), each listed at ¥300, and four never-sold
     samples (1 to 4ml), with `unsold_sample_percent` of 50. Each full size has 800 one-unit sales rows a
     day from 2027-01-01 to 2027-11-10, a million rows in all. There are 300 offers of a full size for ¥300
     with two of each sample, and each claims "赠品价值900元", "价值900元" and "买30ml送30ml".
   - Right answer: a report in seconds. The slowest case that README.md gave, and that the owner accepted,
     is about 25 seconds for 900 claims with a million rows all for one product. I measured that at 25.5.
   - It did: 148 seconds. With one full size and one sample it took 61. One claim on a million rows takes 0.8.
3. **An oddly written size in a qualifier is accepted.**
   - Input: add serum-75 (75ml) to the line, and set `compares_sizes`. Offer it at ¥450 as "30% off (unit
     price vs. 030ml)". It's the same with "+30ml", "30.000ml", "3e1ml" and "7折（按单价对比030ml）".
   - Right answer: unproven. README.md says so of "a figure with a sign, an extra leading zero or more than
     two decimals", and "buy 030ml get 5ml free" is unproven.
   - It did: supported, as if it said 30ml.

### For the owner to decide

Each follows README.md or NOTES.md, but lets through a claim that a shopper could dispute. I've left out
the questions that the owner has already settled.

1. **Should a price-list coupon count if the offer's own goods would meet its minimum spend?** During the
   offer, list serum-30 and cream-50 at their usual prices with ¥200 off ¥500. Two of serum-30 for ¥540 pass
   as "lowest this year" and "10% off (vs. buying separately)", though anyone can have two for ¥400. Duo at
   ¥450 passes as that 10% off too, though its items cost ¥300 in one basket.
2. **Should a fully refunded sale contradict "lowest"?** Five sold to everyone at ¥99 on 2027-11-05 and all
   refunded leave ¥200 as "lowest this year". Yet an ordinary customer could pay less that day (rule 4).
3. **Should a set of just one product count as several units of it?** A twin pack on offer at ¥300 leaves
   one bottle at ¥200 as "lowest this year". Entered as `units` of 2, it contradicts that.
4. **Should several sets be compared with the set's own price during the offer?** Two of duo for ¥600 pass
   as "40% off (vs. buying separately)" while one duo is on offer at ¥250.
5. **Should another size count at its price during the offer?** Serum-75 at ¥450 passes as "40% off (unit
   price vs. 30ml)" while serum-30 is on offer at ¥150, and so is the cheaper by the ml.
6. **Is a gift free if the same units cost less without it?** Two for ¥600 with a cream-50 pass as "free
   gifts worth ¥200", while another offer has two for ¥300.
7. **Should repeated sales rows be noticed?** A row of 10 units that's there twice, as when two exports
   overlap, meets a count of 20 with no warning.
8. **Should any kind of space make two line names twins?** "serum" followed by a no-break space, as pasted
   from a web page, is a separate line. A 75ml bottle at ¥300 in it leaves serum-30 at ¥200 as "lowest this
   year (unit price of all sizes)".

## 2027-01-08, second review, of commit 36434ca

I looked where the review above didn't, and found two more bugs. Its findings aren't repeated, and no code
has changed since. The cases start from the same setup.

**Tried,** through the built command unless it says otherwise:

- 6,000 drawn campaigns across a leap day, against a separate model written from README.md and NOTES.md.
  They had about 190,000 savings on sets, samples, gifts and named sizes, under all three bases, and 70,000
  of those were supported or overstated. Every verdict and total agreed. The prices and gaps that were
  listed are in the records, but some of their dates don't contradict the claim (bug 2).
- Blank names, columns that differ only in case or spaces, "null" cells, times in dates, line numbers in
  messages, and "lowest this year" on the first and last days of a leap year.
- Files through links and pipes, two exports joined, the report fed back in, and the report written over
  an input. Each was read rightly or refused.
- README.md's library example, from a caller of my own, and a retry after a refusal.
- 900 claims on about a million rows, in new shapes: 283,000 open-ended price rows (4 seconds), 40 channels
  (7), all sizes of one line (13), and a set of 24 products that have all the rows (29).

### Bugs, worst first

1. **Products whose `line` is blank are taken for sizes of one thing, so false claims pass.**
   - Input: give serum-30 `"line": ""`, as a catalog exported from a spreadsheet has for an empty cell. Add
     the never-sold sample toner-10 (10ml), also with `"line": ""`, and set `unsold_sample_percent` to 100.
     Offer serum-30 at ¥300 with three of toner-10, as "free gifts worth ¥300" and "buy 30ml get 30ml free".
   - Right answer: exit 2, or else what it gives when `line` is null: unproven and overstated. A blank names
     no line, and nothing says that the toner is a size of the serum.
   - It did: both supported, and exit 0, with the toner valued "at the unit price of serum-30". It's the same
     with `" "`. Under `compares_sizes`, a never-sold 100ml cleanser with a blank line, at ¥100 as "半价", is
     even told to use "1折（按单价对比30ml）".
2. **A claim on several items is "contradicted" by days on which their prices together bear it out.**
   - Input: from 2027-11-08 to 2027-11-10, raise the listed prices of serum-30 to ¥400 and cream-50 to ¥300,
     as a shop might before a festival. Offer duo at ¥350, as "worth ¥700" and "half price (vs. buying
     separately)". It's the same for "free gifts worth ¥700", with those two as another product's gifts.
   - Right answer: overstated, and contradicted by 2027-10-12 to 2027-11-07 alone. On the last three days the
     items did cost ¥700. For one product such days are left out, as case 2 of the ticket on units asks
     (`git show 5c97f6f:TICKET.md`), and as "worth ¥400" on serum-30 shows with these same records.
   - It did: overstated, which is right, but "contradicted by 2027-10-12 to 2027-11-10" for both items.

### For the owner to decide

Each follows README.md, NOTES.md or a comment in the code. The first five let through a claim that a shopper
could dispute.

1. **Should an unsold sample be worth more than its own listed price?** List serum-5 at ¥9.90 all year and
   during the offer, with `unsold_sample_percent` of 100. Six as gifts pass as "赠品价值300元", though anyone
   can buy them for ¥59.40. Once 20 have sold, that's overstated and gets "赠品价值59.4元".
2. **Should two products of the same line and size share their prices?** Add serum-30b, the same 30ml in new
   packaging, listed all year and sold at ¥150. Serum-30 at ¥200 still passes as "lowest this year" and
   "was ¥300".
3. **How should two past coupons that could be used together be entered?** A row has room for one. Two
   price-list rows for 2027-11-01 to 2027-11-03, with ¥60 off and with ¥50 off ¥200, leave ¥200 as "lowest
   this year", though both together made it ¥190. On an earlier offer, the same two coupons contradict it.
   README.md doesn't say to combine them by hand.
4. **Should a price rise be offered a "% off" wording?** Serum-75, listed and sold at ¥450, is offered at
   ¥500 as "half price". Under `compares_sizes` it gets "33.3% off (unit price vs. 30ml)", and "worth ¥750
   (unit price vs. 30ml)" passes. Duo, listed and sold at ¥350 and offered at ¥400, gets "20% off (vs. buying
   separately)".
5. **Should a refused file leave its earlier rows in the library's history?** `read_sales` refuses a
   misspelled SKU after a row of 10 units. Mend the text and read it into the same campaign, and those count
   as 20, so "half price" at ¥150 goes from unproven to supported. README.md doesn't warn of this. The
   command isn't affected.
6. **Should equal prices by the ml tie across sizes?** Serum-90 (90ml), usually ¥900, is offered at ¥400
   beside three of serum-30 for ¥400. The three pass as "lowest this year (unit price of all sizes)", but
   serum-90 is overstated, since their unit price is rounded down to ¥133.33.
