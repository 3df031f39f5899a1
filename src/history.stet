// The price list and the sales, reduced to what they say about ordinary customers.
import csv
import time { Date, DayNumber }
import ./calendar { Count, Window }
import ./coupons { Audience, paid_with_coupon }
import ./day_set { DaySet }
import ./invalid { Invalid }
import ./money { Money, Price, per_unit }
import ./timeline { Day, Entry, Evidence, Ledger, Units }

// The price that anyone could pay on a channel, from one date to another, inclusive.
pub data Listing {
  sku: Text,
  channel: Text,
  from: Date,
  to: Date,
  price: Price?,  // This is none if the product wasn't on sale.
  coupon: Money? = none,
  minimum_spend: Money? = none,
}

// A row of the price list that has a price.
pub data Quote {
  channel: Text,
  first: DayNumber,
  last: DayNumber,
  price: Price,
  coupon: Money,
  minimum_spend: Money,
}

fn Listing.quote(self) -> Quote? {
  claim if @price is some(listed) {
    result is some(quote)
      and quote.channel == @channel
      and quote.first == @from.day_number()
      and quote.last == @to.day_number()
      and quote.price == listed
      and quote.coupon == (@coupon else 0)
      and quote.minimum_spend == (@minimum_spend else 0)
  } else {
    result is none
  }

  Quote {
    channel: @channel,
    first: @from.day_number(),
    last: @to.day_number(),
    price: try @price,
    coupon: @coupon else 0,
    minimum_spend: @minimum_spend else 0,
  }
}

// The least that each costs someone who buys up to this many, and nothing else.
pub fn Quote.unit_price(self, max_units: Count) -> Money {
  claim every count in 1..=max_units { result.units <= @bill(count) / count }
  claim any count in 1..=max_units { result.units == @bill(count) / count }

  fewest = max(@minimum_spend.units.ceil_div(@price.units), 1)
  if fewest > max_units { return @price }

  // Each unit's share of the coupon rounds up, so that its price rounds down.
  least = @price - min(@coupon.div(fewest, :up), @price)
  prove least.units == @bill(fewest) / fewest
  least
}

// In fen, what this many cost together. A coupon is used once, and gives no change.
pub spec fn Quote.bill(self, count: Int) -> Int {
  whole = @price.units * count
  if whole < @minimum_spend.units { whole } else { max(whole - @coupon.units, 0) }
}

// Units that were sold on one day on the same terms.
pub data Sale {
  sku: Text,
  channel: Text,
  date: Date,
  price: Money,  // This is for one unit, before the coupon.
  units: Units,
  refunded: Units? = none,
  coupon: Money? = none,
  minimum_spend: Money? = none,
  audience: Audience,
}

Listing is csv.Csv
Sale is csv.Csv

// What a row of the price list says about whether anyone could buy.
data Availability { sku: Text, channel: Text, is_on_sale: Bool }

pub type History {
  channels: Set<Text>,
  ledgers: Map<Text, Ledger>,      // By SKU.
  quotes: Map<Text, List<Quote>>,  // By SKU.
  listed_days: Map<Availability, DaySet> = Map(),
  total_sales: Units = 0,  // While this fits an Int, so does any sum of sales.
}
  // Nothing that has been recorded is ever changed or lost.
  claim every method { keeps_all(old self, self) }
  // Nothing counts as sold unless its customer paid something for it.
  claim every pub method {
    if (old self).has_only_paid_sales() { @has_only_paid_sales() }
  }

pub spec fn History.records(self, sku: Str) -> [Entry] {
  if @ledgers.get(sku) is some(found) { found.records } else { [] }
}

pub spec fn History.evidence(self, sku: Str, channels: [Text]) -> Evidence {
  Evidence { entries: @records(sku), channels }
}

pub spec fn History.listed(self, sku: Str) -> [Quote] {
  if @quotes.get(sku) is some(found) { found } else { [] }
}

spec fn keeps_all(before: History, after: History) -> Bool {
  every sku: Text {
    before.records(sku).is_prefix_of(after.records(sku))
      and before.listed(sku).is_prefix_of(after.listed(sku))
  }
}

spec fn History.has_only_paid_sales(self) -> Bool {
  every sku: Text {
    every entry in @records(sku) { entry.sales == 0 or (entry.price else 0) > 0 }
  }
}

// One entry has been added to this product's records, and none to any other's.
spec fn gains_entry(before: History, after: History, sku: Str) -> Bool {
  after.records(sku).last() is some(entry)
    and after.records(sku) == before.records(sku) + [entry]
    and every other: Text {
      other == sku or after.records(other) == before.records(other)
    }
}

pub fn History.new(skus: [Text], channels: [Text]) -> History {
  claim every sku: Text {
    result.records(sku).is_empty() and result.listed(sku).is_empty()
  }

  History {
    channels: Set.of(channels),
    ledgers: Map.of(skus, sku => (sku, Ledger.new())),
    quotes: Map.of(skus, sku => (sku, List<Quote>())),
  }
}

pub fn History.add_listing(edit self, listing: Listing) {
  claim if succeeds and listing.quote() is some(quote) {
    @listed(listing.sku) == (old self).listed(listing.sku) + [quote]
  }

  claim every other: Text {
    (other == listing.sku and listing.price is not none)
      or @listed(other) == (old self).listed(other)
  }

  claim if succeeds { gains_listing(old self, self, listing, 1) }
  claim if fails { identical(self, old self) }

  stated = Availability {
    sku: listing.sku,
    channel: listing.channel,
    is_on_sale: listing.price is not none,
  }

  (first, last) = (listing.from.day_number(), listing.to.day_number())
  @check_agrees(stated, first, last)
  @add_to_days(listing)
  @listed_days.get_or_insert(stated, DaySet.new()).add(first, last)
  edit rows = @quotes.get(listing.sku) else panic("a SKU is checked when it's read")
  if listing.quote() is some(quote) { rows.push(quote) }
}

// If two rows disagree about whether a product was on sale, we can't tell which is right.
fn History.check_agrees(self, stated: Availability, first: DayNumber, last: DayNumber) {
  opposite = Availability { ..stated, is_on_sale: not stated.is_on_sale }
  day = @listed_days.get(opposite)?.earliest_in(first, last) else return
  place = "{stated.sku} on {stated.channel}"
  fail Invalid {
    message: "{place} is listed both with a price and without one on {Date.from_day_number(day)}",
  }
}

// Makes a price part of its days' history without putting it on the price list, as for an offer.
// The price and the coupon cover this many units.
pub fn History.add_to_days(edit self, listing: Listing, units: Count = 1) {
  claim succeeds == ((old self).knows(listing.sku, listing.channel) and listing.from <= listing.to)
  claim if succeeds {
    gains_listing(old self, self, listing, units)
  } else {
    identical(self, old self)
  }

  claim identical(@quotes, old @quotes)

  @check_names(listing.sku, listing.channel)
  if listing.to < listing.from { fail Invalid { message: "it ends before it starts" } }

  edit ledger = @ledgers.get(listing.sku) else panic("a SKU is checked when it's read")
  ledger.add(Entry {
    channel: listing.channel,
    first: listing.from.day_number(),
    last: listing.to.day_number(),
    price: listing.price.map(price => {
      per_unit(paid_with_coupon(price, listing.coupon else 0, listing.minimum_spend else 0), units)
    }),
  })
}

// A listing gives its own days a price, and is never taken for a sale.
spec fn gains_listing(before: History, after: History, listing: Listing, count: Count) -> Bool {
  gains_entry(before, after, listing.sku)
    and after.records(listing.sku).last() is some(entry)
    and entry.channel == listing.channel
    and entry.first == listing.from.day_number()
    and entry.last == listing.to.day_number()
    and entry.sales == 0
    and if listing.price is some(price) {
      paid = paid_with_coupon(price, listing.coupon else 0, listing.minimum_spend else 0)
      entry.price is some(each) and each.units == paid.units / count
    } else {
      entry.price is none
    }
}

spec fn Sale.kept(self) -> Int { @units - (@refunded else 0) }

fn Sale.paid(self) -> Money {
  paid_with_coupon(@price, @coupon else 0, @minimum_spend else 0)
}

spec fn Sale.is_ordinary(self) -> Bool { @audience is :everyone and @price > 0 and @kept() > 0 }

spec fn gains_sale(before: History, after: History, sale: Sale) -> Bool {
  gains_entry(before, after, sale.sku)
    and after.records(sale.sku).last() is some(entry)
    and entry.channel == sale.channel
    and entry.first == sale.date.day_number()
    and entry.last == sale.date.day_number()
    and entry.price == paid_with_coupon(sale.price, sale.coupon else 0, sale.minimum_spend else 0)
    and entry.sales == if (entry.price else 0) > 0 { sale.kept() } else { 0 }
}

pub fn History.add_sale(edit self, sale: Sale) {
  // Every ordinary sale is recorded, once, since dropping it could hide a lower price.
  claim if succeeds and sale.is_ordinary() { gains_sale(old self, self, sale) }

  // Private deals, free gifts and orders that were all refunded are evidence of nothing.
  claim if sale.audience != :everyone or sale.price == 0 or (sale.refunded else 0) >= sale.units {
    identical(self, old self)
  }

  // So a product counts as sold from the day after its first paid ordinary sale, and no sooner.
  claim if succeeds {
    every date: Date {
      @has_sale_before(sale.sku, date)
        == ((old self).has_sale_before(sale.sku, date)
          or (sale.is_ordinary()
            and sale.paid() > 0
            and sale.date.day_number() < date.day_number()))
    }
  }

  // Only a faulty row is refused, and that changes nothing.
  claim if fails {
    identical(self, old self)
      and (not @knows(sale.sku, sale.channel)
        or sale.kept() < 0
        or @total_sales + sale.kept() > Int.max_value())
  }

  claim identical(@quotes, old @quotes)

  @check_names(sale.sku, sale.channel)
  kept = Units.of(sale.units - (sale.refunded else 0))
    else fail Invalid { message: "more units were refunded than sold" }
  if kept == 0 or sale.price == 0 or sale.audience is not :everyone { return }

  // If a coupon covered it all, anyone could have it for nothing that day, but none was sold.
  price = sale.paid()
  sales: Units = if price == 0 { 0 } else { kept }
  @total_sales = @total_sales.checked_add(sales)
    else fail Invalid { message: "there are too many units to count" }
  edit ledger = @ledgers.get(sale.sku) else panic("a SKU is checked when it's read")
  ledger.merge(Entry {
    channel: sale.channel,
    first: sale.date.day_number(),
    last: sale.date.day_number(),
    price,
    sales,
  })
}

spec fn History.knows(self, sku: Str, channel: Str) -> Bool {
  @ledgers.has(sku) and @channels.has(channel)
}

// A misspelled name is refused, because skipping its record could hide a lower price.
fn History.check_names(self, sku: Str, channel: Str) {
  if not @ledgers.has(sku) { fail Invalid { message: "{sku} isn't one of the products" } }
  if not @channels.has(channel) {
    fail Invalid { message: "{channel} isn't one of the channels" }
  }
}

fn History.ledger(self, sku: Str) -> read Ledger {
  @ledgers.get(sku) else panic("a SKU is checked when it's read")
}

// Adds the rows of a CSV price list. If one is refused, those before it stay added.
pub fn History.read_prices(edit self, source: Str) {
  // No row is skipped, and no refusal is swallowed.
  claim if succeeds {
    after csv.Reader.decode<Listing>(_, _) returned row {
      History.add_listing(listing: row) returned _
    }
  }

  claim if succeeds { has_read_all(History.add_listing.calls.size) }

  each_row<Listing>(source, listing => @add_listing(listing))
}

// Adds the rows of a CSV file of sales. If one is refused, those before it stay added.
pub fn History.read_sales(edit self, source: Str) {
  claim if succeeds {
    after csv.Reader.decode<Sale>(_, _) returned row { History.add_sale(sale: row) returned _ }
  }

  claim if succeeds { has_read_all(History.add_sale.calls.size) }

  each_row<Sale>(source, sale => @add_sale(sale))
}

// The reader got to the end of its text, after the header and this many rows.
spec fn has_read_all(rows: Int) -> Bool {
  last csv.Reader.next returned false and csv.Reader.next.calls.size == rows + 2
}

fn each_row<Row: csv.Csv + Owned>(source: Str, add: fn(Row) fails Invalid) {
  var reader = csv.named_reader(source, ',') catch e { fail Invalid { message: "{e}" } }
  while reader.next() catch e { fail Invalid { message: "{e}" } } {
    row = reader.decode<Row>(csv.RecordOptions { trim_cells: true }) catch e {
      fail Invalid { message: "{e}" }
    }

    add(row) catch e { fail Invalid { message: "line {reader.line}: {e}" } }
  }

  // Decoding a row checks the header, but a failed export has no rows.
  for column in csv.column_names<Row>() {
    if not reader.names.any(name => name.trim() == column) {
      fail Invalid { message: "there's no column named {column}" }
    }
  }
}

// The SKU has to be one that the history was made with, here and in the functions below.
pub fn History.days(self, sku: Str, channels: [Text], window: Window) -> List<Day> {
  claim @evidence(sku, channels).shows(result, window)

  @ledger(sku).days(channels, window)
}

pub fn History.price_list(self, sku: Str) -> read List<Quote> {
  claim result == @listed(sku)

  @quotes.get(sku) else panic("a SKU is checked when it's read")
}

// Whether an ordinary customer had bought and kept one, on any channel.
pub fn History.was_sold_before(self, sku: Str, date: Date) -> Bool {
  claim result == @has_sale_before(sku, date)

  @ledger(sku).has_sale_before(date.day_number())
}

pub spec fn History.has_sale_before(self, sku: Str, date: Date) -> Bool {
  any entry in @records(sku) { entry.sales >= 1 and entry.first < date.day_number() }
}
