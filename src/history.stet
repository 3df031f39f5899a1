// The price list and the sales, reduced to what they say about ordinary customers.
import csv
import time { Date, DayNumber }
import ./calendar { Window }
import ./coupons { Audience, paid_with_coupon }
import ./invalid { Invalid }
import ./money { Money, Price }
import ./timeline { Day, Entry, Units }

// The price that anyone could pay on a channel, from one date to another, inclusive.
pub data Listing {
  sku: Text,
  channel: Text,
  from: Date,
  to: Date,
  price: Price?,  // This is none if the product wasn't on sale.
  coupon: Money? = none,
  minimum_spend: Money? = none,
}

// A row of the price list, priced as an offer is: by itself, with no share of a basket's coupon.
pub data Quote { channel: Text, first: DayNumber, last: DayNumber, pay: Money }

fn Listing.quote(self) -> Quote? {
  claim if @price is some(listed) {
    result is some(quote)
      and quote.channel == @channel
      and quote.first == @from.day_number()
      and quote.last == @to.day_number()
      and quote.pay <= listed
      and (listed < (@minimum_spend else 0)
        or quote.pay.units == max(listed.units - (@coupon else 0).units, 0))
  }

  price = try @price
  coupon: Money = if price < (@minimum_spend else 0) { 0 } else { @coupon else 0 }
  pay = paid_with_coupon(price, coupon, 0)
  Quote { channel: @channel, first: @from.day_number(), last: @to.day_number(), pay }
}

// Units that were sold on one day on the same terms.
pub data Sale {
  sku: Text,
  channel: Text,
  date: Date,
  price: Money,  // This is for one unit, before the coupon.
  units: Units,
  refunded: Units? = none,
  coupon: Money? = none,
  minimum_spend: Money? = none,
  audience: Audience,
}

Listing is csv.Csv
Sale is csv.Csv

pub type History {
  channels: Set<Text>,
  entries: Map<Text, List<Entry>>,  // By SKU.
  quotes: Map<Text, List<Quote>>,   // By SKU.
  total_sales: Units = 0,           // While this fits an Int, so does any sum of sales.
}

pub fn History.new(skus: [Text], channels: [Text]) -> History {
  History {
    channels: Set.of(channels),
    entries: Map.of(skus, sku => (sku, List<Entry>())),
    quotes: Map.of(skus, sku => (sku, List<Quote>())),
  }
}

pub fn History.add_listing(edit self, listing: Listing) {
  claim if succeeds and listing.quote() is some(quote) {
    @price_list(listing.sku) == (old self).price_list(listing.sku) + [quote]
  }

  @add_to_days(listing)
  edit rows = @quotes.get(listing.sku) else panic("a SKU is checked when it's read")
  if listing.quote() is some(quote) { rows.push(quote) }
}

// Makes a price part of its days' history without putting it on the price list, as for an offer.
pub fn History.add_to_days(edit self, listing: Listing) {
  @check_names(listing.sku, listing.channel)
  if listing.to < listing.from { fail Invalid { message: "it ends before it starts" } }

  @record(listing.sku, Entry {
    channel: listing.channel,
    first: listing.from.day_number(),
    last: listing.to.day_number(),
    price: listing.price.map(
      price => paid_with_coupon(price, listing.coupon else 0, listing.minimum_spend else 0)
    ),
  })
}

pub fn History.add_sale(edit self, sale: Sale) {
  // Private deals, free gifts and orders that were all refunded are evidence of nothing.
  claim if sale.audience != :everyone or sale.price == 0 or (sale.refunded else 0) >= sale.units {
    identical(self, old self)
  }

  @check_names(sale.sku, sale.channel)
  kept = Units.of(sale.units - (sale.refunded else 0))
    else fail Invalid { message: "more units were refunded than sold" }
  if kept == 0 or sale.price == 0 or sale.audience is not :everyone { return }

  @total_sales = @total_sales.checked_add(kept)
    else fail Invalid { message: "there are too many units to count" }
  @record(sale.sku, Entry {
    channel: sale.channel,
    first: sale.date.day_number(),
    last: sale.date.day_number(),
    price: paid_with_coupon(sale.price, sale.coupon else 0, sale.minimum_spend else 0),
    sales: kept,
  })
}

// A misspelled name is refused, because skipping its record could hide a lower price.
fn History.check_names(self, sku: Str, channel: Str) {
  if not @entries.has(sku) { fail Invalid { message: "{sku} isn't one of the products" } }
  if not @channels.has(channel) {
    fail Invalid { message: "{channel} isn't one of the channels" }
  }
}

fn History.record(edit self, sku: Str, take entry: Entry) { @entries_of(sku).push(entry) }

fn History.entries_of(self, sku: Str) -> edit List<Entry> {
  @entries.get(sku) else panic("a SKU is checked when it's read")
}

// Adds the rows of a CSV price list. If one is refused, those before it stay added.
pub fn History.read_prices(edit self, source: Str) {
  each_row<Listing>(source, listing => @add_listing(listing))
}

// Adds the rows of a CSV file of sales. If one is refused, those before it stay added.
pub fn History.read_sales(edit self, source: Str) {
  each_row<Sale>(source, sale => @add_sale(sale))
}

fn each_row<Row: csv.Csv + Owned>(source: Str, add: fn(Row) fails Invalid) {
  var reader = csv.named_reader(source, ',') catch e { fail Invalid { message: "{e}" } }
  while reader.next() catch e { fail Invalid { message: "{e}" } } {
    row = reader.decode<Row>(csv.RecordOptions { trim_cells: true }) catch e {
      fail Invalid { message: "{e}" }
    }

    add(row) catch e { fail Invalid { message: "line {reader.line}: {e}" } }
  }
}

// The SKU has to be one that the history was made with, here and in the functions below.
pub fn History.days(self, sku: Str, channels: [Text], window: Window) -> List<Day> {
  timeline.reconstruct(@entries_of(sku), channels, window)
}

pub fn History.price_list(self, sku: Str) -> read List<Quote> {
  @quotes.get(sku) else panic("a SKU is checked when it's read")
}

// Whether an ordinary customer had bought and kept one, on any channel.
pub fn History.was_sold_before(self, sku: Str, date: Date) -> Bool {
  @entries_of(sku).any(entry => entry.sales > 0 and entry.first < date.day_number())
}
