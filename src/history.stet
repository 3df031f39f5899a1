// The price list and the sales, reduced to what they say about ordinary customers.
import csv
import time { Date }
import ./availability { Availability, Status }
import ./calendar { Window }
import ./coupons { Audience, paid_with_coupon }
import ./csv_rows { each_row, has_read_all }
import ./invalid { Invalid }
import ./money { Money, Price }
import ./quote { Quote }
import ./timeline { Day, Entry, Evidence, Ledger, Units }

part history_rules, rows

// One product's records. A row of the price list goes into all three parts, because each answers a
// question that the others can't.
data Records {
  // What did it cost on a past day? This mixes the rows with sales and offers, and shares out their
  // coupons once and for all.
  ledger: Ledger,

  // What does it cost during an offer? That depends on the basket, so these keep the rows' terms.
  quotes: List<Quote>,

  // Does a new row contradict an earlier one? This finds out without going through them all.
  availability: Availability,
}

pub type History {
  channels: Set<Text>,
  products: Map<Text, Records>,  // By SKU.
  total_sales: Units = 0,        // While this fits an Int, so does any sum of sales.
}
  // Nothing that has been recorded is ever changed or lost. `product` only lends a part to the
  // other methods.
  claim every method except [product] { keeps_all(old self, self) }
  // Nothing counts as sold unless its customer paid something for it.
  claim every pub method {
    if (old self).has_only_paid_sales() { @has_only_paid_sales() }
  }

pub fn History.new(skus: [Text], channels: [Text]) -> History {
  claim every sku: Text {
    result.records(sku).is_empty() and result.listed(sku).is_empty()
  }

  empty = Records { ledger: Ledger.new(), quotes: [], availability: Availability.new() }
  History { channels: Set.of(channels), products: Map.of(skus, sku => (sku, empty)) }
}

pub fn History.add_listing(edit self, listing: Listing) {
  claim if succeeds and listing.quote() is some(quote) {
    @listed(listing.sku) == (old self).listed(listing.sku) + [quote]
  }

  claim every other: Text {
    (other == listing.sku and listing.price is not none)
      or @listed(other) == (old self).listed(other)
  }

  claim if succeeds { gains_listing(old self, self, listing) }
  claim if succeeds {
    (old self).knows(listing.sku, listing.channel) and listing.from <= listing.to
  }

  claim if fails { identical(self, old self) }

  @check_names(listing.sku, listing.channel)
  check_dates(listing.from, listing.to)
  entry = listing.entry()
  status = Status { channel: listing.channel, is_on_sale: listing.price is not none }
  edit product = @product(listing.sku)

  // If two rows disagree about whether a product was on sale, we can't tell which is right.
  if product.availability.first_clash(status, entry.first, entry.last) is some(date) {
    place = "{listing.sku} on {listing.channel}"
    fail Invalid { message: "{place} is listed both with a price and without one on {date}" }
  }

  product.availability.add(status, entry.first, entry.last)
  product.ledger.add(entry)
  if listing.quote() is some(quote) { product.quotes.push(quote) }
}

// Makes a planned offer part of its days' history. It isn't a sale, or a row of the price list.
pub fn History.add_offer(
  edit self,
  sku: Str,
  channel: Str,
  from: Date,
  to: Date,
  unit_price: Money,
) {
  claim succeeds == ((old self).knows(sku, channel) and from <= to)
  claim if succeeds {
    gains_price(old self, self, sku, channel, from, to, unit_price)
  } else {
    identical(self, old self)
  }

  claim has_same_price_list(old self, self)

  @check_names(sku, channel)
  check_dates(from, to)
  @product(sku).ledger
    .add(Entry { channel, first: from.day_number(), last: to.day_number(), price: unit_price })
}

pub fn History.add_sale(edit self, sale: Sale) {
  // Every ordinary sale is recorded, once, since dropping it could hide a lower price.
  claim if succeeds and sale.is_ordinary() { gains_sale(old self, self, sale) }

  // Private deals, free gifts and orders that were all refunded are evidence of nothing.
  claim if sale.audience != :everyone or sale.price == 0 or (sale.refunded else 0) >= sale.units {
    identical(self, old self)
  }

  // So a product counts as sold from the day after its first paid ordinary sale, and no sooner.
  claim if succeeds {
    every date: Date {
      @has_sale_before(sale.sku, date)
        == ((old self).has_sale_before(sale.sku, date)
          or (sale.is_ordinary()
            and sale.paid() > 0
            and sale.date.day_number() < date.day_number()))
    }
  }

  // Only a faulty row is refused, and that changes nothing.
  claim if fails {
    identical(self, old self)
      and (not @knows(sale.sku, sale.channel)
        or sale.kept() < 0
        or @total_sales + sale.kept() > Int.max_value())
  }

  claim has_same_price_list(old self, self)

  @check_names(sale.sku, sale.channel)
  entry = sale.entry() else return
  @total_sales = @total_sales.checked_add(entry.sales)
    else fail Invalid { message: "there are too many units to count" }
  @product(sale.sku).ledger.merge(entry)
}

// Adds the rows of a CSV price list. If one is refused, those before it stay added.
pub fn History.read_prices(edit self, source: Str) {
  // No row is skipped, and no refusal is swallowed.
  claim if succeeds {
    after csv.Reader.decode<Listing>(_, _) returned row {
      History.add_listing(listing: row) returned _
    }
  }

  claim if succeeds { has_read_all(History.add_listing.calls.size) }

  each_row<Listing>(source, listing => @add_listing(listing))
}

// Adds the rows of a CSV file of sales. If one is refused, those before it stay added.
pub fn History.read_sales(edit self, source: Str) {
  claim if succeeds {
    after csv.Reader.decode<Sale>(_, _) returned row { History.add_sale(sale: row) returned _ }
  }

  claim if succeeds { has_read_all(History.add_sale.calls.size) }

  each_row<Sale>(source, sale => @add_sale(sale))
}

// The SKU has to be one that the history was made with, here and in the functions below.
pub fn History.days(self, sku: Str, channels: [Text], window: Window) -> List<Day> {
  claim @evidence(sku, channels).shows(result, window)

  @product(sku).ledger.days(channels, window)
}

pub fn History.price_list(self, sku: Str) -> read List<Quote> {
  claim result == @listed(sku)

  @product(sku).quotes
}

// Whether an ordinary customer had bought and kept one, on any channel.
pub fn History.was_sold_before(self, sku: Str, date: Date) -> Bool {
  claim result == @has_sale_before(sku, date)

  @product(sku).ledger.has_sale_before(date.day_number())
}

fn History.product(self, sku: Str) -> edit Records {
  @products.get(sku) else panic("a SKU is checked when it's read")
}

// A misspelled name is refused, because skipping its record could hide a lower price.
fn History.check_names(self, sku: Str, channel: Str) {
  if not @products.has(sku) { fail Invalid { message: "{sku} isn't one of the products" } }
  if not @channels.has(channel) {
    fail Invalid { message: "{channel} isn't one of the channels" }
  }
}

fn check_dates(from: Date, to: Date) {
  if to < from { fail Invalid { message: "it ends before it starts" } }
}
