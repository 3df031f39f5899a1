// What a history holds, and what adding to it has to do. None of this runs.
part of history

pub spec fn History.records(self, sku: Str) -> [Entry] {
  if @products.get(sku) is some(found) { found.ledger.records } else { [] }
}

pub spec fn History.evidence(self, sku: Str, channels: [Text]) -> Evidence {
  Evidence { entries: @records(sku), channels }
}

pub spec fn History.listed(self, sku: Str) -> [Quote] {
  if @products.get(sku) is some(found) { found.quotes } else { [] }
}

pub spec fn History.has_sale_before(self, sku: Str, date: Date) -> Bool {
  any entry in @records(sku) { entry.sales >= 1 and entry.first < date.day_number() }
}

spec fn History.knows(self, sku: Str, channel: Str) -> Bool {
  @products.has(sku) and @channels.has(channel)
}

spec fn keeps_all(before: History, after: History) -> Bool {
  every sku: Text {
    before.records(sku).is_prefix_of(after.records(sku))
      and before.listed(sku).is_prefix_of(after.listed(sku))
  }
}

spec fn has_same_price_list(before: History, after: History) -> Bool {
  every sku: Text { after.listed(sku) == before.listed(sku) }
}

spec fn History.has_only_paid_sales(self) -> Bool {
  every sku: Text {
    every entry in @records(sku) { entry.sales == 0 or (entry.price else 0) > 0 }
  }
}

// One entry has been added to this product's records, and none to any other's.
spec fn gains_entry(before: History, after: History, sku: Str) -> Bool {
  after.records(sku).last() is some(entry)
    and after.records(sku) == before.records(sku) + [entry]
    and every other: Text {
      other == sku or after.records(other) == before.records(other)
    }
}

// These days get this price, which is never taken for a sale.
spec fn gains_price(
  before: History,
  after: History,
  sku: Str,
  channel: Str,
  from: Date,
  to: Date,
  price: Money?,
) -> Bool {
  gains_entry(before, after, sku)
    and after.records(sku).last() is some(entry)
    and entry.channel == channel
    and entry.first == from.day_number()
    and entry.last == to.day_number()
    and entry.sales == 0
    and entry.price == price
}

spec fn gains_listing(before: History, after: History, listing: Listing) -> Bool {
  paid: Money? = if listing.price is some(price) {
    paid_with_coupon(price, listing.coupon else 0, listing.minimum_spend else 0)
  } else {
    none
  }

  gains_price(before, after, listing.sku, listing.channel, listing.from, listing.to, paid)
}

spec fn Sale.kept(self) -> Int { @units - (@refunded else 0) }

spec fn Sale.is_ordinary(self) -> Bool { @audience is :everyone and @price > 0 and @kept() > 0 }

spec fn gains_sale(before: History, after: History, sale: Sale) -> Bool {
  gains_entry(before, after, sale.sku)
    and after.records(sale.sku).last() is some(entry)
    and entry.channel == sale.channel
    and entry.first == sale.date.day_number()
    and entry.last == sale.date.day_number()
    and entry.price == paid_with_coupon(sale.price, sale.coupon else 0, sale.minimum_spend else 0)
    and entry.sales == if (entry.price else 0) > 0 { sale.kept() } else { 0 }
}
