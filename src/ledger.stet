// Merges a product's sales by channel and day, so that a claim needn't read each row.
part of timeline

data Slot { channel: Text, first: DayNumber, last: DayNumber }

pub type Ledger {
  pub readonly records: ProofOnly<List<Entry>> = proof_only([]),  // Each one, as it was added.
  merged: List<Entry> = [],  // Each has the lowest price and the total sales of its records.
  positions: Map<Slot, Size> = Map(),
  pub readonly added: Int = 0,
}
  claim every slot, at in @positions { at < @merged.size and slot.holds(@merged[at]) }
  // Merging overlooks no price, day or sale, and makes none up.
  claim has_same_prices(@merged, @records)
  claim has_same_sales(@merged, @records)

pub fn Ledger.new() -> Ledger {
  claim result.records.is_empty()

  Ledger {}
}

pub fn Ledger.add(edit self, entry: Entry) {
  claim @records == old @records + [entry]

  @records = proof_only(@records + [entry])
  @added += 1
  @merged.push(Entry { ..entry, order: @added })
}

// Adds a record that's likely to share its channel and days with many others, as a sale does.
pub fn Ledger.merge(edit self, entry: Entry) {
  claim @records == old @records + [entry]

  slot = Slot { channel: entry.channel, first: entry.first, last: entry.last }
  at = @positions.get(slot) else {
    @add(entry)
    @positions[slot] = @merged.size - 1
    return
  }

  @records = proof_only(@records + [entry])
  @added += 1
  edit kept = @merged[at]
  kept.sales += entry.sales
  price = entry.price else return
  if kept.price is some(lowest) and lowest <= price { return }
  kept.price = price
  kept.order = @added
}

pub fn Ledger.days(self, channels: [Text], window: Window) -> List<Day> {
  claim Evidence { entries: @records, channels }.shows(result, window)

  reconstruct(@merged, channels, window)
}

pub fn Ledger.has_sale_before(self, day: DayNumber) -> Bool {
  claim result == was_sold_before(@records, day)

  @merged.any(entry => entry.sales > 0 and entry.first < day)
}

spec fn Slot.holds(self, entry: Entry) -> Bool {
  entry.channel == @channel and entry.first == @first and entry.last == @last
}

spec fn share_slot(a: Entry, b: Entry) -> Bool {
  a.channel == b.channel and a.first == b.first and a.last == b.last
}

spec fn has_same_prices(merged: [Entry], records: [Entry]) -> Bool {
  none_is_lower = every record in records {
    any kept in merged {
      share_slot(kept, record) and is_at_most(kept.price, record.price)
    }
  }

  none_is_lower and every kept in merged {
    any record in records { share_slot(kept, record) and kept.price == record.price }
  }
}

spec fn has_same_sales(merged: [Entry], records: [Entry]) -> Bool {
  every day: Int {
    was_sold_before(merged, day) == was_sold_before(records, day) and every channels: List<Text> {
      sales_on(day, merged, channels) == sales_on(day, records, channels)
    }
  }
}

spec fn sales_on(day: Int, entries: [Entry], channels: [Text]) -> Int {
  entries.sum(entry => if bears_on(entry, day, channels) { entry.sales } else { 0 })
}

spec fn was_sold_before(entries: [Entry], day: Int) -> Bool {
  any entry in entries { entry.sales >= 1 and entry.first < day }
}
