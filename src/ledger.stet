// Merges a product's sales by channel and day, so that a claim needn't read each row.
part of timeline

data Slot { channel: Text, first: DayNumber, last: DayNumber }

pub type Ledger {
  pub readonly records: ProofOnly<List<Entry>> = proof_only([]),  // Each one, as it was added.
  merged: List<Entry> = [],  // Each has the lowest price and the total sales of its records.
  positions: Map<Slot, Size> = Map(),

  // If two channels tie for a day's price, the one whose record came first is named. Merging loses
  // that order, so this has, for each of `merged`, the `record_count` at which its price arrived.
  arrivals: List<Int> = [],
  record_count: Int = 0,
}
  claim every slot, at in @positions { at < @merged.size and slot.holds(@merged[at]) }
  // Merging overlooks no price, day or sale, and makes none up.
  claim has_same_prices(@merged, @records)
  claim has_same_sales(@merged, @records)

pub fn Ledger.new() -> Ledger {
  claim result.records.is_empty()

  Ledger {}
}

pub fn Ledger.add(edit self, entry: Entry) {
  claim @records == old @records + [entry]

  @record(entry, none)
}

// Adds a record that's likely to share its channel and days with many others, as a sale does.
pub fn Ledger.merge(edit self, entry: Entry) {
  claim @records == old @records + [entry]

  slot = Slot { channel: entry.channel, first: entry.first, last: entry.last }
  position = @positions.get(slot)
  @record(entry, position)
  if position is none { @positions[slot] = @merged.size - 1 }
}

// Merges the entry into the one at this position, or else puts it at the end.
fn Ledger.record(edit self, entry: Entry, position: Size?) {
  proved require if position is some(at) { at < @merged.size and share_slot(@merged[at], entry) }
  claim @records == old @records + [entry]

  @records = proof_only(@records + [entry])
  @record_count += 1
  at = position else {
    @merged.push(entry)
    @arrivals.push(@record_count)
    return
  }

  edit kept = @merged[at]
  kept.sales += entry.sales
  price = entry.price else return
  if kept.price is some(lowest) and lowest <= price { return }
  kept.price = price
  @arrivals[at] = @record_count
}

pub fn Ledger.days(self, channels: [Text], window: Window) -> List<Day> {
  claim Evidence { entries: @records, channels }.shows(result, window)

  reconstruct(@merged, @arrivals, channels, window)
}

pub fn Ledger.has_sale_before(self, day: DayNumber) -> Bool {
  claim result == was_sold_before(@records, day)

  @merged.any(entry => entry.sales > 0 and entry.first < day)
}

spec fn Slot.holds(self, entry: Entry) -> Bool {
  entry.channel == @channel and entry.first == @first and entry.last == @last
}

spec fn share_slot(a: Entry, b: Entry) -> Bool {
  a.channel == b.channel and a.first == b.first and a.last == b.last
}

spec fn has_same_prices(merged: [Entry], records: [Entry]) -> Bool {
  none_is_lower = every record in records {
    any kept in merged {
      share_slot(kept, record) and is_at_most(kept.price, record.price)
    }
  }

  none_is_lower and every kept in merged {
    any record in records { share_slot(kept, record) and kept.price == record.price }
  }
}

spec fn has_same_sales(merged: [Entry], records: [Entry]) -> Bool {
  every day: Int {
    was_sold_before(merged, day) == was_sold_before(records, day) and every channels: List<Text> {
      sales_on(day, merged, channels) == sales_on(day, records, channels)
    }
  }
}

spec fn sales_on(day: Int, entries: [Entry], channels: [Text]) -> Int {
  entries.sum(entry => if bears_on(entry, day, channels) { entry.sales } else { 0 })
}

spec fn was_sold_before(entries: [Entry], day: Int) -> Bool {
  any entry in entries { entry.sales >= 1 and entry.first < day }
}
