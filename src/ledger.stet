// Merges a product's sales by channel and day, so that a claim needn't read each row.
part of timeline

data Slot { channel: Text, first: DayNumber, last: DayNumber }

// The entry has the lowest price and the total sales of its records. If two channels tie for a
// day's price, the one whose record came first is named. Merging loses that order, so `arrival` has
// the number of the record that gave this price.
data Merged { entry: Entry, arrival: Int }

spec fn entries_of(merged: [Merged]) -> [Entry] { merged.map(each => each.entry) }

pub type Ledger {
  pub readonly records: ProofOnly<List<Entry>> = proof_only([]),  // Each one, as it was added.
  merged: List<Merged> = [],
  positions: Map<Slot, Size> = Map(),
  record_count: Int = 0,  // It numbers the arrivals.
}
  claim every slot, at in @positions { at < @merged.size and slot.holds(@merged[at].entry) }
  // Merging overlooks no price, day or sale, and makes none up.
  claim has_same_prices(entries_of(@merged), @records)
  claim has_same_sales(entries_of(@merged), @records)

pub fn Ledger.new() -> Ledger {
  claim result.records.is_empty()

  Ledger {}
}

pub fn Ledger.add(edit self, entry: Entry) {
  claim @records == old @records + [entry]

  @record(entry, none)
}

// Adds a record that's likely to share its channel and days with many others, as a sale does.
pub fn Ledger.merge(edit self, entry: Entry) {
  claim @records == old @records + [entry]

  slot = Slot { channel: entry.channel, first: entry.first, last: entry.last }
  position = @positions.get(slot)
  @record(entry, position)
  if position is none { @positions[slot] = @merged.size - 1 }
}

// Merges the entry into the one at this position, or else puts it at the end.
fn Ledger.record(edit self, entry: Entry, position: Size?) {
  proved require if position is some(at) {
    at < @merged.size and share_slot(@merged[at].entry, entry)
  }

  claim @records == old @records + [entry]

  @records = proof_only(@records + [entry])
  @record_count += 1
  at = position else {
    @merged.push(Merged { entry, arrival: @record_count })
    return
  }

  edit kept = @merged[at]
  kept.entry.sales += entry.sales
  price = entry.price else return
  if kept.entry.price is some(lowest) and lowest <= price { return }
  kept.entry.price = price
  kept.arrival = @record_count
}

pub fn Ledger.days(self, channels: [Text], window: Window) -> List<Day> {
  claim Evidence { entries: @records, channels }.shows(result, window)

  reconstruct(@merged, channels, window)
}

pub fn Ledger.has_sale_before(self, day: DayNumber) -> Bool {
  claim result == was_sold_before(@records, day)

  @merged.any(each => each.entry.sales > 0 and each.entry.first < day)
}

spec fn Slot.holds(self, entry: Entry) -> Bool {
  entry.channel == @channel and entry.first == @first and entry.last == @last
}

spec fn share_slot(a: Entry, b: Entry) -> Bool {
  a.channel == b.channel and a.first == b.first and a.last == b.last
}

spec fn has_same_prices(merged: [Entry], records: [Entry]) -> Bool {
  none_is_lower = every record in records {
    any kept in merged {
      share_slot(kept, record) and is_at_most(kept.price, record.price)
    }
  }

  none_is_lower and every kept in merged {
    any record in records { share_slot(kept, record) and kept.price == record.price }
  }
}

spec fn has_same_sales(merged: [Entry], records: [Entry]) -> Bool {
  every day: Int {
    was_sold_before(merged, day) == was_sold_before(records, day) and every channels: List<Text> {
      sales_on(day, merged, channels) == sales_on(day, records, channels)
    }
  }
}

spec fn sales_on(day: Int, entries: [Entry], channels: [Text]) -> Int {
  entries.sum(entry => if bears_on(entry, day, channels) { entry.sales } else { 0 })
}

spec fn was_sold_before(entries: [Entry], day: Int) -> Bool {
  any entry in entries { entry.sales >= 1 and entry.first < day }
}
