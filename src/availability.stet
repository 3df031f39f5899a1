// The days on which a product's price list has it on sale, and those on which it says it isn't.
import time { Date, DayNumber }
import ./day_set { DaySet }

pub data Status { channel: Text, is_on_sale: Bool }

pub type Availability { days: Map<Status, DaySet> = Map() }

pub fn Availability.new() -> Availability { Availability {} }

// Returns the earliest day from `first` to `last` of which the opposite has been said.
pub fn Availability.first_clash(self, status: Status, first: DayNumber, last: DayNumber) -> Date? {
  opposite = Status { ..status, is_on_sale: not status.is_on_sale }
  Date.from_day_number(try @days.get(opposite)?.earliest_in(first, last))
}

pub fn Availability.add(edit self, status: Status, first: DayNumber, last: DayNumber) {
  @days.get_or_insert(status, DaySet.new()).add(first, last)
}
