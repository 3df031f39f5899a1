// Gathers days into runs of dates, for someone to look up in the records.
import time { Date }
import ./money { Money }
import ./timeline { Day }

// Days on which a product cost too little for a claim to be true.
pub data Contradiction { sku: Text, channel: Text, from: Date, to: Date, lowest_price: Money }

// Days for which a channel has no record of a product.
pub data Gap { sku: Text, channel: Text, from: Date, to: Date }

pub fn contradictions<E>(
  sku: Str,
  days: [Day],
  contradicts: fn(Money) -> Bool fails E,
  except: Set<Date> = Set(),
) -> List<Contradiction> {
  var found = List<Contradiction>()
  for day in days {
    price = day.price else continue
    if except.has(day.date) or not contradicts(price) { continue }
    if edit found.last() is some(run) and run.channel == day.channel and follows(run.to, day) {
      run.to = day.date
      run.lowest_price = min(run.lowest_price, price)
    } else {
      found.push(Contradiction {
        sku,
        channel: day.channel,
        from: day.date,
        to: day.date,
        lowest_price: price,
      })
    }
  }

  found
}

pub fn gaps(sku: Str, days: [Day], channels: [Text]) -> List<Gap> {
  var found = List<Gap>()
  for channel in channels {
    for day in days {
      if not day.unrecorded.has(channel) { continue }
      if edit found.last() is some(run) and run.channel == channel and follows(run.to, day) {
        run.to = day.date
      } else {
        found.push(Gap { sku, channel, from: day.date, to: day.date })
      }
    }
  }

  found
}

fn follows(date: Date, day: Day) -> Bool { time.days_between(date, day.date) == 1 }
