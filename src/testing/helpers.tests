import time { Date }
import ../measure { Measure }

pub fn date(text: Str) -> Date { Date.read(text) else panic("not a date") }

pub fn january(day: Int) -> Date { Date.of(2027, 1, day) else panic("not a day in January") }

pub fn size(text: Str) -> Measure { Measure.read(text) else panic("not a size") }

pub fn refusal<T: Owned, E: Shown>(attempt: fn() -> T fails E) -> Text {
  _ = attempt() catch e { return "{e}" }
  "accepted"
}

pub const prices_header: Str = "sku,channel,from,to,price,coupon,minimum_spend\n"

pub const sales_header: Str =
  "sku,channel,date,price,units,refunded,coupon,minimum_spend,audience\n"
