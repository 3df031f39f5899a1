// Amounts of money, which are exact to the fen.
import ./calendar { Count }

pub type Yuan = Decimal(2)
pub type Money = Yuan where it >= 0
pub type Price = Yuan where it > 0

// Rounds down to the fen, so that equal deals tie.
pub fn per_unit(total: Money, count: Count) -> Money {
  claim result.units == total.units / count

  total.div(count, :down)
}

// Rounds down, and returns none for less than a yuan.
pub fn whole_yuan(price: Price) -> Price? { Price.of(Yuan.units(price.units / 100 * 100)) }

// Writes an amount as an advertisement would, such as "199" or "59.9".
pub fn figure(amount: Yuan) -> Text { amount.text().without_trailing_zeros() }

expect figure(100) == "100"
expect figure(59.90) == "59.9"
expect figure(0) == "0"
