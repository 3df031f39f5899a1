// The size of a bottle, a jar or a pack.
import ./money { Money }

pub type Hundredths = Decimal(2)
pub type Amount = Hundredths where it > 0

pub table Unit | chinese: Str {
  ml           | "毫升"
  g            | "克"
  pcs          | "片"
}

pub data Measure { amount: Amount, unit: Unit }

pub Measure is Shown, FromText {
  misfit = "must be a size such as 30ml, 3.5g or 5pcs"

  fn text(self) -> Text { "{@amount.text().without_trailing_zeros()}{@unit.name}" }

  fn read(text: Str) -> Measure? {
    lower = text.lower_ascii()
    for unit in Unit.all {
      digits = lower.strip_suffix(unit.name) else lower.strip_suffix(unit.chinese) else continue
      return Measure { amount: try Amount.of(try Hundredths.read(digits.trim())), unit }
    }

    none
  }
}

// What `wanted` costs at the rate of `price` for `sold`, or none if that's too large to hold.
pub fn pro_rata(price: Money, sold: Measure, wanted: Measure) -> Money? {
  require sold.unit == wanted.unit

  // It's rounded down to the fen.
  spec exact = price.units * wanted.amount.units
  claim if result is some(value) {
    value.units * sold.amount.units <= exact < (value.units + 1) * sold.amount.units
  }

  try price.mul_div(wanted.amount.units, sold.amount.units, :down)
}
