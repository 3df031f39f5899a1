// Gathers what a deal is judged by: what an offer holds, its single price and its gifts' value.
import ./calendar { Count }
import ./campaign { Campaign, Offer, Promotion }
import ./catalog { Catalog }
import ./invalid { too_large }
import ./measure { Hundredths, Measure }
import ./money { Money, Price }
import ./valuation { Item }

pub data Bundle {
  pay: Price,
  units: Count,
  size: Measure?,           // This is of one unit.
  line_amount: Hundredths,  // How much it holds of the product's line, gifts included.
  single: Item,             // One unit, bought alone.
  gifts: List<Item>,
  gifts_value: Money,  // A gift with no value adds nothing.
}

pub fn Bundle.new(campaign: Campaign, promotion: Promotion) -> Bundle {
  claim if succeeds { is_right(campaign, promotion, result) }

  gifts = valuation.appraise_gifts(campaign, promotion)
  Bundle {
    pay: promotion.pay,
    units: promotion.offer.units,
    size: campaign.catalog.product(promotion.offer.sku).size,
    line_amount: line_amount(campaign.catalog, promotion.offer),
    single: valuation.appraise_single(campaign, promotion),
    gifts,
    gifts_value: valuation.total(gifts),
  }
}

pub spec fn is_right(campaign: Campaign, promotion: Promotion, bundle: Bundle) -> Bool {
  bundle.pay == promotion.pay
    and bundle.units == promotion.offer.units
    and bundle.size == campaign.catalog.size_of(promotion.offer.sku)
    and bundle.line_amount.units == exact_line_amount(campaign.catalog, promotion.offer)
    and valuation.is_single_price(campaign, promotion, bundle.single_price())
    and valuation.are_right_gifts(campaign, promotion, bundle.gifts)
    and bundle.gifts_value.units == bundle.gifts.sum(gift => valuation.item_value(gift))
}

pub fn Bundle.single_price(self) -> Money? { @single.counted_price() }

fn line_amount(catalog: Catalog, offer: Offer) -> Hundredths {
  claim if succeeds { result.units == exact_line_amount(catalog, offer) }

  var total = amount(catalog, offer.sku, offer.units)
  line = catalog.product(offer.sku).line
  for gift in offer.gifts.entry_list() {
    if line is none or catalog.product(gift.key).line != line { continue }
    total = total.checked_add(amount(catalog, gift.key, gift.value)) else fail too_large()
  }

  total
}

fn amount(catalog: Catalog, sku: Str, count: Count) -> Hundredths {
  size = catalog.product(sku).size else return 0
  size.amount.mul_div(count, 1, :down) else fail too_large()
}

// In hundredths.
spec fn exact_line_amount(catalog: Catalog, offer: Offer) -> Int {
  exact_amount(catalog, offer.sku, offer.units) + offer.gifts.entry_list().sum(gift => {
    if catalog.products.get(offer.sku)?.line is some(line)
        and catalog.products.get(gift.key)?.line == line {
      exact_amount(catalog, gift.key, gift.value)
    } else {
      0
    }
  })
}

spec fn exact_amount(catalog: Catalog, sku: Str, count: Count) -> Int {
  if catalog.size_of(sku) is some(size) { size.amount.units * count } else { 0 }
}
