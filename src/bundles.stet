// Gathers what a deal is judged by: what an offer holds, and what one unit of it costs.
import ./calendar { Count }
import ./campaign { Campaign, Promotion }
import ./money { Money, Price }
import ./valuation { Item }

pub data Bundle {
  pay: Price,
  units: Count,
  single: Item,  // One unit, bought alone.
}

pub fn Bundle.new(campaign: Campaign, promotion: Promotion) -> Bundle {
  claim if succeeds { is_right(campaign, promotion, result) }

  Bundle {
    pay: promotion.pay,
    units: promotion.offer.units,
    single: valuation.appraise_single(campaign, promotion),
  }
}

pub spec fn is_right(campaign: Campaign, promotion: Promotion, bundle: Bundle) -> Bool {
  bundle.pay == promotion.pay
    and bundle.units == promotion.offer.units
    and valuation.is_single_price(campaign, promotion, bundle.single_price())
}

pub fn Bundle.single_price(self) -> Money? { @single.own_price() }
