// Values what's on offer from the comparison prices of products that were really sold.
import ./calendar { Count }
import ./campaign { Campaign, Promotion }
import ./catalog { Sibling }
import ./comparison
import ./invalid { Invalid }
import ./measure { Measure }
import ./money { Money }
import ./savings { Percent }
import ./timeline { Day }

// What a saving is measured against.
pub type Benchmark = own_price | contents | size(Measure)

// Why the records give an item no value.
pub type Lack =
  | never_sold
  | not_held
  | unrecorded
  | no_sample_rule
  | no_other_size
  | sizes_not_compared

pub data Sizes { sold: Measure, wanted: Measure } where sold.unit == wanted.unit

// The price that an item's value comes from, and how the one is turned into the other.
pub data Source { sku: Text, price: Money, sizes: Sizes? = none, percent: Percent = 100 }

pub type Appraisal = valued(Source) | unvalued(Lack)
pub data Item { sku: Text, quantity: Count, appraisal: Appraisal }

pub fn appraise(campaign: Campaign, promotion: Promotion, benchmark: Benchmark) -> List<Item> {
  claim if succeeds {
    every item in result { is_justified(campaign, promotion, item.sku, item.appraisal) }
  }

  claim if succeeds and benchmark is :contents {
    every item in result {
      overlooks_no_size(campaign, promotion, item.sku, item.appraisal)
    }
  }

  sku = promotion.offer.sku
  match benchmark {
    :own_price => [Item { sku, quantity: 1, appraisal: by_own_sales(campaign, promotion, sku) }]
    :size(size) => [Item { sku, quantity: 1, appraisal: by_size(campaign, promotion, size) }]
    :contents => {
      var items = List<Item>()
      for held, quantity in campaign.catalog.contents(sku) {
        items.push(Item { sku: held, quantity, appraisal: as_content(campaign, promotion, held) })
      }

      items
    }
  }
}

// A value has to come from something that was sold, and an unsold sample's also needs a rule.
spec fn is_justified(
  campaign: Campaign,
  promotion: Promotion,
  sku: Str,
  appraisal: Appraisal,
) -> Bool {
  :valued(source) = appraisal else return true
  start = promotion.offer.from
  campaign.history.was_sold_before(source.sku, start)
    and (campaign.history.was_sold_before(sku, start)
      or not campaign.catalog.product(sku).is_sample
      or promotion.platform.unsold_sample_percent == source.percent)
}

// An unsold sample is worth no more than any full size that was sold would make it.
spec fn overlooks_no_size(
  campaign: Campaign,
  promotion: Promotion,
  sku: Str,
  appraisal: Appraisal,
) -> Bool {
  :valued(source) = appraisal else return true
  start = promotion.offer.from
  sample = campaign.catalog.product(sku)
  if not sample.is_sample or campaign.history.was_sold_before(sku, start) { return true }
  every other in campaign.catalog.siblings(sku) {
    campaign.catalog.product(other.sku).is_sample
      or not campaign.history.was_sold_before(other.sku, start)
      or is_no_cheaper(campaign, promotion, other, source)
  }
}

// Without a comparison price, it takes every day's record to show that a size is no cheaper.
spec fn is_no_cheaper(
  campaign: Campaign,
  promotion: Promotion,
  other: Sibling,
  source: Source,
) -> Bool {
  days = lookback_days(campaign, promotion, other.sku)
  if comparison.establish(days, promotion.platform.comparison) is :established(price) {
    return gives_no_less(price, other.size, source)
  }

  was_never_cheaper(days, other.size, source)
}

spec fn was_never_cheaper(days: [Day], sold: Measure, source: Source) -> Bool {
  every day in days {
    day.is_recorded()
      and if day.price is some(price) { gives_no_less(price, sold, source) } else { true }
  }
}

spec fn gives_no_less(price: Money, sold: Measure, source: Source) -> Bool {
  sizes = source.sizes else return false
  whole = price.units * sizes.wanted.amount.units / sold.amount.units
  unit_value(source) <= whole * source.percent.units / 1000
}

pub fn lookback_days(campaign: Campaign, promotion: Promotion, sku: Str) -> List<Day> {
  campaign.history.days(sku, promotion.channels, promotion.lookback)
}

fn by_own_sales(campaign: Campaign, promotion: Promotion, sku: Str) -> Appraisal {
  if not campaign.history.was_sold_before(sku, promotion.offer.from) {
    return :unvalued(:never_sold)
  }

  match comparison.establish(
    lookback_days(campaign, promotion, sku),
    promotion.platform.comparison,
  ) {
    :established(price) => :valued(Source { sku, price })
    :not_held => :unvalued(:not_held)
    :unrecorded => :unvalued(:unrecorded)
  }
}

fn as_content(campaign: Campaign, promotion: Promotion, sku: Str) -> Appraisal {
  if not is_unsold_sample(campaign, promotion, sku) {
    return by_own_sales(campaign, promotion, sku)
  }

  as_unsold_sample(campaign, promotion, sku)
}

// A size that has no comparison price can lower the value or leave it unknown, but can't give one.
fn as_unsold_sample(campaign: Campaign, promotion: Promotion, sku: Str) -> Appraisal {
  claim if succeeds { is_justified(campaign, promotion, sku, result) }
  claim if succeeds { overlooks_no_size(campaign, promotion, sku, result) }

  var appraisal = by_siblings(campaign, promotion, sku, campaign.catalog.siblings(sku))
  if appraisal is :unvalued(:no_sample_rule) { return appraisal }

  spec at_first = appraisal
  others = unestablished_sizes(campaign, promotion, sku)
  for done, other in others {
    invariant if appraisal is :valued(source) {
      at_first is :valued(before)
        and is_lowered(before, source)
        and campaign.history.was_sold_before(source.sku, promotion.offer.from)
        and every each in others[..done] {
          was_never_cheaper(lookback_days(campaign, promotion, each.sku), each.size, source)
        }
    }

    days = lookback_days(campaign, promotion, other.sku)
    if not days.all(day => day.is_recorded()) { return :unvalued(:unrecorded) }
    if appraisal is :valued(source) { appraisal = :valued(source.lowered_by(other, days)) }
  }

  appraisal
}

// Goes by the other size's lowest price in these days, if that's cheaper per unit.
fn Source.lowered_by(self, other: Sibling, days: [Day]) -> Source {
  claim if succeeds {
    is_lowered(self, result) and (result.sku == @sku or result.sku == other.sku)
  }

  claim if succeeds {
    every day in days {
      if day.price is some(price) { gives_no_less(price, other.size, result) }
    }
  }

  wanted = @sizes?.wanted else panic("an unsold sample is valued by another size")
  price = days.filter_map(day => day.price).min() else return self
  rival = Source {
    sku: other.sku,
    price,
    sizes: Sizes { sold: other.size, wanted },
    percent: @percent,
  }

  if rival.value() < @value() { rival } else { self }
}

spec fn is_lowered(before: Source, after: Source) -> Bool {
  unit_value(after) <= unit_value(before)
    and after.percent == before.percent
    and after.sizes?.wanted == before.sizes?.wanted
}

// Returns the other full sizes that were sold, on any channel, but have no comparison price.
fn unestablished_sizes(campaign: Campaign, promotion: Promotion, sku: Str) -> List<Sibling> {
  campaign.catalog.siblings(sku).filter(other => {
    not campaign.catalog.product(other.sku).is_sample
      and by_own_sales(campaign, promotion, other.sku) is :unvalued(:not_held | :unrecorded)
  })
}

// Returns the products whose missing days, if they have any, may be why this item has no value.
pub fn lacking_records(campaign: Campaign, promotion: Promotion, item: Item) -> List<Text> {
  if item.appraisal is not :unvalued(:not_held | :unrecorded) { return [] }
  if not is_unsold_sample(campaign, promotion, item.sku) { return [item.sku] }
  unestablished_sizes(campaign, promotion, item.sku).map(other => other.sku)
}

fn by_size(campaign: Campaign, promotion: Promotion, size: Measure) -> Appraisal {
  if not promotion.platform.compares_sizes { return :unvalued(:sizes_not_compared) }
  sku = promotion.offer.sku
  by_siblings(
    campaign,
    promotion,
    sku,
    campaign.catalog.siblings(sku).filter(other => other.size == size),
  )
}

// Returns the other size whose comparison price is lowest per unit, which flatters the offer least.
pub fn cheapest_size(campaign: Campaign, promotion: Promotion) -> Measure? {
  sku = promotion.offer.sku
  :valued(source) =
    by_siblings(campaign, promotion, sku, campaign.catalog.siblings(sku)) else return none
  source.sizes?.sold
}

// Whether the offer is of an unsold sample, which this size would value above what the records of
// its whole line allow.
pub fn flatters_sample(campaign: Campaign, promotion: Promotion, size: Measure) -> Bool {
  is_unsold_sample(campaign, promotion, promotion.offer.sku)
    and total(appraise(campaign, promotion, :size(size)))
      > total(appraise(campaign, promotion, :contents))
}

fn is_unsold_sample(campaign: Campaign, promotion: Promotion, sku: Str) -> Bool {
  campaign.catalog.product(sku).is_sample
    and not campaign.history.was_sold_before(sku, promotion.offer.from)
}

// Values a product by whichever of these sizes is cheapest per unit. This is the only way to a
// value without sales of its own, so the rule on samples is applied here.
fn by_siblings(
  campaign: Campaign,
  promotion: Promotion,
  sku: Str,
  siblings: [Sibling],
) -> Appraisal {
  claim if succeeds { is_justified(campaign, promotion, sku, result) }
  claim if succeeds and result is :valued(source) {
    every other in siblings {
      if not campaign.catalog.product(other.sku).is_sample
          and by_own_sales(campaign, promotion, other.sku) is :valued(own) {
        gives_no_less(own.price, other.size, source)
      }
    }
  }

  var percent: Percent = 100
  if is_unsold_sample(campaign, promotion, sku) {
    percent = promotion.platform.unsold_sample_percent else return :unvalued(:no_sample_rule)
  }

  var sources = List<Source>()
  for done, sibling in siblings {
    invariant every other in siblings[..done] {
      if not campaign.catalog.product(other.sku).is_sample
          and by_own_sales(campaign, promotion, other.sku) is :valued(own) {
        any source in sources {
          source.price == own.price and source.sizes?.sold == other.size
        }
      }
    }

    invariant every source in sources {
      source.percent == percent
        and source.sizes is some(sizes)
        and campaign.catalog.product(sku).size == sizes.wanted
        and campaign.history.was_sold_before(source.sku, promotion.offer.from)
    }

    // A dear sachet mustn't set the unit price of a whole line.
    if campaign.catalog.product(sibling.sku).is_sample { continue }
    :valued(own) = by_own_sales(campaign, promotion, sibling.sku) else continue
    wanted = campaign.catalog.product(sku).size else panic("a product in a line has a size")
    sources.push(Source { ..own, sizes: Sizes { sold: sibling.size, wanted }, percent })
  }

  cheapest = sources.min_by(source => source.value()) else return :unvalued(:no_other_size)
  prove every source in sources { unit_value(cheapest) <= unit_value(source) }
  :valued(cheapest)
}

fn too_large() -> Invalid { Invalid { message: "a value is too large to work out" } }

pub fn Source.value(self) -> Money {
  claim if succeeds { result.units == unit_value(self) }

  var whole = @price
  if @sizes is some(sizes) {
    whole = measure.pro_rata(@price, sizes.sold, sizes.wanted) else fail too_large()
  }

  whole.mul_div(@percent.units, 1000, :down) else panic("a share is no more than the whole")
}

// An item with no value adds nothing.
pub fn total(items: [Item]) -> Money {
  claim if succeeds { result.units == items.sum(item => item_value(item)) }

  var sum: Money = 0
  for item in items {
    :valued(source) = item.appraisal else continue
    value = source.value().mul_div(item.quantity, 1, :down) else fail too_large()
    sum = sum.checked_add(value) else fail too_large()
  }

  sum
}

// In fen. Both divisions round down.
spec fn unit_value(source: Source) -> Int {
  whole = if source.sizes is some(sizes) {
    source.price.units * sizes.wanted.amount.units / sizes.sold.amount.units
  } else {
    source.price.units
  }

  whole * source.percent.units / 1000
}

spec fn item_value(item: Item) -> Int {
  if item.appraisal is :valued(source) { unit_value(source) * item.quantity } else { 0 }
}
