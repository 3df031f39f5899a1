// Values what's on offer from the comparison prices of products that were really sold.
import ./calendar { Count }
import ./campaign { Campaign, Offer, Promotion }
import ./catalog { Sibling }
import ./comparison
import ./invalid { too_large }
import ./during_offer
import ./measure { Measure }
import ./money { Money, Price }
import ./savings { Percent, Saving }
import ./spans { Contradiction }
import ./timeline { Day }

part value_rules, proofs/valuation

// What a saving is measured against.
pub type Benchmark =
  | own_price
  | contents    // What its items are worth, by their past prices.
  | separately  // The same, or what a set's item or one of several units costs during the offer.
  | size(Measure)

// Why the records give an item no value.
pub type Lack =
  | never_sold
  | not_held
  | unrecorded
  | no_sample_rule
  | no_other_size
  | sizes_not_compared

pub data Sizes { sold: Measure, wanted: Measure } where sold.unit == wanted.unit

// The price that an item's value comes from, and how the one is turned into the other.
pub data Source { sku: Text, price: Money, sizes: Sizes? = none, percent: Percent = 100 }

pub type Appraisal = valued(Source) | unvalued(Lack)

pub data Item {
  sku: Text,
  quantity: Count,
  appraisal: Appraisal,
  lower_price: Money? = none,  // A price during the offer, which counts in place of its value.
}

pub fn appraise(campaign: Campaign, promotion: Promotion, benchmark: Benchmark) -> List<Item> {
  claim if succeeds { are_right(campaign, promotion, benchmark, result) }
  claim if succeeds {
    every item in result { is_justified(campaign, promotion, item.sku, item.appraisal) }
  }

  claim if succeeds and benchmark is :contents | :separately {
    every item in result {
      overlooks_no_size(campaign, promotion, item.sku, item.appraisal)
    }
  }

  sku = promotion.offer.sku
  units = promotion.offer.units
  match benchmark {
    :own_price => [Item { sku, quantity: units, appraisal: by_own_sales(campaign, promotion, sku) }]
    :size(size) => [Item { sku, quantity: units, appraisal: by_size(campaign, promotion, size) }]
    :contents | :separately => {
      counts_offer_days = benchmark is :separately and (units > 1 or campaign.catalog.is_set(sku))
      var items = List<Item>()
      contents = campaign.catalog.contents(sku)
      for held, count in contents {
        // Each item so far is there as many times as all the units hold it.
        invariant every each: Text {
          quantity_of(each, items)
            == if _rest.has(each) { 0 } else { (contents.get(each) else 0) * units }
        }

        quantity = count.checked_mul(units) else fail too_large()
        var item = Item { sku: held, quantity, appraisal: as_content(campaign, promotion, held) }
        if counts_offer_days {
          item.lower_price = lowest_below_value(campaign, promotion, item)
        }

        items.push(item)
      }

      items
    }
  }
}

// Values one unit of the product on offer at its single price.
pub fn appraise_single(campaign: Campaign, promotion: Promotion) -> Item {
  claim if succeeds { is_single_price(campaign, promotion, result.counted_price()) }

  sku = promotion.offer.sku
  item = Item { sku, quantity: 1, appraisal: by_own_sales(campaign, promotion, sku) }
  Item { ..item, lower_price: lowest_below_value(campaign, promotion, item) }
}

// What one counts at, for an item that's valued by its own sales. That's its comparison price, or
// else a lower one during the offer.
pub fn Item.counted_price(self) -> Money? {
  :valued(source) = @appraisal else return none
  @lower_price else source.price
}

pub fn appraise_gifts(campaign: Campaign, promotion: Promotion) -> List<Item> {
  claim if succeeds { are_right_gifts(campaign, promotion, result) }

  var gifts = List<Item>()
  for sku, quantity in promotion.offer.gifts {
    invariant every each: Text {
      quantity_of(each, gifts)
        == if _rest.has(each) { 0 } else { promotion.offer.gifts.get(each) else 0 }
    }

    gifts.push(Item { sku, quantity, appraisal: as_content(campaign, promotion, sku) })
  }

  gifts
}

// Only "worth" takes in the gifts.
pub fn counted_gifts(campaign: Campaign, promotion: Promotion, saving: Saving) -> List<Item> {
  if saving is :worth(_) { appraise_gifts(campaign, promotion) } else { [] }
}

// Returns the item's prices during the offer that are below its value, if it has a value. An offer
// of several units counts only for an item of a set, of which there are at least that many.
pub fn prices_below_value(
  campaign: Campaign,
  promotion: Promotion,
  item: Item,
) -> List<Contradiction> {
  claim if succeeds {
    every price: Money {
      (any run in result { run.lowest_price == price })
        == (item.appraisal is :valued(source)
          and price.units < unit_value(source)
          and during_offer.has_price(
            campaign,
            promotion,
            item.sku,
            :separately(most_at_once(promotion, item)),
            price,
          ))
    }
  }

  :valued(source) = item.appraisal else return []
  value = source.value()
  max_units = if item.sku == promotion.offer.sku { 1 } else { item.quantity }
  during_offer.low_prices(
    campaign,
    promotion,
    [item.sku],
    :separately(max_units),
    (_, price) => price < value,
  )
}

fn lowest_below_value(campaign: Campaign, promotion: Promotion, item: Item) -> Money? {
  claim if succeeds {
    is_lower_price(
      campaign,
      promotion,
      item.sku,
      most_at_once(promotion, item),
      item.appraisal,
      result,
    )
  }

  prices_below_value(campaign, promotion, item).map(run => run.lowest_price).min()
}

// The amount that a saving is compared with.
pub fn reference(
  campaign: Campaign,
  promotion: Promotion,
  saving: Saving,
  benchmark: Benchmark,
) -> Money {
  total(appraise(campaign, promotion, benchmark) + counted_gifts(campaign, promotion, saving))
}

pub fn value_of_units(campaign: Campaign, promotion: Promotion, benchmark: Benchmark) -> Money {
  total(appraise(campaign, promotion, benchmark))
}

pub fn lookback_days(campaign: Campaign, promotion: Promotion, sku: Str) -> List<Day> {
  campaign.history.days(sku, promotion.channels, promotion.lookback)
}

fn by_own_sales(campaign: Campaign, promotion: Promotion, sku: Str) -> Appraisal {
  claim goes_by_own_price(campaign, promotion, sku, result)
  claim if result is :unvalued(lack) {
    (lack is :not_held | :unrecorded) == was_sold(campaign, promotion, sku)
  }

  if not campaign.history.was_sold_before(sku, promotion.offer.from) {
    return :unvalued(:never_sold)
  }

  days = lookback_days(campaign, promotion, sku)
  rule = promotion.platform.comparison
  spec evidence = campaign.history.evidence(sku, promotion.channels)
  proof comparison.price_is_on_record(days, rule, evidence, promotion.lookback)
  match comparison.establish(days, rule) {
    :established(price) => :valued(Source { sku, price })
    :not_held => :unvalued(:not_held)
    :unrecorded => :unvalued(:unrecorded)
  }
}

fn as_content(campaign: Campaign, promotion: Promotion, sku: Str) -> Appraisal {
  claim if succeeds { is_right(campaign, promotion, :contents, sku, result) }

  if not is_unsold_sample(campaign, promotion, sku) {
    return by_own_sales(campaign, promotion, sku)
  }

  as_unsold_sample(campaign, promotion, sku)
}

// A size that has no comparison price can lower the value or leave it unknown, but can't give one.
fn as_unsold_sample(campaign: Campaign, promotion: Promotion, sku: Str) -> Appraisal {
  claim if succeeds { goes_by_whole_line(campaign, promotion, sku, result) }

  var appraisal = by_siblings(campaign, promotion, sku)
  if appraisal is :unvalued(:no_sample_rule) { return appraisal }

  spec at_first = appraisal
  others = unestablished_sizes(campaign, promotion, sku)
  for done, other in others {
    invariant if appraisal is :valued(source) {
      at_first is :valued(before)
        and is_lowered(before, source)
        and is_scaled(campaign, promotion, sku, source)
        and has_real_price(campaign, promotion, source)
    } else {
      at_first is :unvalued(_)
    }

    invariant if appraisal is :valued(source) {
      every each in others[..done] { is_no_cheaper(campaign, promotion, each.sku, source) }
    }

    days = lookback_days(campaign, promotion, other.sku)
    proof timeline.days_tell_all(
      days,
      campaign.history.evidence(other.sku, promotion.channels),
      promotion.lookback,
    )
    if not days.all(day => day.is_recorded()) { return :unvalued(:unrecorded) }

    if appraisal is :valued(source) {
      lowered = source.lowered_by(other, days)
      proof lowering_keeps_it_cheapest(campaign, promotion, source, lowered)
      appraisal = :valued(lowered)
    }
  }

  proof if at_first is :valued(before) and appraisal is :valued(source) {
    lowering_keeps_it_cheapest(campaign, promotion, before, source)
  }

  appraisal
}

// Goes by the other size's lowest price in these days, if that's cheaper per unit.
fn Source.lowered_by(self, other: Sibling, days: [Day]) -> Source {
  claim if succeeds {
    is_lowered(self, result)
      and (result == self
        or (result.sku == other.sku
          and result.sizes?.sold == other.size
          and any day in days { day.price == result.price }))
  }

  claim if succeeds {
    every day in days {
      if day.price is some(price) { gives_no_less(price, other.size, result) }
    }
  }

  wanted = @sizes?.wanted else panic("an unsold sample is valued by another size")
  price = days.filter_map(day => day.price).min() else return self
  rival = Source {
    sku: other.sku,
    price,
    sizes: Sizes { sold: other.size, wanted },
    percent: @percent,
  }

  if rival.value() < @value() { rival } else { self }
}

spec fn is_lowered(before: Source, after: Source) -> Bool {
  unit_value(after) <= unit_value(before)
    and after.percent == before.percent
    and after.sizes?.wanted == before.sizes?.wanted
}

// Returns the other full sizes that were sold, on any channel, but have no comparison price.
fn unestablished_sizes(campaign: Campaign, promotion: Promotion, sku: Str) -> List<Sibling> {
  claim every other in result {
    is_unestablished(campaign, promotion, sku, other.sku)
      and campaign.catalog.size_of(other.sku) == other.size
  }

  claim every other: Text {
    if is_unestablished(campaign, promotion, sku, other) {
      any found in result { found.sku == other }
    }
  }

  campaign.catalog.siblings(sku).filter(other => {
    not campaign.catalog.product(other.sku).is_sample
      and by_own_sales(campaign, promotion, other.sku) is :unvalued(:not_held | :unrecorded)
  })
}

// Returns the products whose missing days, if they have any, may be why this item has no value.
pub fn lacking_records(campaign: Campaign, promotion: Promotion, item: Item) -> List<Text> {
  if item.appraisal is not :unvalued(:not_held | :unrecorded) { return [] }
  if not is_unsold_sample(campaign, promotion, item.sku) { return [item.sku] }
  unestablished_sizes(campaign, promotion, item.sku).map(other => other.sku)
}

fn by_size(campaign: Campaign, promotion: Promotion, size: Measure) -> Appraisal {
  if not promotion.platform.compares_sizes { return :unvalued(:sizes_not_compared) }
  by_siblings(campaign, promotion, promotion.offer.sku, size)
}

// Returns the other size whose comparison price is lowest per unit, which flatters the offer least.
pub fn cheapest_size(campaign: Campaign, promotion: Promotion) -> Measure? {
  :valued(source) = by_siblings(campaign, promotion, promotion.offer.sku) else return none
  source.sizes?.sold
}

// Whether the offer is of an unsold sample, which this size would value above what the records of
// its whole line allow.
pub fn flatters_sample(campaign: Campaign, promotion: Promotion, size: Measure) -> Bool {
  is_unsold_sample(campaign, promotion, promotion.offer.sku)
    and value_of_units(campaign, promotion, :size(size))
      > value_of_units(campaign, promotion, :contents)
}

fn is_unsold_sample(campaign: Campaign, promotion: Promotion, sku: Str) -> Bool {
  campaign.catalog.product(sku).is_sample
    and not campaign.history.was_sold_before(sku, promotion.offer.from)
}

// Values a product by the named size, or else by whichever is cheapest per unit. This is the only
// way to a value without sales of its own, so the rule on samples is applied here.
fn by_siblings(
  campaign: Campaign,
  promotion: Promotion,
  sku: Str,
  named: Measure? = none,
) -> Appraisal {
  claim if succeeds { goes_by_cheapest(campaign, promotion, sku, named, result) }
  claim if succeeds and result is :unvalued(:no_sample_rule) {
    share(campaign, promotion, sku) is none
  }

  var percent: Percent = 100
  if is_unsold_sample(campaign, promotion, sku) {
    percent = promotion.platform.unsold_sample_percent else return :unvalued(:no_sample_rule)
  }

  siblings = campaign.catalog.siblings(sku)
  var sources = List<Source>()
  for done, sibling in siblings {
    invariant every other in siblings[..done] {
      if can_value(campaign, promotion, sku, named, other.sku) {
        any source in sources { source.sku == other.sku }
      }
    }

    invariant every source in sources {
      is_scaled(campaign, promotion, sku, source)
        and can_value(campaign, promotion, sku, named, source.sku)
        and comparison_price(campaign, promotion, source.sku) == source.price
    }

    if named is some(size) and sibling.size != size { continue }

    // A dear sachet mustn't set the unit price of a whole line.
    if campaign.catalog.product(sibling.sku).is_sample { continue }
    :valued(own) = by_own_sales(campaign, promotion, sibling.sku) else continue
    wanted = campaign.catalog.product(sku).size else panic("a product in a line has a size")
    sources.push(Source { ..own, sizes: Sizes { sold: sibling.size, wanted }, percent })
  }

  if cheapest(sources) is some(source) { :valued(source) } else { :unvalued(:no_other_size) }
}

fn cheapest(sources: [Source]) -> Source? {
  claim if succeeds {
    if result is some(best) {
      sources.has(best) and every source in sources { unit_value(best) <= unit_value(source) }
    } else {
      sources.is_empty()
    }
  }

  sources.min_by(source => source.value())
}

pub fn Source.value(self) -> Money {
  claim if succeeds { result.units == unit_value(self) }

  var whole = @price
  if @sizes is some(sizes) {
    whole = measure.pro_rata(@price, sizes.sold, sizes.wanted) else fail too_large()
  }

  whole.mul_div(@percent.units, 1000, :down) else panic("a share is no more than the whole")
}

// An item with no value adds nothing.
pub fn total(items: [Item]) -> Money {
  claim if succeeds { result.units == items.sum(item => item_value(item)) }

  var sum: Money = 0
  for item in items {
    :valued(source) = item.appraisal else continue
    each = item.lower_price else source.value()
    value = each.mul_div(item.quantity, 1, :down) else fail too_large()
    sum = sum.checked_add(value) else fail too_large()
  }

  sum
}

// In fen. Both divisions round down.
spec fn unit_value(source: Source) -> Int {
  whole = if source.sizes is some(sizes) {
    source.price.units * sizes.wanted.amount.units / sizes.sold.amount.units
  } else {
    source.price.units
  }

  whole * source.percent.units / 1000
}

pub spec fn item_value(item: Item) -> Int {
  :valued(source) = item.appraisal else return 0
  (item.lower_price?.units else unit_value(source)) * item.quantity
}
