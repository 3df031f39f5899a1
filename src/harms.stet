// Things that must never get into print, each put in terms of single records and not of the rules.
// They hold of any finding that `review` returns, and so of its suggestion, which passes the check.
part of audit

import ./comparison
import ./during_offer
import ./quote { Quote }

spec fn approves(
  campaign: Campaign,
  promotion: Promotion,
  finding: Finding,
  meaning: Claim,
) -> Bool {
  has_right_verdict(campaign, promotion, finding)
    and finding.judgment.verdict is :supported
    and wording.parse(finding.claim_text)?.meaning == meaning
}

// This record has a price for the product on offer, this many days before, where the platform
// looks.
spec fn is_earlier_record(
  campaign: Campaign,
  promotion: Promotion,
  entry: Entry,
  days_ago: Count,
) -> Bool {
  offer = promotion.offer
  campaign.history.records(offer.sku).has(entry)
    and (entry.channel == offer.platform or promotion.platform.other_channels.has(entry.channel))
    and entry.first <= offer.from.day_number() - days_ago <= entry.last
}

pub proof fn nobody_has_a_receipt_below_the_lowest_price(
  campaign: Campaign,
  promotion: Promotion,
  finding: Finding,
  days: Count,
  scope: Scope,
  entry: Entry,
  days_ago: Count,
) {
  require approves(campaign, promotion, finding, :lowest(:days(days), scope))
  require is_earlier_record(campaign, promotion, entry, days_ago), days_ago <= days

  claim if entry.price is some(paid) { paid >= promotion.unit_price }

  spec evidence = campaign.history.evidence(promotion.offer.sku, promotion.channels)
  prove if entry.price is some(paid) and finding.judgment.grounds is :searched(window, _, _) {
    evidence.price(promotion.offer.from.day_number() - days_ago) is some(least)
      and least <= paid
      and evidence.had_price(least, window)
  }
}

// The product could be had for `usual` on every day but a few, so "was" can't name more than that
// for each unit.
pub proof fn a_brief_rise_is_never_the_former_price(
  campaign: Campaign,
  promotion: Promotion,
  finding: Finding,
  former: Price,
  usual: Money,
  rise: Window,
) {
  require approves(campaign, promotion, finding, :saving(:was(former), :own_price))
  require rise.size() < promotion.platform.comparison.minimum_days
  require every day in promotion.lookback.first.day_number()..promotion.offer.from.day_number() {
    price = campaign.history.evidence(promotion.offer.sku, promotion.channels).price(day)
    rise.first.day_number() <= day < rise.end.day_number() or (price else usual) <= usual
  }

  claim former.units <= usual.units * promotion.offer.units

  spec evidence = campaign.history.evidence(promotion.offer.sku, promotion.channels)
  spec rule = promotion.platform.comparison
  if finding.judgment.grounds is :compared(_, items, _, total) {
    valuation.an_own_price_was_held(campaign, promotion, items, total)
    if items[0].counted_price() is some(each) {
      comparison.a_stretch_outlasts_a_rise(evidence, promotion.lookback, each, rule, rise)
    }
  }
}

// Once a customer has bought the product, no other size's sales can vouch for its price.
pub proof fn a_brief_rise_is_never_a_period_to_be_lowest_in(
  campaign: Campaign,
  promotion: Promotion,
  finding: Finding,
  period: Period,
  scope: Scope,
) {
  require approves(campaign, promotion, finding, :lowest(period, scope))
  require campaign.history.has_sale_before(promotion.offer.sku, promotion.offer.from)

  spec evidence = campaign.history.evidence(promotion.offer.sku, promotion.channels)
  claim finding.judgment.grounds is :searched(window, _, _)
    and period.is_window(promotion.offer.from, window)
    and comparison.held_within(evidence, window, 0, promotion.platform.comparison)
}

// A set that's marked as a sample is left out, since it's valued by what it holds. All that can be
// said of the offer is that it's worth what its gifts are.
pub proof fn a_giveaway_is_no_bargain_without_a_rule(
  campaign: Campaign,
  promotion: Promotion,
  finding: Finding,
  saving: Saving,
  benchmark: Benchmark,
) {
  require campaign.catalog.products.get(promotion.offer.sku) is some(product)
    and product.is_sample
    and product.contents.is_empty()
  require every entry in campaign.history.records(promotion.offer.sku) { entry.sales == 0 }
  require promotion.platform.unsold_sample_percent is none

  claim if approves(campaign, promotion, finding, :saving(saving, benchmark)) {
    saving is :worth(value)
      and not promotion.offer.gifts.is_empty()
      and finding.judgment.grounds is :compared(_, _, gifts, _)
      and value.units <= gifts.sum(gift => valuation.item_value(gift))
  }

  if is_right_on_saving(campaign, promotion, saving, benchmark, finding.judgment)
      and finding.judgment.grounds is :compared(_, items, _, total) {
    valuation.a_lone_sample_needs_a_rule(campaign, promotion, benchmark, items)
  }
}

// The price list or an offer lets everyone have this unit price, if they buy up to `count`.
spec fn sells_at(
  campaign: Campaign,
  sku: Str,
  count: Count,
  price: Money,
  channel: Str,
  day: Int,
) -> Bool {
  is_listed = any row in campaign.history.listed(sku) {
    row.bill(1) == price.units and row.channel == channel and row.first <= day <= row.last
  }

  is_listed or any other in campaign.promotions {
    other.offer.sku == sku
      and other.offer.units <= count
      and other.unit_price == price
      and other.offer.platform == channel
      and other.offer.from.day_number() <= day <= other.offer.to.day_number()
  }
}

// The same goes for several units of one product.
pub proof fn no_item_of_a_set_counts_for_more_than_it_costs_alone(
  campaign: Campaign,
  promotion: Promotion,
  finding: Finding,
  sku: Str,
  price: Money,
  channel: Str,
  day: Int,
) {
  require has_right_verdict(campaign, promotion, finding)
  require wording.parse(finding.claim_text) is some(worded)
    and worded.meaning is :saving(:percent_off(_) | :amount_off(_), :contents | :separately)
  require campaign.catalog.products.get(promotion.offer.sku) is some(product)
    and (not product.contents.is_empty() or promotion.offer.units > 1)
  require promotion.offer.from.day_number() <= day <= promotion.offer.to.day_number()
  require channel == promotion.offer.platform or promotion.platform.other_channels.has(channel)
  require sells_at(campaign, sku, 1, price, channel, day)

  claim finding.judgment.grounds is :compared(_, items, _, total)
    and total.units == items.sum(item => valuation.item_value(item))
    and every item in items {
      if item.sku == sku { valuation.item_value(item) <= price.units * item.quantity }
    }

  if finding.judgment.grounds is :compared(_, items, _, _) {
    valuation.a_single_caps_its_item(campaign, promotion, items, sku, price)
  }
}

// It makes no difference whether the other product is a sample.
pub proof fn nothing_in_its_line_is_cheaper_than_the_lowest_of_all_sizes(
  campaign: Campaign,
  promotion: Promotion,
  finding: Finding,
  period: Period,
  window: Window,
  sku: Str,
  count: Count,
  price: Money,
  channel: Str,
  day: Int,
) {
  require approves(campaign, promotion, finding, :lowest(period, :all_sizes))
  require campaign.catalog.is_other_size(promotion.offer.sku, sku)
  require period.is_window(promotion.offer.from, window)
  require window.first.day_number() <= day <= promotion.offer.to.day_number()
  require channel == promotion.offer.platform or promotion.platform.other_channels.has(channel)
  require if day < promotion.offer.from.day_number() {
    any entry in campaign.history.records(sku) {
      entry.price == price and entry.channel == channel and entry.first <= day <= entry.last
    }
  } else {
    sells_at(campaign, sku, count, price, channel, day)
  }

  claim if campaign.catalog.size_of(promotion.offer.sku) is some(ours)
      and campaign.catalog.size_of(sku) is some(theirs) {
    price.units * ours.amount.units >= promotion.unit_price.units * theirs.amount.units
  }

  spec evidence = campaign.history.evidence(sku, promotion.channels)
  prove if day < promotion.offer.from.day_number() {
    evidence.price(day) is some(least) and least <= price and evidence.had_price(least, window)
  } else {
    during_offer.has_price(campaign, promotion, sku, :lowest, price)
  }

  spec seen = if day < promotion.offer.from.day_number() {
    evidence.price(day) else price
  } else {
    price
  }

  lowest.a_dearer_size_is_no_cheaper(campaign, promotion, sku, seen, price)
}

// Rule 8. Whoever pays `price` for each unit that isn't called free spends at least as much. That
// price is the comparison price, or one at which anyone can buy a unit alone during the offer.
pub proof fn nothing_that_is_called_free_is_paid_for(
  campaign: Campaign,
  promotion: Promotion,
  finding: Finding,
  deal: Deal,
  price: Money,
  channel: Str,
  day: Int,
) {
  spec offer = promotion.offer
  spec evidence = campaign.history.evidence(offer.sku, promotion.channels)
  spec usual =
    comparison.price_on_record(evidence, promotion.lookback, promotion.platform.comparison)

  require approves(campaign, promotion, finding, :deal(deal))
  require offer.from.day_number() <= day <= offer.to.day_number()
  require channel == offer.platform or promotion.platform.other_channels.has(channel)

  spec pay = promotion.pay.units
  claim usual is not none
  claim if usual == price or sells_at(campaign, offer.sku, 1, price, channel, day) {
    match deal {
      :free_units(paid, _) => pay <= paid * price.units
      :second_off(percent) => percent < 100 or pay <= price.units
      :free_amount(paid, _) => campaign.catalog.size_of(offer.sku) is some(size)
        and pay * size.amount.units <= paid.amount.units * price.units
      :free_gifts(_) => pay <= offer.units * price.units
    }
  }

  prove if sells_at(campaign, offer.sku, 1, price, channel, day) {
    during_offer.has_price(campaign, promotion, offer.sku, :separately(1), price)
  }

  if finding.judgment.grounds is :priced(_, bundle) and deal is :free_amount(paid, free) {
    deals.an_amount_costs_its_share_at_most(paid, free, bundle, price)
  }
}

// Rule 9. Nothing is counted but the product or its contents, and no more of them than is sold.
pub proof fn a_gift_never_enlarges_a_discount(
  campaign: Campaign,
  promotion: Promotion,
  finding: Finding,
) {
  require has_right_verdict(campaign, promotion, finding)
  require wording.parse(finding.claim_text) is some(worded)
    and worded.meaning is :saving(:percent_off(_) | :amount_off(_) | :was(_), _)

  spec offer = promotion.offer
  claim finding.judgment.grounds is :compared(_, items, _, total)
    and total.units == items.sum(item => valuation.item_value(item))
    and every item in items {
      (item.sku == offer.sku and item.quantity == offer.units)
        or item.quantity <= campaign.catalog.quantity_in(offer.sku, item.sku) * offer.units
    }
}

// Rules 4 and 9, since neither offer's gifts come into it. `Campaign.new` puts each offer in the
// history, which never loses a record.
pub proof fn no_offer_has_a_unit_price_below_the_lowest(
  campaign: Campaign,
  promotion: Promotion,
  finding: Finding,
  period: Period,
  scope: Scope,
  window: Window,
  other: Promotion,
  day: Int,
) {
  require approves(campaign, promotion, finding, :lowest(period, scope))
  require period.is_window(promotion.offer.from, window)
  require window.first.day_number() <= day <= promotion.offer.to.day_number()
  require campaign.promotions.has(other), is_in_history(other, campaign.history)
  require other.offer.sku == promotion.offer.sku, promotion.channels.has(other.offer.platform)
  require other.offer.from.day_number() <= day <= other.offer.to.day_number()

  claim other.pay.units / other.offer.units >= promotion.pay.units / promotion.offer.units

  spec sku = promotion.offer.sku
  spec evidence = campaign.history.evidence(sku, promotion.channels)
  prove if day < promotion.offer.from.day_number() {
    evidence.price(day) is some(least)
      and least <= other.unit_price
      and evidence.had_price(least, window)
  } else {
    during_offer.has_price(campaign, promotion, sku, :lowest, other.unit_price)
  }

  prove other.unit_price >= promotion.unit_price
}

// Rule 4. No shopper who takes some or all of the offer's units from the price list pays less for
// each, to the fen.
pub proof fn no_listed_basket_costs_less_each_than_the_lowest(
  campaign: Campaign,
  promotion: Promotion,
  finding: Finding,
  period: Period,
  scope: Scope,
  row: Quote,
  count: Count,
  day: Int,
) {
  spec offer = promotion.offer

  require approves(campaign, promotion, finding, :lowest(period, scope))
  require campaign.history.listed(offer.sku).has(row), count <= offer.units
  require row.channel == offer.platform or promotion.platform.other_channels.has(row.channel)
  require offer.from.day_number() <= day <= offer.to.day_number(), row.first <= day <= row.last

  claim row.bill(count) / count >= promotion.pay.units / offer.units

  prove during_offer.has_price(campaign, promotion, offer.sku, :lowest, row.unit_price(offer.units))
  prove row.unit_price(offer.units) >= promotion.unit_price
}
