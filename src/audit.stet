// The library's entry point, which gives a verdict on each claim in a campaign.
import time { Date }
import ./bundles { Bundle }
import ./calendar { Count, Window }
import ./campaign { Campaign, Offer, Promotion, is_in_history }
import ./deals { Deal }
import ./invalid { Invalid }
import ./lowest { Period, Rival, Scope, Standing }
import ./money { Money, Price }
import ./savings { Saving }
import ./spans { Contradiction, Gap }
import ./suggestion
import ./timeline { Day, Entry }
import ./valuation { Benchmark, Item, Sizes }
import ./wording { Claim }

part audit_rules, harms

pub type Verdict =
  | supported
  | overstated  // The records contradict the claim.
  | unproven    // They don't go far enough to settle it.

pub type Grounds =
  | compared(saving: Saving, items: List<Item>, gifts: List<Item>, total: Money)
  | searched(window: Window, standing: Standing, is_undercut_during_offer: Bool)
  | priced(Deal, Bundle)
  | not_understood

pub data Judgment {
  verdict: Verdict,
  grounds: Grounds,
  contradictions: List<Contradiction> = [],
  gaps: List<Gap> = [],
}

pub data Finding {
  claim_text: Text,
  judgment: Judgment,
  strongest_wording: Text? = none,  // It's in the claim's language.
}

pub data Review { promotion: Promotion, findings: List<Finding> }

// Returns a review of each offer, with a finding for each of its claims, in their order.
pub fn review(campaign: Campaign) -> List<Review> {
  claim if succeeds {
    result.size == campaign.promotions.size
      and every at, each in result { is_right_review(campaign, campaign.promotions[at], each) }
  }

  campaign.promotions.map(promotion => review_offer(campaign, promotion))
}

fn review_offer(campaign: Campaign, promotion: Promotion) -> Review {
  claim if succeeds { is_right_review(campaign, promotion, result) }

  findings = promotion.offer.claims.map(text => examine(campaign, promotion, text)) catch e {
    fail Invalid { message: "offer {promotion.offer.id}: {e}" }
  }

  Review { promotion, findings }
}

pub fn count(reviews: [Review], verdict: Verdict) -> Int {
  reviews.sum(each => each.findings.count(finding => finding.judgment.verdict == verdict))
}

fn examine(campaign: Campaign, promotion: Promotion, claim_text: Str) -> Finding {
  claim if succeeds {
    result.claim_text == claim_text and has_right_verdict(campaign, promotion, result)
  }

  claim if succeeds { has_true_suggestion(campaign, promotion, result) }
  claim if succeeds
      and wording.parse(claim_text) is some(given)
      and suggestion.is_true(campaign, promotion, given.meaning) {
    result.judgment.verdict is :supported
  }

  worded = wording.parse(claim_text) else return Finding {
    claim_text,
    judgment: Judgment { verdict: :unproven, grounds: :not_understood },
  }

  judgment = match worded.meaning {
    :saving(saving, benchmark) => judge_saving(campaign, promotion, saving, benchmark)
    :lowest(period, scope) => judge_lowest(campaign, promotion, period, scope)
    :deal(deal) => judge_deal(campaign, promotion, deal)
  }

  strongest = suggestion.strongest(campaign, promotion, worded.meaning)
  Finding {
    claim_text,
    judgment,
    strongest_wording: strongest.map(best => worded.language.write(best)),
  }
}

fn judge_saving(
  campaign: Campaign,
  promotion: Promotion,
  saving: Saving,
  benchmark: Benchmark,
) -> Judgment {
  claim if succeeds {
    is_right_on_saving(campaign, promotion, saving, benchmark, result)
  }

  bought = valuation.appraise(campaign, promotion, benchmark)
  gifts = valuation.counted_gifts(campaign, promotion, saving)
  items = bought + gifts
  total = valuation.total(items)
  grounds = Grounds.compared(saving, bought, gifts, total)
  if saving.holds(promotion.pay, total) { return Judgment { verdict: :supported, grounds } }

  // An item with no value might have made up the difference.
  if items.any(item => item.appraisal is :unvalued(_)) {
    return Judgment { verdict: :unproven, grounds, gaps: gaps_behind(campaign, promotion, items) }
  }

  against =
    prices_against(campaign, promotion, items, value => saving.is_borne_out(promotion.pay, value))
  Judgment { verdict: :overstated, grounds, contradictions: against }
}

fn judge_deal(campaign: Campaign, promotion: Promotion, deal: Deal) -> Judgment {
  claim if succeeds { is_right_on_deal(campaign, promotion, deal, result) }

  bundle = Bundle.new(campaign, promotion)
  grounds = Grounds.priced(deal, bundle)
  if not deal.fits(bundle) { return Judgment { verdict: :overstated, grounds } }

  costs_too_much = bundle.single_price() is some(single) and not deal.allows_pay(bundle, single)
  gifts_suffice = deal.allows_gifts(bundle.gifts_value)
  overstates_gifts = not gifts_suffice and bundle.gifts.all(gift => gift.appraisal is :valued(_))
  if costs_too_much or overstates_gifts {
    var against = List<Contradiction>()
    if costs_too_much { against = singles_against(campaign, promotion, deal, bundle) }
    if overstates_gifts {
      has_other_days = against.any(run => run.from < promotion.offer.from)
      runs = days_against(
        campaign,
        promotion,
        bundle.gifts,
        value => deal.allows_gifts(value),
        has_other_days,
      )

      // A sample may be valued by the product on offer, whose days are then listed already.
      for run in runs { against.push_unique(run) }
    }

    return Judgment { verdict: :overstated, grounds, contradictions: against }
  }

  if gifts_suffice and bundle.single_price() is not none {
    return Judgment { verdict: :supported, grounds }
  }

  var needed: List<Item> = [bundle.single]
  if not gifts_suffice { needed += bundle.gifts }
  Judgment { verdict: :unproven, grounds, gaps: gaps_behind(campaign, promotion, needed) }
}

fn singles_against(
  campaign: Campaign,
  promotion: Promotion,
  deal: Deal,
  bundle: Bundle,
) -> List<Contradiction> {
  var found =
    prices_against(campaign, promotion, [bundle.single], price => deal.allows_pay(bundle, price))

  // An offer of one unit is among the product's prices alone, but it can't contradict itself.
  Offer { sku, platform, from, to, units, .. } = promotion.offer
  own = Contradiction { sku, channel: platform, from, to, lowest_price: promotion.pay }
  if units == 1 and found.find_last_where(run => run == own) is some(at) { _ = found.remove(at) }
  found
}

// Here and below, `holds` says whether the items would bear the claim out if they came to that
// much.
fn prices_against(
  campaign: Campaign,
  promotion: Promotion,
  items: [Item],
  holds: fn(Money) -> Bool,
) -> List<Contradiction> {
  by_past_prices = items.map(item => Item { ..item, lower_price: none })
  earlier = days_against(campaign, promotion, by_past_prices, holds)
  during = items
    .filter(item => item.lower_price is not none)
    .flat_map(item => valuation.prices_below_value(campaign, promotion, item))
  earlier + during
}

fn gaps_behind(campaign: Campaign, promotion: Promotion, items: [Item]) -> List<Gap> {
  skus = Set.of(items.flat_map(item => valuation.lacking_records(campaign, promotion, item)))
  skus.keys().flat_map(sku => {
    spans.gaps(sku, valuation.lookback_days(campaign, promotion, sku), promotion.channels)
  })
}

// A day contradicts a claim that fails with that day's price in place of a comparison price, unless
// that day's prices together bear it out. If that leaves no day, and the claim has no others, each
// price is taken by itself. None contradicts it if the comparison prices themselves bear it out.
fn days_against(
  campaign: Campaign,
  promotion: Promotion,
  items: [Item],
  holds: fn(Money) -> Bool,
  has_other_days: Bool = false,
) -> List<Contradiction> {
  if holds(valuation.total(items)) { return [] }

  var timelines = Map<Text, List<Day>>()
  for item in items {
    :valued(source) = item.appraisal else continue
    if timelines.has(source.sku) { continue }
    timelines[source.sku] = valuation.lookback_days(campaign, promotion, source.sku)
  }

  var borne_out = Set<Date>()
  for at in 0..promotion.lookback.size() {
    // A sum that's too large to hold mustn't stop the review, since no verdict rests on it.
    together = total_at(items, sku => timelines.get(sku)?.get(at)?.price) catch _ { money.most }
    if holds(together) { borne_out.add(promotion.lookback.date(at)) }
  }

  found = low_days(items, timelines, borne_out, holds)
  if found.is_empty() and not has_other_days {
    low_days(items, timelines, Set(), holds)
  } else {
    found
  }
}

// Returns the days on which one product's price is too low, with the others at their values.
fn low_days(
  items: [Item],
  timelines: Map<Text, List<Day>>,
  except: Set<Date>,
  holds: fn(Money) -> Bool,
) -> List<Contradiction> {
  var found = List<Contradiction>()
  for sku, days in timelines {
    found += spans.contradictions(sku, days.filter(day => not except.has(day.date)), price => {
      not holds(total_at(items, other => if other == sku { price } else { none }))
    })
  }

  found
}

// An item keeps its value if there's no price for the product that it's valued by.
fn total_at(items: [Item], price_of: fn(Str) -> Money?) -> Money {
  var repriced = copy items
  for edit item in repriced {
    if edit item.appraisal is :valued(source) and price_of(source.sku) is some(price) {
      source.price = price
    }
  }

  valuation.total(repriced)
}

fn judge_lowest(
  campaign: Campaign,
  promotion: Promotion,
  period: Period,
  scope: Scope,
) -> Judgment {
  claim if succeeds {
    is_right_on_lowest(campaign, promotion, period, scope, result)
  }

  window = period.before(promotion.offer.from)
  rivals = lowest.find_rivals(campaign, promotion, scope, window)
  standing = lowest.standing(rivals, promotion.unit_price, promotion.platform.comparison)
  proof lowest.standing_is_on_record(campaign, promotion, scope, window, rivals)
  verdict: Verdict = match standing {
    :lowest => :supported
    :undercut => :overstated
    :unrecorded | :not_held => :unproven
  }

  earlier = rivals.flat_map(rival => {
    spans.contradictions(
      rival.sku,
      rival.days,
      price => rival.is_cheaper_at(price, promotion.unit_price),
    )
  })

  during = lowest.cheaper_during_offer(campaign, promotion, rivals)
  Judgment {
    verdict: if during.is_empty() { verdict } else { :overstated },
    grounds: :searched(window, standing, not during.is_empty()),
    contradictions: earlier + during,
    gaps: rivals
      .filter(rival => rival.needs_records)
      .flat_map(rival => spans.gaps(rival.sku, rival.days, promotion.channels)),
  }
}
