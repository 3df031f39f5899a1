// The library's entry point, which gives a verdict on each claim in a campaign. dates.stet chooses
// the dates that go with it.
import ./bundles { Bundle }
import ./calendar { Count, Window }
import ./campaign { Campaign, Offer, Promotion, is_in_history }
import ./dates
import ./deals { Deal }
import ./invalid { Invalid }
import ./lowest { Period, Scope, Standing }
import ./money { Money, Price }
import ./savings { Saving }
import ./spans { Contradiction, Gap }
import ./suggestion
import ./timeline { Entry }
import ./valuation { Benchmark, Item }
import ./wording { Claim }

part audit_rules, harms

pub type Verdict =
  | supported
  | overstated  // The records contradict the claim.
  | unproven    // They don't go far enough to settle it.

pub type Grounds =
  | compared(saving: Saving, items: List<Item>, gifts: List<Item>, total: Money)
  | searched(window: Window, standing: Standing, is_undercut_during_offer: Bool)
  | priced(Deal, Bundle)
  | not_understood

pub data Judgment {
  verdict: Verdict,
  grounds: Grounds,
  contradictions: List<Contradiction> = [],
  gaps: List<Gap> = [],
}

pub data Finding {
  claim_text: Text,
  judgment: Judgment,
  strongest_wording: Text? = none,  // It's in the claim's language.
}

pub data Review { promotion: Promotion, findings: List<Finding> }

// Returns a review of each offer, with a finding for each of its claims, in their order.
pub fn review(campaign: Campaign) -> List<Review> {
  claim if succeeds {
    result.size == campaign.promotions.size
      and every at, each in result { is_right_review(campaign, campaign.promotions[at], each) }
  }

  campaign.promotions.map(promotion => review_offer(campaign, promotion))
}

fn review_offer(campaign: Campaign, promotion: Promotion) -> Review {
  claim if succeeds { is_right_review(campaign, promotion, result) }

  findings = promotion.offer.claims.map(text => examine(campaign, promotion, text)) catch e {
    fail Invalid { message: "offer {promotion.offer.id}: {e}" }
  }

  Review { promotion, findings }
}

pub fn count(reviews: [Review], verdict: Verdict) -> Int {
  reviews.sum(each => each.findings.count(finding => finding.judgment.verdict == verdict))
}

fn examine(campaign: Campaign, promotion: Promotion, claim_text: Str) -> Finding {
  claim if succeeds {
    result.claim_text == claim_text and has_right_verdict(campaign, promotion, result)
  }

  claim if succeeds { has_true_suggestion(campaign, promotion, result) }
  claim if succeeds
      and wording.parse(claim_text) is some(given)
      and suggestion.is_true(campaign, promotion, given.meaning) {
    result.judgment.verdict is :supported
  }

  worded = wording.parse(claim_text) else return Finding {
    claim_text,
    judgment: Judgment { verdict: :unproven, grounds: :not_understood },
  }

  judgment = match worded.meaning {
    :saving(saving, benchmark) => judge_saving(campaign, promotion, saving, benchmark)
    :lowest(period, scope) => judge_lowest(campaign, promotion, period, scope)
    :deal(deal) => judge_deal(campaign, promotion, deal)
  }

  strongest = suggestion.strongest(campaign, promotion, worded.meaning)
  Finding {
    claim_text,
    judgment,
    strongest_wording: strongest.map(best => worded.language.write(best)),
  }
}

fn judge_saving(
  campaign: Campaign,
  promotion: Promotion,
  saving: Saving,
  benchmark: Benchmark,
) -> Judgment {
  claim if succeeds {
    is_right_on_saving(campaign, promotion, saving, benchmark, result)
  }

  bought = valuation.appraise(campaign, promotion, benchmark)
  gifts = valuation.counted_gifts(campaign, promotion, saving)
  items = bought + gifts
  total = valuation.total(items)
  grounds = Grounds.compared(saving, bought, gifts, total)
  if saving.holds(promotion.pay, total) { return Judgment { verdict: :supported, grounds } }

  // An item with no value might have made up the difference.
  if items.any(item => item.appraisal is :unvalued(_)) {
    gaps = dates.missing_for_items(campaign, promotion, items)
    return Judgment { verdict: :unproven, grounds, gaps }
  }

  contradictions = dates.against_saving(campaign, promotion, saving, items)
  Judgment { verdict: :overstated, grounds, contradictions }
}

fn judge_deal(campaign: Campaign, promotion: Promotion, deal: Deal) -> Judgment {
  claim if succeeds { is_right_on_deal(campaign, promotion, deal, result) }

  bundle = Bundle.new(campaign, promotion)
  grounds = Grounds.priced(deal, bundle)
  if not deal.fits(bundle) { return Judgment { verdict: :overstated, grounds } }

  if deal.costs_too_much(bundle) or deal.overstates_gifts(bundle) {
    contradictions = dates.against_deal(campaign, promotion, deal, bundle)
    return Judgment { verdict: :overstated, grounds, contradictions }
  }

  if bundle.single_price() is none or not deal.allows_gifts(bundle) {
    gaps = dates.missing_for_deal(campaign, promotion, deal, bundle)
    return Judgment { verdict: :unproven, grounds, gaps }
  }

  Judgment { verdict: :supported, grounds }
}

fn judge_lowest(
  campaign: Campaign,
  promotion: Promotion,
  period: Period,
  scope: Scope,
) -> Judgment {
  claim if succeeds {
    is_right_on_lowest(campaign, promotion, period, scope, result)
  }

  window = period.before(promotion.offer.from)
  rivals = lowest.find_rivals(campaign, promotion, scope, window)
  standing = lowest.standing(rivals, promotion.unit_price, promotion.platform.comparison)
  proof lowest.standing_is_on_record(campaign, promotion, scope, window, rivals)
  during = lowest.cheaper_during_offer(campaign, promotion, rivals)
  is_undercut_during_offer = not during.is_empty()
  Judgment {
    verdict: verdict_on_lowest(standing, is_undercut_during_offer),
    grounds: :searched(window, standing, is_undercut_during_offer),
    contradictions: dates.cheaper_in_period(promotion, rivals) + during,
    gaps: dates.missing_in_period(promotion, rivals),
  }
}

table verdict_on_lowest(standing: Standing, is_undercut_during_offer: Bool) -> Verdict {
  _                        | true  => :overstated
  :undercut                | false => :overstated
  :unrecorded or :not_held | false => :unproven
  :lowest                  | false => :supported
}
