// What the library's findings have to be. None of this runs.
part of audit

// Each of the offer's claims has the right finding, in their order.
spec fn is_right_review(campaign: Campaign, promotion: Promotion, given: Review) -> Bool {
  given.promotion == promotion
    and given.findings.size == promotion.offer.claims.size
    and every at, finding in given.findings {
      finding.claim_text == promotion.offer.claims[at]
        and has_right_verdict(campaign, promotion, finding)
        and has_true_suggestion(campaign, promotion, finding)
    }
}

spec fn has_right_verdict(campaign: Campaign, promotion: Promotion, finding: Finding) -> Bool {
  opaque

  judgment = finding.judgment
  worded = wording.parse(finding.claim_text) else return judgment.verdict is :unproven
  match worded.meaning {
    :saving(saving, benchmark) =>
      is_right_on_saving(campaign, promotion, saving, benchmark, judgment)
    :lowest(period, scope) => is_right_on_lowest(campaign, promotion, period, scope, judgment)
    :deal(deal) => is_right_on_deal(campaign, promotion, deal, judgment)
  }
}

spec fn has_true_suggestion(campaign: Campaign, promotion: Promotion, finding: Finding) -> Bool {
  opaque

  text = finding.strongest_wording else return true
  suggested = wording.parse(text) else return false
  written = wording.parse(finding.claim_text) else return false
  suggestion.is_true(campaign, promotion, suggested.meaning)
    and suggested.language == written.language
    and (suggestion.keeps_benchmark(written.meaning, suggested.meaning)
      or suggestion.respects_whole_line(campaign, promotion, suggested.meaning))
}

// A saving is compared with the sum of the right values, and with no other amount.
spec fn is_right_on_saving(
  campaign: Campaign,
  promotion: Promotion,
  saving: Saving,
  benchmark: Benchmark,
  judgment: Judgment,
) -> Bool {
  :compared(judged, items, gifts, total) = judgment.grounds else return false
  is_true = savings.is_true(saving, promotion.pay, total)
  are_all_valued = every item in items + gifts { item.appraisal is :valued(_) }
  judged == saving
    and valuation.are_right(campaign, promotion, benchmark, items)
    and if saving is :worth(_) {
      valuation.are_right_gifts(campaign, promotion, gifts)
    } else {
      gifts.is_empty()
    }
    and total.units == (items + gifts).sum(item => valuation.item_value(item))
    and (judgment.verdict is :supported) == is_true
    and (judgment.verdict is :overstated) == (are_all_valued and not is_true)
}

spec fn is_right_on_lowest(
  campaign: Campaign,
  promotion: Promotion,
  period: Period,
  scope: Scope,
  judgment: Judgment,
) -> Bool {
  :searched(window, _, is_undercut_during_offer) = judgment.grounds else return false
  is_undercut = lowest.was_undercut(campaign, promotion, scope, window)
    or lowest.is_undercut_during_offer(campaign, promotion, scope)
  period.is_window(promotion.offer.from, window)
    and is_undercut_during_offer == lowest.is_undercut_during_offer(campaign, promotion, scope)
    and (judgment.verdict is :supported) == lowest.is_true(campaign, promotion, scope, window)
    and (judgment.verdict is :overstated) == is_undercut
}

spec fn is_right_on_deal(
  campaign: Campaign,
  promotion: Promotion,
  deal: Deal,
  judgment: Judgment,
) -> Bool {
  :priced(judged, bundle) = judgment.grounds else return false
  judged == deal
    and bundles.is_right(campaign, promotion, bundle)
    and (judgment.verdict is :supported) == deals.is_true(deal, bundle)
    and (judgment.verdict is :overstated) == deals.is_false(deal, bundle)
    and (deals.is_in(deal, bundle)
      or (judgment.contradictions.is_empty() and judgment.gaps.is_empty()))
}

// Rule 6. The `require` is what `review` claims of each finding.
pub proof fn a_suggestion_passes_the_check(
  campaign: Campaign,
  promotion: Promotion,
  finding: Finding,
) {
  require has_true_suggestion(campaign, promotion, finding)

  claim if finding.strongest_wording is some(text)
      and examine(campaign, promotion, text) returns again {
    again.judgment.verdict is :supported
  }
}
