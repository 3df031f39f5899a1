// Carries what is proved of a list of rivals over to the catalog and the records.
part of lowest

proof fn rivals_compare_rightly(
  campaign: Campaign,
  promotion: Promotion,
  scope: Scope,
  rivals: [Rival],
) {
  require are_rivals(campaign, promotion, scope, rivals)

  claim every rival in rivals {
    every price: Money {
      is_cheaper(price, rival.sizes, promotion.unit_price)
        == costs_less(campaign, promotion, rival.sku, price)
    }
  }
}

pub proof fn a_dearer_size_is_no_cheaper(
  campaign: Campaign,
  promotion: Promotion,
  sku: Str,
  price: Money,
  dearer: Money,
) {
  require sku != promotion.offer.sku, price <= dearer
  require not costs_less(campaign, promotion, sku, price)

  claim if campaign.catalog.size_of(promotion.offer.sku) is some(ours)
      and campaign.catalog.size_of(sku) is some(theirs) {
    dearer.units * ours.amount.units >= promotion.unit_price.units * theirs.amount.units
  }
}

pub proof fn standing_is_on_record(
  campaign: Campaign,
  promotion: Promotion,
  scope: Scope,
  window: Window,
  rivals: [Rival],
) {
  require are_rivals(campaign, promotion, scope, rivals),
    have_days(campaign, promotion, window, rivals)

  spec rule = promotion.platform.comparison
  claim if standing(rivals, promotion.unit_price, rule) returns found {
    (found is :undercut) == was_undercut(campaign, promotion, scope, window)
  }

  claim if standing(rivals, promotion.unit_price, rule) returns found and found is not :undercut {
    (found is :lowest)
      == (has_a_stretch(campaign, promotion, scope, window)
        and not lacks_records(campaign, promotion, scope, window))
  }

  rivals_compare_rightly(campaign, promotion, scope, rivals)

  // Each rival's days have just the gaps and prices that its records do.
  prove every rival in rivals {
    evidence = campaign.history.evidence(rival.sku, promotion.channels)
    evidence.has_gap(window) == (any day in rival.days { day.unrecorded.size > 0 })
      and every price: Money {
        evidence.had_price(price, window) == any day in rival.days { day.price == price }
      }
  } by {
    // The records go by day numbers, and a rival's days by their positions.
    timeline.days_tell_all(
      rival.days,
      campaign.history.evidence(rival.sku, promotion.channels),
      window,
    )
  }

  prove every rival in rivals {
    if comparison.establish(rival.days, rule) returns outcome {
      (outcome is not :not_held) == comparison.held_within(
        campaign.history.evidence(rival.sku, promotion.channels),
        window,
        0,
        rule,
      )
    }
  } by {
    comparison.outcome_is_on_record(
      rival.days,
      rule,
      campaign.history.evidence(rival.sku, promotion.channels),
      window,
    )
  }
}

// The last days of a window are the days that a claim about just those would be judged by.
pub proof fn a_run_is_on_record(
  campaign: Campaign,
  promotion: Promotion,
  scope: Scope,
  window: Window,
  run: Window,
  rivals: [Rival],
) {
  require are_rivals(campaign, promotion, scope, rivals),
    have_days(campaign, promotion, window, rivals)
  require run.end == window.end
  require is_lowest_run(rivals, run.size(), promotion.unit_price, promotion.platform.comparison)
  require not is_undercut_during_offer(campaign, promotion, scope)

  claim is_true(campaign, promotion, scope, run)

  if most_recent(rivals, run.size()) returns recent {
    standing_is_on_record(campaign, promotion, scope, run, recent)
  }
}
