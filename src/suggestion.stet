// Finds the strongest claim that the records support.
import ./calendar { Window }
import ./campaign { Campaign, Promotion }
import ./lowest { Period, Scope }
import ./savings { Saving }
import ./valuation { Benchmark }
import ./wording { Claim }

// Keeps the kind of claim that was written if it can, and otherwise looks for a percentage off.
pub fn strongest(campaign: Campaign, promotion: Promotion, written: Claim) -> Claim? {
  same_kind = match written {
    :saving(saving, benchmark) => strongest_saving(campaign, promotion, saving, benchmark)
    :lowest(period, scope) => longest_lowest(campaign, promotion, period, scope)
  }

  same_kind else any_percentage(campaign, promotion, written)
}

fn any_percentage(campaign: Campaign, promotion: Promotion, written: Claim) -> Claim? {
  kind = Saving.percent_off(100)
  if strongest_saving(campaign, promotion, kind, :own_price) is some(own) { return own }

  is_set = not campaign.catalog.product(promotion.offer.sku).contents.is_empty()
  benchmark: Benchmark = if is_set {
    :contents
  } else {
    size = try valuation.cheapest_size(campaign, promotion)

    // Only a claim that names a size may pass over the sizes that have no comparison price.
    names_size = written is :saving(_, :size(_))
    if not names_size and valuation.flatters_sample(campaign, promotion, size) { return none }
    :size(size)
  }

  strongest_saving(campaign, promotion, kind, benchmark)
}

fn strongest_saving(
  campaign: Campaign,
  promotion: Promotion,
  kind: Saving,
  benchmark: Benchmark,
) -> Claim? {
  total = valuation.total(valuation.appraise(campaign, promotion, benchmark))
  :saving(try kind.strongest(promotion.pay, total), benchmark)
}

// Looks back a year, or as far as the claim did if that's further.
fn longest_lowest(
  campaign: Campaign,
  promotion: Promotion,
  period: Period,
  scope: Scope,
) -> Claim? {
  start = promotion.offer.from
  var window = period.before(start)
  if calendar.days_before(start, 365) is some(year) and year.size() > window.size() {
    window = year
  }

  rivals = lowest.find_rivals(campaign, promotion, scope, window)
  if not lowest.cheaper_alongside(campaign, promotion, rivals).is_empty() { return none }
  count = try lowest.longest_run(rivals, promotion.pay, promotion.platform.comparison)
  :lowest(
    if count == calendar.year_so_far(start).size() { :this_year } else { :days(count) },
    scope,
  )
}
