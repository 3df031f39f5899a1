// Finds the strongest claim that the records support.
import ./bundles { Bundle }
import ./calendar { Window }
import ./campaign { Campaign, Promotion }
import ./deals
import ./lowest { Period, Scope }
import ./money { Price }
import ./savings { Saving }
import ./valuation { Benchmark }
import ./wording { Claim }

// Uses a round figure if the offer's platform asks for one, and one will do.
pub fn strongest(campaign: Campaign, promotion: Promotion, written: Claim) -> Claim? {
  claim if succeeds and result is some(best) { is_true(campaign, promotion, best) }
  claim if succeeds and result is some(best) {
    keeps_benchmark(written, best) or respects_whole_line(campaign, promotion, best)
  }

  claim if succeeds and result is some(best) and wording.has_words(written) {
    wording.has_words(best)
  }

  // A saving that's true is never answered with none, or with a smaller one unless that's rounded.
  claim if succeeds
      and written is :saving(saving, benchmark)
      and is_true(campaign, promotion, written) {
    result is some(:saving(best, kept))
      and kept == benchmark
      and (savings.is_at_least(best, saving)
        or (promotion.platform.round_figures and saving.rounded(promotion.pay) == best))
  }

  // Rule 10. Rounding neither loses a suggestion nor adds one, and happens only if it's asked for.
  claim if succeeds {
    strongest_exact(campaign, promotion, written) returns unrounded
      and (result is none) == (unrounded is none)
      and (promotion.platform.round_figures or result == unrounded)
  }

  exact = try strongest_exact(campaign, promotion, written)
  if promotion.platform.round_figures { rounded(exact, promotion.pay) else exact } else { exact }
}

// Returns none if the claim has no figure to round, or no round one will do.
fn rounded(exact: Claim, pay: Price) -> Claim? {
  match exact {
    :saving(saving, benchmark) => :saving(try saving.rounded(pay), benchmark)
    :lowest(_, _) => none
    :deal(deal) => :deal(try deal.rounded())
  }
}

// Keeps the kind of claim that was written if it can, and otherwise looks for a percentage off.
fn strongest_exact(campaign: Campaign, promotion: Promotion, written: Claim) -> Claim? {
  claim if succeeds and result is some(best) { is_true(campaign, promotion, best) }

  same_kind = match written {
    :saving(saving, benchmark) => strongest_saving(campaign, promotion, saving, benchmark)
    :lowest(period, scope) => longest_lowest(campaign, promotion, period, scope)
    :deal(deal) => deal.strongest(Bundle.new(campaign, promotion)).map(best => Claim.deal(best))
  }

  same_kind else any_percentage(campaign, promotion)
}

pub spec fn is_true(campaign: Campaign, promotion: Promotion, meaning: Claim) -> Bool {
  match meaning {
    :saving(saving, benchmark) => valuation.reference(
      campaign, promotion, saving, benchmark,
    ) returns total and savings.is_true(saving, promotion.pay, total)
    :lowest(period, scope) => any window: Window {
      period.is_window(promotion.offer.from, window)
        and lowest.is_true(campaign, promotion, scope, window)
    }
    :deal(deal) => Bundle.new(campaign, promotion) returns bundle and deals.is_true(deal, bundle)
  }
}

pub spec fn keeps_benchmark(written: Claim, suggested: Claim) -> Bool {
  written is :saving(_, chosen) and suggested is :saving(_, kept) and kept == chosen
}

// Naming a size doesn't make an unsold sample worth more than its whole line would.
pub spec fn respects_whole_line(campaign: Campaign, promotion: Promotion, meaning: Claim) -> Bool {
  :saving(_, :size(size)) = meaning else return true
  if not valuation.needs_sample_rule(campaign, promotion, promotion.offer.sku) { return true }
  valuation.value_of_units(campaign, promotion, :size(size)) returns by_size
    and valuation.value_of_units(campaign, promotion, :contents) returns by_line
    and by_size <= by_line
}

fn any_percentage(campaign: Campaign, promotion: Promotion) -> Claim? {
  kind = Saving.percent_off(100)
  if strongest_saving(campaign, promotion, kind, :own_price) is some(own) { return own }

  benchmark: Benchmark = if campaign.catalog.is_set(promotion.offer.sku) {
    :separately
  } else {
    size = try valuation.cheapest_size(campaign, promotion)
    if valuation.flatters_sample(campaign, promotion, size) { return none }
    :size(size)
  }

  strongest_saving(campaign, promotion, kind, benchmark)
}

fn strongest_saving(
  campaign: Campaign,
  promotion: Promotion,
  kind: Saving,
  benchmark: Benchmark,
) -> Claim? {
  claim if succeeds and result is some(best) { is_true(campaign, promotion, best) }

  total = valuation.reference(campaign, promotion, kind, benchmark)
  :saving(try kind.strongest(promotion.pay, total), benchmark)
}

// Looks back a year, or as far as the claim did if that's further.
fn longest_lowest(
  campaign: Campaign,
  promotion: Promotion,
  period: Period,
  scope: Scope,
) -> Claim? {
  claim if succeeds and result is some(best) {
    best is :lowest(_, _) and is_true(campaign, promotion, best)
  }

  start = promotion.offer.from
  var window = period.before(start)
  if calendar.days_before(start, 365) is some(year) and year.size() > window.size() {
    window = year
  }

  rivals = lowest.find_rivals(campaign, promotion, scope, window)
  if not lowest.cheaper_during_offer(campaign, promotion, rivals).is_empty() { return none }
  count = try lowest.longest_run(rivals, promotion.unit_price, promotion.platform.comparison)
  spec run = Window { first: window.date(window.size() - count), end: start }
  proof lowest.a_run_is_on_record(campaign, promotion, scope, window, run, rivals)
  :lowest(
    if count == calendar.year_so_far(start).size() { :this_year } else { :days(count) },
    scope,
  )
}
