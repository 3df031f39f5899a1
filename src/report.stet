// Puts findings into words.
import csv
import printf
import time { Date }
import ./audit { Finding, Grounds, Review, Verdict }
import ./bundles { Bundle }
import ./calendar { Count, Window }
import ./campaign { Offer, Promotion }
import ./comparison { Rule }
import ./deals { Deal }
import ./lowest { Standing }
import ./measure { Measure }
import ./money { figure }
import ./spans { Contradiction, Gap }
import ./valuation { Item, Lack }

pub fn as_text(reviews: [Review]) -> Text {
  var lines = List<Text>()
  for review in reviews {
    lines.push(heading(review.promotion))
    for finding in review.findings { lines += finding_lines(finding, review.promotion) }
    lines.push("")
  }

  lines.push(
    Verdict.all.map(verdict => "{audit.count(reviews, verdict)} {verdict.name}").join(", ")
  )
  lines.map(line => printf.replace_control_chars(line) + "\n").join("")
}

fn heading(promotion: Promotion) -> Text {
  offer = promotion.offer
  var goods = describe_units(offer.sku, offer.units)
  if not offer.gifts.is_empty() { goods += " with gifts ({list_gifts(offer).join(", ")})" }
  "{offer.id}: {goods} on {offer.platform} for ¥{figure(promotion.pay)} from {offer.from}"
}

fn describe_units(sku: Str, count: Count) -> Text {
  if count == 1 { sku } else { "{count} x {sku}" }
}

fn list_gifts(offer: Offer) -> List<Text> { offer.gifts.map((sku, count) => "{count} x {sku}") }

fn finding_lines(finding: Finding, promotion: Promotion) -> List<Text> {
  judgment = finding.judgment
  var lines: List<Text> = ["  {judgment.verdict.name.upper_ascii()}: {finding.claim_text}"]
  for reason in reasons(judgment.grounds, promotion) { lines.push("    {reason}") }
  for run in judgment.contradictions {
    lines.push("    contradicted by {describe_contradiction(run)}")
  }

  for gap in judgment.gaps { lines.push("    no record for {describe_gap(gap)}") }
  lines.push("    strongest wording: {finding.strongest_wording else "none"}")
  lines
}

const columns: List<Text> = [
  "offer", "sku", "platform", "pay", "claim", "verdict", "strongest_wording", "reasons",
  "contradicted_by", "no_record_for", "units", "gifts",
]

// Gives a row to each claim. The byte-order mark lets Excel read the Chinese.
pub fn as_csv(reviews: [Review]) -> Text {
  var sheet = csv.Writer.for_people(',')
  sheet.write_row(columns)
  for review in reviews {
    offer = review.promotion.offer
    for finding in review.findings {
      judgment = finding.judgment
      sheet.write_row([
        offer.id,
        offer.sku,
        offer.platform,
        review.promotion.pay.text(),
        finding.claim_text,
        judgment.verdict.name,
        finding.strongest_wording else "",
        reasons(judgment.grounds, review.promotion).join("; "),
        judgment.contradictions.map(describe_contradiction).join("; "),
        judgment.gaps.map(describe_gap).join("; "),
        "{offer.units}",
        list_gifts(offer).join("; "),
      ])
    }
  }

  "\u{feff}{sheet.take_text()}"
}

fn describe_contradiction(run: Contradiction) -> Text {
  "{dates(run.from, run.to)}: {run.sku} on {run.channel}, as low as ¥{figure(run.lowest_price)}"
}

fn describe_gap(gap: Gap) -> Text { "{dates(gap.from, gap.to)}: {gap.sku} on {gap.channel}" }

fn dates(from: Date, to: Date) -> Text {
  if from == to { "{from}" } else { "{from} to {to}" }
}

fn reasons(grounds: Grounds, promotion: Promotion) -> List<Text> {
  rule = promotion.platform.comparison
  match grounds {
    :not_understood => ["this isn't a wording that can be checked"]
    :searched(window, standing, is_undercut_during_offer) => {
      var lines: List<Text> = [describe_search(window, standing, rule)]
      if is_undercut_during_offer { lines.push("there's a lower price during the offer") }
      lines
    }
    :priced(deal, bundle) => describe_deal(deal, bundle, rule)
    :compared(saving, bought, gifts, total) => {
      items = bought + gifts
      var lines = items.map(item => describe_item(item, rule))
      if items.any(item => item.appraisal is :valued(_)) {
        lines.push("compared with ¥{figure(total)}")
      }

      if saving.is_no_reduction(promotion.pay) {
        lines.push("the former price isn't above what's paid")
      }

      lines
    }
  }
}

fn describe_deal(deal: Deal, bundle: Bundle, rule: Rule) -> List<Text> {
  if not deal.fits(bundle) { return [describe_shortfall(deal, bundle)] }

  var lines: List<Text> = [describe_item(bundle.single, rule)]
  if bundle.single_price() is some(single) {
    excess = if deal.allows_pay(bundle, single) {
      ""
    } else {
      ", at which the offer costs too much"
    }

    lines.push("single price ¥{figure(single)}{excess}")
  }

  if deal is :free_gifts(_) {
    lines += bundle.gifts.map(gift => describe_item(gift, rule))
    if bundle.gifts.any(gift => gift.appraisal is :valued(_)) {
      lines.push("gifts valued at ¥{figure(bundle.gifts_value)}")
    }
  }

  lines
}

fn describe_shortfall(deal: Deal, bundle: Bundle) -> Text {
  match deal {
    :free_units(_, _) | :second_off(_) =>
      "the offer holds only {bundle.units.with_noun("unit", "units")}"
    :free_amount(paid, _) if deals.units_that_make(paid, bundle) is none =>
      "no number of the offer's units makes exactly {paid}"
    :free_amount(paid, _) =>
      "the offer holds only {Measure { ..paid, amount: bundle.line_amount }} of its line"
    :free_gifts(_) => "the offer has no gifts to value"
  }
}

fn describe_search(window: Window, standing: Standing, rule: Rule) -> Text {
  found = match standing {
    :lowest => "no price was lower"
    :undercut => "there was a lower price"
    :unrecorded => "records are missing"
    :not_held => describe_not_held(rule)
  }

  "{found} in the {window.size().with_noun("day", "days")} before the offer"
}

fn describe_not_held(rule: Rule) -> Text {
  days = rule.minimum_days.with_noun("day", "days")
  "no price held for {days} and {rule.minimum_sales.with_noun("sale", "sales")}"
}

fn describe_item(item: Item, rule: Rule) -> Text {
  name = describe_units(item.sku, item.quantity)
  if item.lower_price is some(price) { return "{name}: price during the offer ¥{figure(price)}" }
  match item.appraisal {
    :unvalued(lack) => "{name}: no value, as {describe_lack(lack, rule)}"
    :valued(source) => {
      price = "¥{figure(source.price)}"
      sizes = source.sizes else return "{name}: comparison price {price}"
      share = if source.percent == 100 {
        ""
      } else {
        "{source.percent.text().without_trailing_zeros()}% of "
      }

      "{name}: {sizes.wanted} at {share}the unit price of {source.sku} ({price} for {sizes.sold})"
    }
  }
}

fn describe_lack(lack: Lack, rule: Rule) -> Text {
  match lack {
    :never_sold => "it was never sold to an ordinary customer"
    :not_held => describe_not_held(rule)
    :unrecorded => "records are missing"
    :no_sample_rule => "it's a sample that was never sold, and the platform has no rule for those"
    :no_other_size => "no full size to compare it with has a comparison price"
    :sizes_not_compared => "the platform doesn't allow sizes to be compared"
  }
}
