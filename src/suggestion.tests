import ./audit
import ./comparison { Basis }
import ./testing/helpers { date, january }
import ./history { Listing }
import ./money { Price, Yuan }
import ./testing/shop

fn suggestions(campaign: Campaign) -> List<Text> {
  audit.review(campaign)[0].findings.map(finding => finding.strongest_wording else "none")
}

test "a claim is weakened or strengthened in its own kind and language" {
  claims: List<Text> = ["half price", "半价", "10% off", "原价400元", "今年最低价"]
  var campaign = Campaign.new(shop.plan(shop.offer("small", 200, claims)))
  shop.sell(edit campaign, "small", 1, 10, 300)
  shop.sell(edit campaign, "small", 2, 2, 199)
  expect suggestions(campaign) == ["33.3% off", "6.67折", "33.3% off", "原价300元", "8天最低价"]
}

test "a lowest price reaches back as far as the records do, up to a year" {
  (since, expected) = each(
    ("2027-01-01", "lowest this year"),
    ("2026-12-01", "lowest in 41 days"),
    ("2020-01-01", "lowest in 365 days"),
  )
  var campaign = Campaign.new(shop.plan(shop.offer("small", 200, ["lowest in 5 days"])))
  shop.sell(edit campaign, "small", 1, 10, 300)
  campaign.history.add_listing(Listing {
    sku: "small",
    channel: "tmall",
    from: date(since),
    to: january(1),
    price: 300,
  })

  expect suggestions(campaign) == [expected]
}

test "when nothing of its kind holds, a percentage is offered with what it's compared to" {
  (sku, expected) = each(
    ("small", "33.3% off"),
    ("set", "33.3% off (vs. buying separately)"),
    ("jumbo", "75% off (unit price vs. 50ml)"),
    ("sample", "none"),
  )
  var plan = shop.plan(shop.offer(sku, 200, ["lowest this year"]))
  shop.tmall(edit plan).compares_sizes = true
  var campaign = Campaign.new(plan)
  shop.sell(edit campaign, "small", 1, 9, 300)
  shop.sell(edit campaign, "large", 1, 9, 400)
  expect suggestions(campaign) == [expected]
}

type Sku = sample | small | large | jumbo | set
type Fen = Int where 1 <= it <= 99_999
type DayOfMonth = Int where 1 <= it <= 10
data Spell { sku: Sku, first: DayOfMonth, last: DayOfMonth, fen: Fen }

data Terms {
  basis: Basis,
  compares_sizes: Bool,
  sample_percent: savings.Percent?,
  round_figures: Bool,
}

const every_kind: List<Text> = [
  "half price",
  "直降100元",
  "was ¥500",
  "价值900元",
  "3折（对比单买）",
  "20% off (unit price vs. 30ml)",
  "worth ¥100 (unit price vs. 50ml)",
  "今年最低价",
  "lowest in 4 days (unit price of all sizes)",
]

test "a suggestion passes the check, and an overstatement has its dates" (
  sku: Sku,
  pay: Fen,
  terms: Terms,
  steady: [Fen?; 5],
  spells: List<Spell>,
) {
  findings = findings_for(every_kind, sku, pay, terms, steady, spells)
  for finding in findings {
    // No day is to blame for a former price that's true, but isn't above what's paid.
    is_true_former =
      finding.judgment.grounds is :compared(:was(former), _, _, total) and former <= total
    expect (finding.judgment.verdict is :overstated and not is_true_former)
      == (finding.judgment.contradictions.size > 0)
    if finding.judgment.verdict is :supported { expect finding.strongest_wording is not none }
  }

  suggested = findings.filter_map(finding => finding.strongest_wording)
  for again in findings_for(suggested, sku, pay, terms, steady, spells) {
    expect again.judgment.verdict == :supported
    expect again.strongest_wording == again.claim_text
  }
}

test "round figures change only a suggestion's decimals, and only if it passes without them" (
  sku: Sku,
  pay: Fen,
  terms: Terms,
  steady: [Fen?; 5],
  spells: List<Spell>,
) {
  off = Terms { ..terms, round_figures: false }
  on = Terms { ..terms, round_figures: true }
  var expected = findings_for(every_kind, sku, pay, off, steady, spells)
  for edit finding in expected {
    by_hand = round_by_hand(finding.strongest_wording else continue)
    if findings_for([by_hand], sku, pay, off, steady, spells)[0].judgment.verdict is :supported {
      finding.strongest_wording = by_hand
    }
  }

  expect findings_for(every_kind, sku, pay, on, steady, spells) == expected
}

// Strikes out a wording's decimals, except that a 折 goes up to the next tenth.
fn round_by_hand(exact: Str) -> Text {
  (before, some(after)) = exact.cut('.') else return exact
  (figure, some(qualifier)) = exact.cut_text("折") else {
    rest = after[after.skip(0, ascii_set("0123456789"))..]
    return "{before}{rest}".replace("50% off", "half price")
  }

  zhe = Yuan.read(figure)?.round(1, :up) else panic("a 折 has two decimals at most")
  if zhe == 5 { "半价{qualifier}" } else { "{money.figure(zhe)}折{qualifier}" }
}

// `steady` has a price for each product that sells on all ten days.
fn findings_for(
  claims: [Text],
  sku: Sku,
  pay: Fen,
  terms: Terms,
  steady: [Fen?],
  spells: [Spell],
) -> List<audit.Finding> {
  var plan = shop.plan(shop.offer(sku.name, Yuan.units(pay), claims))
  edit platform = shop.tmall(edit plan)
  platform.comparison.basis = terms.basis
  platform.compares_sizes = terms.compares_sizes
  platform.unsold_sample_percent = terms.sample_percent
  platform.round_figures = terms.round_figures

  var campaign = Campaign.new(plan)
  for at, price in steady {
    if price is some(fen) {
      shop.sell(edit campaign, Sku.all[at].name, 1, 10, Yuan.units(fen))
    }
  }

  for spell in spells {
    shop.sell(edit campaign, spell.sku.name, spell.first, spell.last, Yuan.units(spell.fen))
  }

  audit.review(campaign)[0].findings
}
