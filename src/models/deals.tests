// Checks deals from end to end against a plain model, which tries every wording to find the best.
import ../audit { Finding, Verdict }
import ../campaign { Campaign, Offer }
import ../money { Price, Yuan }
import ../testing/shop

type Few = Int where 0 <= it <= 2
type Units = Int where 1 <= it <= 4
type Step = Int where 1 <= it <= 6  // A price, in steps of ¥60.
type Kind = free_units | second_off | free_amount | free_gifts

// The small bottle, of 30ml, is on offer. Its gifts are samples of 5ml and large bottles of 50ml.
data World {
  units: Units,
  pay: Step,
  samples: Few,
  larges: Few,            // These were never sold, so they have no value.
  past: (Step, Step)?,    // What the bottle sold for on 1 to 5 January, and on 6 to 10.
  rival: (Units, Step)?,  // Another offer of it, at the same time.
  has_sample_rule: Bool,
  round_figures: Bool,
}

fn price(step: Step) -> Price { Yuan.units(6000 * step) }

fn World.finding(self, claim_text: Str) -> Finding {
  var offer = Offer { ..shop.offer("small", price(@pay), [claim_text]), units: @units }
  if @samples > 0 { offer.gifts["sample"] = @samples }
  if @larges > 0 { offer.gifts["large"] = @larges }

  var plan = shop.plan(offer)
  shop.tmall(edit plan).comparison.basis = :lowest
  shop.tmall(edit plan).round_figures = @round_figures
  if @has_sample_rule { shop.tmall(edit plan).unsold_sample_percent = 100 }
  if @rival is some((units, step)) {
    plan.offers.push(Offer { ..shop.offer("small", price(step)), id: "rival", units })
  }

  var campaign = Campaign.new(plan)
  if @past is some((early, late)) {
    shop.sell(edit campaign, "small", 1, 5, price(early))
    shop.sell(edit campaign, "small", 6, 10, price(late))
  }

  audit.review(campaign)[0].findings[0]
}

// The figures of a deal, of which some kinds use just the first.
data Words { kind: Kind, first: Int, second: Int = 1 }

fn Words.text(self) -> Text {
  match @kind {
    :free_units => "buy {@first} get {@second} free"
    :second_off if @first == 500 => "second half price"
    :second_off => "second {"{@first / 10}.{@first % 10}".trim_suffix(".0")}% off"
    :free_amount => "buy {@first}ml get {@second}ml free"
    :free_gifts => "free gifts worth ¥{@first}"
  }
}

fn World.usual(self) -> Int? { @past.map(((early, late)) => 60 * min(early, late)) }

fn World.single(self) -> Int? {
  usual = try @usual()
  if @rival is some((1, step)) { min(usual, 60 * step) } else { usual }
}

fn World.holds(self, words: Words) -> Bool {
  match words.kind {
    :free_units => @units >= words.first + words.second
    :second_off => @units >= 2
    :free_amount => [30, 60, 90, 120][..@units].has(words.first)
      and 30 * @units + 5 * @samples + 50 * @larges >= words.first + words.second
    :free_gifts => @samples + @larges > 0
  }
}

fn World.overcharges(self, words: Words, single: Int) -> Bool {
  pay = 60 * @pay
  match words.kind {
    :free_units => pay > words.first * single
    :second_off => 1000 * (pay - single) > (1000 - words.first) * single
    :free_amount => pay > words.first / 30 * single
    :free_gifts => pay > @units * single
  }
}

fn World.falls_short(self, words: Words, bottle_price: Int) -> Bool {
  value = if @has_sample_rule { @samples * bottle_price / 6 } else { 0 }
  words.kind == :free_gifts and value < words.first
}

fn World.overvalues(self, words: Words) -> Bool {
  @has_sample_rule and @larges == 0 and @usual() is some(usual) and @falls_short(words, usual)
}

fn World.verdict(self, words: Words) -> Verdict {
  if not @holds(words) or @overvalues(words) { return :overstated }
  if @overcharges(words, @single() else return :unproven) { return :overstated }
  if @falls_short(words, @usual() else 0) { :unproven } else { :supported }
}

// The days of January that contradict the deal.
fn World.days_against(self, words: Words) -> Set<Int> {
  var days = Set<Int>()
  (some((early, late)), some(single)) = (@past, @single()) else return days
  if not @holds(words) { return days }

  for day in 1..=10 {
    then = 60 * if day <= 5 { early } else { late }
    if @overcharges(words, then) or (@overvalues(words) and @falls_short(words, then)) {
      days.add(day)
    }
  }

  if @overcharges(words, single) and single != @usual() { days.extend([11, 12]) }
  days
}

fn strongest_first(kind: Kind) -> List<Words> {
  var all = List<Words>()
  if kind is :second_off | :free_gifts {
    for first in reverse 1..1001 { all.push(Words { kind, first }) }
    return all
  }

  for paid in 1..=4 {
    first = if kind is :free_amount { 30 * paid } else { paid }
    for second in reverse 1..201 { all.push(Words { kind, first, second }) }
  }

  all
}

fn World.best(self, kind: Kind) -> Words? {
  supported = strongest_first(kind).filter(each => @verdict(each) == :supported)
  round = supported.filter(each => not each.text().contains("."))
  if @round_figures and not round.is_empty() { round.first() } else { supported.first() }
}

test "a deal's verdict, dates and suggestion agree with a model" (
  world: World,
  a: Units,
  b: Units,
) {
  for words in [
    Words { kind: :free_units, first: a, second: b },
    Words { kind: :second_off, first: 250 * a },
    Words { kind: :free_amount, first: 15 * a, second: 10 * b },
    Words { kind: :free_gifts, first: 10 * a * b },
  ] {
    finding = world.finding(words.text())
    expect finding.judgment.verdict == world.verdict(words)

    var listed = Set<Int>()
    for run in finding.judgment.contradictions {
      for day in run.from.day..=run.to.day { listed.add(day) }
    }

    expect listed == world.days_against(words)

    percentage = world.finding("1% off").strongest_wording
    expect finding.strongest_wording == (world.best(words.kind)?.text() else percentage)
  }
}

test "round figures change neither a deal's judgment nor whether it has a suggestion" (
  world: World,
  kind: Kind,
) {
  claim_text = Words { kind, first: if kind is :free_units { 1 } else { 30 } }.text()
  off = World { ..world, round_figures: false }.finding(claim_text)
  on = World { ..world, round_figures: true }.finding(claim_text)
  expect on.judgment == off.judgment
  expect (on.strongest_wording is none) == (off.strongest_wording is none)
}

test "gifts make no difference to a discount, a former price or lowest" (world: World) {
  for claim_text in [
    "half price",
    "¥60 off (vs. buying separately)",
    "was ¥300",
    "lowest this year",
    "lowest this year (unit price of all sizes)",
  ] {
    expect world.finding(claim_text) == World { ..world, samples: 0, larges: 0 }.finding(claim_text)
  }
}
