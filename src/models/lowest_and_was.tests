// Checks what the proofs leave out against a plain model: reading the CSV files, the dates that are
// listed, and that a suggestion is the strongest there is.
import time { Date }
import ../audit { Finding, Review }
import ../campaign { Campaign, Offer }
import ../comparison { Rule }
import ../testing/helpers { date, prices_header, sales_header }
import ../testing/reports
import ../testing/shop

// Days count from 28 December. The small bottle is on offer at ¥10 for each ml.
const new_year = 4
const offer_day = 9
const lookback = 6
const pay = 300

table Bottle | ml: Int {
  small      | 30
  sample     | 5
  large      | 50
  jumbo      | 100
}

type Channel = tmall | jd
type Day = Int where 0 <= it < offer_day
type Few = Int where 0 <= it <= 2
type PerMl = Int where 9 <= it <= 14
type Kind = listed | sold | sold_to_staff | refunded | left_out

// A departure from the usual, which is a price of ¥14 for each ml and one sale every other day.
data Event { kind: Kind, bottle: Bottle, channel: Channel, day: Day, per_ml: PerMl, coupon: Few }
data World { events: List<Event>, jd_counts: Bool }

// One line of the price list, or of the sales.
data Row { kind: Kind, price: Int, coupon: Int = 0 }

fn date_of(day: Int) -> Date { date("2026-12-28").plus_days(day) else panic("it's in 2027") }

fn World.rows(self, bottle: Bottle, channel: Channel, day: Int) -> List<Row> {
  here =
    @events.filter(each => each.bottle == bottle and each.channel == channel and each.day == day)
  var rows = here.filter(each => each.kind != :left_out).map(each => {
    Row { kind: each.kind, price: each.per_ml * bottle.ml, coupon: each.coupon * bottle.ml }
  })

  if here.any(each => each.kind == :left_out) { return rows }
  rows.push(Row { kind: :listed, price: 14 * bottle.ml })
  if day % 2 == 0 { rows.push(Row { kind: :sold, price: 14 * bottle.ml }) }
  rows
}

fn World.review(self, claim_text: Str) -> List<Review> {
  start = date_of(offer_day)
  var plan = shop.plan(Offer { ..shop.offer("small", 300, [claim_text]), from: start, to: start })
  edit platform = shop.tmall(edit plan)
  platform.comparison = Rule {
    lookback_days: lookback,
    minimum_days: 2,
    minimum_sales: 2,
    basis: :lowest,
  }

  if @jd_counts { platform.other_channels = ["jd"] }

  var prices: Text = prices_header, sales: Text = sales_header
  for bottle in Bottle.all {
    for channel in Channel.all {
      for day in reverse 0..offer_day {
        place = "{bottle.name},{channel.name},{date_of(day)}"
        for row in @rows(bottle, channel, day) {
          match row.kind {
            :listed => prices += "{place},{date_of(day)},{row.price},{row.coupon},\n"
            :sold => sales += "{place},{row.price},3,2,{row.coupon},,everyone\n"
            :sold_to_staff => sales += "{place},{row.price},9,,{row.coupon},,staff\n"
            :refunded => sales += "{place},{row.price},9,9,{row.coupon},,everyone\n"
            :left_out => {}
          }
        }
      }
    }
  }

  var campaign = Campaign.new(plan)
  campaign.history.read_sales(sales)
  campaign.history.read_prices(prices)
  audit.review(campaign)
}

fn World.finding(self, claim_text: Str) -> Finding { @review(claim_text)[0].findings[0] }

fn World.gives_reason(self, claim_text: Str, reason: Str) -> Bool {
  reports.gives_reason(@review(claim_text), reason)
}

fn World.channels(self) -> List<Channel> {
  if @jd_counts { [:tmall, :jd] } else { [:tmall] }
}

fn World.open_prices(self, bottle: Bottle, channel: Channel, day: Int) -> List<Int> {
  @rows(bottle, channel, day)
    .filter(row => row.kind is :listed | :sold)
    .map(row => row.price - row.coupon)
}

// What the channels that count say of one bottle on one day.
data Fact { bottle: Bottle, day: Int, price: Int?, sales: Int, missing: List<Channel> }

fn World.facts(self, bottles: [Bottle], days: Int) -> List<Fact> {
  var facts = List<Fact>()
  for bottle in bottles {
    for day in offer_day - days..offer_day {
      facts.push(Fact {
        bottle,
        day,
        price: @channels().flat_map(channel => @open_prices(bottle, channel, day)).min(),
        sales: @channels()
          .sum(channel => @rows(bottle, channel, day).count(row => row.kind == :sold)),
        missing: @channels().filter(channel => @open_prices(bottle, channel, day).is_empty()),
      })
    }
  }

  facts
}

fn has_stretch(facts: [Fact]) -> Bool {
  Bottle.all.any(bottle => {
    own = facts.filter(fact => fact.bottle == bottle)
    own
      .split_where(fact => fact.missing.size > 0)
      .any(run => run.size >= 2 and run.sum(fact => fact.sales) >= 2)
  })
}

fn World.sold_small(self) -> Bool {
  World { ..self, jd_counts: true }.facts([:small], offer_day).any(fact => fact.sales > 0)
}

// The sample never supplies the stretch, and its missing days don't matter.
fn of_full_sizes(facts: [Fact]) -> List<Fact> { facts.filter(fact => fact.bottle != :sample) }

fn World.settles(self, facts: [Fact]) -> Bool {
  is_new = not @sold_small()
  has_stretch(of_full_sizes(facts).filter(fact => is_new or fact.bottle == :small))
    and of_full_sizes(facts).all(fact => fact.missing.is_empty())
}

// `limit` is for 30ml.
fn below(facts: [Fact], limit: Int) -> List<Fact> {
  facts.filter(fact => fact.price is some(price) and price * 30 < limit * fact.bottle.ml)
}

fn day_of(given: Date) -> Int { time.days_between(date_of(0), given) }

fn World.expect_dates(self, finding: Finding, against: [Fact], searched: [Fact]) {
  var listed = List<(Bottle, Int)>(), gaps = List<Text>()
  for run in finding.judgment.contradictions {
    bottle = Bottle.from_name(run.sku) else panic("not a bottle")
    channel = Channel.from_name(run.channel) else panic("not a channel")
    var prices = List<Int>()
    for day in day_of(run.from)..=day_of(run.to) {
      listed.push((bottle, day))
      there = @open_prices(bottle, channel, day)
      expect against.any(
        fact => fact.bottle == bottle and fact.day == day and fact.price == there.min()
      )
      prices += there
    }

    expect prices.min() == run.lowest_price.to_int(:down)
  }

  for gap in finding.judgment.gaps {
    for day in day_of(gap.from)..=day_of(gap.to) { gaps.push("{gap.sku} {gap.channel} {day}") }
  }

  missing = searched.flat_map(
    fact => fact.missing.map(channel => "{fact.bottle.name} {channel.name} {fact.day}")
  )
  expect listed == against.map(fact => (fact.bottle, fact.day))
  expect gaps.sorted() == missing.sorted()
}

test "the verdict, dates and longest period for lowest agree with a model" (
  world: World,
  since: Day,
  all_sizes: Bool,
) {
  bottles = Bottle.all.filter(bottle => all_sizes or bottle == :small)
  finding = world.finding(lowest_since(since, all_sizes))
  facts = world.facts(bottles, offer_day - since)
  against = below(facts, pay)
  expect finding.judgment.verdict
    == if against.size > 0 {
      :overstated
    } else if world.settles(facts) {
      :supported
    } else {
      :unproven
    }

  world.expect_dates(finding, against, of_full_sizes(facts))
  expect not world.gives_reason(lowest_since(since, all_sizes), "during the offer")

  for first in 0..offer_day {
    period = world.facts(bottles, offer_day - first)
    if world.settles(period) and below(period, pay).is_empty() {
      expect finding.strongest_wording == lowest_since(first, all_sizes)
      return
    }
  }

  expect not (finding.strongest_wording else "").contains("lowest")
}

fn lowest_since(day: Int, all_sizes: Bool) -> Text {
  period = if day == new_year { "this year" } else { "in {offer_day - day} days" }
  if all_sizes { "lowest {period} (unit price of all sizes)" } else { "lowest {period}" }
}

test "the verdict, dates and suggestion for a former price agree with a model" (
  world: World,
  per_ml: PerMl,
  is_modest: Bool,
) {
  former = if is_modest { 20 * per_ml + 60 } else { pay + 10 * per_ml }
  finding = world.finding("was ¥{former}")
  expect world.gives_reason("was ¥{former}", "the former price isn't above what's paid")
    == (former <= pay)

  facts = world.facts([:small], lookback)
  if not world.settles(facts) {
    expect finding.judgment.verdict == :unproven and finding.strongest_wording is none

    // If it was never sold anywhere, that's the reason given, and no dates are listed.
    world.expect_dates(finding, [], if world.sold_small() { facts } else { [] })
    return
  }

  least = facts.filter_map(fact => fact.price).min() else panic("there's a stretch")
  expect finding.judgment.verdict == if pay < former <= least { :supported } else { :overstated }
  expect finding.strongest_wording == if least > pay { some("was ¥{least}") } else { none }
  world.expect_dates(finding, below(facts, former), [])
}
