// Checks the dates against a claim on several items, by adding up each day's prices. It takes the
// items' values from the finding, since those are proved.
import ../audit { Finding }
import ../calendar { Count }
import ../campaign { Campaign, Offer }
import ../catalog { Product }
import ../comparison { Basis }
import ../testing/helpers { january }
import ../history { Listing }
import ../money { Yuan }
import ../testing/shop
import ../valuation { Item }

type Step = Int where 1 <= it <= 4  // A price, in steps of ¥300.
type Excess = Int where 1 <= it <= 8
type Kind = worth | amount_off | free_gifts

// A bottle's price on 1 to 4 January, and for each two days after, if it was on sale.
data Prices { first: Step, later: [Step?; 3] }

fn Prices.on(self, day: Int) -> Int? {
  300 * if day <= 4 { @first } else { try @later[(day - 5) / 2] }
}

// The items are a small bottle, a large one and two unsold samples, as a set or as gifts.
data World { small: Prices, large: Prices, basis: Basis, kind: Kind }

fn World.price(self, sku: Str, day: Int) -> Int? {
  if sku == "small" { @small.on(day) } else { @large.on(day) }
}

// The claim is true if the items come to `needed`.
fn World.finding(self, needed: Int) -> Finding {
  items: Map<Text, Count> = Map.of_pairs([("small", 1), ("large", 1), ("sample", 2)])
  var plan = shop.plan(match @kind {
    :worth => shop.offer("set", 1, ["worth ¥{needed}"])
    :amount_off => shop.offer("set", 1, ["¥{needed - 1} off (vs. buying separately)"])
    :free_gifts => Offer { ..shop.offer("pouch", 1, ["free gifts worth ¥{needed}"]), gifts: items }
  })

  plan.products["set"] = Product { contents: items }
  plan.products["pouch"] = Product {}
  shop.tmall(edit plan).comparison.basis = @basis
  shop.tmall(edit plan).unsold_sample_percent = 100

  var campaign = Campaign.new(plan)
  for sku in ["small", "large"] {
    for day in 1..=10 {
      if @price(sku, day) is some(price) {
        shop.sell(edit campaign, sku, day, day, Yuan(price))
      } else {
        (from, to) = (january(day), january(day))
        campaign.history.add_listing(Listing { sku, channel: "tmall", from, to, price: none })
      }
    }
  }

  audit.review(campaign)[0].findings[0]
}

fn items_of(finding: Finding) -> List<Item> {
  match finding.judgment.grounds {
    :compared(_, items, _, _) => items
    :priced(_, bundle) => bundle.gifts
    else => panic("it's a saving or a deal")
  }
}

// In yuan, with just these bottles at that day's prices.
fn World.total(self, items: [Item], repriced: [Str], day: Int) -> Int {
  items.sum(item => {
    :valued(source) = item.appraisal else panic("each bottle has a stretch")
    usual = source.price.units / 100
    price = if repriced.has(source.sku) { @price(source.sku, day) else usual } else { usual }
    if item.sku == "sample" {
      2 * price * 5 / if source.sku == "small" { 30 } else { 50 }
    } else {
      price
    }
  })
}

test "a day is listed only if the items fell short together, unless they never did" (
  world: World,
  excess: Excess,
) {
  items = items_of(world.finding(2))
  needed = world.total(items, [], 1) + 50 * excess

  var each_alone = List<(Text, Int)>()
  for sku in ["small", "large"] {
    for day in 1..=10 {
      if world.price(sku, day) is not none and world.total(items, [sku], day) < needed {
        each_alone.push((sku, day))
      }
    }
  }

  together = each_alone.filter(((_, day)) => world.total(items, ["small", "large"], day) < needed)

  var listed = List<(Text, Int)>()
  for run in world.finding(needed).judgment.contradictions {
    var prices = List<Int>()
    for day in run.from.day..=run.to.day {
      listed.push((run.sku, day))
      prices.push(world.price(run.sku, day) else panic("a day off sale was listed"))
    }

    expect prices.min() == run.lowest_price.to_int(:down)
  }

  expect listed == if together.is_empty() { each_alone } else { together }
}
