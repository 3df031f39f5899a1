import ./testing/helpers { january, prices_header, refusal, sales_header }

fn history(prices: Str, sales: Str) -> History {
  var records = History.new(["serum"], ["tmall"])
  records.read_prices(prices_header + prices)
  records.read_sales(sales_header + sales)
  records
}

fn first_days(records: History) -> List<Text> {
  days = records.days("serum", ["tmall"], Window { first: january(1), end: january(4) })
  days.map(day => if day.price is some(price) { "{day.sales} at {price}" } else { "off sale" })
}

test "prices and sales are taken after their coupons and refunds" {
  records = history(
    """
      serum,tmall,2027-01-01,2027-01-02,220,20,
      serum,tmall,2027-01-03,2027-01-03,,,
      """,
    "serum, tmall ,2027-01-02,200,5,2,30,300,everyone",
  )
  expect first_days(records) == ["0 at 200.00", "3 at 180.00", "off sale"]
  expect not records.was_sold_before("serum", january(2))
  expect records.was_sold_before("serum", january(3))
}

test "private deals, free gifts and refunded orders aren't sales" {
  terms = each("99,5,,,,staff", "200,5,,50,,members", "0,5,,,,everyone", "999,5,5,,,everyone")
  records = history("serum,tmall,2027-01-01,2027-01-03,200,,", "serum,tmall,2027-01-01,{terms}")
  expect first_days(records)[0] == "0 at 200.00"
  expect not records.was_sold_before("serum", january(9))
}

test "a coupon that covers the whole price lowers the day's price, but sells nothing" {
  (coupon, expected) = each(("9.89", "5 at 0.01"), ("9.90", "0 at 0.00"), ("10", "0 at 0.00"))
  records = history("", "serum,tmall,2027-01-01,9.90,5,,{coupon},,everyone")
  expect first_days(records)[0] == expected
  expect records.was_sold_before("serum", january(9)) == (coupon == "9.89")
}

test "a bad row is refused with its line" {
  expect refusal(() => history("serum,tmall,2027-01-02,2027-01-01,9,,", ""))
    == "line 2: it ends before it starts"

  (row, message) = each(
    ("sreum,tmall,2027-01-01,9,1,,,,everyone", "line 3: sreum isn't one of the products"),
    ("serum,Tmall,2027-01-01,9,1,,,,everyone", "line 3: Tmall isn't one of the channels"),
    ("serum,tmall,2027-01-01,9,1,2,,,everyone", "line 3: more units were refunded than sold"),
    (
      "serum,tmall,2027-01-01,9,9223372036854775807,,,,everyone",
      "line 3: there are too many units to count",
    ),
  )
  expect refusal(() => history("", "serum,tmall,2027-01-01,9,1,,,,everyone\n{row}")) == message
}

test "a misnamed coupon column isn't taken to mean no coupons" {
  var records = history("", "")
  source = sales_header.replace("coupon", "voucher") + "serum,tmall,2027-01-01,9,1,,5,,everyone"
  expect refusal(() => records.read_sales(source))
    == "coupon: there's no column with this name (no field matches 'voucher'), on line 2"
}

test "a file is accepted exactly when it has every column, however many rows it has" {
  (header, row) = each(
    (prices_header, "serum,tmall,2027-01-01,2027-01-01,9,,"),
    (sales_header, "serum,tmall,2027-01-01,9,1,,,,everyone"),
  )
  var names = "{header.trim()},note".split(',').map(name => " {name} ")
  var cells = "{row},".split(',').map(cell => " {cell} ")
  at = each(0..names.size)
  dropped = names.remove(at)
  _ = cells.remove(at)

  source = "{names.join(",")}\n" + "{cells.join(",")}\n".repeat(each(0..3))
  var records = history("", "")
  answer = refusal(() => {
    if header == prices_header { records.read_prices(source) } else { records.read_sales(source) }
  })

  expect answer.contains(if dropped == " note " { "accepted" } else { dropped.trim() })
}

test "a cell that doesn't fit its column is refused" {
  (terms, column) = each(
    ("9.999,1,,,,everyone", "price"),
    ("-9,1,,,,everyone", "price"),
    ("9,-1,,,,everyone", "units"),
    ("9,1,,,,vip", "audience"),
  )
  message = refusal(() => history("", "serum,tmall,2027-01-01,{terms}"))
  expect message.starts_with("{column}: ") and message.contains("on line 2")
}

type Sku = serum | cream
type Channel = tmall | jd
type Kind = priced | off_sale | offer | sale
type DayOfMonth = Int where 1 <= it <= 20
type MoreDays = Int where 0 <= it <= 8

data Row { kind: Kind, sku: Sku, channel: Channel, first: DayOfMonth, more_days: MoreDays }

fn Row.covers(self, day: Int) -> Bool { @first <= day <= @first + @more_days }

fn Row.contradicts(self, other: Row, day: Int) -> Bool {
  (@kind, other.kind) is (:priced, :off_sale) | (:off_sale, :priced)
    and @sku == other.sku
    and @channel == other.channel
    and @covers(day)
    and other.covers(day)
}

fn Row.add_to(self, edit records: History, as_text: Bool) {
  (sku, channel) = (@sku.name, @channel.name)
  (from, to) = (january(@first), january(@first + @more_days))
  listing = Listing { sku, channel, from, to, price: if @kind is :off_sale { none } else { 9 } }
  match @kind {
    :sale =>
      records.add_sale(Sale { sku, channel, date: from, price: 9, units: 1, audience: :everyone })
    :offer => records.add_offer(sku, channel, from, to, 9)
    :priced if as_text => records.read_prices("{prices_header}{sku},{channel},{from},{to},9,,")
    :off_sale if as_text => records.read_prices("{prices_header}{sku},{channel},{from},{to},,,")
    :priced | :off_sale => records.add_listing(listing)
  }
}

// All that the history says of January.
fn contents(records: History) -> List<(List<Day>, List<Quote>)> {
  month = Window { first: january(1), end: january(31) }
  Sku.all.flat_map(sku => {
    Channel.all.map(channel => {
      (records.days(sku.name, [channel.name], month), records.price_list(sku.name))
    })
  })
}

test "a row is refused exactly when the price list says the opposite of one of its days" (
  rows: List<Row>,
  as_text: Bool,
) {
  var records = History.new(["serum", "cream"], ["tmall", "jd"]), accepted = List<Row>()
  for row in rows {
    before = contents(records)
    answer = refusal(() => row.add_to(edit records, as_text))
    days = List.filled_by(31, at => at + 1)
    if days.first_where(day => accepted.any(other => row.contradicts(other, day))) is some(shared) {
      expect answer.contains("{row.sku.name} on {row.channel.name}")
      expect answer.ends_with("{january(shared)}")
      expect contents(records) == before
    } else {
      expect answer == "accepted"
      accepted.push(row)
    }
  }
}
