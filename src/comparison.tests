import ./testing/helpers { january }

type Record = sold(Money, u8) | off_sale | missing

fn days_of(records: [Record]) -> List<Day> {
  records.map(record => match record {
    :sold(price, sales) => Day { date: january(1), price, sales, unrecorded: [] }
    :off_sale => Day { date: january(1), unrecorded: [] }
    :missing => Day { date: january(1), price: 999, sales: 99, unrecorded: ["jd"] }
  })
}

fn outcome(basis: Basis, records: [Record]) -> Outcome {
  establish(days_of(records), Rule { lookback_days: 30, minimum_days: 2, minimum_sales: 4, basis })
}

test "a rise has to meet both the duration and the sales count" {
  usual = Record.sold(200, 2)
  expect outcome(:highest, [usual, usual, :sold(400, 99)]) == :established(200)
  expect outcome(:highest, [usual, :sold(400, 2), :sold(400, 1)]) == :established(200)
  expect outcome(:highest, [usual, :sold(400, 2), :sold(400, 2)]) == :established(400)
}

test "separate rises don't add up" {
  rise = Record.sold(400, 9)
  expect outcome(:highest, [rise, :sold(200, 0), rise]) == :established(200)
  expect outcome(each(Basis.all), [rise, each(Record.off_sale, Record.missing), rise]) == :not_held
}

test "each basis picks its own price" {
  records: List<Record> = [
    :sold(100, 2),
    :sold(400, 2),
    :sold(400, 2),
    :sold(300, 2),
    :sold(500, 2),
  ]
  expect outcome(:highest, records) == :established(400)
  expect outcome(:latest, records) == :established(300)
  expect outcome(:lowest, records) == :established(100)
}

test "the latest price falls with a cut that's too new to be a stretch" {
  expect outcome(:latest, [:sold(400, 2), :sold(400, 2), :off_sale, :sold(200, 0)])
    == :established(200)
}

test "a missing day matters only where it could lower the price" {
  usual = Record.sold(200, 2)
  expect outcome(:highest, [usual, usual, :missing]) == :established(200)
  expect outcome(:latest, [usual, usual, :missing]) == :unrecorded
  expect outcome(:latest, [:missing, usual, usual]) == :established(200)
  expect outcome(:lowest, [:missing, usual, usual]) == :unrecorded
  expect outcome(each(Basis.all), []) == :not_held
}

// Tries every run of days, for a rule of two days and four sales.
fn model(basis: Basis, records: [Record]) -> Outcome {
  var held = List<Money>(), latest_start = 0
  for from in 0..records.size {
    for to in from..=records.size {
      run = records[from..to]
      sales = run.sum(record => if record is :sold(_, units) { Int(units) } else { 0 })
      if run.size >= 2 and sales >= 4 and run.all(record => record is :sold(_, _)) {
        held.push(cheapest(run))
        latest_start = from
      }
    }
  }

  highest = held.max() else return :not_held
  if basis is :highest { return :established(highest) }
  relevant = records[if basis is :latest { latest_start } else { 0 }..]
  if relevant.has(:missing) { :unrecorded } else { :established(cheapest(relevant)) }
}

fn cheapest(records: [Record]) -> Money {
  records.filter_map(record => if record is :sold(price, _) { some(price) } else { none }).min()
    else panic("nothing was on sale")
}

test "every history of six days agrees with a model" {
  choices: List<Record> = [
    :sold(100, 0),
    :sold(200, 2),
    :sold(300, 1),
    :sold(400, 4),
    :off_sale,
    :missing,
  ]
  for code in 0..choices.size.pow(6) {
    records = List.filled_by(6, at => choices[code / choices.size.pow(at) % choices.size])
    for basis in Basis.all { expect outcome(basis, records) == model(basis, records) }
  }
}
