import ./testing/helpers { size }

test "each claim has its words in both languages" {
  (meaning, english, chinese) = each(
    (Claim.saving(:percent_off(50), :own_price), "half price", "半价"),
    (Claim.saving(:percent_off(38.2), :own_price), "38.2% off", "6.18折"),
    (
      Claim.saving(:percent_off(30), :size(size("30ml"))),
      "30% off (unit price vs. 30ml)",
      "7折（按单价对比30ml）",
    ),
    (
      Claim.saving(:amount_off(59.9), :separately),
      "¥59.9 off (vs. buying separately)",
      "直降59.9元（对比单买）",
    ),
    (Claim.saving(:was(400), :own_price), "was ¥400", "原价400元"),
    (Claim.saving(:worth(1299), :contents), "worth ¥1299", "价值1299元"),
    (Claim.deal(:free_units(2, 11)), "buy 2 get 11 free", "买2送11"),
    (Claim.deal(:second_off(30)), "second 30% off", "第二件7折"),
    (Claim.deal(:second_off(50)), "second half price", "第二件半价"),
    (Claim.deal(:second_off(100)), "second 100% off", "第二件0折"),
    (Claim.deal(:free_amount(size("30ml"), 1.5)), "buy 30ml get 1.5ml free", "买30ml送1.5ml"),
    (Claim.deal(:free_gifts(200)), "free gifts worth ¥200", "赠品价值200元"),
    (Claim.lowest(:this_year, :this_size), "lowest this year", "今年最低价"),
    (
      Claim.lowest(:days(30), :all_sizes),
      "lowest in 30 days (unit price of all sizes)",
      "30天最低价（所有规格单价）",
    ),
  )
  expect Language.english.write(meaning) == english
  expect Language.chinese.write(meaning) == chinese
  expect parse(english) == Wording { meaning, language: :english }
  expect parse(chinese) == Wording { meaning, language: :chinese }
}

test "common spellings are understood" {
  expect parse(each("85折", "八五折", "8.5折", " 15% OFF "))?.meaning
    == :saving(:percent_off(15), :own_price)
  expect parse("Worth ￥1,299")?.meaning == :saving(:worth(1299), :contents)
}

test "anything else isn't guessed at" {
  expect parse(each("", "全网最低价", "less than half price", "half price (ish)", "半价（对比单买"))
    is none
  expect parse(each("10折", "50折", "-1折", "101% off", "0% off", "worth ¥12,99")) is none
  expect parse(each("lowest in 0 days", "was ¥9 (vs. buying separately)", "今年最低价（对比单买）"))
    is none
}

test "a figure that a customer could read another way isn't guessed at" {
  expect parse(each("05折", "worth ¥1.200", "+15% off")) is none
}

test "a Chinese deal may have numerals" {
  expect parse(each("买九送一", "买9送一"))?.meaning == :deal(:free_units(9, 1))
  expect parse("第二件八五折")?.meaning == :deal(:second_off(15))
}

test "a deal takes no qualifier, and no odd figure" {
  expect parse(each("买一送一（对比单买）", "second half price (unit price vs. 30ml)")) is none
  expect parse(each("买一一送一", "买十送一", "buy 一 get 一 free", "买1送1送1", "买1送")) is none
  expect parse("buy {each("0", "01", "+1", "1.0", "")} get 1 free") is none
  expect parse(each("second ¥5 off", "second 0% off", "第二件half price")) is none
}

test "a deal's amounts are plain figures in one unit" {
  expect parse(each("买5片送2片", "Buy 5pcs get 2PCS free"))?.meaning
    == :deal(:free_amount(size("5pcs"), 2))
  expect parse("买30ml送{each("15g", "15", "015ml", "+15ml", "1.500ml", "0ml", "1e1ml", ".5ml")}")
    is none
  expect parse("买1送15ml") is none
}

test "any deal reads back" (deal: Deal, language: Language) {
  expect parse(language.write(:deal(deal))) == Wording { meaning: :deal(deal), language }
}

test "every percentage reads back as it was written" {
  for tenths in 1..=1000 {
    meaning = Claim.saving(:percent_off(Tenths.units(tenths)), :own_price)
    for language in Language.all { expect parse(language.write(meaning))?.meaning == meaning }
  }
}

test "any claim that has a wording reads back" (
  price: Price,
  other: Measure,
  period: Period,
  scope: Scope,
  language: Language,
) {
  for meaning in [
    Claim.saving(:was(price), :own_price),
    Claim.saving(:worth(price), :size(other)),
    Claim.saving(:amount_off(price), :separately),
    Claim.lowest(period, scope),
  ] {
    expect parse(language.write(meaning)) == Wording { meaning, language }
  }
}

test "whatever is understood means the same once it's rewritten" (
  value: Text,
  phrase: Phrase,
  language: Language,
) {
  if parse(language.fill(phrase, [value, value])) is some(wording) {
    expect parse(wording.language.write(wording.meaning)) == wording
  }
}

test "the smallest and largest figures read back, with every qualifier that they can have" {
  units = each(1, 10, 100, 1000, 100_000, Int.max_value())
  price = Price(Yuan.units(units))
  named = Benchmark.size(size("{price}{each(measure.Unit.all).name}"))
  var meanings: List<Claim> = [
    :saving(:was(price), :own_price),
    :saving(:worth(price), :contents),
    :saving(:worth(price), named),
    :lowest(:days(units), :this_size),
    :lowest(:days(units), :all_sizes),
  ]
  for saving in [Saving.amount_off(price), :percent_off(0.1), :percent_off(50), :percent_off(100)] {
    for benchmark in [named, :own_price, :separately] { meanings.push(:saving(saving, benchmark)) }
  }

  for meaning in meanings {
    for language in Language.all {
      expect parse(language.write(meaning)) == Wording { meaning, language }
    }
  }
}

// Every text of up to five of these characters.
fn short_figures() -> List<Text> {
  var texts: List<Text> = [""]
  for _ in 0..5 {
    texts = texts.flat_map(rest => "05.+e".char_list().map(first => "{first}{rest}"))
    texts.push("")
  }

  texts
}

test "a figure is understood only as we'd write it, or padded to two places, or as in 85折" {
  (phrase, language) = (each(Phrase.all), each(Language.all))
  for given in short_figures() {
    found = parse(language.fill(phrase, [given, given])) else continue
    words = language.write(found.meaning).replace("half price", "50% off").replace("半价", "5折")
    [ours, ..] = language.figures_in(phrase, words) else continue
    padded = (Yuan.read(ours) else panic("it's a number")).text()
    var spellings: List<Text> = [ours, padded, padded.trim_suffix("0")]
    if words == "5.5折" { spellings.push("55") }
    expect spellings.has(given)
  }
}

test "an oddly written size in a qualifier is read as its number" {
  odd = each("030ml", "+30ml", "30.000ml", "3e1ml")
  form = each("30% off (unit price vs. #)", "7折（按单价对比#）")
  expect parse(form.replace("#", odd)) is some(found) and found == parse(form.replace("#", "30ml"))
}
