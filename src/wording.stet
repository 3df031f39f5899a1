// Reads and writes claims in the words that an advertisement uses, in English or in Chinese.
import ./calendar { Count }
import ./deals { Deal }
import ./lowest { Period, Scope }
import ./measure { Measure }
import ./money { Price, Yuan, figure }
import ./savings { Percent, Saving, Tenths }
import ./valuation { Benchmark }

pub type Claim = saving(Saving, Benchmark) | lowest(Period, Scope) | deal(Deal)
pub type Language = english | chinese
pub data Wording { meaning: Claim, language: Language }

// A # stands for a figure, or after "second" for a discount. The last three are qualifiers, which
// follow a claim in parentheses.
table Phrase       | english: Str              | chinese: Str {
  half_price       | "half price"              | "半价"
  percent_off      | "#% off"                  | "#折"
  amount_off       | "¥# off"                  | "直降#元"
  was              | "was ¥#"                  | "原价#元"
  worth            | "worth ¥#"                | "价值#元"
  lowest_this_year | "lowest this year"        | "今年最低价"
  lowest_in_days   | "lowest in # days"        | "#天最低价"
  buy_get          | "buy # get # free"        | "买#送#"
  second           | "second #"                | "第二件#"
  free_gifts       | "free gifts worth ¥#"     | "赠品价值#元"
  separately       | "vs. buying separately"   | "对比单买"
  other_size       | "unit price vs. #"        | "按单价对比#"
  all_sizes        | "unit price of all sizes" | "所有规格单价"
}

fn Language.template(self, phrase: Phrase) -> Str {
  match self {
    :english => phrase.english
    :chinese => phrase.chinese
  }
}

// Takes a figure for each # in the phrase.
fn Language.fill(self, phrase: Phrase, figures: [Str]) -> Text {
  var text = ""
  for at, words in @template(phrase).split('#').list() {
    if at > 0 { text += figures[at - 1] }
    text += words
  }

  text
}

// Returns what stands for each # in the phrase, or nothing if the text isn't that phrase.
fn Language.figures_in(self, phrase: Phrase, text: Str) -> List<Str> {
  (opening, some(after)) = @template(phrase).cut('#') else return []
  var template = after, rest = text.strip_prefix(opening) else return []
  var figures = List<Str>()
  while template.cut('#') is (between, some(later)) {
    (given, some(remainder)) = rest.cut_text(between) else return []
    figures.push(given)
    (template, rest) = (later, remainder)
  }

  figures.push(rest.strip_suffix(template) else return [])
  figures
}

// Returns none unless the whole text is understood, since any other word could change its meaning.
pub fn parse(text: Str) -> Wording? {
  claim if result is some(found) { has_words(found.meaning) }

  plain = text.lower_ascii().replace("（", "(").replace("）", ")").replace("￥", "¥")
  (headline, rest) = plain.trim().cut('(')
  qualifier = if rest is some(inside) { try inside.strip_suffix(")") } else { "" }
  for language in Language.all {
    if language.read_claim(headline.trim(), qualifier.trim()) is some(meaning) {
      return Wording { meaning, language }
    }
  }

  none
}

fn Language.read_claim(self, headline: Str, qualifier: Str) -> Claim? {
  claim if result is some(meaning) { has_words(meaning) }

  if @read_period(headline) is some(period) {
    if qualifier.is_empty() { return :lowest(period, :this_size) }
    return if qualifier == @template(:all_sizes) { :lowest(period, :all_sizes) } else { none }
  }

  if @read_deal(headline) is some(deal) {
    return if qualifier.is_empty() { :deal(deal) } else { none }
  }

  saving = try @read_saving(headline)
  if qualifier.is_empty() { return :saving(saving, implied_benchmark(saving)) }
  if saving is :was(_) { return none }  // Only a product's own price can be what it was.
  if qualifier == @template(:separately) {
    return :saving(saving, if saving is :worth(_) { :contents } else { :separately })
  }

  [size] = @figures_in(:other_size, qualifier) else return none
  :saving(saving, :size(try Measure.read(size)))
}

fn implied_benchmark(saving: Saving) -> Benchmark {
  if saving is :worth(_) { :contents } else { :own_price }
}

fn Language.read_period(self, text: Str) -> Period? {
  if text == @template(:lowest_this_year) { return :this_year }
  [digits] = @figures_in(:lowest_in_days, text) else return none
  :days(try Count.of(try plain_figure(digits)?.to_int()))
}

fn Language.read_saving(self, text: Str) -> Saving? {
  if text == @template(:half_price) { return :percent_off(50) }
  if @figures_in(:amount_off, text) is [digits] { return :amount_off(try read_price(digits)) }
  if @figures_in(:was, text) is [digits] { return :was(try read_price(digits)) }
  if @figures_in(:worth, text) is [digits] { return :worth(try read_price(digits)) }

  [rate] = @figures_in(:percent_off, text) else return none
  percent = match self {
    :english => Tenths.read(try plain_figure(rate))
    :chinese => read_zhe(rate)
  }

  :percent_off(try Percent.of(try percent))
}

fn Language.read_deal(self, text: Str) -> Deal? {
  if @figures_in(:free_gifts, text) is [digits] { return :free_gifts(try read_price(digits)) }
  if @figures_in(:second, text) is [discount] {
    some(:percent_off(percent)) = @read_saving(discount) else return none
    return :second_off(percent)
  }

  [paid, free] = @figures_in(:buy_get, text) else return none
  if @read_count(paid) is some(count) { return :free_units(count, try @read_count(free)) }

  (bought, given) = (try read_measure(paid), try read_measure(free))
  if bought.unit == given.unit { :free_amount(bought, given.amount) } else { none }
}

fn read_measure(text: Str) -> Measure? {
  last = try text.bytes.find_last_where(byte => byte is '0'..='9' | '.')
  if plain_figure(text[..last + 1]) is none { none } else { Measure.read(text) }
}

const numerals: List<Text> = ["一", "二", "三", "四", "五", "六", "七", "八", "九"]

fn Language.read_count(self, text: Str) -> Count? {
  if self is :chinese and numerals.find(text) is some(at) { return at + 1 }
  Count.of(try plain_figure(text)?.to_int())
}

// Refuses what a customer might read another way, as in 05折, ¥1.200 or "+15% off".
fn plain_figure(text: Str) -> Str? {
  (whole, fraction) = text.cut('.')
  if not is_digits(whole) or (whole.starts_with("0") and whole != "0") { return none }
  if fraction is some(places) and (places.size > 2 or not is_digits(places)) { return none }
  text
}

fn is_digits(text: Str) -> Bool {
  not text.is_empty() and text.bytes.all(byte => byte.is_digit())
}

fn read_price(text: Str) -> Price? {
  digits = text.replace(",", "")
  price = try Price.of(try Yuan.read(try plain_figure(digits)))
  if text == digits or text == digits.with_commas() { price } else { none }
}

// A Chinese discount counts the tenths that are paid, so 8.5折 is 15% off.
type Zhe = Decimal(2)

// That discount is also written as 85折 or 八五折.
fn read_zhe(text: Str) -> Tenths? {
  var digits: Text = text
  for at, numeral in numerals { digits = digits.replace(numeral, "{at + 1}") }
  if digits.bytes is ['1'..='9', '1'..='9'] { digits.insert(1, ".") }

  zhe = try Zhe.read(try plain_figure(digits))
  if 0 <= zhe < 10 { Tenths.units(1000 - zhe.units) } else { none }
}

// "Was" can only be said of a product's own price. "Worth" never is, and it's the only saving that
// may value a set by past prices alone.
pub spec fn has_words(meaning: Claim) -> Bool {
  match meaning {
    :saving(:was(_), benchmark) => benchmark is :own_price
    :saving(:worth(_), benchmark) => benchmark is :contents | :size(_)
    :saving(_, benchmark) => benchmark is not :contents
    :lowest(_, _) | :deal(_) => true
  }
}

// The words are read back on every call, so that a slip here can't put a false claim in print.
pub fn Language.write(self, meaning: Claim) -> Text {
  proved require has_words(meaning)
  claim parse(result) == Wording { meaning, language: self }

  text = @compose(meaning)
  if parse(text) != (Wording { meaning, language: self }) {
    panic("a wording reads back as written")
  }

  text
}

fn Language.compose(self, meaning: Claim) -> Text {
  match meaning {
    :lowest(period, :this_size) => @write_period(period)
    :lowest(period, :all_sizes) => @qualify(@write_period(period), @template(:all_sizes))
    :saving(saving, :size(size)) => @qualify(@write_saving(saving), @fill(:other_size, ["{size}"]))
    :saving(saving, :separately) => @qualify(@write_saving(saving), @template(:separately))
    :saving(saving, _) => @write_saving(saving)
    :deal(deal) => @write_deal(deal)
  }
}

fn Language.qualify(self, headline: Str, qualifier: Str) -> Text {
  match self {
    :english => "{headline} ({qualifier})"
    :chinese => "{headline}（{qualifier}）"
  }
}

fn Language.write_period(self, period: Period) -> Text {
  match period {
    :this_year => @template(:lowest_this_year)
    :days(count) => @fill(:lowest_in_days, ["{count}"])
  }
}

fn Language.write_saving(self, saving: Saving) -> Text {
  match saving {
    :percent_off(percent) if percent == 50 => @template(:half_price)
    :percent_off(percent) => {
      rate = match self {
        :english => percent.text()
        :chinese => Zhe.units(1000 - percent.units).text()
      }

      @fill(:percent_off, [rate.without_trailing_zeros()])
    }
    :amount_off(amount) => @fill(:amount_off, [figure(amount)])
    :was(former) => @fill(:was, [figure(former)])
    :worth(value) => @fill(:worth, [figure(value)])
  }
}

fn Language.write_deal(self, deal: Deal) -> Text {
  match deal {
    :free_units(paid, free) => @fill(:buy_get, ["{paid}", "{free}"])
    :second_off(percent) => @fill(:second, [@write_saving(:percent_off(percent))])
    :free_amount(paid, free) => @fill(:buy_get, ["{paid}", "{Measure { ..paid, amount: free }}"])
    :free_gifts(worth) => @fill(:free_gifts, [figure(worth)])
  }
}
