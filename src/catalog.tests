import ./testing/helpers { refusal, size }

fn catalog(source: Str) -> Catalog { Catalog.new(json.decode_strict<Map<Text, Product>>(source)) }

test "sizes are related by their line, and a set lists what it holds" {
  shop = catalog("""
    \{
      "small": \{"line": "serum", "size": "30ml"},
      "large": \{"line": "serum", "size": "50ml"},
      "toner": \{"line": "toner", "size": "50ml"},
      "pouch": \{},
      "set": \{"contents": \{"small": 2, "pouch": 1}}
    }
    """)
  expect shop.siblings("small").map(sibling => sibling.sku) == ["large"]
  expect shop.siblings("pouch").is_empty()
  expect shop.contents("set").keys() == ["small", "pouch"]
  expect shop.contents("toner").keys() == ["toner"]
}

test "a catalog that contradicts itself is refused" {
  (source, reason) = each(
    (`{"a": {"line": "x"}}`, "it has a line, so it needs a size"),
    (
      `{"a": {"line": "x", "size": "1g", "contents": {"b": 1}}, "b": {}}`,
      "a gift set can't have a line",
    ),
    (`{"a": {"contents": {"b": 1}}}`, "it holds b, which isn't a product"),
    (`{"a": {"contents": {"a": 1}}}`, "it holds a, which is a gift set itself"),
    (
      `{"a": {"line": "x", "size": "1g"}, "b": {"line": "x", "size": "1ml"}}`,
      "the sizes of x are in different units",
    ),
  )
  expect refusal(() => catalog(source)) == "product a: {reason}"
}

type Space = nothing | ordinary | full_width | both

table typed(space: Space) -> Str {
  :nothing    => ""
  :ordinary   => " "
  :full_width => "\u{3000}"
  :both       => "\u{3000}  "
}

test "a line of nothing but spaces is refused, as text or as a value" (
  spaces: List<Space>,
  as_text: Bool,
) {
  line = spaces.map(typed).join("")
  products: Map<Text, Product> =
    Map.of_pairs([("a", Product {}), ("b", Product { line, size: size("30ml") })])
  expect refusal(() => if as_text { catalog(json.encode(products)) } else { Catalog.new(products) })
    == "product b: its line is blank, so name it or leave it out"
}

// How a name of two words is typed.
data Typing { spaces: [Space; 3], is_capital: [Bool; 2] }

fn Typing.spell(self, name: Str) -> Text {
  var text: Text = typed(@spaces[0])
  for at, word in name.split(' ').list() {
    text += if @is_capital[at] { word.upper_ascii() } else { word }
    text += typed(@spaces[at + 1])
  }

  text
}

// No two of these are the same line, however they're typed.
const line_names: List<Text> = [
  "eye gel", "eye gel2", "eye -gel", "eye \tgel", "精华 az", "é z", "É z",
]

type LineIndex = Int where 0 <= it < 7

test "lines are refused exactly when one name is typed in two ways" (
  drawn: List<(LineIndex, Typing)>,
  as_text: Bool,
) {
  lines = drawn.map(((index, typing)) => typing.spell(line_names[index]))
  var products = Map<Text, Product>(), clashes = List<Text>()
  for at, line in lines {
    for ml in [30, 50] {
      products["{at}-{ml}"] = Product { line, size: size("{ml}ml") }
    }

    for earlier, other in lines[..at] {
      if drawn[earlier].0 == drawn[at].0 and other != line {
        clashes.push("\"{line}\" and \"{other}\"")
      }
    }
  }

  answer =
    refusal(() => if as_text { catalog(json.encode(products)) } else { Catalog.new(products) })
  expect if clashes.is_empty() {
    answer == "accepted"
  } else {
    clashes.any(names => answer.contains(names))
  }
}
