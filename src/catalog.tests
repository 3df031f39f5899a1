import ./helpers { refusal }

fn catalog(source: Str) -> Catalog { Catalog.new(json.decode_strict<Map<Text, Product>>(source)) }

test "sizes are related by their line, and a set lists what it holds" {
  shop = catalog("""
    \{
      "small": \{"line": "serum", "size": "30ml"},
      "large": \{"line": "serum", "size": "50ml"},
      "toner": \{"line": "toner", "size": "50ml"},
      "pouch": \{},
      "set": \{"contents": \{"small": 2, "pouch": 1}}
    }
    """)
  expect shop.siblings("small").map(sibling => sibling.sku) == ["large"]
  expect shop.siblings("pouch").is_empty()
  expect shop.contents("set").keys() == ["small", "pouch"]
  expect shop.contents("toner").keys() == ["toner"]
}

test "a catalog that contradicts itself is refused" {
  (source, reason) = each(
    (`{"a": {"line": "x"}}`, "it has a line, so it needs a size"),
    (
      `{"a": {"line": "x", "size": "1g", "contents": {"b": 1}}, "b": {}}`,
      "a gift set can't have a line",
    ),
    (`{"a": {"contents": {"b": 1}}}`, "it holds b, which isn't a product"),
    (`{"a": {"contents": {"a": 1}}}`, "it holds a, which is a gift set itself"),
    (
      `{"a": {"line": "x", "size": "1g"}, "b": {"line": "x", "size": "1ml"}}`,
      "the sizes of x are in different units",
    ),
  )
  expect refusal(() => catalog(source)) == "product a: {reason}"
}
