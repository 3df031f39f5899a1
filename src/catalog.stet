// The products, samples and gift sets that records and offers refer to by SKU.
import json { Json }
import ./calendar { Count }
import ./invalid { Invalid }
import ./measure { Measure }

pub data Product {
  line: Text? = none,  // Products of one line differ only in size.
  size: Measure? = none,
  is_sample: Bool = false,
  contents: Map<Text, Count> = Map(),  // For a gift set, how many it holds of each SKU.
}

pub Product is Json { is_sample as "sample" }

pub type Catalog { pub readonly products: Map<Text, Product> }
  // Only a name can make two products sizes of one thing, and spaces aren't one.
  claim every _, product in @products {
    if product.line is some(line) {
      any c in line.char_list() { c != ' ' and c != '\u{3000}' }
    }
  }

pub fn Catalog.new(take products: Map<Text, Product>) -> Catalog {
  claim if succeeds { identical(result.products, products) }

  for sku, product in products {
    if flaw(product, products) is some(reason) {
      fail Invalid { message: "product {sku}: {reason}" }
    }
  }

  check_spellings(products)
  Catalog { products }
}

// A stray space or capital would make a separate line, whose sizes drop out of comparisons.
fn check_spellings(products: Map<Text, Product>) {
  var spellings = Map<List<Char>, Text>()
  for sku, product in products {
    line = product.line else continue
    bare = line.char_list().filter(c => not is_space(c)).map(c => c.lower_ascii())
    first = spellings.get_or_insert(bare, line)
    if first != line {
      fail Invalid {
        message: "product {sku}: the lines \"{line}\" and \"{first}\" differ only in spaces or case",
      }
    }
  }
}

fn is_space(c: Char) -> Bool { c is ' ' | '\u{3000}' }  // The second is the full-width space.

fn flaw(product: Product, products: Map<Text, Product>) -> Text? {
  if product.line is some(line) {
    if line.char_list().all(is_space) { return "its line is blank, so name it or leave it out" }

    size = product.size else return "it has a line, so it needs a size"
    if not product.contents.is_empty() { return "a gift set can't have a line" }

    // A size in another unit would silently drop out of a comparison of all sizes.
    if products.any(
      (_, other) => other.line == line and other.size is some(its) and its.unit != size.unit
    ) {
      return "the sizes of {line} are in different units"
    }
  }

  for sku, _ in product.contents {
    item = products.get(sku) else return "it holds {sku}, which isn't a product"
    if not item.contents.is_empty() { return "it holds {sku}, which is a gift set itself" }
  }

  none
}

pub fn Catalog.has(self, sku: Str) -> Bool { @products.has(sku) }

pub fn Catalog.product(self, sku: Str) -> read Product {
  @products.get(sku) else panic("a SKU is checked when it's read")
}

pub fn Catalog.is_set(self, sku: Str) -> Bool { not @product(sku).contents.is_empty() }

// A single product counts as a set that holds just itself.
pub fn Catalog.contents(self, sku: Str) -> Map<Text, Count> {
  claim every item: Text { (result.get(item) else 0) == @quantity_in(sku, item) }

  var contents = copy @product(sku).contents
  if contents.is_empty() { contents[sku] = 1 }
  contents
}

pub spec fn Catalog.quantity_in(self, sku: Str, item: Str) -> Int {
  product = @products.get(sku) else return 0
  if product.contents.size > 0 { return product.contents.get(item) else 0 }
  if item == sku { 1 } else { 0 }
}

pub data Sibling { sku: Text, size: Measure }

// Returns the other products of this one's line.
pub fn Catalog.siblings(self, sku: Str) -> List<Sibling> {
  claim every other in result {
    @is_other_size(sku, other.sku) and @size_of(other.sku) == other.size
  }

  // None is left out.
  claim every other: Text {
    if @is_other_size(sku, other) {
      any found in result { found.sku == other }
    }
  }

  line = @product(sku).line else return []
  @products.filter_map((other_sku, other) => {
    if other_sku == sku or other.line != line { return none }
    Sibling { sku: other_sku, size: other.size else panic("a product in a line has a size") }
  })
}

pub spec fn Catalog.is_other_size(self, sku: Str, other: Str) -> Bool {
  other != sku and @products.get(sku)?.line is some(line) and @products.get(other)?.line == line
}

pub spec fn Catalog.size_of(self, sku: Str) -> Measure? { @products.get(sku)?.size }

pub spec fn Catalog.is_sample(self, sku: Str) -> Bool { @products.get(sku)?.is_sample else false }

// The other product is in this one's line, and isn't a sample.
pub spec fn Catalog.is_full_size(self, sku: Str, other: Str) -> Bool {
  @is_other_size(sku, other) and not @is_sample(other)
}
