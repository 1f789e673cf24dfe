// Builds the history of a catalog that was saved every night for a year, and then checks that it
// gives back every night. An argument, if there is one, is the number of products.
import histories { History, Reading, Snapshot }

const nights = 365

data Product { sku: Text, name: Text, cents: Int }

fn sku_of(product: Product) -> Text { product.sku }
fn is_same(kept: Product, new: Product) -> Bool { kept == new }
fn is_in_department(sku: Text, prefix: Str) -> Bool { sku.starts_with(prefix) }

fn sku_for(number: Int) -> Text { "{number % 10}/{number.zero_pad(8)}" }

// A price changes every 30 nights, and a product is away for 10 nights in every 100.
fn product_on(night: Int, number: Int) -> Product? {
  if (night + number) % 100 < 10 { return none }
  Product {
    sku: sku_for(number),
    name: "Product number {number}",
    cents: 500 + (night + number) / 30,
  }
}

// On one night of each week, only department 3 is saved.
fn is_partial(night: Int) -> Bool { night % 7 == 6 }
fn is_covered(night: Int, number: Int) -> Bool { not is_partial(night) or number % 10 == 3 }

fn snapshot_on(night: Int, products: Int) -> Snapshot<Text, Product, Int> {
  var items = List<Product>()
  for number in 0..products {
    if is_covered(night, number) and product_on(night, number) is some(product) {
      items.push(product)
    }
  }

  Snapshot {
    time: night,
    items,
    scope: if is_partial(night) { :matching(is_in_department(_, "3/")) } else { :everything },
  }
}

fn main() -> u8 {
  requested: Int? = if Env.args().first() is some(arg) { arg.to_int() } else { 20_000 }
  products = requested else {
    Log.line("usage: year [PRODUCTS]")
    return 2
  }

  var history = History<Text, Product, Int>.new(sku_of, is_same), adding = 0s
  for night in 0..nights {
    snapshot = snapshot_on(night, products)
    start = Clock.monotonic()
    history.add(snapshot)
    adding += Clock.monotonic() - start
  }

  for number in 0..products {
    sku = sku_for(number)
    for night in 0..nights {
      if not is_covered(night, number) { continue }
      expected: Reading<Product, Int> = if product_on(night, number) is some(product) {
        :present(product)
      } else {
        :absent
      }

      if history.at(sku, night) != expected {
        Log.line("{sku} is wrong on night {night}")
        return 1
      }
    }
  }

  periods = history.keys().sum(sku => history.periods(sku).size)
  Console.print("{nights} nights of {products} products made {periods} periods in {adding}")
  0
}
