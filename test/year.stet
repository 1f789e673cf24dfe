// Builds the history of a catalog that was saved every night for a year, and then checks that it
// gives back every night, a product at a time, and some nights whole. It also checks that a save is
// small, and quick to carry on from, and that the whole year can be corrected. An argument, if
// there is one, is the number of products.
import bytes { Bytes }
import histories { History, Reading, Snapshot }

const nights = 365

data Product is Bytes { sku: Text, name: Text, cents: Int }

type Catalog = History<Text, Product, Int>

// A year's history, with its save from before the last night, the time that adding took and the
// size of its listings as bytes.
data Year { history: Catalog, yesterday: List<u8>, adding: Duration, listings_size: Int }

data CheckFailed { reason: Text }

CheckFailed is Shown {
  fn text(self) -> LogLine { "{@reason}" }
}

fn sku_of(product: Product) -> Text { product.sku }
fn is_same(kept: Product, new: Product) -> Bool { kept == new }
fn is_in_department(sku: Text, prefix: Str) -> Bool { sku.starts_with(prefix) }

fn sku_for(number: Int) -> Text { "{number % 10}/{number.zero_pad(8)}" }

// A price changes every 30 nights, and a product is away for 10 nights in every 100.
fn product_on(night: Int, number: Int) -> Product? {
  if (night + number) % 100 < 10 { return none }
  Product {
    sku: sku_for(number),
    name: "Product number {number}",
    cents: 500 + (night + number) / 30,
  }
}

// On one night of each week, only department 3 is saved.
fn is_partial(night: Int) -> Bool { night % 7 == 6 }
fn is_covered(night: Int, number: Int) -> Bool { not is_partial(night) or number % 10 == 3 }

fn snapshot_on(night: Int, products: Int) -> Snapshot<Text, Product, Int> {
  var items = List<Product>()
  for number in 0..products {
    if is_covered(night, number) and product_on(night, number) is some(product) {
      items.push(product)
    }
  }

  Snapshot {
    time: night,
    items,
    scope: if is_partial(night) { :named("3", is_in_department(_, "3/")) } else { :everything },
  }
}

fn state_on(night: Int, number: Int) -> Reading<Product, Int> {
  if product_on(night, number) is some(product) { :present(product) } else { :absent }
}

// A partial night lies between two full ones, so they say what it reads as outside its scope.
fn is_right(reading: Reading<Product, Int>, night: Int, number: Int) -> Bool {
  if is_covered(night, number) { return reading == state_on(night, number) }
  if product_on(night - 1, number) == product_on(night + 1, number) {
    return reading == state_on(night - 1, number)
  }

  reading is :unknown(some(before), some(after))
    and (before.item, before.last_seen) == (product_on(night - 1, number), night - 1)
    and (after.item, after.first_seen) == (product_on(night + 1, number), night + 1)
}

fn build_year(products: Int) -> Year {
  var history = Catalog.new(sku_of, is_same), adding = 0s
  var listings_size = 0, yesterday = List<u8>()
  for night in 0..nights {
    if night == nights - 1 { yesterday = history.save() }
    snapshot = snapshot_on(night, products)
    listings_size += bytes.encode(snapshot.items).size
    start = Clock.monotonic()
    history.add(snapshot)
    adding += Clock.monotonic() - start
  }

  periods = history.keys().sum(sku => history.periods(sku).size)
  Console.print("{nights} nights of {products} products made {periods} periods in {adding}")
  Year { history, yesterday, adding, listings_size }
}

fn check_each_product(history: Catalog, products: Int) {
  for number in 0..products {
    sku = sku_for(number)
    for night in 0..nights {
      if not is_right(history.at(sku, night), night, number) {
        fail CheckFailed { reason: "{sku} is wrong on night {night}" }
      }
    }
  }
}

fn check_whole_nights(history: Catalog, products: Int) {
  // These are the first night and the last, and two partial ones.
  for night in [0, 6, 181, nights - 1] {
    readings = history.all_at(night)
    if readings.size != products {
      fail CheckFailed { reason: "night {night} has {readings.size} products" }
    }

    for number in 0..products {
      sku = sku_for(number)
      if not (readings.get(sku) is some(reading) and is_right(reading, night, number)) {
        fail CheckFailed { reason: "{sku} is wrong in the whole catalog of night {night}" }
      }
    }
  }
}

fn nightly_job(saved: [u8], tonight: Snapshot<Text, Product, Int>) -> List<u8> {
  var history =
    Catalog.load(saved, sku_of, is_same, Map.of_pairs([("3", is_in_department(_, "3/"))]))
  history.add(tonight)
  history.save()
}

fn check_carrying_on(year: Year, products: Int) {
  tonight = snapshot_on(nights - 1, products)
  start = Clock.monotonic()
  saved = nightly_job(year.yesterday, tonight)
  job_time = Clock.monotonic() - start
  Console.print("The save has {saved.size} bytes, and the listings {year.listings_size}")
  Console.print("Loading, adding a night and saving took {job_time}")
  if saved != year.history.save() {
    fail CheckFailed { reason: "carrying on from a save gave a different history" }
  }

  if saved.size * 10 >= year.listings_size or job_time * 2 >= year.adding {
    fail CheckFailed {
      reason: "a save should take under a tenth of the space, and a night under half of the time",
    }
  }
}

// This makes about half of the price changes vanish, so their periods have to be joined.
fn rounded(product: Product) -> Product { Product { ..product, cents: product.cents.round_up(2) } }

// Makes the history that there would have been if the listings had been rounded.
fn rounded_year(products: Int) -> Catalog {
  var history = Catalog.new(sku_of, is_same)
  for night in 0..nights {
    snapshot = snapshot_on(night, products)
    history.add(Snapshot { ..snapshot, items: snapshot.items.map(rounded) })
  }

  history
}

fn check_correcting(take history: Catalog, products: Int) {
  start = Clock.monotonic()
  history.correct((product, _) => rounded(product))
  Console.print("Correcting every price took {Clock.monotonic() - start}")
  if history.save() != rounded_year(products).save() {
    fail CheckFailed { reason: "correcting the history differs from correcting the listings" }
  }
}

fn main() -> u8 {
  requested: Int? = if Env.args().first() is some(arg) { arg.to_int() } else { 20_000 }
  products = requested else {
    Log.line("usage: year [PRODUCTS]")
    return 2
  }

  year = build_year(products)
  check_each_product(year.history, products)
  check_whole_nights(year.history, products)
  check_carrying_on(year, products)
  check_correcting(take year.history, products)
  0
}
