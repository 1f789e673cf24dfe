// Prints the history of each product in a catalog that was saved on five nights.
import histories { Boundary, Reading, Snapshot }
import time { Date }

data Product { sku: Text, dollars: Int, views: Int }

fn sku_of(product: Product) -> Text { product.sku }

// The number of views changes every night, and isn't worth a new period.
fn has_same_price(kept: Product, new: Product) -> Bool { kept.dollars == new.dollars }

fn is_in_department(sku: Text, prefix: Str) -> Bool { sku.starts_with(prefix) }

fn march(day: Int) -> Date { Date.of(2026, 3, day) else panic("March has that day") }
fn saw(dollars: Int, views: Int) -> Product { Product { sku: "tools/saw", dollars, views } }
fn hose(dollars: Int, views: Int) -> Product { Product { sku: "garden/hose", dollars, views } }

fn saved_catalogs() -> List<Snapshot<Text, Product, Date>> {
  [
    Snapshot { time: march(1), items: [saw(20, 5)], scope: :everything },
    Snapshot { time: march(2), items: [saw(20, 9), hose(15, 1)], scope: :everything },

    // Only the garden department was saved that night, so it says nothing about the saw.
    Snapshot { time: march(3), items: [], scope: :matching(is_in_department(_, "garden/")) },
    Snapshot { time: march(4), items: [saw(24, 12)], scope: :everything },
    Snapshot { time: march(5), items: [saw(24, 20), hose(12, 3)], scope: :everything },
  ]
}

fn describe_boundary(boundary: Boundary<Product, Date>) -> Text {
  what = match boundary.change {
    :appeared(product) => "appeared at ${product.dollars}"
    :changed(before, after) => "went from ${before.dollars} to ${after.dollars}"
    :disappeared(_) => "disappeared"
    :returned(_, product) => "returned at ${product.dollars}"
  }

  earliest = boundary.old_last_seen else return "{what} by {boundary.new_first_seen}"
  "{what} between {earliest} and {boundary.new_first_seen}"
}

fn describe_reading(reading: Reading<Product, Date>) -> Text {
  match reading {
    :present(product) => "${product.dollars}"
    :absent => "not for sale"
    :unknown(_, _) => "unknown"
  }
}

fn main() {
  history = histories.condense(saved_catalogs(), sku_of, has_same_price)
  for sku in history.keys() {
    Console.print(sku)
    for boundary in history.boundaries(sku) { Console.print("  {describe_boundary(boundary)}") }
  }

  Console.print("On {march(3)}")
  for sku, reading in history.all_at(march(3)) {
    Console.print("  {sku}: {describe_reading(reading)}")
  }
}
