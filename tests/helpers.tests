// The small catalog that the example tests share.
import bytes { Bytes }
import histories { History, Period, Snapshot }

// The name and the note are saved, and the view count isn't.
pub data Product { sku: Text, price: Int, name: Text = "", note: Text = "", views: Int = 0 }
pub Product is Bytes { skip views }

pub type Catalog = History<Text, Product, Int>
pub type Listing = Snapshot<Text, Product, Int>

pub fn saw(price: Int, views: Int = 0) -> Product { Product { sku: "tools/saw", price, views } }
pub fn hose(price: Int) -> Product { Product { sku: "garden/hose", price } }

pub fn sku_of(product: Product) -> Text { product.sku }
pub fn is_in_department(sku: Text, department: Str) -> Bool { sku.starts_with("{department}/") }

pub fn has_same_price(kept: Product, new: Product) -> Bool { kept.price == new.price }
pub fn is_within_one(kept: Product, new: Product) -> Bool { (kept.price - new.price).abs() <= 1 }
pub fn is_equal(kept: Product, new: Product) -> Bool { kept == new }

pub fn full(time: Int, items: List<Product>) -> Listing {
  Snapshot { time, items, scope: :everything }
}

pub fn spot_check(time: Int, skus: List<Text>, items: List<Product>) -> Listing {
  Snapshot { time, items, scope: :keys(Set.of(skus)) }
}

// A snapshot of one department. Its scope has no name, so a history that has it can't be saved.
pub fn unnamed(time: Int, department: Str, items: List<Product>) -> Listing {
  Snapshot { time, items, scope: :matching(is_in_department(_, department)) }
}

// The same, with a scope that's named after the department unless it's given another name.
pub fn named(time: Int, department: Str, items: List<Product>, name: Str? = none) -> Listing {
  Snapshot { time, items, scope: :named(name else department, is_in_department(_, department)) }
}

// Adds the snapshots one at a time. A test that's about `condense` calls that itself.
pub fn catalog_of(
  snapshots: [Listing],
  take is_same: fn(Product, Product) -> Bool = has_same_price,
  take key_of: fn(Product) -> Text = sku_of,
) -> Catalog {
  var catalog = Catalog.new(key_of, is_same)
  for snapshot in snapshots { catalog.add(snapshot) }
  catalog
}

// Loads a save that goes by price, given each scope's name and the department that it covers.
pub fn load(saved: [u8], departments: [(Str, Str)] = []) -> Catalog {
  var scopes = Map<Text, fn(Text) -> Bool>()
  for (name, department) in departments { scopes[name] = is_in_department(_, department) }
  Catalog.load(saved, sku_of, has_same_price, scopes)
}

pub fn period(item: Product?, first_seen: Int, last_seen: Int) -> Period<Product, Int> {
  Period { item, first_seen, last_seen }
}
