// A nightly job. It adds the listing in tonight.json to the history in catalog.history.
import bytes { Bytes }
import histories { History, Snapshot }
import io
import json { Json }
import time { Date }

data Product is Bytes { sku: Text, dollars: Int }
data Listing is Json { date: Date, is_garden_only: Bool, products: List<Product> }

type Catalog = History<Text, Product, Date>

fn sku_of(product: Product) -> Text { product.sku }
fn has_same_price(kept: Product, new: Product) -> Bool { kept.dollars == new.dollars }
fn is_garden(sku: Text) -> Bool { sku.starts_with("garden/") }

fn load_catalog() -> Catalog {
  // Only a missing file means that it's the first night. Any other failure stops the job.
  saved = io.read("catalog.history") catch io.Error { reason: :missing, .. } {
    return Catalog.new(sku_of, has_same_price)
  }

  Catalog.load(saved, sku_of, has_same_price, Map.of_pairs([("garden", is_garden)]))
}

fn main() {
  tonight = json.decode<Listing>(io.read("tonight.json"))
  var catalog = load_catalog()
  catalog.add(Snapshot {
    time: tonight.date,
    items: tonight.products,
    scope: if tonight.is_garden_only { :named("garden", is_garden) } else { :everything },
  })

  io.save("catalog.history", catalog.save())
  io.remove("tonight.json")  // This comes last, so that a crash can't lose the night.
}
