// A nightly job. It adds the listing in tonight.json to the history in catalog.history.
import bytes { Bytes }
import histories { History, Snapshot }
import io
import json { Json }
import time { Date }

data Product is Bytes { sku: Text, dollars: Int }
data Listing is Json { date: Date, is_garden_only: Bool, products: List<Product> }

data FutureListing { date: Date }

FutureListing is Shown {
  fn text(self) -> LogLine { "its date, {@date}, is after tomorrow" }
}

type Catalog = History<Text, Product, Date>

fn sku_of(product: Product) -> Text { product.sku }
fn has_same_price(kept: Product, new: Product) -> Bool { kept.dollars == new.dollars }
fn is_garden(sku: Text) -> Bool { sku.starts_with("garden/") }

fn load_catalog() -> Catalog {
  // Only a missing file means that it's the first night. Any other failure stops the job.
  saved = io.read("catalog.history") catch io.Error { reason: :missing, .. } {
    return Catalog.new(sku_of, has_same_price)
  }

  Catalog.load(saved, sku_of, has_same_price, Map.of_pairs([("garden", is_garden)]))
}

fn waiting_path(number: Int) -> Path { "waiting-{number}.json" }

// Moves tonight.json to a name that no download replaces, and returns all the listings that are
// waiting, oldest first. It fails if there are none.
fn take_listings() -> List<Path> {
  var numbers = io.list_names(".")
    .filter_map(name => {
      name.strip_prefix("waiting-")?.strip_suffix(".json")?.to_int()
    })
    .sorted()

  if numbers.is_empty() or io.exists("tonight.json") {
    next = (numbers.last() else 0) + 1
    io.rename("tonight.json", waiting_path(next), durable: false)  // A sync would delay the move.
    numbers.push(next)
  }

  numbers.map(waiting_path)
}

fn add_listing(edit catalog: Catalog, contents: [u8]) {
  listing = json.decode<Listing>(contents)

  // Every night before a mistyped date would be out of order. It may be tomorrow east of UTC.
  today = time.date(Clock.now())
  if time.days_between(today, listing.date) > 1 { fail FutureListing { date: listing.date } }

  catalog.add(Snapshot {
    time: listing.date,
    items: listing.products,
    scope: if listing.is_garden_only { :named("garden", is_garden) } else { :everything },
  })
}

fn main() -> u8 {
  _lock = io.lock(".")  // A second job waits here, or one could save over the other's night.
  paths = take_listings()
  var catalog = load_catalog(), exit_code: u8 = 0
  for path in paths {
    contents = io.read(path.any_links())  // tonight.json may have been a link.
    add_listing(edit catalog, contents) catch refusal {
      exit_code = io.report(1, "{path} wasn't added: {refusal}")
      continue
    }

    io.save("catalog.history", catalog.save())
    io.remove(path)  // This comes last, so that a crash can't lose the night.
  }

  exit_code
}
