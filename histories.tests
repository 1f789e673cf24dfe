// Tests of the format. They're here, and not in tests/, because they forge saves out of the
// package's private types, which the files there can't see.
import codec
import ./tests/helpers { Product, catalog_of, full, hose, is_in_department, load, period, saw }

// The item in the save below. It isn't the shared Product, so that a change to that one can't alter
// the bytes. Its fields have to keep their names and types.
data ProductV1 is Bytes { sku: Text, cents: Int, views: Int = 0 }

fn sku_of_v1(product: ProductV1) -> Text { product.sku }
fn is_same_v1(kept: ProductV1, new: ProductV1) -> Bool { kept.cents == new.cents }

// A separate encoder made these bytes. Users have saves like them, so they have to go on loading.
test "version 1 of the format is written and read as these exact bytes" {
  hex = "484953544f52590a000000010000000000000042833603ea41534e02a202df30d8c6e00145746f6f"
    + "6c73026249746f6f6c732f736177a203deac85b50cb8836463317b7db91449746f6f6c732f736177"
    + "000101e00202003294fd"

  saved = codec.from_hex(hex) else panic("it's hex")
  var history = History<Text, ProductV1, Int>.new(sku_of_v1, is_same_v1)
  history.add(Snapshot {
    time: 1,
    items: [ProductV1 { sku: "tools/saw", cents: 20 }],
    scope: :everything,
  })

  history.add(Snapshot { time: 2, items: [], scope: :named("tools", is_in_department(_, "tools")) })
  expect history.save() == saved

  scopes: Map<Text, fn(Text) -> Bool> = Map.of_pairs([("tools", is_in_department(_, "tools"))])
  expect History<Text, ProductV1, Int>.load(saved, sku_of_v1, is_same_v1, scopes) == history
}

// Makes an intact save with any periods for the saw, and full snapshots at any times.
fn forge(timeline: List<Period<Product, Int>>, times: [Int], latest: Int?) -> List<u8> {
  contents = Contents<Text, Product, Int> {
    timelines: Map.of_pairs([("tools/saw", timeline)]),
    coverage: times.map(time => SavedCoverage { time, name: none }),
    latest,
  }

  envelope.wrap(1, bytes.encode(contents))
}

test "an intact save is refused if its times overlap, run backward or pass the newest" {
  timeline: List<Period<Product, Int>> = [period(saw(20), 1, 2), period(saw(24), 3, 4)]
  expect load(forge(timeline, [1, 4], 4)).periods("tools/saw") == timeline

  saved = each(
    forge([period(saw(20), 1, 3), period(saw(24), 2, 4)], [1, 4], 4),
    forge([period(saw(20), 1, 3), period(saw(24), 3, 4)], [1, 4], 4),
    forge([period(saw(20), 2, 1), period(saw(24), 3, 4)], [1, 4], 4),
    forge(timeline.reversed(), [1, 4], 4),
    forge(timeline, [1], 3),
    forge(timeline, [], none),
    forge(timeline, [4, 1], 4),
    forge(timeline, [1, 5], 4),
    forge([], [1, 4], 4),
  )

  expect load(saved) fails :damaged(:inconsistent)
}

test "an intact save with two absences as neighbors is refused" {
  saved = forge([period(none, 1, 1), period(none, 2, 3)], [1, 2, 3], 3)
  expect load(saved) fails :unchanged("tools/saw", 2)
}

test "an intact save in a later version is refused as that, whatever it holds" (
  contents: List<u8>,
) {
  version: u32 = each(2, u32.max_value())
  expect load(envelope.wrap(version, contents)) fails :later_version(given) and given == version
}

test "there was no version 0" {
  saved = catalog_of([]).save()
  expect load(envelope.wrap(0, envelope.open(saved).contents)) fails :damaged(:unreadable)
}

test "a changed byte under a fresh checksum is refused, or gives a history that keeps the rules" {
  saved = catalog_of([full(1, [saw(20)]), full(2, [hose(9)]), full(3, [hose(8)])]).save()
  contents = envelope.open(saved).contents
  for at in 0..contents.size {
    for byte in 0..=255 {
      var changed = copy contents
      changed[at] = u8(byte)
      catalog = load(envelope.wrap(1, changed)) catch _ { continue }
      for sku in catalog.keys() {
        found = catalog.periods(sku)
        for later in 1..found.size {
          expect found[later - 1].last_seen < found[later].first_seen
          expect found[later - 1].item?.price != found[later].item?.price
        }
      }
    }
  }
}
