import codec

data Product is Bytes { sku: Text, cents: Int, views: Int = 0 }

type Catalog = History<Text, Product, Int>
type Listing = Snapshot<Text, Product, Int>

fn sku_of(product: Product) -> Text { product.sku }
fn has_same_price(a: Product, b: Product) -> Bool { a.cents == b.cents }
fn is_within_a_cent(a: Product, b: Product) -> Bool { (a.cents - b.cents).abs() <= 1 }
fn is_in_department(sku: Text, name: Str) -> Bool { sku.starts_with("{name}/") }

fn saw(cents: Int) -> Product { Product { sku: "tools/saw", cents } }
fn hose(cents: Int) -> Product { Product { sku: "garden/hose", cents } }

fn full(time: Int, items: List<Product>) -> Listing { Snapshot { time, items, scope: :everything } }

fn department(time: Int, name: Str, items: List<Product>) -> Listing {
  Snapshot { time, items, scope: :matching(is_in_department(_, name)) }
}

fn spot_check(time: Int, skus: List<Text>, items: List<Product>) -> Listing {
  Snapshot { time, items, scope: :keys(Set.of(skus)) }
}

fn catalog_of(snapshots: [Listing]) -> Catalog {
  var catalog = Catalog.new(sku_of, has_same_price)
  for snapshot in snapshots { catalog.add(snapshot) }
  catalog
}

fn period(item: Product?, first_seen: Int, last_seen: Int) -> Period<Product, Int> {
  Period { item, first_seen, last_seen }
}

fn boundary(
  change: Change<Product>,
  old_last_seen: Int?,
  new_first_seen: Int,
) -> Boundary<Product, Int> {
  Boundary { change, old_last_seen, new_first_seen }
}

test "an empty history has no keys and no periods" {
  catalog = catalog_of([])
  expect catalog.keys() == [] and catalog.periods("tools/saw") == [] and catalog.latest is none
}

test "unchanged sightings are joined, and the first one is kept" {
  catalog = catalog_of([full(1, [saw(500)]), full(4, [Product { ..saw(500), views: 9 }])])
  expect catalog.periods("tools/saw") == [period(saw(500), 1, 4)]
  expect catalog.latest == 4
}

test "a change, a disappearance and a return each begin a period" {
  catalog = catalog_of([
    full(1, [saw(500), hose(90)]),
    full(2, [hose(90), saw(600)]),
    full(3, [hose(90)]),
    full(4, []),
    full(5, [saw(600)]),
  ])

  expect catalog.keys() == ["tools/saw", "garden/hose"]
  expect catalog.periods("garden/hose") == [period(hose(90), 1, 3), period(none, 4, 5)]
  expect catalog.periods("tools/saw")
    == [period(saw(500), 1, 1), period(saw(600), 2, 2), period(none, 3, 4), period(saw(600), 5, 5)]
}

test "small changes that add up begin a new period" {
  var catalog = Catalog.new(sku_of, is_within_a_cent)
  for time in 0..4 { catalog.add(full(time, [saw(500 + time)])) }
  expect catalog.periods("tools/saw") == [period(saw(500), 0, 1), period(saw(502), 2, 3)]
}

test "a snapshot that's older than the newest is refused" {
  var catalog = catalog_of([full(5, [saw(500)])])
  expect catalog.add(full(4, [])) fails :out_of_order(4, 5)
  expect catalog == catalog_of([full(5, [saw(500)])])
}

test "a snapshot that gives one key two states is refused whole" {
  var catalog = catalog_of([full(1, [saw(500)])])
  expect catalog.add(full(2, [hose(90), saw(500), saw(600)])) fails :conflict("tools/saw", 2)
  expect catalog == catalog_of([full(1, [saw(500)])])
}

test "an item outside a partial snapshot's scope isn't removed, or counted as seen" {
  catalog = catalog_of([
    full(1, [saw(500), hose(90)]),
    department(2, "garden", [hose(90)]),
    spot_check(3, ["garden/hose"], [hose(90)]),
  ])

  expect catalog.periods("tools/saw") == [period(saw(500), 1, 1)]
  expect catalog.periods("garden/hose") == [period(hose(90), 1, 3)]
}

test "an item inside a partial snapshot's scope is removed" {
  partial = each(department(2, "tools", []), spot_check(2, ["tools/saw"], []))
  catalog = catalog_of([full(1, [saw(500)]), partial])
  expect catalog.periods("tools/saw") == [period(saw(500), 1, 1), period(none, 2, 2)]
}

test "sightings are joined across snapshots that didn't cover them" {
  catalog = catalog_of([full(1, [saw(500)]), department(2, "garden", []), full(3, [saw(500)])])
  expect catalog.periods("tools/saw") == [period(saw(500), 1, 3)]
}

test "a new item was absent only in the earlier snapshots that covered it" {
  catalog = catalog_of([
    department(1, "garden", []),
    full(2, []),
    department(3, "tools", []),
    department(4, "garden", []),
    full(5, [saw(500)]),
  ])

  expect catalog.periods("tools/saw") == [period(none, 2, 3), period(saw(500), 5, 5)]
}

test "an item that's listed outside the scope counts as seen" {
  catalog = catalog_of([department(1, "garden", [saw(500)]), spot_check(2, [], [saw(500)])])
  expect catalog.periods("tools/saw") == [period(saw(500), 1, 2)]
}

test "a key that was covered but never listed has a period of absence, and isn't among the keys" {
  catalog = catalog_of([department(1, "tools", []), spot_check(2, ["tools/saw"], [])])
  expect catalog.periods("tools/saw") == [period(none, 1, 2)]
  expect catalog.periods("tools/file") == [period(none, 1, 1)]
  expect catalog.periods("garden/hose") == [] and catalog.keys() == []
}

test "snapshots may share a time, and overlap where they agree" {
  catalog = catalog_of([
    department(1, "tools", [saw(500)]),
    department(1, "garden", [hose(90)]),
    full(1, [hose(90), saw(500)]),
  ])

  expect catalog.periods("tools/saw") == [period(saw(500), 1, 1)]
  expect catalog.periods("garden/hose") == [period(hose(90), 1, 1)]
}

test "snapshots that disagree at one time are refused" {
  (first, second) = each(
    (department(2, "tools", [saw(500)]), full(2, [hose(90), saw(600)])),
    (full(2, [saw(500)]), department(2, "tools", [])),
    (full(2, [saw(500)]), spot_check(2, ["tools/saw"], [])),
    (department(2, "tools", []), full(2, [saw(500)])),
    (spot_check(2, ["tools/saw"], []), full(2, [saw(500)])),
  )

  var catalog = catalog_of([first])
  expect catalog.add(second) fails :conflict("tools/saw", 2)
  expect catalog == catalog_of([first])
}

test "a snapshot may list an item twice" {
  catalog = catalog_of([full(1, [saw(500), saw(500)]), full(2, [saw(500), saw(500)])])
  expect catalog.periods("tools/saw") == [period(saw(500), 1, 2)]
}

test "a repeat that's the same as its twin is accepted, though only one of them is a change" {
  var catalog = Catalog.new(sku_of, is_within_a_cent)
  catalog.add(full(1, [saw(500)]))
  catalog.add(full(2, each([saw(501), saw(502)], [saw(502), saw(501)])))
  expect catalog.periods("tools/saw") == [period(saw(500), 1, 1), period(saw(502), 2, 2)]
}

test "condense accepts ties that are the same, though only one of them is a change" {
  (near, far) = (department(2, "tools", [saw(501)]), full(2, [saw(502)]))
  (first, second) = each((near, far), (far, near))
  catalog = condense([full(1, [saw(500)]), first, second], sku_of, is_within_a_cent)
  expect catalog.periods("tools/saw") == [period(saw(500), 1, 1), period(saw(502), 2, 2)]
}

test "condense keeps a snapshot's first change, whether or not another shares its time" {
  (before, repeats) =
    (full(1, [saw(500)]), full(2, [saw(501), saw(502), Product { ..saw(502), views: 9 }]))
  snapshots: List<Listing> = each([before, repeats], [before, department(2, "garden", []), repeats])
  expect condense(snapshots, sku_of, is_within_a_cent).at("tools/saw", 2) == :present(saw(502))
}

test "a change is refused if it isn't the same as a listing that came before it" {
  (before, near, far) = (full(1, [saw(500)]), full(2, [saw(499)]), full(2, [saw(502)]))
  snapshots: List<Listing> = each([before, near, far], [before, full(2, near.items + far.items)])
  expect condense(snapshots, sku_of, is_within_a_cent) fails :conflict("tools/saw", 2)
}

test "add doesn't change the state that an earlier call settled for that time" {
  var catalog = condense([full(1, [saw(500)]), full(2, [saw(501)])], sku_of, is_within_a_cent)
  expect catalog.add(full(2, [saw(502)])) fails :conflict("tools/saw", 2)
}

test "a refusal says what's wrong" {
  late: Refusal<Text, Int> = :out_of_order(4, 5)
  conflict: Refusal<Text, Int> = :conflict("tools/saw", 2)
  expect "{late}" == "the snapshot at 4 is older than the one at 5"
  expect "{conflict}" == "tools/saw has two different states at 2"
}

test "a key is known inside its periods, and unknown around them" {
  catalog = catalog_of([full(2, [saw(500)]), full(4, [saw(500)]), full(6, []), full(8, [])])
  listed = period(saw(500), 2, 4)
  gone = period(none, 6, 8)
  expect catalog.at("tools/saw", 1) == :unknown(before: none, after: listed)
  expect catalog.at("tools/saw", each(2, 3, 4)) == :present(saw(500))
  expect catalog.at("tools/saw", 5) == :unknown(before: listed, after: gone)
  expect catalog.at("tools/saw", each(6, 7, 8)) == :absent
  expect catalog.at("tools/saw", 9) == :unknown(before: gone, after: none)
}

test "a key that was never listed is absent only where it was covered" {
  catalog = catalog_of([department(1, "garden", [])])
  expect catalog.at("garden/hose", 1) == :absent
  expect catalog.at("tools/saw", 1) == :unknown(before: none, after: none)
}

test "reading the whole catalog shows an item that wasn't covered as unknown" {
  catalog = catalog_of([full(1, [saw(500), hose(90)]), department(2, "garden", [])])
  readings = catalog.all_at(2)
  expect readings.keys() == ["tools/saw", "garden/hose"]
  expect readings["garden/hose"] == :absent
  expect readings["tools/saw"] == :unknown(before: period(saw(500), 1, 1), after: none)
}

test "reading a large catalog gives every product" {
  products = List.filled_by(1_000, number => Product { sku: "tools/{number}", cents: number })
  catalog = catalog_of([full(1, products)])
  readings = catalog.all_at(1)
  expect catalog.keys() == products.map(sku_of) and readings.keys() == catalog.keys()
  expect products.all(product => readings[product.sku] == :present(product))
}

test "times may be as far apart as their type allows" {
  (first, last) = (Int.min_value(), Int.max_value())
  catalog = catalog_of([full(first, [saw(500)]), full(last, [saw(500)])])
  expect catalog.at("tools/saw", each(first, 0, last)) == :present(saw(500))
}

test "a boundary has the last sighting of the old state and the first of the new" {
  catalog = catalog_of([
    full(1, []),
    full(2, []),
    department(3, "garden", []),
    full(4, [saw(500)]),
    full(5, [saw(500)]),
    department(6, "garden", []),
    full(7, [saw(600)]),
    full(9, []),
    department(10, "tools", []),
    full(12, [saw(700)]),
  ])

  expect catalog.boundaries("tools/saw") == [
    boundary(:appeared(saw(500)), 2, 4),
    boundary(:changed(saw(500), saw(600)), 5, 7),
    boundary(:disappeared(saw(600)), 7, 9),
    boundary(:returned(saw(600), saw(700)), 10, 12),
  ]
}

test "an item that nothing covered before may have been there all along" {
  catalog = catalog_of([department(1, "garden", []), full(2, [saw(500)])])
  expect catalog.boundaries("tools/saw") == [boundary(:appeared(saw(500)), none, 2)]
}

test "a key that was never listed has no boundaries" {
  expect catalog_of([full(1, []), full(2, [])]).boundaries("tools/saw") == []
}

test "condense takes snapshots in any order" {
  (a, b, c) = (full(1, [saw(500)]), department(2, "tools", []), full(3, [saw(500), hose(90)]))
  expect condense(each([a, b, c], [c, b, a], [b, c, a]), sku_of, has_same_price)
    == catalog_of([a, b, c])
}

test "condense refuses snapshots that conflict, however far apart they're given" {
  snapshots = [full(2, [saw(500)]), full(1, []), full(2, [saw(600)])]
  expect condense(snapshots, sku_of, has_same_price) fails :conflict("tools/saw", 2)
}

test "a scope says which keys it covers" {
  scope: Scope<Text> = each(
    :keys(Set.of(["tools/saw"])),
    :matching(is_in_department(_, "tools")),
    :named("hardware", is_in_department(_, "tools")),
  )

  expect scope.covers("tools/saw") and not scope.covers("garden/hose")
}

data Shelved { category: Text, sku: Text }

fn place_of(item: Shelved) -> (Text, Text) { (item.category, item.sku) }
fn is_same_shelved(a: Shelved, b: Shelved) -> Bool { a == b }
fn is_in_category(place: (Text, Text), category: Str) -> Bool { place.0 == category }

test "with the category in the key, a move is a disappearance and an appearance" {
  tool = Shelved { category: "tools", sku: "saw" }
  on_sale = Shelved { ..tool, category: "sale" }
  (first, second) = (Moment.epoch(), Moment.epoch() + 24h)
  var history = History<(Text, Text), Shelved, Moment>.new(place_of, is_same_shelved)
  history.add(Snapshot { time: first, items: [tool], scope: :everything })
  history.add(Snapshot { time: second, items: [], scope: :matching(is_in_category(_, "tools")) })
  history.add(Snapshot {
    time: second,
    items: [on_sale],
    scope: :matching(is_in_category(_, "sale")),
  })

  expect history.boundaries(place_of(tool)).map(found => found.change)
    == [:appeared(tool), :disappeared(tool)]
  expect history.boundaries(place_of(on_sale))
    == [Boundary { change: :appeared(on_sale), old_last_seen: first, new_first_seen: second }]
}

fn only_key(_price: Int?) -> Int { 0 }
fn is_same_optional(a: Int?, b: Int?) -> Bool { a == b }

test "an item that is itself none isn't taken for an absence" {
  var history = History<Int, Int?, Text>.new(only_key, is_same_optional)
  history.add(Snapshot { time: "2026-03-01", items: [none, none], scope: :everything })
  history.add(Snapshot { time: "2026-03-02", items: [], scope: :everything })
  expect history.at(0, "2026-03-01") is :present(none)
  expect history.at(0, "2026-03-02") is :absent
}

// A separate encoder made these bytes. Users have saves like them, so they have to go on loading.
test "version 1 of the format is written and read as these exact bytes" {
  hex = "484953544f52590a000000010000000000000042833603ea41534e02a202df30d8c6e00145746f6f"
    + "6c73026249746f6f6c732f736177a203deac85b50cb8836463317b7db91449746f6f6c732f736177"
    + "000101e00202003294fd"

  saved = codec.from_hex(hex) else panic("it's hex")
  tools: Listing = Snapshot {
    time: 2,
    items: [],
    scope: :named("tools", is_in_department(_, "tools")),
  }

  catalog = catalog_of([full(1, [saw(20)]), tools])
  expect catalog.save() == saved
  expect Catalog.load(saved, sku_of, has_same_price, Map.of_pairs([
    ("tools", is_in_department(_, "tools")),
  ])) == catalog
}

// Makes an intact save with any periods for the saw, and full snapshots at any times.
fn forge(timeline: List<Period<Product, Int>>, times: [Int], latest: Int?) -> List<u8> {
  contents = Contents<Text, Product, Int> {
    timelines: Map.of_pairs([("tools/saw", timeline)]),
    coverage: times.map(time => SavedCoverage { time, name: none }),
    latest,
  }

  envelope.wrap(1, bytes.encode(contents))
}

test "an intact save is refused if its times overlap, run backward or pass the newest" {
  timeline: List<Period<Product, Int>> = [period(saw(20), 1, 2), period(saw(24), 3, 4)]
  expect Catalog.load(forge(timeline, [1, 4], 4), sku_of, has_same_price).periods("tools/saw")
    == timeline

  saved = each(
    forge([period(saw(20), 1, 3), period(saw(24), 2, 4)], [1, 4], 4),
    forge([period(saw(20), 1, 3), period(saw(24), 3, 4)], [1, 4], 4),
    forge([period(saw(20), 2, 1), period(saw(24), 3, 4)], [1, 4], 4),
    forge(timeline.reversed(), [1, 4], 4),
    forge(timeline, [1], 3),
    forge(timeline, [], none),
    forge(timeline, [4, 1], 4),
    forge(timeline, [1, 5], 4),
    forge([], [1, 4], 4),
  )

  expect Catalog.load(saved, sku_of, has_same_price) fails :damaged(:inconsistent)
}

test "an intact save with two absences as neighbors is refused" {
  saved = forge([period(none, 1, 1), period(none, 2, 3)], [1, 2, 3], 3)
  expect Catalog.load(saved, sku_of, has_same_price) fails :unchanged("tools/saw", 2)
}

test "an intact save in a later version is refused as that, whatever it holds" (
  contents: List<u8>,
) {
  version: u32 = each(2, u32.max_value())
  expect Catalog.load(
    envelope.wrap(version, contents),
    sku_of,
    has_same_price,
  ) fails :later_version(given) and given == version
}

test "there was no version 0" {
  saved = catalog_of([]).save()
  expect Catalog.load(
    envelope.wrap(0, envelope.open(saved).contents),
    sku_of,
    has_same_price,
  ) fails :damaged(:unreadable)
}

test "a changed byte under a fresh checksum is refused, or gives a history that keeps the rules" {
  saved = catalog_of([full(1, [saw(20)]), full(2, [hose(9)]), full(3, [hose(8)])]).save()
  contents = envelope.open(saved).contents
  for at in 0..contents.size {
    for byte in 0..=255 {
      var changed = copy contents
      changed[at] = u8(byte)
      catalog = Catalog.load(envelope.wrap(1, changed), sku_of, has_same_price) catch _ { continue }
      for sku in catalog.keys() {
        found = catalog.periods(sku)
        for later in 1..found.size {
          expect found[later - 1].last_seen < found[later].first_seen
          expect found[later - 1].item?.cents != found[later].item?.cents
        }
      }
    }
  }
}
