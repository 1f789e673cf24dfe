// Examples of adding snapshots to a history, as a user would write them.
import histories { Boundary, History, Refusal, Scope, Snapshot }
import ./helpers {
  Catalog, catalog_of, full, hose, is_in_department, is_within_one, period, saw, sku_of, spot_check,
  unnamed,
}

test "an empty history has no keys and no periods" {
  catalog = catalog_of([])
  expect catalog.keys() == [] and catalog.periods("tools/saw") == [] and catalog.latest is none
}

test "unchanged sightings are joined, and the first one is kept" {
  catalog = catalog_of([full(1, [saw(500)]), full(4, [saw(500, views: 9)])])
  expect catalog.periods("tools/saw") == [period(saw(500), 1, 4)]
  expect catalog.latest == 4
}

test "a change, a disappearance and a return each begin a period" {
  catalog = catalog_of([
    full(1, [saw(500), hose(90)]),
    full(2, [hose(90), saw(600)]),
    full(3, [hose(90)]),
    full(4, []),
    full(5, [saw(600)]),
  ])

  expect catalog.keys() == ["tools/saw", "garden/hose"]
  expect catalog.periods("garden/hose") == [period(hose(90), 1, 3), period(none, 4, 5)]
  expect catalog.periods("tools/saw")
    == [period(saw(500), 1, 1), period(saw(600), 2, 2), period(none, 3, 4), period(saw(600), 5, 5)]
}

test "small changes that add up begin a new period" {
  var catalog = Catalog.new(sku_of, is_within_one)
  for time in 0..4 { catalog.add(full(time, [saw(500 + time)])) }
  expect catalog.periods("tools/saw") == [period(saw(500), 0, 1), period(saw(502), 2, 3)]
}

test "a snapshot that's older than the newest is refused" {
  var catalog = catalog_of([full(5, [saw(500)])])
  expect catalog.add(full(4, [])) fails :out_of_order(4, 5)
  expect catalog == catalog_of([full(5, [saw(500)])])
}

test "a snapshot that gives one key two states is refused whole" {
  var catalog = catalog_of([full(1, [saw(500)])])
  expect catalog.add(full(2, [hose(90), saw(500), saw(600)])) fails :conflict("tools/saw", 2)
  expect catalog == catalog_of([full(1, [saw(500)])])
}

test "an item outside a partial snapshot's scope isn't removed, or counted as seen" {
  catalog = catalog_of([
    full(1, [saw(500), hose(90)]),
    unnamed(2, "garden", [hose(90)]),
    spot_check(3, ["garden/hose"], [hose(90)]),
  ])

  expect catalog.periods("tools/saw") == [period(saw(500), 1, 1)]
  expect catalog.periods("garden/hose") == [period(hose(90), 1, 3)]
}

test "an item inside a partial snapshot's scope is removed" {
  partial = each(unnamed(2, "tools", []), spot_check(2, ["tools/saw"], []))
  catalog = catalog_of([full(1, [saw(500)]), partial])
  expect catalog.periods("tools/saw") == [period(saw(500), 1, 1), period(none, 2, 2)]
}

test "sightings are joined across snapshots that didn't cover them" {
  catalog = catalog_of([full(1, [saw(500)]), unnamed(2, "garden", []), full(3, [saw(500)])])
  expect catalog.periods("tools/saw") == [period(saw(500), 1, 3)]
}

test "a new item was absent only in the earlier snapshots that covered it" {
  catalog = catalog_of([
    unnamed(1, "garden", []),
    full(2, []),
    unnamed(3, "tools", []),
    unnamed(4, "garden", []),
    full(5, [saw(500)]),
  ])

  expect catalog.periods("tools/saw") == [period(none, 2, 3), period(saw(500), 5, 5)]
}

test "an item that's listed outside the scope counts as seen" {
  catalog = catalog_of([unnamed(1, "garden", [saw(500)]), spot_check(2, [], [saw(500)])])
  expect catalog.periods("tools/saw") == [period(saw(500), 1, 2)]
}

test "a key that was covered but never listed has a period of absence, and isn't among the keys" {
  catalog = catalog_of([unnamed(1, "tools", []), spot_check(2, ["tools/saw"], [])])
  expect catalog.periods("tools/saw") == [period(none, 1, 2)]
  expect catalog.periods("tools/file") == [period(none, 1, 1)]
  expect catalog.periods("garden/hose") == [] and catalog.keys() == []
}

test "snapshots may share a time, and overlap where they agree" {
  catalog = catalog_of([
    unnamed(1, "tools", [saw(500)]),
    unnamed(1, "garden", [hose(90)]),
    full(1, [hose(90), saw(500)]),
  ])

  expect catalog.periods("tools/saw") == [period(saw(500), 1, 1)]
  expect catalog.periods("garden/hose") == [period(hose(90), 1, 1)]
}

test "snapshots that disagree at one time are refused" {
  (first, second) = each(
    (unnamed(2, "tools", [saw(500)]), full(2, [hose(90), saw(600)])),
    (full(2, [saw(500)]), unnamed(2, "tools", [])),
    (full(2, [saw(500)]), spot_check(2, ["tools/saw"], [])),
    (unnamed(2, "tools", []), full(2, [saw(500)])),
    (spot_check(2, ["tools/saw"], []), full(2, [saw(500)])),
  )

  var catalog = catalog_of([first])
  expect catalog.add(second) fails :conflict("tools/saw", 2)
  expect catalog == catalog_of([first])
}

test "a snapshot may list an item twice" {
  catalog = catalog_of([full(1, [saw(500), saw(500)]), full(2, [saw(500), saw(500)])])
  expect catalog.periods("tools/saw") == [period(saw(500), 1, 2)]
}

test "a repeat that's the same as its twin is accepted, though only one of them is a change" {
  var catalog = Catalog.new(sku_of, is_within_one)
  catalog.add(full(1, [saw(500)]))
  catalog.add(full(2, each([saw(501), saw(502)], [saw(502), saw(501)])))
  expect catalog.periods("tools/saw") == [period(saw(500), 1, 1), period(saw(502), 2, 2)]
}

test "add doesn't change the state that an earlier call settled for that time" {
  var catalog =
    histories.condense([full(1, [saw(500)]), full(2, [saw(501)])], sku_of, is_within_one)
  expect catalog.add(full(2, [saw(502)])) fails :conflict("tools/saw", 2)
}

test "a refusal says what's wrong" {
  late: Refusal<Text, Int> = :out_of_order(4, 5)
  conflict: Refusal<Text, Int> = :conflict("tools/saw", 2)
  expect "{late}" == "the snapshot at 4 is older than the one at 5"
  expect "{conflict}" == "tools/saw has two different states at 2"
}

test "a scope says which keys it covers" {
  scope: Scope<Text> = each(
    :keys(Set.of(["tools/saw"])),
    :matching(is_in_department(_, "tools")),
    :named("hardware", is_in_department(_, "tools")),
  )

  expect scope.covers("tools/saw") and not scope.covers("garden/hose")
}

data Shelved { category: Text, sku: Text }

fn place_of(item: Shelved) -> (Text, Text) { (item.category, item.sku) }
fn is_same_shelved(a: Shelved, b: Shelved) -> Bool { a == b }
fn is_in_category(place: (Text, Text), category: Str) -> Bool { place.0 == category }

test "with the category in the key, a move is a disappearance and an appearance" {
  tool = Shelved { category: "tools", sku: "saw" }
  on_sale = Shelved { ..tool, category: "sale" }
  (first, second) = (Moment.epoch(), Moment.epoch() + 24h)
  var history = History<(Text, Text), Shelved, Moment>.new(place_of, is_same_shelved)
  history.add(Snapshot { time: first, items: [tool], scope: :everything })
  history.add(Snapshot { time: second, items: [], scope: :matching(is_in_category(_, "tools")) })
  history.add(Snapshot {
    time: second,
    items: [on_sale],
    scope: :matching(is_in_category(_, "sale")),
  })

  expect history.boundaries(place_of(tool)).map(found => found.change)
    == [:appeared(tool), :disappeared(tool)]
  expect history.boundaries(place_of(on_sale))
    == [Boundary { change: :appeared(on_sale), old_last_seen: first, new_first_seen: second }]
}

fn only_key(_price: Int?) -> Int { 0 }
fn is_same_optional(a: Int?, b: Int?) -> Bool { a == b }

test "an item that is itself none isn't taken for an absence" {
  var history = History<Int, Int?, Text>.new(only_key, is_same_optional)
  history.add(Snapshot { time: "2026-03-01", items: [none, none], scope: :everything })
  history.add(Snapshot { time: "2026-03-02", items: [], scope: :everything })
  expect history.at(0, "2026-03-01") is :present(none)
  expect history.at(0, "2026-03-02") is :absent
}
