// Examples of correcting a history, as a user would write them.
import histories { Boundary, History, Snapshot }
import ./helpers {
  Catalog, Product, catalog_of, full, hose, is_equal, is_within_one, load, period, saw, sku_of,
  spot_check,
}

fn in_cents(product: Product, _first_seen: Int) -> Product {
  Product { ..product, price: product.price * 100 }
}

fn catalog_in_cents() -> Catalog {
  var catalog = catalog_of([full(1, [saw(20)]), full(2, [saw(20)]), full(4, [saw(24)])])
  catalog.correct(in_cents)
  catalog
}

// The saw's price on nights 2 and 3 was listed in cents by mistake.
fn mixed_units(first: Int, cents: Int, last: Int) -> Catalog {
  catalog_of([
    full(1, [saw(first)]),
    full(2, [saw(cents)]),
    full(3, [saw(cents)]),
    full(4, [saw(last)]),
  ])
}

fn night_two_in_dollars(product: Product, first_seen: Int) -> Product {
  if first_seen == 2 { Product { ..product, price: product.price / 100 } } else { product }
}

test "periods, boundaries and readings hold the corrected items" {
  catalog = catalog_in_cents()
  (before, after) = (period(saw(2000), 1, 2), period(saw(2400), 4, 4))
  expect catalog.periods("tools/saw") == [before, after]
  expect catalog.boundaries("tools/saw") == [
    Boundary { change: :appeared(saw(2000)), old_last_seen: none, new_first_seen: 1 },
    Boundary { change: :changed(saw(2000), saw(2400)), old_last_seen: 2, new_first_seen: 4 },
  ]

  expect catalog.at("tools/saw", 3) == :unknown(before, after)
  expect catalog.latest == 4
}

test "later snapshots are compared with the corrected items, and aren't corrected" {
  var catalog = catalog_in_cents()
  expect catalog.add(full(4, [saw(24)])) fails :conflict("tools/saw", 4)

  catalog.add(full(5, [saw(2400)]))
  expect catalog.periods("tools/saw") == [period(saw(2000), 1, 2), period(saw(2400), 4, 5)]

  catalog.add(full(6, [saw(24)]))
  expect catalog.periods("tools/saw")
    == [period(saw(2000), 1, 2), period(saw(2400), 4, 5), period(saw(24), 6, 6)]
}

test "a product that has disappeared is corrected, and isn't joined across an absence" {
  (wrong, right) = (Product { ..saw(20), name: "Sw" }, Product { ..saw(20), name: "Saw" })
  var catalog = catalog_of([full(1, [wrong]), full(2, []), full(3, [wrong]), full(4, [])])
  catalog.correct((product, _) => Product { ..product, name: product.name.replace("Sw", "Saw") })
  expect catalog.periods("tools/saw")
    == [period(right, 1, 1), period(none, 2, 2), period(right, 3, 3), period(none, 4, 4)]
  expect catalog.boundaries("tools/saw").map(boundary => boundary.change)
    == [:appeared(right), :disappeared(right), :returned(right, right), :disappeared(right)]
}

test "a correction can go by the start of the period" {
  var catalog = mixed_units(20, 2400, 30)
  catalog.correct(night_two_in_dollars)
  expect catalog.periods("tools/saw")
    == [period(saw(20), 1, 1), period(saw(24), 2, 3), period(saw(30), 4, 4)]
}

test "a correction that would move an item is refused whole" {
  var catalog = catalog_of([full(1, [hose(9), saw(20)]), full(2, [hose(9), saw(24)])])
  saved = catalog.save()
  expect catalog.correct((product, _) => Product {
    sku: if product.price == 24 { "tools/new-saw" } else { product.sku },
    price: product.price * 2,
  }) fails refusal
    and refusal == :moves_item("tools/saw", 2)
    and "{refusal}" == "the correction changes the key of tools/saw in the period that began at 2"

  expect catalog.at("garden/hose", 1) == :present(hose(9))
  expect catalog.at("tools/saw", 1) == :present(saw(20))
  expect catalog.save() == saved
}

test "a note that was emptied isn't in the next save" {
  var catalog = catalog_of([full(1, [Product { ..saw(20), note: "private remark" }]), full(2, [])])
  expect catalog.save().contains("private remark")

  catalog.correct((product, _) => Product { ..product, note: "" })
  saved = catalog.save()
  expect not saved.contains("private remark")

  loaded = load(saved)
  expect loaded.at("tools/saw", 1) == :present(saw(20)) and loaded.at("tools/saw", 2) == :absent
}

test "a correction can make a save load with a looser sameness test" {
  var catalog = Catalog.new(sku_of, is_equal)
  for (night, price, note) in [(1, 20, "a"), (2, 20, "b"), (3, 24, "b")] {
    catalog.add(full(night, [Product { ..saw(price), note }]))
  }

  expect load(catalog.save()) fails :unchanged("tools/saw", 2)

  catalog.correct((product, _) => Product { ..product, note: "" })
  expect load(catalog.save()).periods("tools/saw") == [period(saw(20), 1, 2), period(saw(24), 3, 3)]
}

test "a correction that returns each item as it was leaves the same bytes" {
  var catalog = mixed_units(20, 2400, 30)
  if each(false, true) { catalog.correct(night_two_in_dollars) }
  saved = catalog.save()
  catalog.correct((product, _) => product)
  expect catalog.save() == saved
}

test "any correction of an empty history is accepted" {
  var catalog = catalog_of([])
  catalog.correct((product, _) => Product { ..product, sku: "elsewhere" })
  expect catalog.keys() == [] and catalog.latest is none
}

test "neighbors that become the same are joined, so the save still loads" {
  var catalog = mixed_units(20, 2000, 20)
  catalog.correct(night_two_in_dollars)
  expect catalog.periods("tools/saw") == [period(saw(20), 1, 4)]
  expect catalog.boundaries("tools/saw").map(boundary => boundary.change) == [:appeared(saw(20))]
  expect load(catalog.save()) == catalog
}

test "a joined period keeps its first item, and spans the gap" {
  first = Product { ..saw(20), name: "Saw" }
  var catalog = catalog_of([full(0, [first]), full(2, [saw(2000)])])
  catalog.correct(night_two_in_dollars)
  expect catalog.at("tools/saw", each(0, 1, 2)) == :present(first)
}

test "joining doesn't let small changes add up" {
  nights = List.filled_by(4, night => full(night, [saw(night * 10)]))
  var catalog = histories.condense(nights, sku_of, is_within_one)
  catalog.correct((product, _) => saw(product.price / 10))
  expect catalog.periods("tools/saw") == [period(saw(0), 0, 1), period(saw(2), 2, 3)]
}

fn is_within_two(kept: Product, new: Product) -> Bool { (kept.price - new.price).abs() <= 2 }

test "with a tolerance, joining can drop a period that the correction didn't alter" {
  var catalog = Catalog.new(sku_of, is_within_two)
  for at, price in [500, 5000, 502, 504] { catalog.add(full(at + 1, [saw(price)])) }
  expect catalog.periods("tools/saw")
    == [period(saw(500), 1, 1), period(saw(5000), 2, 2), period(saw(502), 3, 4)]

  catalog.correct((product, _) => if product.price == 5000 { saw(500) } else { product })
  expect catalog.periods("tools/saw") == [period(saw(500), 1, 4)]

  catalog.add(full(5, [saw(504)]))
  expect catalog.periods("tools/saw") == [period(saw(500), 1, 4), period(saw(504), 5, 5)]
}

test "an item can't move, even if joining would drop it" {
  var catalog = mixed_units(20, 2000, 20)
  expect catalog.correct((product, night) => if night == 2 {
    hose(20)
  } else {
    product
  }) fails :moves_item("tools/saw", 2)
}

test "a correction is called once for each kept item, with its own period's start" {
  var catalog = mixed_units(20, 2000, 30), calls = List<(Int, Int)>()
  catalog.add(full(5, []))
  catalog.correct((product, first_seen) => {
    calls.push((product.price, first_seen))
    saw(20)
  })

  expect calls == [(20, 1), (2000, 2), (30, 4)]
}

test "a key that was only ever absent keeps its absence and its place" {
  var catalog = catalog_of([spot_check(1, ["tools/saw"], []), full(2, [hose(9)])])

  catalog.correct(in_cents)
  expect catalog.keys() == ["garden/hose"]

  catalog.add(full(3, [hose(900), saw(2000)]))
  expect catalog.keys() == ["tools/saw", "garden/hose"]
  expect catalog.periods("tools/saw") == [period(none, 1, 2), period(saw(2000), 3, 3)]
}

fn no_key(_weight: F64?) -> Int? { none }
fn is_same_weight(a: F64?, b: F64?) -> Bool { a == b }

fn history_of_weights(weights: [F64?]) -> History<Int?, F64?, Int> {
  var history = History<Int?, F64?, Int>.new(no_key, is_same_weight)
  for time, weight in weights {
    history.add(Snapshot { time, items: [weight], scope: :everything })
  }

  history
}

test "an item that is itself none isn't taken for an absence, before or after a correction" {
  var history = history_of_weights([none, 1.0])
  history.correct((weight, _) => if weight is none { some(2.0) } else { none })
  expect history.at(none, 0) == :present(2.0) and history.at(none, 1) is :present(none)
}

test "periods whose items become NaN are neither split nor joined" {
  var history = history_of_weights([1.0, 1.0, 2.0])
  history.correct((_, _) => some(0.0 / 0.0))
  expect history.periods(none).map(found => (found.first_seen, found.last_seen)) == [(0, 1), (2, 2)]
}

fn itself(price: Int?) -> Int? { price }
fn is_same_optional(a: Int?, b: Int?) -> Bool { a == b }

test "a correction's refusal can be put in words when its key is optional" {
  var history = History<Int?, Int?, Int>.new(itself, is_same_optional)
  history.add(Snapshot { time: 1, items: [none], scope: :everything })
  expect history.correct((_, _) => some(0)) fails refusal
    and refusal.describe(key => if key is some(price) { "{price}" } else { "nothing" })
      == "the correction changes the key of nothing in the period that began at 1"
}
