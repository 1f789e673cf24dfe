// Examples of reading a history, as a user would write them.
import histories { Boundary, Change }
import ./helpers { Product, catalog_of, full, hose, period, saw, sku_of, unnamed }

test "a key is known inside its periods, and unknown around them" {
  catalog = catalog_of([full(2, [saw(500)]), full(4, [saw(500)]), full(6, []), full(8, [])])
  listed = period(saw(500), 2, 4)
  gone = period(none, 6, 8)
  expect catalog.at("tools/saw", 1) == :unknown(before: none, after: listed)
  expect catalog.at("tools/saw", each(2, 3, 4)) == :present(saw(500))
  expect catalog.at("tools/saw", 5) == :unknown(before: listed, after: gone)
  expect catalog.at("tools/saw", each(6, 7, 8)) == :absent
  expect catalog.at("tools/saw", 9) == :unknown(before: gone, after: none)
}

test "a key that was never listed is absent only where it was covered" {
  catalog = catalog_of([unnamed(1, "garden", [])])
  expect catalog.at("garden/hose", 1) == :absent
  expect catalog.at("tools/saw", 1) == :unknown(before: none, after: none)
}

test "reading the whole catalog shows an item that wasn't covered as unknown" {
  catalog = catalog_of([full(1, [saw(500), hose(90)]), unnamed(2, "garden", [])])
  readings = catalog.all_at(2)
  expect readings.keys() == ["tools/saw", "garden/hose"]
  expect readings["garden/hose"] == :absent
  expect readings["tools/saw"] == :unknown(before: period(saw(500), 1, 1), after: none)
}

test "reading a large catalog gives every product" {
  products = List.filled_by(1_000, number => Product { sku: "tools/{number}", price: number })
  catalog = catalog_of([full(1, products)])
  readings = catalog.all_at(1)
  expect catalog.keys() == products.map(sku_of) and readings.keys() == catalog.keys()
  expect products.all(product => readings[product.sku] == :present(product))
}

test "times may be as far apart as their type allows" {
  (first, last) = (Int.min_value(), Int.max_value())
  catalog = catalog_of([full(first, [saw(500)]), full(last, [saw(500)])])
  expect catalog.at("tools/saw", each(first, 0, last)) == :present(saw(500))
}

fn boundary(
  change: Change<Product>,
  old_last_seen: Int?,
  new_first_seen: Int,
) -> Boundary<Product, Int> {
  Boundary { change, old_last_seen, new_first_seen }
}

test "a boundary has the last sighting of the old state and the first of the new" {
  catalog = catalog_of([
    full(1, []),
    full(2, []),
    unnamed(3, "garden", []),
    full(4, [saw(500)]),
    full(5, [saw(500)]),
    unnamed(6, "garden", []),
    full(7, [saw(600)]),
    full(9, []),
    unnamed(10, "tools", []),
    full(12, [saw(700)]),
  ])

  expect catalog.boundaries("tools/saw") == [
    boundary(:appeared(saw(500)), 2, 4),
    boundary(:changed(saw(500), saw(600)), 5, 7),
    boundary(:disappeared(saw(600)), 7, 9),
    boundary(:returned(saw(600), saw(700)), 10, 12),
  ]
}

test "an item that nothing covered before may have been there all along" {
  catalog = catalog_of([unnamed(1, "garden", []), full(2, [saw(500)])])
  expect catalog.boundaries("tools/saw") == [boundary(:appeared(saw(500)), none, 2)]
}

test "a key that was never listed has no boundaries" {
  expect catalog_of([full(1, []), full(2, [])]).boundaries("tools/saw") == []
}
