// Examples of condensing a list of snapshots, as a user would write them.
import histories
import ./helpers {
  Listing, catalog_of, full, has_same_price, hose, is_within_one, period, saw, sku_of, unnamed,
}

test "condense takes snapshots in any order" {
  (a, b, c) = (full(1, [saw(500)]), unnamed(2, "tools", []), full(3, [saw(500), hose(90)]))
  expect histories.condense(each([a, b, c], [c, b, a], [b, c, a]), sku_of, has_same_price)
    == catalog_of([a, b, c])
}

test "condense refuses snapshots that conflict, however far apart they're given" {
  snapshots = [full(2, [saw(500)]), full(1, []), full(2, [saw(600)])]
  expect histories.condense(snapshots, sku_of, has_same_price) fails :conflict("tools/saw", 2)
}

test "condense accepts ties that are the same, though only one of them is a change" {
  (near, far) = (unnamed(2, "tools", [saw(501)]), full(2, [saw(502)]))
  (first, second) = each((near, far), (far, near))
  catalog = histories.condense([full(1, [saw(500)]), first, second], sku_of, is_within_one)
  expect catalog.periods("tools/saw") == [period(saw(500), 1, 1), period(saw(502), 2, 2)]
}

test "condense keeps a snapshot's first change, whether or not another shares its time" {
  (before, repeats) = (full(1, [saw(500)]), full(2, [saw(501), saw(502), saw(502, views: 9)]))
  snapshots: List<Listing> = each([before, repeats], [before, unnamed(2, "garden", []), repeats])
  expect histories.condense(snapshots, sku_of, is_within_one).at("tools/saw", 2)
    == :present(saw(502))
}

test "a change is refused if it isn't the same as a listing that came before it" {
  (before, near, far) = (full(1, [saw(500)]), full(2, [saw(499)]), full(2, [saw(502)]))
  snapshots: List<Listing> = each([before, near, far], [before, full(2, near.items + far.items)])
  expect histories.condense(snapshots, sku_of, is_within_one) fails :conflict("tools/saw", 2)
}
