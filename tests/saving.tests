// Examples of saving and loading, as a user would write them.
import histories { Boundary, LoadRefusal, SaveRefusal, Snapshot }
import ./helpers {
  Catalog, Listing, Product, catalog_of, full, has_same_price, hose, is_in_department,
  is_within_one, load, named, period, saw, sku_of, spot_check, unnamed,
}

fn sku_in_capitals(product: Product) -> Text { product.sku.upper_ascii() }

fn sku_unless_dear(product: Product) -> Text {
  if product.price > 500 { "" } else { product.sku }
}

fn four_nights() -> Catalog {
  catalog_of([full(1, [saw(20)]), full(2, [saw(20)]), named(3, "garden", []), full(4, [saw(24)])])
}

test "a loaded history carries on from where it was saved" {
  saved = four_nights().save()
  var catalog = load(saved, [("garden", "garden")])
  expect catalog == four_nights() and catalog.save() == saved
  expect catalog.add(named(3, "garden", [])) fails :out_of_order(3, 4)

  catalog.add(full(5, [saw(24)]))
  expect catalog.periods("tools/saw") == [period(saw(20), 1, 2), period(saw(24), 4, 5)]
  expect catalog.at("tools/saw", 3) is :unknown(_, _)
}

test "a named scope needs its test, and still says when a new product was absent" {
  saved = catalog_of([named(1, "garden", []), named(2, "tools", [saw(20)]), named(3, "garden", [])])
    .save()

  expect load(saved, [("tools", "tools")]) fails :missing_scope("garden")

  var catalog = load(saved, [("garden", "garden"), ("tools", "tools"), ("toys", "toys")])
  catalog.add(named(4, "garden", [hose(9)]))
  expect catalog.periods("garden/hose") == [period(none, 1, 3), period(hose(9), 4, 4)]
  expect catalog.boundaries("garden/hose")
    == [Boundary { change: :appeared(hose(9)), old_last_seen: 3, new_first_seen: 4 }]
  expect catalog.periods("tools/drill") == [period(none, 2, 2)]
  expect catalog.periods("toys/kite") == []
  expect catalog.periods("tools/saw") == [period(saw(20), 2, 2)]
}

test "a scope's name may be empty, and is compared exactly" {
  catalog = catalog_of([named(1, "garden", [], name: ""), named(2, "tools", [], name: "Tools")])
  saved = catalog.save()
  expect load(saved, [("Tools", "tools")]) fails :missing_scope("")
  expect load(saved, [("", "garden"), ("tools", "tools")]) fails :missing_scope("Tools")

  loaded = load(saved, [("", "garden"), ("Tools", "tools")])
  expect loaded.periods("garden/hose") == [period(none, 1, 1)]
  expect loaded.periods("tools/saw") == [period(none, 2, 2)]
}

test "a history with an unnamed scope isn't saved, but can still be added to" {
  var catalog = catalog_of([
    full(1, [saw(20)]),
    unnamed(2, "garden", []),
    unnamed(3, "garden", []),
    full(4, [saw(20)]),
  ])
  expect catalog.save() fails :unnamed_scope(2)

  catalog.add(full(5, [saw(20)]))
  expect catalog.periods("tools/saw") == [period(saw(20), 1, 5)]
}

test "the scope of a refused snapshot doesn't matter to saving or loading" {
  var catalog = catalog_of([full(5, [saw(20)])])
  expect catalog.add(each(unnamed(4, "garden", []), named(4, "toys", []))) fails :out_of_order(4, 5)
  expect load(catalog.save()) == catalog
}

fn expect_garden_then_tools(catalog: Catalog) {
  expect catalog.periods("garden/hose") == [period(none, 1, 2)]
  expect catalog.periods("tools/saw") == [period(none, 3, 4)]
}

test "one name for two tests is accepted, but isn't saved" {
  var catalog = Catalog.new(sku_of, has_same_price)
  for night in 1..=4 {
    catalog.add(named(night, if night <= 2 { "garden" } else { "tools" }, [], name: "dept"))
  }

  expect_garden_then_tools(catalog)
  expect catalog.save() fails :ambiguous_scope("dept", 3)
}

test "one test may have two names" {
  saved = catalog_of([
    named(1, "garden", [], name: "dept"),
    named(2, "garden", [], name: "yard"),
    named(3, "tools", []),
    named(4, "tools", []),
  ]).save()
  expect_garden_then_tools(load(saved, [
    ("dept", "garden"),
    ("yard", "garden"),
    ("tools", "tools"),
  ]))
}

test "after loading, a name has the test that was supplied" {
  saved =
    catalog_of([named(1, "garden", [], name: "dept"), named(2, "garden", [], name: "dept")]).save()
  var catalog = load(saved, [("dept", "garden")])
  expect catalog.add(named(1, "tools", [], name: "dept")) fails :out_of_order(1, 2)
  expect catalog.save() == saved

  catalog.add(named(3, "GARDEN".lower_ascii(), [], name: "dept"))
  _ = catalog.save()

  catalog.add(named(4, "tools", [], name: "dept"))
  expect catalog.save() fails :ambiguous_scope("dept", 4)
}

test "a name's test that changes between runs isn't detected" {
  nights = [named(1, "garden", [], name: "dept"), named(2, "garden", [], name: "dept")]
  saved = catalog_of(nights).save()
  loaded = load(saved, [("dept", "tools")])
  expect loaded.periods("tools/saw") == [period(none, 1, 2)] and loaded.periods("garden/hose") == []
  expect loaded.save() == saved
}

type Department = garden | tools | toys

test "a history is saved just when each name has one test, and then loads with the same absences" (
  nights: List<(Department, Department)>,
) {
  var catalog = Catalog.new(sku_of, has_same_price)
  var firsts = Map<Str, Str>(), clashes = Map<Str, Int>()
  for time, (name, covered) in nights {
    catalog.add(named(time, covered.name, [], name: name.name))
    if firsts.get_or_insert(name.name, covered.name) != covered.name {
      _ = clashes.get_or_insert(name.name, time)
    }

    if clashes.is_empty() {
      loaded = load(catalog.save(), firsts.map((given, first) => (given, first)))
      for sku in ["garden/hose", "tools/saw", "toys/kite"] {
        expect loaded.periods(sku) == catalog.periods(sku)
      }
    } else {
      expect catalog.save() fails :ambiguous_scope(given, first) and clashes.get(given) == first
    }
  }
}

fn is_in_garden(sku: Text) -> Bool { is_in_department(sku, "garden") }

test "two functions are two tests, even if they cover the same keys" {
  other: Listing = Snapshot { time: 2, items: [], scope: :named("dept", is_in_garden) }
  catalog = catalog_of([named(1, "garden", [], name: "dept"), other])
  expect catalog.save() fails :ambiguous_scope("dept", 2)
}

fn is_longer(sku: Text, limit: F64) -> Bool { F64(sku.size) > limit }

test "a test that was given a NaN can be saved, but isn't the same as any other" {
  first: Listing = Snapshot { time: 1, items: [], scope: :named("long", is_longer(_, 0.0 / 0.0)) }
  _ = catalog_of([first]).save()
  expect catalog_of([first, Snapshot { ..first, time: 2 }]).save() fails :ambiguous_scope("long", 2)
}

test "what was settled for the newest time is still settled after loading" {
  nights = [full(1, [saw(500)]), full(2, [saw(501)])]
  saved = histories.condense(nights, sku_of, is_within_one).save()
  var catalog = Catalog.load(saved, sku_of, is_within_one)
  expect catalog.add(full(2, [saw(502)])) fails :conflict("tools/saw", 2)

  catalog.add(full(3, [saw(502)]))
  expect catalog.periods("tools/saw") == [period(saw(500), 1, 2), period(saw(502), 3, 3)]
}

test "a sameness test is refused only if it calls two neighbors the same" {
  together = catalog_of([full(1, [saw(500)]), full(2, [saw(501)])]).save()
  expect Catalog.load(together, sku_of, is_within_one) fails :unchanged("tools/saw", 2)

  apart = catalog_of([full(1, [saw(500)]), full(2, []), full(3, [saw(501)])]).save()
  expect Catalog.load(apart, sku_of, is_within_one).periods("tools/saw")
    == [period(saw(500), 1, 1), period(none, 2, 2), period(saw(501), 3, 3)]
}

test "a key function is refused if it gives any kept item a different key" {
  saved = catalog_of([full(1, [saw(500)]), full(2, [saw(501)])]).save()
  expect Catalog.load(saved, sku_in_capitals, has_same_price) fails :wrong_key("tools/saw")
  expect Catalog.load(saved, sku_unless_dear, has_same_price) fails :wrong_key("tools/saw")
}

test "a save that's cut short, added to or changed in any one byte is refused" {
  saved = four_nights().save()
  scopes = [("garden", "garden")]
  for size in 0..saved.size { expect load(saved[..size], scopes) fails :damaged(_) }
  expect load(concat([saved, " "]), scopes) fails :damaged(:wrong_size)

  for at in 0..saved.size {
    for bits in 1..=255 {
      var changed = copy saved
      changed[at] ^= u8(bits)
      expect load(changed, scopes) fails :damaged(_)
    }
  }
}

test "an empty history saves and loads" {
  catalog = load(Catalog.new(sku_of, has_same_price).save())
  expect catalog.keys() == [] and catalog.latest is none
}

test "a key that was only ever absent keeps its period, and its place among the keys" {
  var catalog = load(catalog_of([spot_check(7, ["tools/saw"], [])]).save())
  expect catalog.keys() == [] and catalog.periods("tools/saw") == [period(none, 7, 7)]
  expect catalog.add(full(6, [])) fails :out_of_order(6, 7)

  both = full(8, [hose(9), saw(20)])
  catalog.add(both)
  expect catalog.keys() == catalog_of([spot_check(7, ["tools/saw"], []), both]).keys()
}

test "a refusal to save or load says what's wrong" {
  not_saved: List<SaveRefusal<Int>> = [
    :unnamed_scope(2),
    :ambiguous_scope("dept", 3),
    :too_deep,
    :lossy(:unreadable),
    :lossy(:wrong_key),
    :lossy(:unchanged(2)),
    :lossy(:altered_key_or_time),
  ]
  expect not_saved.map(refusal => "{refusal}") == [
    "the snapshot at 2 has a scope with no name, which can't be saved",
    `the snapshot at 3 has a different test for the scope "dept" than an earlier one`,
    "the history holds a value that's nested too deeply to be saved",
    "the history holds a value that couldn't be read back once it was saved",
    "an item's key depends on something that isn't saved",
    "a change at 2 is only in something that isn't saved",
    "a key or a time would be a different one once it was saved",
  ]

  not_loaded: List<LoadRefusal<Text, Int>> = [
    :damaged(:no_signature),
    :later_version(2),
    :missing_scope("garden"),
    :wrong_key("tools/saw"),
    :unchanged("tools/saw", 2),
  ]

  expect not_loaded.map(refusal => "{refusal}") == [
    "these bytes aren't a saved history",
    "the history was saved in version 2 of the format, and this reads 1",
    `no test was given for the scope "garden"`,
    "the key function gives a different key to an item saved under tools/saw",
    "the sameness test sees no change in tools/saw at 2",
  ]
}
