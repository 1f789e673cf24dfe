// Saves histories whose types don't always read back as they were written.
import bytes { Bytes }
import histories { History, Period, Snapshot }
import ./helpers {
  Catalog, Listing, Product, catalog_of, full, has_same_price, is_equal, load, period, saw, sku_of,
}

fn sku_and_views(product: Product) -> Text { "{product.sku}/{product.views}" }

// Lists one product on each night, from night 1.
fn one_a_night(products: [Product]) -> List<Listing> {
  List.filled_by(products.size, at => full(at + 1, [products[at]]))
}

test "a history isn't saved if only a skipped field parts two periods, but can still be added to" {
  var catalog = catalog_of(one_a_night([saw(20, views: 1), saw(20, views: 2)]), is_equal)
  expect catalog.save() fails :lossy(:unchanged(2))
  expect catalog.periods("tools/saw")
    == [period(saw(20, views: 1), 1, 1), period(saw(20, views: 2), 2, 2)]

  catalog.add(full(3, [saw(20, views: 2)]))
  expect catalog.latest == 3
}

test "such a history is saved once a correction has cleared the skipped field" {
  var catalog = catalog_of(one_a_night([saw(20, views: 1), saw(20, views: 2)]), is_equal)
  expect catalog.save() fails :lossy(:unchanged(2))

  catalog.correct((product, _) => Product { ..product, views: 0 })
  expect Catalog.load(catalog.save(), sku_of, is_equal).periods("tools/saw")
    == [period(saw(20), 1, 2)]
}

test "a skipped field is just left out if the save loads without it" {
  changed = catalog_of(one_a_night([saw(20, views: 1), saw(24, views: 2)]), is_equal).save()
  expect Catalog.load(changed, sku_of, is_equal).periods("tools/saw")
    == [period(saw(20), 1, 1), period(saw(24), 2, 2)]

  unchanged = catalog_of(one_a_night([saw(20, views: 1), saw(20, views: 2)])).save()
  expect load(unchanged).periods("tools/saw") == [period(saw(20), 1, 2)]
}

test "a key that reads a skipped field is only saved if the field has its default" {
  viewed = catalog_of([full(1, [saw(20, views: 1)])], key_of: sku_and_views)
  expect viewed.save() fails :lossy(:wrong_key)

  saved = catalog_of([full(1, [saw(20, views: 0)])], key_of: sku_and_views).save()
  expect Catalog.load(saved, sku_and_views, has_same_price).periods("tools/saw/0")
    == [period(saw(20), 1, 1)]
}

type Few = Int where 0 <= it <= 2

fn has_no_more_views(kept: Product, new: Product) -> Bool { new.views <= kept.views }
fn has_more_views(kept: Product, new: Product) -> Bool { new.views > kept.views }

fn without_views(periods: [Period<Product, Int>]) -> List<Period<Product, Int>> {
  periods.map(found => Period {
    ..found,
    item: found.item.map(item => Product { ..item, views: 0 }),
  })
}

test "whatever the functions read, a history is saved just when it's a history without its views" (
  nights: List<(Few, Few, Few)>,
) {
  key_of: fn(Product) -> Text = each(sku_of, sku_and_views)
  is_same: fn(Product, Product) -> Bool =
    each(is_equal, has_same_price, has_no_more_views, has_more_views)
  products = nights.map(((sku, price, views)) => Product { sku: "{sku}", price, views })
  catalog = catalog_of(one_a_night(products), is_same, key_of)

  var keeps_rules = true
  for key in catalog.keys() {
    var before: Product? = none
    for found in without_views(catalog.periods(key)) {
      if found.item is some(item)
          and (key_of(item) != key or (before is some(kept) and is_same(kept, item))) {
        keeps_rules = false
      }

      before = found.item
    }
  }

  if keeps_rules {
    loaded = Catalog.load(catalog.save(), key_of, is_same)
    expect loaded.keys() == catalog.keys()
    for key in catalog.keys() {
      expect loaded.periods(key) == without_views(catalog.periods(key))
    }
  } else {
    expect catalog.save() fails :lossy(:wrong_key | :unchanged(_))
  }
}

data Sales { sold: Int, views: Int = 0 } where sold <= views
Sales is Bytes { skip views }

fn key_of_sales(_sales: Sales) -> Int { 0 }
fn is_same_sales(a: Sales, b: Sales) -> Bool { a == b }

fn history_of_sales(sales: Sales) -> History<Int, Sales, Int> {
  histories.condense(
    [Snapshot { time: 1, items: [sales], scope: :everything }],
    key_of_sales,
    is_same_sales,
  )
}

test "an item isn't saved if its type's rule needs a skipped field" {
  expect history_of_sales(Sales { sold: 1, views: 2 }).save() fails :lossy(:unreadable)
  _ = history_of_sales(Sales { sold: 0, views: 2 }).save()
}

// A key that's saved in small letters.
data Code is Bytes { text: Text }

Code is StandIn {
  fn stand_in(self) -> Text { @text.lower_ascii() }
  fn from_stand_in(take text: Text) -> Code? { Code { text } }
}

// A time that's saved without its hour.
data Visit is Ordered { day: Int, hour: Int = 0 }
Visit is Bytes { skip hour }

type Register = History<Code, Text, Visit>

fn code_of(text: Text) -> Code { Code { text } }
fn is_same_text(a: Text, b: Text) -> Bool { a == b }

test "a history isn't saved if an absence would move to another key" {
  var register = Register.new(code_of, is_same_text)
  register.add(Snapshot {
    time: Visit { day: 1 },
    items: [],
    scope: :keys(Set.of([code_of("SAW")])),
  })

  expect register.at(code_of("saw"), Visit { day: 1 }) is :unknown(_, _)
  expect register.save() fails :lossy(:altered_key_or_time)
}

test "a history isn't saved if an absence would move to another time" {
  var register = Register.new(code_of, is_same_text)
  register.add(Snapshot { time: Visit { day: 1, hour: 5 }, items: [], scope: :everything })
  expect register.at(code_of("saw"), Visit { day: 1 }) is :unknown(_, _)
  expect register.save() fails :lossy(:altered_key_or_time)
}

type Spelling = small | capital | other
type Portion = whole | only(Spelling) | nothing

fn text_of(spelling: Spelling) -> Text {
  match spelling {
    :small => "saw"
    :capital => "SAW"
    :other => "hose"
  }
}

test "whatever its keys and times lose, a history that's saved reads the same everywhere" (
  visits: [(Few, Bool, Spelling?, Portion); 3],
) {
  var register = Register.new(code_of, is_same_text), has_loss = false
  for (day, is_late, listed, portion) in visits.sorted_by(visit => (visit.0, visit.1)) {
    register.add(Snapshot {
      time: Visit { day, hour: if is_late { 1 } else { 0 } },
      items: if listed is some(spelling) { [text_of(spelling)] } else { [] },
      scope: match portion {
        :whole => :everything
        :only(spelling) => :keys(Set.of([code_of(text_of(spelling))]))
        :nothing => :keys(Set())
      },
    }) catch :conflict(_, _) {
      continue
    }

    has_loss = has_loss or is_late or listed is some(:capital) or portion is :only(:capital)
    saved = register.save() catch refusal {
      expect has_loss and refusal is :lossy(_)
      continue
    }

    loaded = Register.load(saved, code_of, is_same_text)
    expect loaded.latest == register.latest
    for spelling in Spelling.all {
      code = code_of(text_of(spelling))
      expect loaded.periods(code) == register.periods(code)
    }
  }
}
