// Saves histories whose items hold JSON, which Stet writes at any depth but can't always read back.
import bytes { Bytes }
import histories { History, Snapshot }
import json

data Product is Bytes { sku: Text, dollars: Int, details: json.Tree }

type Catalog = History<Text, Product, Int>

fn sku_of(product: Product) -> Text { product.sku }
fn has_same_price(a: Product, b: Product) -> Bool { a.dollars == b.dollars }

fn null_in_lists(depth: Int) -> json.Tree {
  var tree: json.Tree = :null
  for _ in 0..depth { tree = :list([tree]) }
  tree
}

fn saw(depth: Int) -> Product {
  Product { sku: "tools/saw", dollars: 20, details: null_in_lists(depth) }
}

fn catalog_of(product: Product) -> Catalog {
  histories.condense(
    [Snapshot { time: 1, items: [product], scope: :everything }],
    sku_of,
    has_same_price,
  )
}

test "JSON that's 100 lists deep is saved, and isn't while a correction makes it deeper" {
  var catalog = catalog_of(saw(100))
  saved = catalog.save()
  expect Catalog.load(saved, sku_of, has_same_price).at("tools/saw", 1) == :present(saw(100))

  catalog.correct((product, _) => Product { ..product, details: :list([product.details]) })
  expect catalog.save() fails :too_deep

  catalog.correct((product, _) => {
    :list(items) = product.details else panic("it was put in a list")
    Product { ..product, details: items[0] }
  })

  expect catalog.save() == saved
}

test "JSON that's deeper than that is refused as too deep" {
  expect catalog_of(saw(each(101, 300, 2000))).save() fails :too_deep
}

type Depth = Int where 98 <= it <= 103

// The places where an item might keep its JSON.
type Holder = plain(json.Tree) | listed(List<json.Tree?>) | by_name(Map<Text, json.Tree>)

// Raw JSON reads back at any depth. A record with sales doesn't, since its views are lost.
data Record { id: Int, holder: Holder, raw: json.RawJson, sold: Int = 0, views: Int = 0 }
  where sold <= views

Record is Bytes { skip views }

fn id_of(record: Record) -> Int { record.id }
fn is_never_same(_kept: Record, _new: Record) -> Bool { false }

// Each level is a list or an object, and also holds a text that only looks like more levels.
fn nested(depth: Int, are_lists: [Bool; 3]) -> json.Tree {
  var tree: json.Tree = :null
  for level in 0..depth {
    text = json.from_text(`"[\{`)
    tree = if are_lists[level % 3] {
      :list([text, tree])
    } else {
      json.from_members([("a", text), ("b", tree)])
    }
  }

  tree
}

test "a history is refused as too deep just when it has JSON that can't be read back" (
  nights: [(Bool, Depth, Depth); 2],
  are_lists: [Bool; 3],
  has_sales: Bool,
) {
  var records = List<Record>()
  place = each(0..3)
  for (is_other, depth, raw_depth) in nights {
    tree = nested(depth, are_lists)
    holders: List<Holder> = [
      :plain(tree),
      :listed([none, tree]),
      :by_name(Map.of_pairs([("x", tree)])),
    ]
    raw = json.encode_raw(nested(raw_depth, are_lists))
    records.push(Record { id: if is_other { 1 } else { 0 }, holder: holders[place], raw })
  }

  if has_sales {
    records.push(Record {
      id: 0,
      holder: :plain(:null),
      raw: json.encode_raw(0),
      sold: 1,
      views: 1,
    })
  }

  var history = History<Int, Record, Int>.new(id_of, is_never_same)
  for time, record in records {
    history.add(Snapshot { time, items: [record], scope: :everything })
  }

  if nights.any(((_, depth, _)) => depth > 100) {
    expect history.save() fails :too_deep
  } else if has_sales {
    expect history.save() fails :lossy(:unreadable)
  } else {
    expect History<Int, Record, Int>.load(history.save(), id_of, is_never_same) == history
  }
}
