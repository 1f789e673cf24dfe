// Saves histories whose items hold JSON, which Stet writes at any depth but can't always read back.
import bytes { Bytes }
import histories { History, Snapshot }
import json

data Product is Bytes { sku: Text, dollars: Int, details: json.Tree }

type Catalog = History<Text, Product, Int>

fn sku_of(product: Product) -> Text { product.sku }
fn has_same_price(a: Product, b: Product) -> Bool { a.dollars == b.dollars }

fn null_in_lists(depth: Int) -> json.Tree {
  var tree: json.Tree = :null
  for _ in 0..depth { tree = :list([tree]) }
  tree
}

fn saw(depth: Int) -> Product {
  Product { sku: "tools/saw", dollars: 20, details: null_in_lists(depth) }
}

fn catalog_of(product: Product) -> Catalog {
  histories.condense(
    [Snapshot { time: 1, items: [product], scope: :everything }],
    sku_of,
    has_same_price,
  )
}

test "JSON that's 100 lists deep is saved, and isn't while a correction makes it deeper" {
  var catalog = catalog_of(saw(100))
  saved = catalog.save()
  expect Catalog.load(saved, sku_of, has_same_price).at("tools/saw", 1) == :present(saw(100))

  catalog.correct((product, _) => Product { ..product, details: :list([product.details]) })
  expect catalog.save() fails :too_deep

  catalog.correct((product, _) => {
    :list(items) = product.details else panic("it was put in a list")
    Product { ..product, details: items[0] }
  })

  expect catalog.save() == saved
}

test "JSON that's deeper than that is refused as too deep" {
  expect catalog_of(saw(each(101, 300, 2000))).save() fails :too_deep
}
