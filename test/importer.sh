#!/bin/sh
# Adds the package to a new project, which can fail though all is proved here (see savable.stet).
# Its program never saves, and corrects an item that can't be written as bytes.
# Its correction has an effect, which mustn't stop its own proof.
set -eu
package=$PWD
folder=$(mktemp -d)
trap 'rm -rf "$folder"' EXIT

stet new "$folder/user" tool empty
cd "$folder/user"
rm -f src/*.tests
stet add "$package" you/histories

cat > src/main.stet <<'END'
must not panic

import you/histories { Snapshot }

type Product { sku: Text, price: Int = 20 }

fn sku_of(product: Product) -> Text { product.sku }
fn is_same(a: Product, b: Product) -> Bool { a == b }

fn main() {
  night = Snapshot<Text, Product, Int> { time: 1, items: [Product { sku: "saw" }], scope: :everything }
  var history = histories.condense([night], sku_of, is_same)
  var old_price = 0
  history.correct((product, _) => {
    old_price = product.price
    Product { ..product, price: 2000 }
  })

  if history.at("saw", 1) is :present(saw) {
    Console.print("{history.keys().join(" ")} {old_price} {saw.price}")
  }
}
END

test "$(stet run)" = "saw 20 2000"
stet prove

# A program that saves can rule out panics too, even if its items lose a field on the way.
cat > src/main.stet <<'END'
must not panic

import bytes { Bytes }
import you/histories { Snapshot }

data Product { sku: Text, views: Int = 0 }
Product is Bytes { skip views }

fn sku_of(product: Product) -> Text { product.sku }
fn is_same(a: Product, b: Product) -> Bool { a == b }
fn is_in_department(sku: Text, prefix: Str) -> Bool { sku.starts_with(prefix) }

fn night(time: Int, views: Int) -> Snapshot<Text, Product, Int> {
  Snapshot { time, items: [Product { sku: "saw", views }], scope: :named("s", is_in_department(_, "s")) }
}

fn main() {
  history = histories.condense([night(1, 1), night(2, 2)], sku_of, is_same)
  _ = history.save() catch refusal { Console.print("{refusal}") }
}
END

test "$(stet run)" = "a change at 2 is only in something that isn't saved"
stet prove
