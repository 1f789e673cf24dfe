#!/bin/sh
# Adds the package to a new project, which can fail though all is proved here (see savable.stet).
# Its program never saves, and corrects an item that can't be written as bytes.
# Its correction has an effect, which mustn't stop its own proof.
set -eu
package=$PWD
folder=$(mktemp -d)
trap 'rm -rf "$folder"' EXIT

stet new "$folder/user" tool empty
cd "$folder/user"
rm -f src/*.tests
stet add "$package" you/histories

cat > src/main.stet <<'END'
must not panic

import you/histories { Snapshot }

type Product { sku: Text, price: Int = 20 }

fn sku_of(product: Product) -> Text { product.sku }
fn is_same(a: Product, b: Product) -> Bool { a == b }

fn main() {
  night = Snapshot<Text, Product, Int> { time: 1, items: [Product { sku: "saw" }], scope: :everything }
  var history = histories.condense([night], sku_of, is_same)
  var old_price = 0
  history.correct((product, _) => {
    old_price = product.price
    Product { ..product, price: 2000 }
  })

  if history.at("saw", 1) is :present(saw) {
    Console.print("{history.keys().join(" ")} {old_price} {saw.price}")
  }
}
END

test "$(stet run)" = "saw 20 2000"
stet prove
