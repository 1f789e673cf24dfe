#!/bin/sh
# Adds the package to a new project, which can fail though all is proved here (see savable.stet).
# Its program never saves, and corrects an item that can't be written as bytes.
set -eu
package=$PWD
folder=$(mktemp -d)
trap 'rm -rf "$folder"' EXIT

stet new "$folder/user" tool empty
cd "$folder/user"
rm -f src/*.tests
stet add "$package" you/histories

cat > src/main.stet <<'END'
import you/histories { Snapshot }

type Product { sku: Text, price: Int = 20 }

fn sku_of(product: Product) -> Text { product.sku }
fn is_same(a: Product, b: Product) -> Bool { a == b }

fn main() {
  night = Snapshot<Text, Product, Int> { time: 1, items: [Product { sku: "saw" }], scope: :everything }
  var history = histories.condense([night], sku_of, is_same)
  history.correct((product, _) => Product { ..product, price: product.price * 100 })
  :present(saw) = history.at("saw", 1) else panic("the saw was listed")
  Console.print("{history.keys().join(" ")} {saw.price}")
}
END

test "$(stet run)" = "saw 2000"
