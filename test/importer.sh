#!/bin/sh
# Adds the package to a new project, which can fail though all is proved here (see savable.stet).
# Its program never saves, and has an item that can't be written as bytes.
set -eu
package=$PWD
folder=$(mktemp -d)
trap 'rm -rf "$folder"' EXIT

stet new "$folder/user" tool empty
cd "$folder/user"
rm -f src/*.tests
stet add "$package" you/histories

cat > src/main.stet <<'END'
import you/histories { Snapshot }

type Product { sku: Text }

fn sku_of(product: Product) -> Text { product.sku }
fn is_same(a: Product, b: Product) -> Bool { a == b }

fn main() {
  night = Snapshot<Text, Product, Int> { time: 1, items: [Product { sku: "saw" }], scope: :everything }
  Console.print(histories.condense([night], sku_of, is_same).keys().join(" "))
}
END

test "$(stet run)" = saw
