# histories
This Stet package turns dated listings, such as a catalog that was saved every night, into each item's history: the periods during which it stayed the same. A listing may be full or partial. The history never guesses when something changed. It gives the last time that the old state was seen, and the first time that the new one was.

Add it to your project with `stet add PATH/TO/THIS/FOLDER you/histories`. Each Stet example here is a whole program.

## Making a history
Give `condense` your snapshots, in any order, with a function that returns an item's key and a test of whether two items are the same.

```stet
import you/histories { Snapshot }

data Product { sku: Text, dollars: Int }

fn sku_of(product: Product) -> Text { product.sku }
fn has_same_price(kept: Product, new: Product) -> Bool { kept.dollars == new.dollars }
fn is_in_department(sku: Text, prefix: Str) -> Bool { sku.starts_with(prefix) }
fn saw(dollars: Int) -> Product { Product { sku: "tools/saw", dollars } }

fn main() {
  snapshots: List<Snapshot<Text, Product, Int>> = [
    Snapshot { time: 1, items: [saw(20)], scope: :everything },
    Snapshot { time: 2, items: [saw(20)], scope: :everything },
    Snapshot { time: 3, items: [], scope: :matching(is_in_department(_, "garden/")) },
    Snapshot { time: 4, items: [saw(24)], scope: :everything },
  ]

  history = histories.condense(snapshots, sku_of, has_same_price)
  for period in history.periods("tools/saw") {
    state = if period.item is some(product) { "${product.dollars}" } else { "absent" }
    Console.print("{state} from night {period.first_seen} to night {period.last_seen}")
  }
}
```
```text
$20 from night 1 to night 2
$24 from night 4 to night 4
```
Night 3 only covered the garden, so the saw's state that night is unknown. [demo/main.stet](demo/main.stet) is a longer program, which prints each product's changes.

To take one snapshot at a time, start with `History<K, Item, Time>.new(key_of, is_same)`, and call `add` in order of time. A time can be a `Date`, a `Moment`, an `Int` or any other ordered type without floats. The history stores your functions, so they can't be closures.

**A scope** says which keys a snapshot would have listed if they'd been there. It's `:everything`, `:keys(set)`, `:matching(function)` or `:named(name, function)`, which is like `:matching` but can be saved. If leaving an item out shows nothing, as in search results, use `:keys(Set())`.

**A period keeps its first item,** and each later sighting is compared with that one. So your test may have a tolerance, and small changes that add up still begin a new period.

**A snapshot can be refused.** `add` fails with `:out_of_order(time, latest)` if it's older than `history.latest`. Both `add` and `condense` fail with `:conflict(key, time)` if a key has two states at one time. Snapshots may share a time or list a key twice, as long as they agree, and then the first listing that's a change begins the period.

## Reading it
| Call | What it returns |
|-|-|
| `keys()` | Every key that was ever listed. |
| `periods(key)` | Each `Period { item, first_seen, last_seen }`, oldest first. `item` is none while the key was absent. |
| `boundaries(key)` | Each `Boundary { change, old_last_seen, new_first_seen }`. The change is `:appeared(item)`, `:changed(before, after)`, `:disappeared(item)` or `:returned(before, after)`. `old_last_seen` is none if nothing covered the key before it appeared. |
| `at(key, time)` | `:present(item)` or `:absent` inside a period. Anywhere else it's `:unknown(before, after)`, with the periods on either side, if there are any. |
| `all_at(time)` | A Map with that reading for each of `keys()`. |

## Saving and loading
`save` returns the history as bytes, and `load` gives it back. Your records have to say `is Bytes`, and generic code asks for `histories.Savable`. Functions can't be saved, so you pass them to `load` again, with a test for each scope's name that the history has ever used.

```stet
import bytes { Bytes }
import you/histories { History, Snapshot }

data Product is Bytes { sku: Text, dollars: Int }
type Catalog = History<Text, Product, Int>

fn sku_of(product: Product) -> Text { product.sku }
fn has_same_price(kept: Product, new: Product) -> Bool { kept.dollars == new.dollars }
fn is_garden(sku: Text) -> Bool { sku.starts_with("garden/") }

fn main() {
  var yesterday = Catalog.new(sku_of, has_same_price)
  yesterday.add(Snapshot { time: 1, items: [], scope: :named("garden", is_garden) })
  saved = yesterday.save()

  var today = Catalog.load(saved, sku_of, has_same_price, Map.of_pairs([("garden", is_garden)]))
  hose = Product { sku: "garden/hose", dollars: 9 }
  today.add(Snapshot { time: 2, items: [hose], scope: :everything })
  if today.at("garden/hose", 1) is :absent { Console.print("The hose wasn't there on night 1.") }
}
```
```text
The hose wasn't there on night 1.
```
`save` only returns bytes that load, and `load` never repairs a history or returns part of one. Their refusals are listed [below](#refusals-to-save-or-load), and [FORMAT.md](FORMAT.md) describes the bytes.

### A nightly job
[demo/nightly.stet](demo/nightly.stet) is a job for you to copy. It adds the listing in tonight.json to the history in catalog.history, and only throws the listing away once that's saved. It changes files in its folder, so your package.stet has to say `may edit .`, which `stet needs --fix` adds. With this folder's full path in `$HISTORIES`, these commands set it up and run its first night:

```sh
stet new job tool empty
cd job
stet add "$HISTORIES" you/histories
sed 's|^import histories|import you/histories|' "$HISTORIES/demo/nightly.stet" > src/main.stet
stet needs --fix
echo '{"date": "2026-03-01", "is_garden_only": false,
  "products": [{"sku": "tools/saw", "dollars": 20}]}' > tonight.json
stet run
```
Have your download write to another name, and then rename that to tonight.json. It may do so during a run, and two jobs at once take turns.

The job first moves its listing to waiting-1.json, or to the next number, where it stays if the run fails or is killed. Each run adds the waiting listings in the order they came. It refuses one that it can't read or add, or that's dated after tomorrow in UTC. It then says which, goes on to the next, and exits with 1.

**Deal with a refused listing before the next night is added.** Every run tries it again, but once a later night is in the history, even a mended listing is out of order, and you can only remove it. One that's dated too far ahead is added as soon as its date is tomorrow, and then shuts out any earlier listing.

## Correcting it
`correct` replaces every kept item with what your correction returns, given that item and the start of its period. Neighbors that become the same are joined, and keep the first one's item. Later snapshots are compared with the corrected items, and aren't corrected themselves.

```stet
import you/histories { History, Snapshot }

data Product { sku: Text, dollars: Int }

fn sku_of(product: Product) -> Text { product.sku }
fn has_same_price(kept: Product, new: Product) -> Bool { kept.dollars == new.dollars }
fn saw(dollars: Int) -> Product { Product { sku: "tools/saw", dollars } }

fn main() {
  var history = History<Text, Product, Int>.new(sku_of, has_same_price)
  history.add(Snapshot { time: 1, items: [saw(20)], scope: :everything })
  history.add(Snapshot { time: 2, items: [saw(24)], scope: :everything })

  // The prices that were first seen on night 2 had $4 of postage in them.
  history.correct((product, first_seen) => {
    if first_seen == 2 { Product { ..product, dollars: product.dollars - 4 } } else { product }
  })

  for period in history.periods("tools/saw") {
    product = period.item else continue
    Console.print("${product.dollars} from night {period.first_seen} to night {period.last_seen}")
  }
}
```
```text
$20 from night 1 to night 2
```
If any item would get another key, `correct` fails with `:moves_item(key, first_seen)`.

## What's proved
**Making a history**
- Reading at a snapshot's time gives each item that it listed, or one that your test calls the same, and `:absent` for every other key in its scope. Later snapshots don't change that.
- A snapshot leaves alone every key that's outside its scope and isn't listed.
- One key's periods never overlap, and no two neighbors are the same by your test.
- Every period begins and ends at a snapshot that saw its state. It keeps the very item that was the key's first change in the snapshot that began it.
- `add` refuses a snapshot exactly when it's older than the newest, when a sighting differs from what an earlier call settled for that time, or when a repeat of a key differs from that key's first change. The refusal names the two times, or such a key and the time, and nothing is changed.
- `condense` accepts snapshots that agree, in any order, and a refusal names a key and a time at which they don't. At a new time, `add` also accepts a snapshot whose listings agree. Agreeing means that no key is both listed and found absent at one time, and that where a key is listed more than once at a time, your test calls each listing the same as all of them, itself included.

**Reading**
- A reading is `:unknown` exactly when its time is in none of the key's periods, and it then holds the nearest period on each side.
- Each period, apart from an absence that comes first, has one boundary, with the right kind, items and times. Between those times the key reads as `:unknown`, and no snapshot listed or covered it.
- `keys` gives just the keys that were ever listed, once each, and `all_at` gives what `at` does for each. `latest` is the newest snapshot's time.

**Saving and loading**
- Given the same types and functions, a save loads as the very same history, down to the order of its keys. So it never shows an absence that wasn't there.
- A save that's cut short, has anything added at its end or has any one byte changed is refused as damaged. `load` gives `:later_version` exactly for an intact save of a later version.
- Whatever the bytes and functions, a history that loads has no periods that overlap, run backward or end after `latest`, no unchanged neighbors, and no item under another's key. `load` checks that on every call, and the checks are proved to be enough.
- `save` never succeeds with an unnamed scope, or with one name for two tests. It only gives those two refusals in those cases, and with the right name and time.

**Correcting**
- Wherever a key read as present, it reads as the kept item corrected, or as one that your test calls the same. It reads as absent just where it did before.
- Every period begins where an old one began, with that one's item corrected, and ends where an old one ended. The keys, `latest`, your functions and the past scopes don't change.
- A correction is refused exactly when it would give some item another key. The refusal names such an item, and nothing is changed.

**Where the proofs stop**
- They're checked with Ints for keys, items and times, and hold for any key, sameness and scope functions, and any correction that has no effects. With other types a part of an item may not be saved, and `save` checks on every call that its bytes load with the same keys and times.
- They're about calls that return, so they don't rule out a panic. Indexes are proved to be in range, except in `correct`, though `stet add` still counts some as guards that could panic.
- They trust the standard library's claims, some of which are only assumed. Those about loading also assume that two Maps with the same entries in the same order are the same, and that two scope tests that are `==` are the same.

## What's only tested
Examples, a plain model in tests/model.tests and a year of nights in test/year.stet check these:
- The package works with other types of keys, items and times.
- Where several snapshots share a time, `condense` keeps the change from the first one given.
- A history remembers each scope's name, or its lack of one.
- `save` accepts every history that its refusals don't cover, gives `:too_deep` and `:lossy` when it should, and writes the format's exact bytes, the same each time.
- `load` gives the right refusal for intact bytes of this version.
- A correction is called once for each kept item, and the history then goes on like one made from corrected listings.
- Keys keep their order, refusals are worded as they should be, and a save is small and quick.
- The nightly job loses no listing to a download, a second job, a kill, a power loss or a failing disk, and refuses the right dates.

## Refusals to save or load
Every refusal in the package prints as a sentence. Stet doesn't print an optional, so with such a key call `describe(show_key)` on a `LoadRefusal` or a `CorrectionRefusal`.

A history that `save` refuses can still be read, added to and corrected. Where several refusals apply, you get one of them.

| `SaveRefusal` | When |
|-|-|
| `:unnamed_scope(time)` | A scope was `:matching`. The time is the earliest such snapshot's. |
| `:ambiguous_scope(name, time)` | That name was used for two tests. The time is that of the first snapshot whose test differs from the name's first. |
| `:too_deep` | A `json.Tree` is over 100 levels deep, or a value of a recursive type passes the 256 levels that Stet's format can read. |
| `:lossy(loss)` | Something that isn't saved, such as a field that you `skip`, is needed. Without it, two neighbors would be the same (`:unchanged(time)`), an item would have another key (`:wrong_key`), a key or a time would come back as another (`:altered_key_or_time`), or a value wouldn't be valid for its type (`:unreadable`). |

| `LoadRefusal` | When |
|-|-|
| `:damaged(damage)` | The bytes aren't a save (`:no_signature`), were cut or added to (`:wrong_size`), or were changed (usually `:wrong_checksum`). Or they're intact, but don't hold your types (`:unreadable`), or have times out of order or a key with no periods (`:inconsistent`). |
| `:later_version(version)` | It's an intact save in a later version of the format. |
| `:missing_scope(name)` | You gave no test for that name. Names that the history never used are ignored. |
| `:wrong_key(saved_key)` | Your key function gives a kept item a different key. |
| `:unchanged(key, time)` | Your test calls two neighbors the same. Here and in a loss, the time is the later one's start. |

## Rare limits
**Snapshots**
- A change that came and went between two snapshots doesn't show.
- A snapshot can't be taken back, and one with a mistyped future date shuts out all older ones, so earlier saves are worth keeping.
- A scope tests keys, since a missing item can't be looked at. If you list by a category that isn't in the SKU, make the key `(category, sku)`, so that a move is a disappearance and an appearance. Or pass the category's SKUs as a set, including those that may have gone.
- `add` can't go back on an earlier call. With 500 kept and a tolerance of 1, a call that lists 501 extends the period, so another that lists 502 at the same time is refused. Put such listings in one snapshot, or use `condense`.
- A download can replace a tonight.json that no run of the nightly job has moved yet.

**Corrections**
- A correction can't bring back a change that your test passed over, or part periods that were joined. Nor does it reach an earlier save, so if you remove something private, replace those too.
- With a tolerance, joining can leave a reading further than that from what was listed, even on a night whose item you didn't alter. Each further correction can add to the difference.

**Saves**
- A field of an item that you `skip` loads as its default. To change a type that you've saved, see `stet doc SCHEMAS`.
- A save doesn't load if a looser test, or dropping a field, makes two neighbors the same. First join them by a correction in the old program, and save again.
- `load` can't detect other changes to your functions, or tell apart types that are written alike, such as a `Date` and an `Int`. Every snapshot of a name gets the test that you supply, so give a changed scope a new name, and keep the old one's test.
- Two scope tests count as one if they're the same function with given values that are `==`. So 0.0 is like -0.0, a Set's order doesn't matter, and a NaN is like nothing.
- The checksum shows accidents, and doesn't stop someone from forging a save.

**Time and memory**
- A history holds one item for each period. In test/year.stet, 365 nights of 100,000 products make 1.8 million periods in 10 to 20 seconds and 300 MB. Their save is 70 MB, against 1 GB of listings. Loading it, adding a night and saving takes about a second, and correcting every price about 0.2 seconds.
- `save` briefly needs over twice the history's memory, and `correct` needs room for both the old periods and the new.
- Unless its scope is `:keys`, `add` looks at every key that the history has ever had. So if keys keep coming and going, the time grows with the square of the number of snapshots. A year of 10,000 products took 0.2 seconds with none replaced, and 25 with a fifth replaced each night.
- A new key is tested against earlier scope functions, so for very many small snapshots, use `:keys` from the start. After a year of named ones every five minutes, the first full listing of 100,000 products took 28 seconds to add.
