# histories
A Stet package that condenses dated listings, such as a catalog that was saved every night, into the periods during which each item stayed the same. A listing may be full or partial. The history doesn't guess when a change happened: each boundary has the last time the old state was seen and the first time the new one was.

Add it to your project with `stet add PATH/TO/THIS/FOLDER you/histories`.

```stet
import you/histories { Snapshot }

data Product { sku: Text, dollars: Int }

fn sku_of(product: Product) -> Text { product.sku }
fn has_same_price(kept: Product, new: Product) -> Bool { kept.dollars == new.dollars }
fn is_in_department(sku: Text, prefix: Str) -> Bool { sku.starts_with(prefix) }
fn saw(dollars: Int) -> Product { Product { sku: "tools/saw", dollars } }

fn main() {
  snapshots: List<Snapshot<Text, Product, Int>> = [
    Snapshot { time: 1, items: [saw(20)], scope: :everything },
    Snapshot { time: 2, items: [saw(20)], scope: :everything },
    Snapshot { time: 3, items: [], scope: :matching(is_in_department(_, "garden/")) },
    Snapshot { time: 4, items: [saw(24)], scope: :everything },
  ]

  history = histories.condense(snapshots, sku_of, has_same_price)
  for period in history.periods("tools/saw") {
    state = if period.item is some(product) { "${product.dollars}" } else { "absent" }
    Console.print("{state} from night {period.first_seen} to night {period.last_seen}")
  }
}
```
```text
$20 from night 1 to night 2
$24 from night 4 to night 4
```
Night 3 only covered the garden department, so the saw's state that night is unknown. demo/main.stet is a longer program, which uses dates and prints each product's changes.

## Making a history
| Call | What it does |
|-|-|
| `condense(snapshots, key_of, is_same)` | Makes a history from snapshots in any order. |
| `History<K, Item, Time>.new(key_of, is_same)` | Makes an empty one, so that you can load one snapshot at a time. |
| `history.add(snapshot)` | Adds a snapshot that's no older than `history.latest`. |

A time can be a `Date`, a `Moment`, an `Int` or any other ordered type without floats. The history stores `key_of`, `is_same` and any scope function, so they're named functions and not closures.

**A scope** says which keys a snapshot would have listed if they'd been there: `:everything`, `:keys(set)` or `:matching(function)`. `:named(name, function)` covers just what `:matching(function)` does. For a listing that shows nothing by leaving an item out, such as search results, use `:keys(Set())`. A scope tests keys and not items, since a missing item can't be looked at. If you save by a category that isn't in the SKU, make the key `(category, sku)`, and then a move is a disappearance and an appearance. Or pass that category's SKUs as a set. It has to have those that may have gone, since a set of just the listed ones never shows a removal.

**Sameness.** A period keeps its first item, and each later sighting is compared with that one, as `is_same(kept, new)`. So the test may have a tolerance, and small changes that add up still begin a new period.

**Refusals.** `add` fails with `:out_of_order(time, latest)` for an older snapshot. Both `add` and `condense` fail with `:conflict(key, time)` if a key has two states at one time. Snapshots may share a time, and may list a key twice, as long as they agree. Of several listings at one time, the first that's a change begins the period.

`add` can't go back on an earlier call, which matters if your test has a tolerance. With 500 kept and a tolerance of 1, a call that lists 501 extends the period, so a second call that lists 502 at that same time is refused. Put such listings in one snapshot, or use `condense`.

## Reading it
| Call | What it returns |
|-|-|
| `keys()` | Every key that was ever listed. |
| `periods(key)` | Each `Period { item, first_seen, last_seen }`, oldest first. `item` is none while the key was absent. |
| `boundaries(key)` | Each `Boundary { change, old_last_seen, new_first_seen }`. The change is `:appeared(item)`, `:changed(before, after)`, `:disappeared(item)` or `:returned(before, after)`. `old_last_seen` is none if nothing covered the key before it appeared. |
| `at(key, time)` | `:present(item)` or `:absent` inside a period. Anywhere else it's `:unknown(before, after)`, with the periods on either side, if there are any. |
| `all_at(time)` | A Map with that reading for each of `keys()`. |

A period spans the gaps between its sightings, so a change that came and went between two snapshots doesn't show.

## Cost
A history holds one item for each period, and not one for each sighting. `add` looks at each listed item and each key that the history knows, or with `:keys`, only at the listed items and that set. A new key is also tested against earlier scope functions. So for very many small snapshots, prefer `:keys`. In test/year.stet, 365 nights of 100,000 products made 1.8 million periods in 10 to 20 seconds and 300 MB.

The history also knows every key that has disappeared. So if keys keep coming and going, the time grows with the square of the number of snapshots. A year of 10,000 products took 0.2 seconds with none replaced, 0.7 with 1% replaced each night, and 25 with 20%.

## What's proved
**Periods**
- A scope covers all keys, those in its set, or those that its function accepts, and no others.
- A snapshot leaves alone every key that's outside its scope and isn't listed.
- Every period begins and ends at a snapshot that saw its state. For an absence, that's one that covered the key and didn't list it.
- A period's item is the very one that was listed under that key as the period began.
- One key's periods never overlap, and no two neighbors are the same by your test.

**Readings**
- Reading at a snapshot's time gives each item that it listed, or one that your test calls the same. It gives `:absent` for every other key in its scope. Later snapshots don't change that.
- A reading is `:unknown` exactly when its time is in none of the key's periods. It then holds the nearest period on each side, and none only if that side has none.
- `keys` gives each key that was ever listed, once, and no others. `all_at` has just those keys, each with the reading that `at` gives.
- `latest` is the time of the newest snapshot.

**Boundaries**
- Each period, apart from an absence that comes first, has one boundary. It carries the end of the period before and the start of this one.
- A boundary is of the right kind, and holds the right items. Only a key's first item appears, and a return holds the last item that the key had.
- Between a boundary's two times the key reads as `:unknown`, and no snapshot there listed or covered it.

**Refusals**
- `add` refuses a snapshot exactly when it's older than the newest, or a sighting in it differs from the state that's kept for its key at that same time. The refusal names those two times, or such a key and the time. A refused snapshot changes nothing.
- Snapshots at different times that repeat no key are accepted: by `condense` in any order, and by `add` in order of time.
- At a new time, `add` accepts a repeated key as long as its listings agree.
- `condense` also accepts snapshots that share a time, such as one for each department, and repeated keys, as long as they agree. If it refuses, it names a key and a time at which they don't.

Snapshots agree if no key is listed by one and found absent by another at the same time, and where a key is listed more than once at a time, your test calls each listing the same as all of them, itself included.

**Where the proofs stop.** They're checked with Ints for keys, items and times, for any key, sameness and scope functions that return, and they take the standard library's claims as given, including a few that it only assumes. They're about calls that return. No index in the package can be out of range, though `stet add` still counts some guards, since their proofs need the claims.

**Only tested,** by examples, against a plain model in tests/model.tests, and on a year of nights in test/year.stet:
- Other types of keys, items and times.
- That `condense` keeps the first of several changes at one time.
- The order of `keys` and `all_at`, and the wording of a refusal.
