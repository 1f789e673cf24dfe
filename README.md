# histories
A Stet package that condenses dated listings, such as a catalog that was saved every night, into the periods during which each item stayed the same. A listing may be full or partial. The history doesn't guess when a change happened: each boundary has the last time the old state was seen and the first time the new one was.

Add it to your project with `stet add PATH/TO/THIS/FOLDER you/histories`.

```stet
import you/histories { Snapshot }

data Product { sku: Text, dollars: Int }

fn sku_of(product: Product) -> Text { product.sku }
fn has_same_price(kept: Product, new: Product) -> Bool { kept.dollars == new.dollars }
fn is_in_department(sku: Text, prefix: Str) -> Bool { sku.starts_with(prefix) }
fn saw(dollars: Int) -> Product { Product { sku: "tools/saw", dollars } }

fn main() {
  snapshots: List<Snapshot<Text, Product, Int>> = [
    Snapshot { time: 1, items: [saw(20)], scope: :everything },
    Snapshot { time: 2, items: [saw(20)], scope: :everything },
    Snapshot { time: 3, items: [], scope: :matching(is_in_department(_, "garden/")) },
    Snapshot { time: 4, items: [saw(24)], scope: :everything },
  ]

  history = histories.condense(snapshots, sku_of, has_same_price)
  for period in history.periods("tools/saw") {
    state = if period.item is some(product) { "${product.dollars}" } else { "absent" }
    Console.print("{state} from night {period.first_seen} to night {period.last_seen}")
  }
}
```
```text
$20 from night 1 to night 2
$24 from night 4 to night 4
```
Night 3 only covered the garden department, so the saw's state that night is unknown. demo/main.stet is a longer program, which uses dates and prints each product's changes.

## Making a history
| Call | What it does |
|-|-|
| `condense(snapshots, key_of, is_same)` | Makes a history from snapshots in any order. |
| `History<K, Item, Time>.new(key_of, is_same)` | Makes an empty one, so that you can load one snapshot at a time. |
| `history.add(snapshot)` | Adds a snapshot that's no older than `history.latest`. |

A time can be a `Date`, a `Moment`, an `Int` or any other ordered type without floats. The history stores `key_of`, `is_same` and any scope function, so they're named functions and not closures.

**A scope** says which keys a snapshot would have listed if they'd been there: `:everything`, `:keys(set)` or `:matching(function)`. `:named(name, function)` covers just what `:matching(function)` does, and can be saved. For a listing that shows nothing by leaving an item out, such as search results, use `:keys(Set())`. A scope tests keys and not items, since a missing item can't be looked at. If you save by a category that isn't in the SKU, make the key `(category, sku)`, and then a move is a disappearance and an appearance. Or pass that category's SKUs as a set. It has to have those that may have gone, since a set of just the listed ones never shows a removal.

**Sameness.** A period keeps its first item, and each later sighting is compared with that one, as `is_same(kept, new)`. So the test may have a tolerance, and small changes that add up still begin a new period.

**Refusals.** `add` fails with `:out_of_order(time, latest)` for an older snapshot. Both `add` and `condense` fail with `:conflict(key, time)` if a key has two states at one time. One such key refuses the whole of `condense`. Snapshots may share a time, and may list a key twice, as long as they agree. Of several listings at one time, the first that's a change begins the period.

`add` can't go back on an earlier call, which matters if your test has a tolerance. With 500 kept and a tolerance of 1, a call that lists 501 extends the period, so a second call that lists 502 at that same time is refused. Put such listings in one snapshot, or use `condense`.

## Reading it
| Call | What it returns |
|-|-|
| `keys()` | Every key that was ever listed. |
| `periods(key)` | Each `Period { item, first_seen, last_seen }`, oldest first. `item` is none while the key was absent. |
| `boundaries(key)` | Each `Boundary { change, old_last_seen, new_first_seen }`. The change is `:appeared(item)`, `:changed(before, after)`, `:disappeared(item)` or `:returned(before, after)`. `old_last_seen` is none if nothing covered the key before it appeared. |
| `at(key, time)` | `:present(item)` or `:absent` inside a period. Anywhere else it's `:unknown(before, after)`, with the periods on either side, if there are any. |
| `all_at(time)` | A Map with that reading for each of `keys()`. |

A period spans the gaps between its sightings, so a change that came and went between two snapshots doesn't show.

## Correcting it
`history.correct(correction)` replaces every kept item with `correction(item, first_seen)`, where `first_seen` is the start of its period. That includes the items of products that have disappeared. The correction can be a closure, since it isn't remembered, or applied to later snapshots. In the first example, with `var history`:

```stet
// The prices that were first seen on night 4 had $4 of postage in them.
history.correct((product, first_seen) => {
  if first_seen == 4 { Product { ..product, dollars: product.dollars - 4 } } else { product }
})
```
```text
$20 from night 1 to night 4
```
From then on the corrected item counts as what was listed, and later snapshots are compared with it. **Neighbors that become the same are joined,** as the saw's two periods were, and only the first one's item is kept. No later correction can part them. Absences, the keys and their order, `latest` and your functions stay as they were.

**Only a period's first item was kept, so a correction can't bring back a change that your sameness test passed over.** Nor does it reach an earlier save, so if you remove something private, replace those too.

If any item would get another key, `correct` changes nothing, and fails with the `CorrectionRefusal` `:moves_item(key, first_seen)`, giving that item's old key and its period's start. It prints as a sentence, and for an optional key it has `describe(show_key)`.

## Saving and loading
| Call | What it does |
|-|-|
| `history.save()` | Returns the history as bytes, for you to store. |
| `History<K, Item, Time>.load(saved, key_of, is_same, scopes)` | Gives the history back. `scopes` maps each scope's name to its test, and can be left out if there are none. Names that the history never used are ignored. |

This job adds the listing in tonight.json to yesterday's history, and throws the listing away once that's saved. On its first night it starts a new history. It's in demo/nightly.stet.

```stet
import bytes { Bytes }
import io
import json { Json }
import time { Date }
import you/histories { History, Snapshot }

data Product is Bytes { sku: Text, dollars: Int }
data Listing is Json { date: Date, is_garden_only: Bool, products: List<Product> }

data FutureListing { date: Date }

FutureListing is Shown {
  fn text(self) -> LogLine { "its date, {@date}, is after tomorrow" }
}

type Catalog = History<Text, Product, Date>

fn sku_of(product: Product) -> Text { product.sku }
fn has_same_price(kept: Product, new: Product) -> Bool { kept.dollars == new.dollars }
fn is_garden(sku: Text) -> Bool { sku.starts_with("garden/") }

fn load_catalog() -> Catalog {
  // Only a missing file means that it's the first night. Any other failure stops the job.
  saved = io.read("catalog.history") catch io.Error { reason: :missing, .. } {
    return Catalog.new(sku_of, has_same_price)
  }

  Catalog.load(saved, sku_of, has_same_price, Map.of_pairs([("garden", is_garden)]))
}

fn waiting_path(number: Int) -> Path { "waiting-{number}.json" }

// Moves tonight.json to a name that no download replaces, and returns all the listings that are
// waiting, oldest first. It fails if there are none.
fn take_listings() -> List<Path> {
  var numbers = io.list_names(".")
    .filter_map(name => {
      name.strip_prefix("waiting-")?.strip_suffix(".json")?.to_int()
    })
    .sorted()

  if numbers.is_empty() or io.exists("tonight.json") {
    next = (numbers.last() else 0) + 1
    io.rename("tonight.json", waiting_path(next), durable: false)  // A sync would delay the move.
    numbers.push(next)
  }

  numbers.map(waiting_path)
}

fn add_listing(edit catalog: Catalog, contents: [u8]) {
  listing = json.decode<Listing>(contents)

  // Every night before a mistyped date would be out of order. It may be tomorrow east of UTC.
  today = time.date(Clock.now())
  if time.days_between(today, listing.date) > 1 { fail FutureListing { date: listing.date } }

  catalog.add(Snapshot {
    time: listing.date,
    items: listing.products,
    scope: if listing.is_garden_only { :named("garden", is_garden) } else { :everything },
  })
}

fn main() -> u8 {
  _lock = io.lock(".")  // A second job waits here, or one could save over the other's night.
  paths = take_listings()
  var catalog = load_catalog(), exit_code: u8 = 0
  for path in paths {
    contents = io.read(path.any_links())  // tonight.json may have been a link.
    add_listing(edit catalog, contents) catch refusal {
      exit_code = io.report(1, "{path} wasn't added: {refusal}")
      continue
    }

    io.save("catalog.history", catalog.save())
    io.remove(path)  // This comes last, so that a crash can't lose the night.
  }

  exit_code
}
```

**A run that fails or is killed leaves its listing in waiting-1.json,** or the next number if others are waiting, in the same folder as tonight.json. It's still in tonight.json if the run ended before moving it. The next run adds those that are waiting, in the order they came, and then tonight's. If it refuses a listing, it says which, goes on to the next, and exits with 1. It tries that one again on every run, until you mend it or remove it.

**A snapshot can't be taken back, so earlier saves are worth keeping.** The package takes any time, and then refuses every older one. So the job refuses a listing that's dated after tomorrow, in UTC, and leaves the save alone. Don't leave such a listing waiting, or it's added when its date comes.

A download should write to another name, and then rename that to tonight.json. It may do so during a run, and two jobs at once take turns. But a listing is only safe from the next download once a run has moved it.

**Your types** say `is Bytes`. Text, numbers, dates, pairs and optional values need nothing, and nor does a program that never saves. In generic code, ask for `histories.Savable`. To change a type that you've saved, see `stet doc SCHEMAS`. A field of an item that you `skip` is left out, and loads as its default.

**Name each scope that's a function.** A function can't be saved, yet it still says when a key that turns up later was absent. So `load` needs the test for every name that the history has ever used.

**A name stands for one test.** Two tests are the same only if they're the same function with equal given values, as `is_in_department(_, "garden/")` is wherever you write it. A NaN equals nothing. `add` accepts one name for two tests, but the history can't be saved from then on. After loading, a name has the test that you supplied.

**`save` only returns bytes that load.** It tries them, with the history's own functions and scope tests. If it fails, the history is as it was, and can still be read, added to and corrected. Where several refusals apply, you get one of them. Each refusal prints as a sentence.

| `SaveRefusal` | When |
|-|-|
| `:unnamed_scope(time)` | A scope was `:matching`. The time is the earliest such snapshot's. |
| `:ambiguous_scope(name, time)` | That name was used for two tests. The time is that of the first snapshot whose test differs from the name's first. |
| `:too_deep` | A `json.Tree` is over 100 levels deep, or a value of a recursive type passes the 256 levels that Stet's format can read. |
| `:lossy(loss)` | Something that isn't saved, such as a field that you `skip`, is needed. Without it, two neighbors would be the same (`:unchanged(time)`, with the later one's start), an item would have another key (`:wrong_key`), a key or a time would come back as another (`:altered_key_or_time`), or a value wouldn't be a valid one of its type (`:unreadable`). |

**`load` fails** with one of these, and never repairs a history or returns part of one. Each prints as a sentence. Stet doesn't print an optional, so for such a key call `refusal.describe(show_key)`.

| `LoadRefusal` | When |
|-|-|
| `:damaged(damage)` | The bytes aren't a save (`:no_signature`), were cut or added to (`:wrong_size`), or were changed (usually `:wrong_checksum`). Or they're intact, but don't hold your types (`:unreadable`), or have times that overlap, run backward or pass the newest snapshot, or a key with no periods (`:inconsistent`). |
| `:later_version(version)` | It's an intact save in a later version of the format. |
| `:missing_scope(name)` | `scopes` has no test for that name. |
| `:wrong_key(saved_key)` | `key_of` gives a kept item a different key. |
| `:unchanged(key, time)` | `is_same` calls two neighboring periods the same. The time is the later one's start. |

So a save doesn't load with a looser sameness test, or once a field that the test read is dropped, if that makes two neighbors the same. To join them, first correct the history in the old program, and save it again.

**Other changes to your functions can't be detected,** and that includes a scope's test that changes between runs. The history then loads, and treats every snapshot of that name as having had the test that you supply. So give a changed scope a new name, and keep the old one's test. Nor can `load` tell apart types that are written alike, such as a `Date` and an `Int`.

### The format
| Bytes | What they hold |
|-|-|
| 8 | `HISTORY` and a line feed |
| 4 | The version, which is 1 |
| 8 | The size of the contents |
| That many | The contents |
| 4 | The CRC-32, as in zlib, of all that comes before it |

Those numbers are unsigned and big-endian. Later versions will keep this layout, and only change the contents. The checksum shows accidents, and doesn't stop someone from forging a save.

In version 1 the contents are one record in Stet's binary format (`stet doc BYTES.binary`), written with the versions of your records:

| Field | What it holds |
|-|-|
| `timelines` | A map from each key that was listed, or was in a set of keys, to its periods, in the history's order. A period is `{ item, first_seen, last_seen }`, whose `item` is none for an absence. |
| `coverage` | A list of `{ time, name }` for each full or named snapshot, oldest first. `name` is none for a full one. |
| `latest` | The newest snapshot's time, or none. |

## Cost
A history holds one item for each period, and not one for each sighting. `add` looks at each listed item and each key that the history knows, or with `:keys`, only at the listed items and that set. A new key is also tested against earlier scope functions. So for very many small snapshots, prefer `:keys`, from the start. After a year of small named ones, the first full listing of 100,000 products took 28 seconds to add if they came every five minutes, and six and a half minutes if every minute.

In test/year.stet, 365 nights of 100,000 products made 1.8 million periods in 10 to 20 seconds and 300 MB.

That year's save is 70 MB, where its listings are 1 GB in the same encoding. Loading it, adding a night and saving took 0.8 seconds, against 12 to add every night. `save` copies the periods, and then loads what it wrote, so it briefly needs over twice the history's memory.

Correcting every price in that year took 0.2 seconds. `correct` keeps the old periods until all the new ones are ready, so it briefly needs memory for both.

The history also knows every key that has disappeared. So if keys keep coming and going, the time grows with the square of the number of snapshots. A year of 10,000 products took 0.2 seconds with none replaced, 0.7 with 1% replaced each night, and 25 with 20%.

## What's proved
**Periods**
- A scope covers all keys, those in its set, or those that its function accepts, and no others.
- A snapshot leaves alone every key that's outside its scope and isn't listed.
- Every period begins and ends at a snapshot that saw its state. For an absence, that's one that covered the key and didn't list it.
- A period's item is the very one that was listed under that key as the period began. Where that snapshot repeats the key, it's the snapshot's first change, in both `add` and `condense`.
- One key's periods never overlap, and no two neighbors are the same by your test.

**Readings**
- Reading at a snapshot's time gives each item that it listed, or one that your test calls the same. It gives `:absent` for every other key in its scope. Later snapshots don't change that.
- A reading is `:unknown` exactly when its time is in none of the key's periods. It then holds the nearest period on each side, and none only if that side has none.
- `keys` gives each key that was ever listed, once, and no others. `all_at` has just those keys, each with the reading that `at` gives.
- `latest` is the time of the newest snapshot.

**Boundaries**
- Each period, apart from an absence that comes first, has one boundary. It carries the end of the period before and the start of this one.
- A boundary is of the right kind, and holds the right items. Only a key's first item appears, and a return holds the last item that the key had.
- Between a boundary's two times the key reads as `:unknown`, and no snapshot there listed or covered it.

**Refusals**
- `add` refuses a snapshot exactly when it's older than the newest, or gives a key two states at one time. A key has two if a sighting differs from what an earlier call settled for that time, or from the key's first change in the same snapshot.
- The refusal names the two times, or such a key and the time. A refused snapshot changes nothing.
- Snapshots at different times that repeat no key are accepted: by `condense` in any order, and by `add` in order of time.
- At a new time, `add` accepts a repeated key as long as its listings agree.
- `condense` also accepts snapshots that share a time, such as one for each department, and repeated keys, as long as they agree. If it refuses, it names a key and a time at which they don't.

Snapshots agree if no key is listed by one and found absent by another at the same time, and where a key is listed more than once at a time, your test calls each listing the same as all of them, itself included.

**Corrections**
- Wherever a key read as present, it reads as that item corrected for its period's start, or as one that your test calls the same. It reads as absent just where it did before.
- Every period begins where an old one began, with that one's very item corrected, and ends where an old one ended. Periods still never overlap, and no two neighbors are the same.
- `keys` gives the same keys, and `latest`, your functions and the past scopes are unchanged.
- A correction is refused exactly when it would give some kept item another key. The refusal names such an item's old key and its period's start, and nothing is changed.

After a correction, readings are only proved to match the items that were kept just before it, and not the original listings. So if your test has a tolerance, joining periods can leave a reading further than that from what was listed, even on a night whose item you didn't alter. Each further correction can add to the difference.

**Saving and loading**
- Given the same types and functions, whatever was saved loads as the very same history, including the order of its keys. So no later call can tell them apart. The exceptions are under "Where the proofs stop".
- Whatever the bytes and functions, a history that loads has no periods that overlap, run backward or end after `latest`, no unchanged neighbors, and no item under another's key. `load` checks that on every call, and the checks are proved to be enough.
- A save that's cut short, has anything added at its end or has any one byte changed is refused as damaged.
- `load` gives `:later_version` exactly for an intact save of a later version, with that version.
- `save` gives `:unnamed_scope` exactly when the history holds such a scope, with the earliest one's time.
- `save` never succeeds if a name has had a test that differs from its first. It only gives `:ambiguous_scope` for such a name, with the time of the first such snapshot.
- Saving and loading with the same functions never makes a key read as absent where it didn't before, whichever of a name's tests you supply.

**Where the proofs stop**
- They're checked with Ints for keys, items and times. They hold for any key, sameness and scope functions, and any correction that has no effects.
- An item of another type may not load as it was saved, since a field that you `skip` is lost. For any type, `save` checks on every call that its bytes load, with the same keys and times.
- Tests are compared with `==`. So two count as one even if they can tell apart their equal given values, such as 0.0 and -0.0, or one Set in two orders. The proofs leave that case out.
- The proofs are about calls that return, and so don't rule out a panic. Indexes are proved to be in range, except in `correct`, where that's only tested. `stet add` still counts some proved ones as guards that could panic.
- They trust what the standard library claims, some of which is only assumed. Those about loading also assume that two Maps are the same if they have the same entries in the same order.

**Only tested,** by examples, against a plain model in tests/model.tests, and on a year of nights in test/year.stet:
- Other types of keys, items and times.
- Which snapshot's change `condense` keeps, where several share a time. It's the first one given.
- That a history remembers each scope's name, or its lack of one.
- That `save` accepts every history that its table of refusals doesn't cover, when it gives `:too_deep` or `:lossy`, and that saving again gives the same bytes.
- Which refusal `load` gives for intact bytes of this version, and what it names. That includes a scope with no test.
- The nightly job, with a download, a second job, a kill, a power loss or a failing disk at each of its steps, and with dates around tomorrow.
- The format's exact bytes, and a save's size and speed.
- That a corrected history goes on just like one made from corrected listings, and that a correction is called once for each kept item.
- The order of `keys` and `all_at`, before and after a correction, and the wording of a refusal.
