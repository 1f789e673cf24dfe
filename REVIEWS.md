# Reviews

## 2027-01-08, at 6a62d5a
One bug was found. It loses a whole history, but it takes a rare item.

### Tried
All of this was done from a separate project that imports the package.
- 100,000 random histories of 12 steps, mixing corrections with snapshots of shared times, repeated keys, and full, named and set scopes. The sameness tests were equality, a tolerance, a one-sided test and one by which an item differs from itself. Each history had a twin that was saved and loaded at every step. No reading was wrong, no refused correction changed anything, and the twins never differed.
- Saves of some 20 types of item, key and time, including empty, optional and extreme values, and of recursive items and JSON at every depth up to 300.
- 100,000 and then 400,000 snapshots: of one key in reverse order, all at one time, and of one item each. Adding, reading, correcting, saving and loading each took under a second. A year of 50 named departments with 20,000 products took 4 seconds.
- README's examples. Its nightly job was given a repeated night, a conflicting one, a save that was cut short, empty, doubled or reached through a link, and a build with a new field. Each refusal kept both files.

### Bug: `save` succeeds, but the save can't be loaded, if an item holds a `json.Tree` over 100 levels deep
**Input**
```stet
data Product is Bytes { sku: Text, details: json.Tree }

fn sku_of(product: Product) -> Text { product.sku }
fn is_same(a: Product, b: Product) -> Bool { a == b }

fn main() {
  var details: json.Tree = :null
  for _ in 0..101 { details = :list([details]) }

  var history = History<Text, Product, Int>.new(sku_of, is_same)
  history.add(Snapshot { time: 1, items: [Product { sku: "saw", details }], scope: :everything })
  _ = History<Text, Product, Int>.load(history.save(), sku_of, is_same)
}
```
**The right answer.** Either the save loads, or `save` fails with `:too_deep`. NOTES.md says that whatever was saved loads (rule 8), and that saving is refused if an item is nested more deeply than the format can read back.

**What it did.** `save` returned 275 bytes, and `load` failed with `:damaged(:unreadable)`. The same happens at 300 levels, and 100 load. A job like README's would replace the good save and delete the listing, and the next night no product's history could be loaded.

`json.try_decode` refuses a Tree that deep, so the program has to build it or add to it. For example, a listing with 100 levels decodes, saves and loads. A correction that wraps its details in one more list is accepted, and the next save can't be loaded.

### For the owner to decide
These follow from rules that README.md or NOTES.md gives, but could hurt a user. Each was tried.
1. **A skipped field can make a save unloadable.** With `skip views` and a sameness test of `a == b`, list the saw with 1 view and then with 2. `save` succeeds, but `load` with the same functions fails with `:unchanged("saw", 2)`. README.md only warned that the field isn't saved. Should `save` refuse, or `load` be able to join such periods?
2. **One correction can erase a period that it didn't alter.** With a tolerance of 2, list the saw at 500, 5000, 502 and 504 on nights 1 to 4, and correct only the 5000 to 500. All four nights become one period at 500. Night 4 now reads 4 away from its listing, and the 502 is gone for good. That meets the ticket's rule, which compares with the kept item.
3. **A mistyped date stops the history.** Once the nightly job has added 2062-03-05 for 2026-03-05, it refuses 2026-03-06 as out of order, as it would every night until 2062. A correction can't change times, and the job has replaced the earlier save. Should there be a way to take back a snapshot?

### What's called proved
README.md said that no index in the package can be out of range. That isn't proved for `correct`. In a scratch copy, `stet prove --thorough` still passed with `timeline[1]` in `correct`, and with `periods[3]` at the top of `join_unchanged`. It refused such an index in `condense`, `add`, `boundaries` and `save`. No index that's there now was found to be wrong.

README.md now says so, and gives the limits that the bug and points 1 and 2 show.

## 2027-01-08, at 5b6272b
This looked where the review above didn't. One bug was found, in README's nightly job, and none in the package itself. The bug above is still there, since no code has changed.

### Tried
All of this was done in scratch copies, and in separate projects that import the package.
- Releasing a program that saves a history, and then changing its types in the ways that `stet doc SCHEMAS` lists. Stet allowed the safe changes, and stopped a new required field, a Decimal with more places and a Date that became a Moment.
- Generated histories of 16 more mixes of key, item and time, such as Decimals, i128s, `()`, empty records, Maps and Deques. Also JSON with odd numbers, escapes and repeated names, a `RawJson` 500 levels deep, and a 16 KB record nested 120 deep. All loaded as they were saved. Types that can't be saved, such as a key with a `skip` field, didn't compile.
- Saves of 2.2 and 4.4 GB, which loaded. A million keys that differ only in their high bits, 3 million listings of three keys, 400,000 refusals and a product that came and went for 500,000 nights each took under two seconds.
- The nightly job with a listing that was empty, cut short or missing a field, and with a save that was a broken link. Each was refused, and the listing was kept.

### Bug: the nightly job deletes a listing that arrives while it's running
This is demo/nightly.stet, which README.md gives for users to copy.

**Input.** Start the job on a tonight.json that's a full listing of 100,000 products for 2026-03-01. After 20 ms, rename this file to tonight.json, as a download would when it finishes:
```json
{"date": "2026-03-02", "is_garden_only": true, "products": [{"sku": "garden/hose", "dollars": 9}]}
```
**The right answer.** The second listing is either in the history or still on disk. The job should only throw away a listing that it has saved, since there's no other copy.

**What it did.** It exited with 0 and printed nothing. tonight.json was gone, and catalog.history had no garden/hose. That happened in 5 runs of 5. Starting a second job as soon as the new listing arrived didn't help: both exited with 0, and the hose was lost in 5 runs of 5.

The listing has to arrive during the run, which took 50 ms here, and takes about 0.6 seconds for README's year of 100,000 products. So it's unlikely with one listing a night, and likelier when missed nights or several departments are fed in one after another.

### For the owner to decide
These follow from limits that README.md gives, but could hurt a user. Each was tried.
1. **One name for two scopes makes a save give wrong answers, with no warning.** Add an empty snapshot with `:named("dept", is_in_department(_, "garden/"))` on night 1, and one with the same name for `"tools/"` on night 2. `add` and `save` accept both. Load it with the tools test. On night 1, tools/saw now reads as absent, though that night didn't cover it, and garden/hose has gone from absent to unknown. README.md says that this can't be detected, but Stet can compare stored functions with `==`. Should `add` or `save` refuse it?
2. **A saved history can't be loaded once its sameness test is loosened, or a field that the test read is dropped.** With `a == b`, list the saw at 20 with the note "a" and then "b", and save. `load` fails with `:unchanged("saw", 2)` if the test now compares only prices, or if `note` has been `removed` as `stet doc SCHEMAS` allows. It loads if the old program first empties every note by a correction, but that loses the notes, and README.md doesn't mention it. Should there be a way to change the test? This is close to point 1 of the review above.
3. **One `add` can take minutes after many small named snapshots.** Add a snapshot of one product with the same `:named` scope for every five minutes of a year, and then the first full listing, of 100,000 products. That last call took 28 seconds. With one for every minute, it took six and a half minutes. With no earlier snapshots it takes under a second. README.md advises `:keys` for very many small snapshots, but that can't be done afterward. Is that enough?

### What's called proved
In a scratch copy, `stet prove` didn't pass with any of 11 slips. Four were bad indexes, in `load`, `at`, `keys` and the envelope. Four were in `correct`: the wrong time, the sameness test's arguments swapped, a long timeline's keys left unchecked, and a large history left uncorrected. Three were in saving and loading: a scope's name dropped, a large save refused, and those arguments swapped.

README.md said that whatever was saved loads as the same history, given the same functions. That also needs the same types, and one test for each scope's name, as points 1 and 2 show. It now says so.
