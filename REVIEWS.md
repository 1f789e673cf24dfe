# Reviews

## 2027-01-08, at 6a62d5a
One bug was found. It loses a whole history, but it takes a rare item.

### Tried
All of this was done from a separate project that imports the package.
- 100,000 random histories of 12 steps, mixing corrections with snapshots of shared times, repeated keys, and full, named and set scopes. The sameness tests were equality, a tolerance, a one-sided test and one by which an item differs from itself. Each history had a twin that was saved and loaded at every step. No reading was wrong, no refused correction changed anything, and the twins never differed.
- Saves of some 20 types of item, key and time, including empty, optional and extreme values, and of recursive items and JSON at every depth up to 300.
- 100,000 and then 400,000 snapshots: of one key in reverse order, all at one time, and of one item each. Adding, reading, correcting, saving and loading each took under a second. A year of 50 named departments with 20,000 products took 4 seconds.
- README's examples. Its nightly job was given a repeated night, a conflicting one, a save that was cut short, empty, doubled or reached through a link, and a build with a new field. Each refusal kept both files.

### Bug: `save` succeeds, but the save can't be loaded, if an item holds a `json.Tree` over 100 levels deep
**Input**
```stet
data Product is Bytes { sku: Text, details: json.Tree }

fn sku_of(product: Product) -> Text { product.sku }
fn is_same(a: Product, b: Product) -> Bool { a == b }

fn main() {
  var details: json.Tree = :null
  for _ in 0..101 { details = :list([details]) }

  var history = History<Text, Product, Int>.new(sku_of, is_same)
  history.add(Snapshot { time: 1, items: [Product { sku: "saw", details }], scope: :everything })
  _ = History<Text, Product, Int>.load(history.save(), sku_of, is_same)
}
```
**The right answer.** Either the save loads, or `save` fails with `:too_deep`. NOTES.md says that whatever was saved loads (rule 8), and that saving is refused if an item is nested more deeply than the format can read back.

**What it did.** `save` returned 275 bytes, and `load` failed with `:damaged(:unreadable)`. The same happens at 300 levels, and 100 load. A job like README's would replace the good save and delete the listing, and the next night no product's history could be loaded.

`json.try_decode` refuses a Tree that deep, so the program has to build it or add to it. For example, a listing with 100 levels decodes, saves and loads. A correction that wraps its details in one more list is accepted, and the next save can't be loaded.

### For the owner to decide
These follow from rules that README.md or NOTES.md gives, but could hurt a user. Each was tried.
1. **A skipped field can make a save unloadable.** With `skip views` and a sameness test of `a == b`, list the saw with 1 view and then with 2. `save` succeeds, but `load` with the same functions fails with `:unchanged("saw", 2)`. README.md only warned that the field isn't saved. Should `save` refuse, or `load` be able to join such periods?
2. **One correction can erase a period that it didn't alter.** With a tolerance of 2, list the saw at 500, 5000, 502 and 504 on nights 1 to 4, and correct only the 5000 to 500. All four nights become one period at 500. Night 4 now reads 4 away from its listing, and the 502 is gone for good. That meets the ticket's rule, which compares with the kept item.
3. **A mistyped date stops the history.** Once the nightly job has added 2062-03-05 for 2026-03-05, it refuses 2026-03-06 as out of order, as it would every night until 2062. A correction can't change times, and the job has replaced the earlier save. Should there be a way to take back a snapshot?

### What's called proved
README.md said that no index in the package can be out of range. That isn't proved for `correct`. In a scratch copy, `stet prove --thorough` still passed with `timeline[1]` in `correct`, and with `periods[3]` at the top of `join_unchanged`. It refused such an index in `condense`, `add`, `boundaries` and `save`. No index that's there now was found to be wrong.

README.md now says so, and gives the limits that the bug and points 1 and 2 show.
