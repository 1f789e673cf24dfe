# Notes

## Open questions
None.

## Rules that must always hold
1. Reading the history at a snapshot's time gives back what that snapshot covered: each item that it listed, up to my sameness test, and as absent each key in its scope that it didn't list. After a correction, a period's corrected item counts as what was listed throughout that period.
2. An item outside a partial snapshot's scope is never treated as removed.
3. One key's periods never overlap.
4. Unchanged neighbors are always joined.
5. A boundary carries the last time that the old state was seen and the first time that the new one was. The history doesn't guess what held between the two.
6. A snapshot that's refused changes nothing.
7. `condense` accepts snapshots that agree, in any order, even if they share a time. So does `add`, unless one is out of order, or differs from what an earlier call settled for its time.
8. Given the same functions, whatever was saved loads, and can't be told from the original: every answer is the same, including the order of keys, and stays so after any further snapshots, accepted or refused. The exception is a part of an item that its type doesn't save, which is left out.
9. Whatever bytes and functions are given, a history that loads has no overlapping periods and no unchanged neighbors.
10. Loading never crashes, repairs or returns part of a history. It refuses a save that's cut short, has anything added or has any one byte changed.
11. Where a snapshot repeats a key, a period that it begins keeps that snapshot's first change.
12. After a correction, wherever a key read as present, it reads as that item corrected, up to my sameness test. Wherever it read as absent, it still does.
13. A correction never moves an item to another key. One that would is refused whole.
14. A correction that's refused changes nothing.
15. If saving succeeds, those bytes load with the same types and functions.
16. The nightly job never throws away a listing that isn't in the saved history.
17. Given the same functions, saving and loading never makes a key read as absent where it didn't before.

## Other rules
- An item that's listed outside its snapshot's scope counts as seen.
- A key that was covered but never listed has one period of absence and no boundaries.
- An item that the sameness test says differs from itself, as with a NaN, begins a new period at each sighting, and can't be listed twice at one time. A correction that makes such an item doesn't split its period.
- A scope's name is any text, even an empty one, and is compared exactly. A snapshot that was refused doesn't count as using its scope, named or not.
- An item that can't be read back is refused as too deep if it holds any JSON over 100 levels deep. That includes a `json.RawJson`, though one is no reason by itself to refuse a save.
- Neighbors that a correction makes the same are joined, by rule 4. The joined period keeps its first corrected item, and the next period is compared with that one.
- A correction is called once for each kept item, with the start that its period had before any joining. An item that would move refuses it, even if that item's period would have been joined to the one before.
- The nightly job fails if it finds no listing, either in tonight.json or waiting. If tonight.json is a link, it reads the file, and throws away only the link.
