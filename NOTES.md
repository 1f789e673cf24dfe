# Notes

## Open questions
None.

## Rules that must always hold
1. Reading the history at a snapshot's time gives back what that snapshot covered: each item that it listed, up to the sameness test, and as absent each key in its scope that it didn't list. A correction changes only the items: wherever a key read as present, it then reads as that item corrected, up to the sameness test, and that counts as what was listed throughout its period.
2. An item outside a partial snapshot's scope is never treated as removed.
3. One key's periods never overlap, and unchanged neighbors are always joined. That goes for a history that loads too, whatever bytes and functions were given.
4. A boundary carries the last time that the old state was seen and the first time that the new one was. The history doesn't guess what held between the two.
5. `condense` accepts snapshots that agree, in any order, even if they share a time. So does `add`, unless one is out of order, or differs from what an earlier call settled for its time.
6. Where a snapshot repeats a key, a period that it begins keeps that snapshot's first change.
7. A correction that would move any item to another key is refused.
8. A snapshot or a correction that's refused changes nothing.
9. If saving succeeds, those bytes load with the same types and functions, and the result can't be told from the original. Every answer is the same, including each absence and the order of keys, and stays so after any further snapshots, accepted or refused. The one exception is a part of an item that its type doesn't save, which is left out, and even that never makes a key read as absent.
10. Loading never crashes, repairs or returns part of a history. It refuses a save that's cut short, has anything added or has any one byte changed.
11. The nightly job never throws away a listing that isn't in the saved history.

## Other rules
- An item that's listed outside its snapshot's scope counts as seen.
- A key that was covered but never listed has one period of absence and no boundaries.
- An item that the sameness test says differs from itself, as with a NaN, begins a new period at each sighting, and can't be listed twice at one time. A correction that makes such an item doesn't split its period.
- A scope's name is any text, even an empty one, and is compared exactly.
- An item that can't be read back is refused as too deep if it holds any JSON over 100 levels deep. That includes a `json.RawJson`, though one is no reason by itself to refuse a save.
- When a correction joins two periods, the next period is compared with the first one's corrected item.
- A correction is given the start that each period had before any joining. An item that would move refuses it, even if that item's period would have been joined to the one before.
- The nightly job fails if it finds no listing, either in tonight.json or waiting. If tonight.json is a link, it reads the file, and throws away only the link.
