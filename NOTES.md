# Notes

## Open questions
- Should a scope be able to test an item's fields, such as its category? For now it only tests keys. Otherwise an item that moved to another category would be taken for removed.
- What should happen when two sightings at one time disagree? For now they're refused, unless the item that the history keeps is the same as both. One such key makes all of `condense` fail.
- Should `add` be able to change what an earlier call settled for the same time? For now it can't. With 500 kept and a tolerance of 1, one call that lists 501 and another that lists 502 is refused, though `condense` accepts them. To accept it, the history would have to keep a copy of every item in the newest snapshots.
- Does it have to be fast for listings whose items are soon replaced, such as classified ads? For now each full snapshot visits every key that has ever gone (see Cost in README.md). The history could instead work out where an absence ends when it's read, which would make adding faster and reading slower.

## Rules that must always hold
1. Reading the history at a snapshot's time gives back what that snapshot covered: each item that it listed, up to my sameness test, and as absent each key in its scope that it didn't list.
2. An item outside a partial snapshot's scope is never treated as removed.
3. One key's periods never overlap.
4. Unchanged neighbors are always joined.
5. A boundary carries the last time that the old state was seen and the first time that the new one was. The history doesn't guess what held between the two.
6. A snapshot that's refused changes nothing.
7. `condense` accepts snapshots that agree, in any order, even if they share a time. So does `add`, unless one is out of order, or differs from what an earlier call settled for its time.

## Other rules
- An item that's listed outside its snapshot's scope counts as seen.
- A key that was covered but never listed has one period of absence and no boundaries.
- An item that the sameness test says differs from itself, as with a NaN, begins a new period at each sighting, and can't be listed twice at one time.
