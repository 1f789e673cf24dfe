# Notes

## Open questions
- Should a scope be able to test an item's fields, such as its category? For now it only tests keys. Otherwise an item that moved to another category would be taken for removed.
- What should happen when two sightings at one time disagree? For now the later snapshot is refused, since no reading could give back both. The second sighting is compared with the item that the history keeps. So if the sameness test has a tolerance, a refusal can depend on the order: with 500 kept and a tolerance of 1, listing 501 and then 502 is refused, while 502 and then 501 begins a period at 502.

## Rules that must always hold
1. Reading the history at a snapshot's time gives back what that snapshot covered: each item that it listed, up to my sameness test, and as absent each key in its scope that it didn't list.
2. An item outside a partial snapshot's scope is never treated as removed.
3. One key's periods never overlap.
4. Unchanged neighbors are always joined.
5. A boundary carries the last time that the old state was seen and the first time that the new one was. The history doesn't guess what held between the two.
6. A snapshot that's refused changes nothing.
7. Snapshots that agree are accepted, even if they share a time, unless one is added out of order.

## Other rules
- An item that's listed outside its snapshot's scope counts as seen.
- A key that was covered but never listed has one period of absence and no boundaries.
- An item that the sameness test says differs from itself, as with a NaN, begins a new period at each sighting, and can't be listed twice at one time.
