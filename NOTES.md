# Notes

## Rules that must always hold
1. Reading the history at a snapshot's time gives back what that snapshot covered: each item that it listed, up to my sameness test, and as absent each key in its scope that it didn't list.
2. An item outside a partial snapshot's scope is never treated as removed.
3. One key's periods never overlap.
4. Unchanged neighbors are always joined.
5. A boundary carries the last time that the old state was seen and the first time that the new one was. The history doesn't guess what held between the two.
6. A snapshot that's refused changes nothing.
