// The claims say nothing of a call that panics, so this has each index in the package proved too.
// The same line in histories.stet would make every importer's release prove the claims again.
must only panic explicitly

import ./histories { History, Snapshot }

// A generic function is only covered for the types that it's called with.
pub fn call_everything(
  snapshots: [Snapshot<Int, Int, Int>],
  take key_of: fn(Int) -> Int,
  take is_same: fn(Int, Int) -> Bool,
  key: Int,
  time: Int,
  saved: [u8],
  scopes: Map<Text, fn(Int) -> Bool>,
  correction: fn(Int, Int) -> Int,
) {
  var history = histories.condense(snapshots, key_of, is_same)
  history.correct(correction)
  _ = (history.periods(key), history.boundaries(key), history.all_at(time))
  _ = (history.save(), History<Int, Int, Int>.load(saved, key_of, is_same, scopes))
}
