// The rules in NOTES.md that take several calls to state, in terms of what a user reads back.
// `condense` and `add` claim `reproduces` of each snapshot that they accept.
part of histories

// Reading at a snapshot's time gives back what that snapshot covered.
pub proof fn snapshot_reads_back(
  history: History<Int, Int, Int>,
  snapshot: Snapshot<Int, Int, Int>,
) {
  require history.reproduces(snapshot)

  claim every item in snapshot.items {
    history.at(history.key_of(item), snapshot.time) is :present(kept)
      and (kept == item or history.is_same(kept, item))
  }

  claim every key: Int {
    if snapshot.scope.includes(key) and not lists(snapshot.items, key, history.key_of) {
      history.at(key, snapshot.time) is :absent
    }
  }
}

// The history doesn't guess what held between a boundary's two times.
pub proof fn boundary_is_not_guessed(history: History<Int, Int, Int>, key: Int, time: Int) {
  claim every boundary in history.boundaries(key) {
    if is_inside(time, boundary) { history.at(key, time) is :unknown(_, _) }
  }
}

// Nor is a boundary vaguer than it has to be: no snapshot between its times says anything of the
// key.
pub proof fn boundary_is_tight(
  history: History<Int, Int, Int>,
  snapshot: Snapshot<Int, Int, Int>,
  key: Int,
) {
  require history.reproduces(snapshot)

  claim every boundary in history.boundaries(key) {
    if is_inside(snapshot.time, boundary) {
      not snapshot.scope.includes(key) and not lists(snapshot.items, key, history.key_of)
    }
  }
}

spec fn is_inside(time: Int, boundary: Boundary<Int, Int>) -> Bool {
  time < boundary.new_first_seen
    and if boundary.old_last_seen is some(last_seen) { last_seen < time } else { true }
}
