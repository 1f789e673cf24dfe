// The rules in NOTES.md that take several calls to state, in terms of what a user reads back.
// `condense` and `add` claim `reproduces` of each snapshot that they accept.
part of histories

// Reading at a snapshot's time gives back what that snapshot covered.
pub proof fn snapshot_reads_back(
  history: History<Int, Int, Int>,
  snapshot: Snapshot<Int, Int, Int>,
) {
  require history.reproduces(snapshot)

  claim every item in snapshot.items {
    history.at(history.key_of(item), snapshot.time) is :present(kept)
      and (kept == item or history.is_same(kept, item))
  }

  claim every key: Int {
    if snapshot.scope.includes(key) and not lists(snapshot.items, key, history.key_of) {
      history.at(key, snapshot.time) is :absent
    }
  }
}

// The history doesn't guess what held between a boundary's two times.
pub proof fn boundary_is_not_guessed(history: History<Int, Int, Int>, key: Int, time: Int) {
  claim every boundary in history.boundaries(key) {
    if is_inside(time, boundary) { history.at(key, time) is :unknown(_, _) }
  }
}

// Nor is a boundary vaguer than it has to be: no snapshot between its times says anything of the
// key.
pub proof fn boundary_is_tight(
  history: History<Int, Int, Int>,
  snapshot: Snapshot<Int, Int, Int>,
  key: Int,
) {
  require history.reproduces(snapshot)

  claim every boundary in history.boundaries(key) {
    if is_inside(snapshot.time, boundary) {
      not snapshot.scope.includes(key) and not lists(snapshot.items, key, history.key_of)
    }
  }
}

// Given the same functions, a save loads as the very same history, down to the order of its keys.
// So no later call can tell the two apart.
fn save_loads_back(
  history: History<Int, Int, Int>,
  scopes: Map<Text, fn(Int) -> Bool>,
) -> ProofOnly<Bool> {
  claim if history.has_tests_in(scopes) { succeeds and result }

  saved = history.save() catch _ { return proof_only(true) }
  loaded = History<Int, Int, Int>.load(saved, history.key_of, history.is_same, scopes)
  proof_only(identical(loaded, history))
}

// Saving and loading never shows a removal that nobody saw, whichever of a name's tests is given
// for it.
fn save_adds_no_absence(
  history: History<Int, Int, Int>,
  scopes: Map<Text, fn(Int) -> Bool>,
  key: Int,
  time: Int,
) -> Bool {
  claim if history.has_a_test_in(scopes) and history.equal_tests_are_identical() {
    succeeds and result
  }

  saved = history.save() catch _ { return true }
  proof any_test_will_do(history, scopes)
  loaded = History<Int, Int, Int>.load(saved, history.key_of, history.is_same, scopes)
  loaded.at(key, time) is not :absent or history.at(key, time) is :absent
}

// If a name has one test, then whichever is given for it is the one that all its snapshots had.
proof fn any_test_will_do(history: History<Int, Int, Int>, scopes: Map<Text, fn(Int) -> Bool>) {
  require history.has_one_test_per_name()

  claim if history.has_a_test_in(scopes) and history.equal_tests_are_identical() {
    history.has_tests_in(scopes)
  }
}

// A save that's cut short, added to or changed in one byte is refused, whatever the functions.
pub proof fn damaged_save_is_refused(
  history: History<Int, Int, Int>,
  saved: [u8],
  damaged: [u8],
  other: History<Int, Int, Int>,
  scopes: Map<Text, fn(Int) -> Bool>,
) {
  require history.is_saved_as(saved), envelope.is_damaged_copy(damaged, saved)

  claim History<Int, Int, Int>.load(damaged, other.key_of, other.is_same, scopes) fails :damaged(_)

  envelope.damage_shows(damaged, saved)
}

// After a correction, a key that read as present reads as that item corrected, up to the sameness
// test. It reads as absent just where it did.
fn correction_reads_back(
  history: History<Int, Int, Int>,
  correction: fn(Int, Int) -> Int,
  key: Int,
  time: Int,
) -> Reading<Int, Int> {
  claim if succeeds { (result is :absent) == (history.at(key, time) is :absent) }
  claim if succeeds and history.at(key, time) is :present(item) {
    result is :present(kept) and any period in history.periods(key) {
      period.first_seen <= time <= period.last_seen
        and periods.stands_for(kept, correction(item, period.first_seen), history.is_same)
    }
  }

  var corrected = copy history
  corrected.correct(correction)
  corrected.at(key, time)
}

// A correction never loses a key or adds one.
fn correction_keeps_keys(
  history: History<Int, Int, Int>,
  correction: fn(Int, Int) -> Int,
) -> List<Int> {
  claim if succeeds {
    every key: Int { result.has(key) == history.keys().has(key) }
  }

  var corrected = copy history
  corrected.correct(correction)
  corrected.keys()
}

spec fn is_inside(time: Int, boundary: Boundary<Int, Int>) -> Bool {
  time < boundary.new_first_seen
    and if boundary.old_last_seen is some(last_seen) { last_seen < time } else { true }
}

// Whether each name that the history has used is given a test that some snapshot had under it.
spec fn History.has_a_test_in(self, scopes: Map<Text, fn(K) -> Bool>) -> Bool {
  every past in @coverage {
    if past.scope is :named(name, _) {
      any other in @coverage {
        other.scope is :named(given, _) and given == name and other.scope.has_test_in(scopes)
      }
    }
  }
}

// `==` can't tell apart tests that were given 0.0 and -0.0, or one Set in two orders.
spec fn History.equal_tests_are_identical(self) -> Bool {
  every one in @coverage {
    every other in @coverage {
      if one.scope is :named(_, a) and other.scope is :named(_, b) and a == b { identical(a, b) }
    }
  }
}
