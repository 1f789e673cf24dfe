// Saves a history as bytes, and loads it again. FORMAT.md describes the format.
part of histories

// Raise this whenever `Contents` or `Period` is written differently.
const format_version: u32 = 1

// A history without its functions. It has the keys that were only ever absent too, since they hold
// their places in the order of keys.
data Contents<K: Key + Owned, Item: Owned, Time: Owned> {
  timelines: Map<K, List<Period<Item, Time>>>,
  coverage: List<SavedCoverage<Time>>,
  latest: Time?,
}

// `is_saved` writes the versions of the user's records, so that their `upgrade` functions work.
Contents<K: Key + Owned + Bytes<For>, Item: Owned + Bytes<For>, Time: Owned + Bytes<For>> is Bytes {
  is_saved = true
}

// A full snapshot has no name.
data SavedCoverage<Time: Owned> { time: Time, name: Text? }

// Why a history wasn't saved. In `ambiguous_scope`, the time is that of the first snapshot whose
// test differs from the name's first. `too_deep` is for JSON, or a value of a recursive type,
// that's nested too deeply to be read back.
pub type SaveRefusal<Time: Owned> =
  | unnamed_scope(time: Time)
  | ambiguous_scope(name: Text, time: Time)
  | too_deep
  | lossy(Loss<Time>)

// What would go wrong on loading, because some value doesn't read back as it was written, as when a
// field is skipped. These don't give the key, so that a refusal prints whatever the key's type.
pub type Loss<Time: Owned> = unreadable | wrong_key | unchanged(time: Time) | altered_key_or_time

pub SaveRefusal<Time: Shown + Owned> is Shown {
  fn text(self) -> Text {
    match self {
      :unnamed_scope(time) =>
        "the snapshot at {time} has a scope with no name, which can't be saved"
      :ambiguous_scope(name, time) =>
        "the snapshot at {time} has a different test for the scope \"{name}\" than an earlier one"
      :too_deep => "the history holds a value that's nested too deeply to be saved"
      :lossy(:unreadable) =>
        "the history holds a value that couldn't be read back once it was saved"
      :lossy(:wrong_key) => "an item's key depends on something that isn't saved"
      :lossy(:unchanged(time)) => "a change at {time} is only in something that isn't saved"
      :lossy(:altered_key_or_time) => "a key or a time would be a different one once it was saved"
    }
  }
}

// Why a history wasn't loaded. In `unchanged`, the time is the start of the later of two
// neighboring periods that the sameness test calls the same.
pub type LoadRefusal<K: Owned, Time: Owned> =
  | damaged(Damage)
  | later_version(version: Int)
  | missing_scope(name: Text)
  | wrong_key(saved_key: K)
  | unchanged(key: K, time: Time)

pub type Damage = envelope.Damage

pub LoadRefusal<K: Shown + Owned, Time: Shown + Owned> is Shown {
  fn text(self) -> Text { @describe(key => "{key}") }
}

// Returns the reason in words, even for a key that Stet doesn't print, such as an optional one.
pub fn LoadRefusal.describe<K: Owned, Time: Shown + Owned>(self, show_key: fn(K) -> Text) -> Text {
  match self {
    :damaged(damage) => "{damage}"
    :later_version(version) =>
      "the history was saved in version {version} of the format, and this reads {format_version}"
    :missing_scope(name) => "no test was given for the scope \"{name}\""
    :wrong_key(key) =>
      "the key function gives a different key to an item saved under {show_key(key)}"
    :unchanged(key, time) => "the sameness test sees no change in {show_key(key)} at {time}"
  }
}

// Returns the history as bytes, for `History.load`. It's refused if any snapshot's scope was
// `:matching`, so use `:named` for those, with one test for each name. It's also refused if the
// bytes wouldn't load with the history's own functions, which it finds out by loading them.
pub fn History.save<K: Savable, Item: Savable, Time: Savable>(self) -> List<u8>
    fails SaveRefusal<Time> {
  claim (fails :unnamed_scope(_)) == any time: Time { @has_unnamed_scope_at(time) }
  claim if fails :unnamed_scope(time) {
    @has_unnamed_scope_at(time) and every other: Time {
      if @has_unnamed_scope_at(other) { time <= other }
    }
  }

  claim if succeeds { @has_one_test_per_name() }
  claim if fails :ambiguous_scope(name, time) { @first_changes_test_at(name, time) }

  claim if succeeds and bytes.is_lossless<Contents<K, Item, Time>>() { @is_saved_as(result) }

  contents = @contents()
  tests = @scope_tests()
  @checked_save(contents, tests) catch problem {
    match problem {
      TooDeep(_) => fail :too_deep
      Loss(loss) => fail :lossy(loss)
    }
  }
}

// Writes the contents, and only returns the bytes once they've loaded with the same keys and times.
// A recursive value that's too deep fails as it's written. JSON that's too deep is written anyway,
// so it has to be looked for when the bytes can't be read.
fn History.checked_save<K: Savable, Item: Savable, Time: Savable>(
  self,
  take contents: Contents<K, Item, Time>,
  tests: Map<Text, fn(K) -> Bool>,
) -> List<u8> fails TooDeep | Loss<Time> {
  saved = contents.into_save()
  loaded = History<K, Item, Time>.load(saved, @key_of, @is_same, tests) catch refusal {
    if refusal is :damaged(:unreadable) { @check_json_depth() }
    fail refusal.loss()
  }

  // Such a save would load, and show absences where no snapshot saw them.
  if not @has_same_keys_and_times(loaded) { fail Loss<Time>.altered_key_or_time }
  saved
}

// It takes the contents, so that they're freed before the bytes are loaded.
fn Contents.into_save<K: Savable + Key + Owned, Item: Savable + Owned, Time: Savable + Owned>(
  take self,
) -> List<u8> fails TooDeep {
  envelope.wrap(format_version, @encode())
}

// Returns what was lost in saving, given that the new save doesn't load with its own functions.
fn LoadRefusal.loss<K: Owned, Time: Owned + Copy>(self) -> Loss<Time> {
  match self {
    :damaged(:unreadable) => :unreadable
    :wrong_key(_) => :wrong_key
    :unchanged(_, time) => :unchanged(time)

    // A history's own times are always in order, so some must have been read back as others.
    :damaged(:inconsistent) => :altered_key_or_time

    // These can't happen, since the envelope has just been made and each name has its test. But a
    // panic here would keep a program that saves from proving `must not panic`.
    :damaged(:no_signature | :wrong_size | :wrong_checksum)
      | :later_version(_)
      | :missing_scope(_) => :unreadable
  }
}

// Whether a loaded copy has each of the keys, with periods that begin and end when its own do, and
// the same times for the past snapshots and the newest. Items aren't compared, since a part of one
// may be left out.
fn History.has_same_keys_and_times(self, loaded: History<K, Item, Time>) -> Bool {
  @latest == loaded.latest
    and @coverage.map(past => past.time) == loaded.coverage.map(past => past.time)
    and @timelines.all((key, timeline) => {
      loaded.timelines.get(key) is some(twin) and periods.begin_and_end_alike(timeline, twin)
    })
}

// Fails if some item can't be read back, and holds JSON that's too deep. Each is tried alone, since
// a `json.RawJson` in another item may be just as deep and do no harm.
fn History.check_json_depth<K: Savable, Item: Savable, Time: Savable>(self) fails TooDeep {
  for key, timeline in @timelines {
    for period in timeline {
      alone = Contents<K, Item, Time> {
        timelines: Map.of_pairs([(key, [period])]),
        coverage: [],
        latest: none,
      }

      encoded = alone.encode()
      if Contents<K, Item, Time>.decode(encoded) is none and deep_json.is_in(encoded) {
        fail TooDeep {}
      }
    }
  }
}

// Returns the test for each name that the history has used.
fn History.scope_tests(self) -> Map<Text, fn(K) -> Bool> fails SaveRefusal<Time> {
  claim if succeeds { @has_one_test_per_name() }
  claim if fails {
    fails :ambiguous_scope(name, time) and @first_changes_test_at(name, time)
  }

  var tests = Map<Text, fn(K) -> Bool>()
  for at, past in @coverage {
    invariant every name: Text {
      if @first_use(name) is some(first) and first < at {
        tests.get(name) is some(kept)
          and @coverage[first].scope is :named(_, given)
          and identical(kept, given)
      } else {
        not tests.has(name)
      }
    }

    invariant every done in 0..at {
      every name: Text { not @changes_test(done, name) }
    }

    :named(name, matches) = past.scope else continue
    if tests.get(name) is some(first) {
      if first != matches { fail :ambiguous_scope(name, past.time) }
    } else {
      tests[name] = matches
    }
  }

  tests
}

fn History.contents(self) -> Contents<K, Item, Time> fails SaveRefusal<Time> {
  claim if succeeds { @has_contents(result) }

  var coverage = List<SavedCoverage<Time>>()
  for past in @coverage {
    prove if past.scope is :matching(_) { @has_unnamed_scope_at(past.time) }
    name: Text? = match past.scope {
      :everything => none
      :named(given, _) => given
      :matching(_) => fail :unnamed_scope(past.time)
      :keys(_) => panic("a set of keys is kept as timelines")
    }

    coverage.push(SavedCoverage { time: past.time, name })
  }

  Contents { timelines: @timelines, coverage, latest: @latest }
}

// Loads what `save` returned. Pass the functions that the history was made with, and in `scopes`
// the test for each name that it has used. Other names are ignored.
pub fn History.load<K: Savable, Item: Savable, Time: Savable>(
  saved: [u8],
  take key_of: fn(Item) -> K,
  take is_same: fn(Item, Item) -> Bool,
  scopes: Map<Text, fn(K) -> Bool> = Map(),
) -> History<K, Item, Time> fails LoadRefusal<K, Time> {
  // So History's own claims rule out overlaps and unchanged neighbors, by the functions given here.
  claim if succeeds {
    identical(result.key_of, old key_of) and identical(result.is_same, old is_same)
  }

  claim every original: History<K, Item, Time> {
    if bytes.is_lossless<Contents<K, Item, Time>>()
        and original.is_saved_as(saved)
        and identical(original.key_of, old key_of)
        and identical(original.is_same, old is_same)
        and original.has_tests_in(scopes) {
      succeeds and identical(result, original)
    }
  }

  claim if not envelope.is_intact(saved) { fails :damaged(_) }
  claim every version: Int {
    (fails :later_version(given) and given == version)
      == (envelope.version_of(saved) == version and version > format_version)
  }

  proof maps_go_by_entries()
  opened = envelope.open(saved) catch damage { fail :damaged(damage) }
  if opened.version > format_version { fail :later_version(opened.version) }
  if opened.version < format_version { fail :damaged(:unreadable) }

  contents = Contents<K, Item, Time>.decode(opened.contents) else fail :damaged(:unreadable)

  History<K, Item, Time>.restore(contents, key_of, is_same, scopes)
}

// Puts the functions back, once it has checked that they and the contents make a history.
fn History.restore(
  take contents: Contents<K, Item, Time>,
  take key_of: fn(Item) -> K,
  take is_same: fn(Item, Item) -> Bool,
  scopes: Map<Text, fn(K) -> Bool>,
) -> History<K, Item, Time> fails LoadRefusal<K, Time> {
  claim every original: History<K, Item, Time> {
    if original.has_contents(old contents)
        and identical(original.key_of, old key_of)
        and identical(original.is_same, old is_same)
        and original.has_tests_in(scopes) {
      succeeds and identical(result, original)
    }
  }

  if not contents.is_consistent() { fail :damaged(:inconsistent) }

  var coverage = List<Coverage<K, Time>>()
  for at, past in contents.coverage {
    invariant coverage.size == at and every done in 0..at {
      contents.coverage[done].stands_for(coverage[done])
        and coverage[done].scope.has_test_in(scopes)
    }

    scope: Scope<K> = if past.name is some(name) {
      :named(name, scopes.get(name) else fail :missing_scope(name))
    } else {
      :everything
    }

    coverage.push(Coverage { time: past.time, scope })
  }

  for key, timeline in contents.timelines {
    if timeline.any(period => period.item is some(item) and key_of(item) != key) {
      fail :wrong_key(key)
    }

    if periods.find_unchanged(timeline, is_same) is some(at) {
      fail :unchanged(key, timeline[at].first_seen)
    }
  }

  History { key_of, is_same, timelines: contents.timelines, coverage, latest: contents.latest }
}

// Whether each key has a period, and all the times are in order and no later than the newest.
fn Contents.is_consistent<K: Key + Owned, Item: Owned, Time: Ordered + Owned>(self) -> Bool {
  claim result
    == ((every _, timeline in @timelines {
      not timeline.is_empty()
        and periods.never_overlap(timeline)
        and periods.all_end_by(timeline, @latest)
    })
      and every later, past in @coverage {
        @latest is some(newest)
          and past.time <= newest
          and every earlier in 0..later { @coverage[earlier].time <= past.time }
      })

  latest = @latest else return @timelines.is_empty() and @coverage.is_empty()
  for at, past in @coverage {
    if past.time > latest or (at > 0 and past.time < @coverage[at - 1].time) { return false }
  }

  @timelines.all((_, timeline) => {
    periods.are_in_order(timeline) and timeline.last() is some(last) and last.last_seen <= latest
  })
}

// The claims are written in terms of these definitions, which are never compiled.

pub spec fn History.has_unnamed_scope_at(self, time: Time) -> Bool {
  any past in @coverage { past.time == time and past.scope is :matching(_) }
}

pub spec fn History.has_one_test_per_name(self) -> Bool {
  every at in 0..@coverage.size {
    every name: Text { not @changes_test(at, name) }
  }
}

// Whether the first snapshot whose test differs from a name's first has this time.
pub spec fn History.first_changes_test_at(self, name: Text, time: Time) -> Bool {
  any at, past in @coverage {
    past.time == time
      and @changes_test(at, name)
      and every earlier in 0..at { not @changes_test(earlier, name) }
  }
}

// Whether a past snapshot has a name, with a different test from the one that it had first.
spec fn History.changes_test(self, at: Int, name: Text) -> Bool {
  first = @first_use(name) else return false
  first < at
    and @coverage.get(at)?.scope is some(:named(given, later_test))
    and given == name
    and @coverage[first].scope is :named(_, first_test)
    and first_test != later_test
}

spec fn History.first_use(self, name: Text) -> Int? {
  @coverage.find_where(past => past.scope is :named(given, _) and given == name)
}

// Whether some bytes are a save of this history.
pub spec fn History.is_saved_as<K: Savable, Item: Savable, Time: Savable>(
  self,
  saved: [u8],
) -> Bool {
  // With no claim here, Stet would check `History` for unknown types, which have no functions to
  // store (see proofs/instance.stet).
  claim if result { envelope.is_intact(saved) }

  any contents: Contents<K, Item, Time> {
    @has_contents(contents)
      and bytes.fits(contents)
      and envelope.holds(saved, format_version, bytes.written(contents))
  }
}

spec fn History.has_contents(self, contents: Contents<K, Item, Time>) -> Bool {
  identical(contents.timelines, @timelines)
    and contents.latest == @latest
    and contents.coverage.size == @coverage.size
    and every at, past in @coverage { contents.coverage[at].stands_for(past) }
}

spec fn SavedCoverage.stands_for<Time: Key + Owned, K: Key + Owned>(
  self,
  past: Coverage<K, Time>,
) -> Bool {
  @time == past.time
    and if @name is some(name) {
      past.scope is :named(given, _) and given == name
    } else {
      past.scope is :everything
    }
}

// Whether each name that the history has used is given the test that it had then.
pub spec fn History.has_tests_in(self, scopes: Map<Text, fn(K) -> Bool>) -> Bool {
  every past in @coverage { past.scope.has_test_in(scopes) }
}

spec fn Scope.has_test_in(self, scopes: Map<Text, fn(K) -> Bool>) -> Bool {
  :named(name, matches) = self else return true
  scopes.get(name) is some(given) and identical(given, matches)
}
