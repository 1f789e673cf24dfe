// Saves a history as bytes, and loads it again. README.md describes the format.
part of histories

// Raise this whenever `Contents` or `Period` is written differently.
const format_version: u32 = 1

// A history without its functions. It has the keys that were only ever absent too, since they hold
// their places in the order of keys.
data Contents<K: Key + Owned, Item: Owned, Time: Owned> {
  timelines: Map<K, List<Period<Item, Time>>>,
  coverage: List<SavedCoverage<Time>>,
  latest: Time?,
}

// `is_saved` writes the versions of the user's records, so that their `upgrade` functions work.
Contents<K: Key + Owned + Bytes<For>, Item: Owned + Bytes<For>, Time: Owned + Bytes<For>> is Bytes {
  is_saved = true
}

// A full snapshot has no name.
data SavedCoverage<Time: Owned> { time: Time, name: Text? }

// Why a history wasn't saved. `too_deep` is for a value of a recursive type that's nested too
// deeply to be read back.
pub type SaveRefusal<Time: Owned> = unnamed_scope(time: Time) | too_deep

pub SaveRefusal<Time: Shown + Owned> is Shown {
  fn text(self) -> Text {
    match self {
      :unnamed_scope(time) =>
        "the snapshot at {time} has a scope with no name, which can't be saved"
      :too_deep => "the history holds a value that's nested too deeply to be saved"
    }
  }
}

// Why a history wasn't loaded. In `unchanged`, the time is the start of the later of two
// neighboring periods that the sameness test calls the same.
pub type LoadRefusal<K: Owned, Time: Owned> =
  | damaged(Damage)
  | later_version(version: Int)
  | missing_scope(name: Text)
  | wrong_key(saved_key: K)
  | unchanged(key: K, time: Time)

pub type Damage = envelope.Damage

pub LoadRefusal<K: Shown + Owned, Time: Shown + Owned> is Shown {
  fn text(self) -> Text {
    match self {
      :damaged(damage) => "{damage}"
      :later_version(version) =>
        "the history was saved in version {version} of the format, and this reads {format_version}"
      :missing_scope(name) => "no test was given for the scope \"{name}\""
      :wrong_key(key) => "the key function gives a different key to an item saved under {key}"
      :unchanged(key, time) => "the sameness test sees no change in {key} at {time}"
    }
  }
}

// Returns the history as bytes, for `History.load`. It's refused if any snapshot's scope was
// `:matching`, so use `:named` for those.
pub fn History.save<K: Bytes<Anywhere>, Item: Bytes<Anywhere>, Time: Bytes<Anywhere>>(
  self,
) -> List<u8> fails SaveRefusal<Time> {
  contents = @contents()
  var encoded = List<u8>()
  bytes.encode_deep_to(contents, edit encoded) catch _ { fail :too_deep }
  envelope.wrap(format_version, encoded)
}

fn History.contents(self) -> Contents<K, Item, Time> fails SaveRefusal<Time> {
  var coverage = List<SavedCoverage<Time>>()
  for past in @coverage {
    name: Text? = match past.scope {
      :everything => none
      :named(given, _) => given
      :matching(_) => fail :unnamed_scope(past.time)
      :keys(_) => panic("a set of keys is kept as timelines")
    }

    coverage.push(SavedCoverage { time: past.time, name })
  }

  Contents { timelines: @timelines, coverage, latest: @latest }
}

// Loads what `save` returned. Pass the functions that the history was made with, and in `scopes`
// the test for each name that it has used. Other names are ignored.
pub fn History.load<K: Bytes<Anywhere>, Item: Bytes<Anywhere>, Time: Bytes<Anywhere>>(
  saved: [u8],
  take key_of: fn(Item) -> K,
  take is_same: fn(Item, Item) -> Bool,
  scopes: Map<Text, fn(K) -> Bool> = Map(),
) -> History<K, Item, Time> fails LoadRefusal<K, Time> {
  opened = envelope.open(saved) catch damage { fail :damaged(damage) }
  if opened.version > format_version { fail :later_version(opened.version) }
  if opened.version < format_version { fail :damaged(:unreadable) }

  contents =
    bytes.try_decode<Contents<K, Item, Time>>(opened.contents) else fail :damaged(:unreadable)

  History<K, Item, Time>.restore(contents, key_of, is_same, scopes)
}

// Puts the functions back, once it has checked that they and the contents make a history.
fn History.restore(
  take contents: Contents<K, Item, Time>,
  take key_of: fn(Item) -> K,
  take is_same: fn(Item, Item) -> Bool,
  scopes: Map<Text, fn(K) -> Bool>,
) -> History<K, Item, Time> fails LoadRefusal<K, Time> {
  if not contents.is_consistent() { fail :damaged(:inconsistent) }

  var coverage = List<Coverage<K, Time>>()
  for past in contents.coverage {
    scope: Scope<K> = if past.name is some(name) {
      :named(name, scopes.get(name) else fail :missing_scope(name))
    } else {
      :everything
    }

    coverage.push(Coverage { time: past.time, scope })
  }

  for key, timeline in contents.timelines {
    if timeline.any(period => period.item is some(item) and key_of(item) != key) {
      fail :wrong_key(key)
    }

    if periods.find_unchanged(timeline, is_same) is some(at) {
      fail :unchanged(key, timeline[at].first_seen)
    }
  }

  History { key_of, is_same, timelines: contents.timelines, coverage, latest: contents.latest }
}

// Whether each key has a period, and all the times are in order and no later than the newest.
fn Contents.is_consistent<K: Key + Owned, Item: Owned, Time: Ordered + Owned>(self) -> Bool {
  latest = @latest else return @timelines.is_empty() and @coverage.is_empty()
  for at, past in @coverage {
    if past.time > latest or (at > 0 and past.time < @coverage[at - 1].time) { return false }
  }

  @timelines.all((_, timeline) => {
    periods.are_in_order(timeline) and timeline.last() is some(last) and last.last_seen <= latest
  })
}
