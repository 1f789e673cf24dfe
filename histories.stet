// Condenses dated listings, such as a catalog that was saved every night, into the periods during
// which each item stayed the same.

pub module

import ./periods { Step }

pub type Period<Item: Owned, Time: Owned> = periods.Period<Item, Time>

// What was listed at one time.
pub data Snapshot<Item: Owned, Time: Owned> { time: Time, items: List<Item> }

// Why a snapshot wasn't added.
pub type Refusal<K: Owned, Time: Owned> =
  | out_of_order(time: Time, latest: Time)
  | conflict(key: K, time: Time)

// The history of every item in a series of snapshots. A Time can be a Date, a Moment, an Int or
// anything else that's ordered. `Key` rules out floats, since a NaN has no place in the order.
pub type History<K: Key + Owned + Copy, Item: Owned + Copy, Time: Ordered + Key + Owned + Copy> {
  key_of: fn(Item) -> K,
  is_same: fn(Item, Item) -> Bool,
  timelines: Map<K, List<Period<Item, Time>>>,

  // The time of the newest snapshot.
  pub readonly latest: Time?,
}

// Makes an empty history. `is_same(kept, new)` says whether a new sighting continues the period
// that began with `kept`.
pub fn History.new(
  take key_of: fn(Item) -> K,
  take is_same: fn(Item, Item) -> Bool,
) -> History<K, Item, Time> {
  History { key_of, is_same, timelines: Map(), latest: none }
}

// Adds the next snapshot. If it's refused, the history is left as it was.
pub fn History.add(edit self, snapshot: Snapshot<Item, Time>) fails Refusal<K, Time> {
  time = snapshot.time
  if @latest is some(latest) and time <= latest { fail :out_of_order(time, latest) }

  steps = @plan(snapshot)
  for key, step in steps {
    periods.take_step(edit @timelines.get_or_insert(key, []), step, time)
  }

  @latest = time
}

// Works out what a snapshot does to each key, before anything is changed.
fn History.plan(self, snapshot: Snapshot<Item, Time>) -> Map<K, Step<Item>> fails Refusal<K, Time> {
  var steps = Map<K, Step<Item>>()
  for item in snapshot.items {
    key = @key_of(item)
    if steps.has(key) { fail :conflict(key, snapshot.time) }
    is_unchanged = @timelines.get(key)?.last()?.item is some(kept) and @is_same(kept, item)
    steps[key] = if is_unchanged { :extend } else { :begin(item) }
  }

  for key, timeline in @timelines {
    if steps.has(key) { continue }
    steps[key] = if timeline.last()?.item is none { :extend } else { :begin(none) }
  }

  steps
}

// Returns every key that a snapshot has listed, including those that have since disappeared.
pub fn History.keys(self) -> List<K> { @timelines.keys() }

// Returns a key's periods, oldest first, including those in which it was absent.
pub fn History.periods(self, key: K) -> List<Period<Item, Time>> {
  copy @timelines.get(key) else []
}
