// Condenses dated listings, such as a catalog that was saved every night, into the periods during
// which each item stayed the same.
//
// This file has the types. Make a history with `condense`, or with `History.new` and then `add`.
// Each job has its own part, and definitions.stet has the terms that their claims use.

pub module

part adding, condensing, reading, correcting, saving, savable
part definitions, proofs/instance, proofs/lemmas, proofs/rules

import bytes { Anywhere, Bytes }
import ./boundaries
import ./deep_json
import ./envelope
import ./periods { Step }

pub type Period<Item: Owned, Time: Owned> = periods.Period<Item, Time>
pub type Reading<Item: Owned, Time: Owned> = periods.Reading<Item, Time>
pub type Boundary<Item: Owned, Time: Owned> = boundaries.Boundary<Item, Time>
pub type Change<Item: Owned> = boundaries.Change<Item>

// The keys that a snapshot would have listed if they'd been there. It's a set of keys and not a
// test of items, since a missing item can't be looked at. `matching` takes a named function, as in
// `:matching(is_in_department(_, "tools/"))`. `named` covers the same keys, and lets the history be
// saved, with the name standing for the function.
pub type Scope<K: Key + Owned> =
  | everything
  | keys(Set<K>)
  | matching(fn(K) -> Bool)
  | named(name: Text, matches: fn(K) -> Bool)

pub fn Scope.covers(self, key: K) -> Bool {
  claim result == @includes(key)

  match self {
    :everything => true
    :keys(keys) => keys.has(key)
    :matching(matches) | :named(_, matches) => matches(key)
  }
}

// What was listed at one time. A key that's in the scope and isn't listed was absent. An item
// that's listed was present, whatever the scope says. The scope has no default, since a partial
// listing that's taken for a full one would remove everything else.
pub data Snapshot<K: Key + Owned, Item: Owned, Time: Owned> {
  time: Time,
  items: List<Item>,
  scope: Scope<K>,
}

// A past snapshot without its items.
data Coverage<K: Key + Owned, Time: Owned> { time: Time, scope: Scope<K> }

// Why a snapshot wasn't added. One that's out of order is older than the newest, and can't be
// fitted in because a period doesn't keep the times between its first and its last. In a conflict,
// a key has two states at one time, so no reading could give back both.
pub type Refusal<K: Owned, Time: Owned> =
  | out_of_order(time: Time, latest: Time)
  | conflict(key: K, time: Time)

pub Refusal<K: Shown + Owned, Time: Shown + Owned> is Shown {
  fn text(self) -> Text {
    match self {
      :out_of_order(time, latest) => "the snapshot at {time} is older than the one at {latest}"
      :conflict(key, time) => "{key} has two different states at {time}"
    }
  }
}

// The history of every item in a series of snapshots. A Time can be a Date, a Moment, an Int or
// anything else that's ordered. `Key` rules out floats, since a NaN has no place in the order.
pub type History<K: Key + Owned + Copy, Item: Owned + Copy, Time: Ordered + Key + Owned + Copy> {
  key_of: fn(Item) -> K,
  is_same: fn(Item, Item) -> Bool,
  timelines: Map<K, List<Period<Item, Time>>>,

  // These say when a key that has no timeline yet was absent. A scope that names its keys isn't
  // kept here, since each of those keys gets a timeline.
  coverage: List<Coverage<K, Time>>,

  // The time of the newest snapshot.
  pub readonly latest: Time?,
}
  claim every _, timeline in @timelines { periods.never_overlap(timeline) }
  claim every _, timeline in @timelines { periods.are_joined(timeline, @is_same) }
  claim every _, timeline in @timelines { periods.all_end_by(timeline, @latest) }
  claim every key, timeline in @timelines { periods.all_have_key(timeline, key, @key_of) }
  claim every _, timeline in @timelines { not timeline.is_empty() }
  claim every past in @coverage { past.scope is not :keys(_) }
  claim every later, past in @coverage {
    @latest is some(latest)
      and past.time <= latest
      and every earlier in 0..later { @coverage[earlier].time <= past.time }
  }

// Makes an empty history. `is_same(kept, new)` says whether a new sighting continues the period
// that began with `kept`.
pub fn History.new(
  take key_of: fn(Item) -> K,
  take is_same: fn(Item, Item) -> Bool,
) -> History<K, Item, Time> {
  claim identical(result.key_of, old key_of) and identical(result.is_same, old is_same)
  claim result.latest is none and every key: K { result.known(key).is_empty() }

  History { key_of, is_same, timelines: Map(), coverage: [], latest: none }
}
