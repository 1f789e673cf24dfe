// The claims are written in terms of these definitions, which are never compiled. They state their
// conditions with `if` and not `proved require`, which every importer would have to prove again.
// Those that are only about saving or correcting are at the end of those parts.
part of histories

// What snapshots say.

// What a scope means. It's kept apart from `covers`, so that one slip can't change both the code
// and its claims.
pub spec fn Scope.includes(self, key: K) -> Bool {
  self is :everything
    or (self is :keys(keys) and keys.has(key))
    or (self is :matching(matches) and matches(key))
    or (self is :named(_, matches) and matches(key))
}

pub spec fn lists<K: Key + Owned, Item: Owned>(
  items: [Item],
  key: K,
  key_of: fn(Item) -> K,
) -> Bool {
  any item in items { key_of(item) == key }
}

pub spec fn has_distinct_keys<K: Key + Owned, Item: Owned>(
  items: [Item],
  key_of: fn(Item) -> K,
) -> Bool {
  every later in 0..items.size {
    every earlier in 0..later { key_of(items[earlier]) != key_of(items[later]) }
  }
}

// Whether an earlier item has the same key as the one at a position.
spec fn is_repeat<K: Key + Owned, Item: Owned>(
  items: [Item],
  at: Int,
  key_of: fn(Item) -> K,
) -> Bool {
  items.get(at) is some(item) and any earlier in 0..at { key_of(items[earlier]) == key_of(item) }
}

// Whether a snapshot saw a key in some state. Absence is only seen inside its scope.
pub spec fn History.was_seen(
  self,
  snapshot: Snapshot<K, Item, Time>,
  key: K,
  state: Item?,
) -> Bool {
  if state is none {
    return snapshot.scope.includes(key) and not lists(snapshot.items, key, @key_of)
  }

  any item in snapshot.items {
    @key_of(item) == key and periods.stands_for(state, item, @is_same)
  }
}

// Whether all the sightings of a key at one time agree. If a snapshot lists it, so does each one
// that covers it. If it's listed more than once, each listing is the same as all of them, itself
// included. A key that's only sighted once always agrees.
pub spec fn agree_on<K: Key + Owned, Item: Owned, Time: Ordered + Key + Owned>(
  snapshots: [Snapshot<K, Item, Time>],
  key: K,
  time: Time,
  key_of: fn(Item) -> K,
  is_same: fn(Item, Item) -> Bool,
) -> Bool {
  every a, one in snapshots {
    every b, other in snapshots {
      if one.time == time and other.time == time and lists(one.items, key, key_of) {
        (lists(other.items, key, key_of) or not other.scope.includes(key))
          and every i, item in one.items {
            every j, twin in other.items {
              if key_of(item) == key and key_of(twin) == key and (a != b or i != j) {
                is_same(item, twin) and is_same(item, item)
              }
            }
          }
      }
    }
  }
}

// What a history holds.

// A key's periods.
pub spec fn History.known(self, key: K) -> [Period<Item, Time>] {
  if @timelines.get(key) is some(timeline) {
    timeline
  } else {
    absence_in<K, Item, Time>(@coverage, key)
  }
}

spec fn absence_in<K: Key + Owned, Item: Owned, Time: Owned + Copy>(
  coverage: [Coverage<K, Time>],
  key: K,
) -> [Period<Item, Time>] {
  first = coverage.find_where(past => past.scope.includes(key)) else return []
  last = coverage.find_last_where(past => past.scope.includes(key)) else return []
  [Period { item: none, first_seen: coverage[first].time, last_seen: coverage[last].time }]
}

// The item of a key's last period, or none if that's an absence or there isn't one.
spec fn History.last_state(self, key: K) -> Item? { @known(key).last()?.item }

// Whether an item is the same as the one that's kept for its key's last period.
spec fn History.continues(self, item: Item) -> Bool {
  @last_state(@key_of(item)) is some(kept) and @is_same(kept, item)
}

// Whether a key was ever present. `add` and `condense` claim that some snapshot then listed it.
pub spec fn History.has_listed(self, key: K) -> Bool {
  any period in @known(key) { period.item is not none }
}

// Whether no snapshot so far is later than a time.
pub spec fn History.is_up_to(self, time: Time) -> Bool {
  if @latest is some(latest) { latest <= time } else { true }
}

// Whether every snapshot so far is earlier than a time.
pub spec fn History.is_before(self, time: Time) -> Bool {
  if @latest is some(latest) { latest < time } else { true }
}

// A key's first change.

// Whether the item at a position is the first with its key to differ from the state before. The
// others in this group are built on this one.
spec fn History.is_first_change(self, items: [Item], at: Int, before: Item?) -> Bool {
  item = items.get(at) else return false
  not periods.is_same_state(before, item, @is_same) and every earlier in 0..at {
    @key_of(items[earlier]) != @key_of(item)
      or periods.is_same_state(before, items[earlier], @is_same)
  }
}

// Whether a state is the very item that's a key's first change from the state before, or none if
// the key isn't listed.
pub spec fn History.first_differs(
  self,
  items: [Item],
  key: K,
  before: Item?,
  state: Item?,
) -> Bool {
  kept = state else return not lists(items, key, @key_of)
  @key_of(kept) == key and any at, item in items {
    @is_first_change(items, at, before) and identical(item, kept)
  }
}

// The same, for a snapshot that's about to be added, so that the state before is the key's last.
pub spec fn History.changes_to(self, items: [Item], key: K, state: Item?) -> Bool {
  @first_differs(items, key, @last_state(key), state)
}

// When a snapshot is refused.

// Whether a snapshot would give a key two states at one time.
pub spec fn History.conflicts(self, snapshot: Snapshot<K, Item, Time>, key: K) -> Bool {
  if not lists(snapshot.items, key, @key_of) {
    return snapshot.scope.includes(key) and @contradicts(key, none, snapshot.time)
  }

  any at, item in snapshot.items {
    @key_of(item) == key
      and (@contradicts(key, item, snapshot.time) or @is_bad_repeat(snapshot.items, at))
  }
}

// Whether a key was already seen at this time, and the state that's kept for it is different.
spec fn History.contradicts(self, key: K, seen: Item?, time: Time) -> Bool {
  @known(key).last() is some(last)
    and last.last_seen == time
    and not periods.is_same_state(last.item, seen, @is_same)
}

// Whether an item differs from another that's its key's first change.
spec fn History.is_bad_repeat(self, items: [Item], at: Int) -> Bool {
  item = items.get(at) else return false
  any first, kept in items {
    first != at
      and @is_first_change(items, first, @last_state(@key_of(kept)))
      and @key_of(kept) == @key_of(item)
      and not @is_same(kept, item)
  }
}

// How a history matches its snapshots.

// Whether the history holds each item that a snapshot listed, and the absence of each other key in
// its scope.
pub spec fn History.reproduces(self, snapshot: Snapshot<K, Item, Time>) -> Bool {
  (every item in snapshot.items {
    any period in @known(@key_of(item)) {
      periods.spans(period, snapshot.time) and periods.stands_for(period.item, item, @is_same)
    }
  })
    and every key: K {
      if snapshot.scope.includes(key) and not lists(snapshot.items, key, @key_of) {
        any period in @known(key) { periods.spans(period, snapshot.time) and period.item is none }
      }
    }
}

// Whether every period begins and ends at one of these snapshots, which saw its state.
pub spec fn History.rests_on(self, snapshots: [Snapshot<K, Item, Time>]) -> Bool {
  every key: K {
    every at, period in @known(key) {
      @begins_at_one_of(snapshots, key, @known(key).get(at - 1)?.item, period)
        and @ends_at_one_of(snapshots, key, period)
    }
  }
}

// The period's item also has to be that snapshot's first change from the state before.
spec fn History.begins_at_one_of(
  self,
  snapshots: [Snapshot<K, Item, Time>],
  key: K,
  before: Item?,
  period: Period<Item, Time>,
) -> Bool {
  any first in snapshots {
    first.time == period.first_seen
      and @was_seen(first, key, period.item)
      and @first_differs(first.items, key, before, period.item)
  }
}

spec fn History.ends_at_one_of(
  self,
  snapshots: [Snapshot<K, Item, Time>],
  key: K,
  period: Period<Item, Time>,
) -> Bool {
  any last in snapshots {
    last.time == period.last_seen and @was_seen(last, key, period.item)
  }
}
