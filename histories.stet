// Condenses dated listings, such as a catalog that was saved every night, into the periods during
// which each item stayed the same.

pub module

part proofs/instance, proofs/rules

import ./boundaries
import ./periods { Step }

pub type Period<Item: Owned, Time: Owned> = periods.Period<Item, Time>
pub type Reading<Item: Owned, Time: Owned> = periods.Reading<Item, Time>
pub type Boundary<Item: Owned, Time: Owned> = boundaries.Boundary<Item, Time>
pub type Change<Item: Owned> = boundaries.Change<Item>

// The keys that a snapshot would have listed if they'd been there. It's a set of keys and not a
// test of items, since a missing item can't be looked at. `matching` takes a named function, as in
// `:matching(is_in_department(_, "tools/"))`.
pub type Scope<K: Key + Owned> = everything | keys(Set<K>) | matching(fn(K) -> Bool)

pub fn Scope.covers(self, key: K) -> Bool {
  claim result == @includes(key)

  match self {
    :everything => true
    :keys(keys) => keys.has(key)
    :matching(matches) => matches(key)
  }
}

// What was listed at one time. A key that's in the scope and isn't listed was absent. An item
// that's listed was present, whatever the scope says. The scope has no default, since a partial
// listing that's taken for a full one would remove everything else.
pub data Snapshot<K: Key + Owned, Item: Owned, Time: Owned> {
  time: Time,
  items: List<Item>,
  scope: Scope<K>,
}

// A past snapshot without its items.
data Coverage<K: Key + Owned, Time: Owned> { time: Time, scope: Scope<K> }

// Why a snapshot wasn't added. One that's out of order is older than the newest, and can't be
// fitted in because a period doesn't keep the times between its first and its last. In a conflict,
// a key has two states at one time, so no reading could give back both.
pub type Refusal<K: Owned, Time: Owned> =
  | out_of_order(time: Time, latest: Time)
  | conflict(key: K, time: Time)

pub Refusal<K: Shown + Owned, Time: Shown + Owned> is Shown {
  fn text(self) -> Text {
    match self {
      :out_of_order(time, latest) => "the snapshot at {time} is older than the one at {latest}"
      :conflict(key, time) => "{key} has two different states at {time}"
    }
  }
}

// The history of every item in a series of snapshots. A Time can be a Date, a Moment, an Int or
// anything else that's ordered. `Key` rules out floats, since a NaN has no place in the order.
pub type History<K: Key + Owned + Copy, Item: Owned + Copy, Time: Ordered + Key + Owned + Copy> {
  key_of: fn(Item) -> K,
  is_same: fn(Item, Item) -> Bool,
  timelines: Map<K, List<Period<Item, Time>>>,

  // These say when a key that has no timeline yet was absent. A scope that names its keys isn't
  // kept here, since each of those keys gets a timeline.
  coverage: List<Coverage<K, Time>>,

  // The time of the newest snapshot.
  pub readonly latest: Time?,
}
  claim every _, timeline in @timelines { periods.never_overlap(timeline) }
  claim every _, timeline in @timelines { periods.are_joined(timeline, @is_same) }
  claim every _, timeline in @timelines { periods.all_end_by(timeline, @latest) }
  claim every later, past in @coverage {
    @latest is some(latest)
      and past.time <= latest
      and every earlier in 0..later { @coverage[earlier].time <= past.time }
  }

// Makes the history of some snapshots, which may be in any order. Those that share a time are added
// in the order given. If they don't all fit in memory, use `History.new` and `add`.
pub fn condense<K: Key + Owned + Copy, Item: Owned + Copy, Time: Ordered + Key + Owned + Copy>(
  snapshots: [Snapshot<K, Item, Time>],
  take key_of: fn(Item) -> K,
  take is_same: fn(Item, Item) -> Bool,
) -> History<K, Item, Time> fails Refusal<K, Time> {
  claim if succeeds {
    identical(result.key_of, old key_of) and identical(result.is_same, old is_same)
  }

  claim if succeeds {
    every snapshot in snapshots { result.reproduces(snapshot) }
  }

  claim if succeeds { result.rests_on(snapshots) }
  claim if succeeds {
    every key: K {
      result.has_listed(key) == any snapshot in snapshots { lists(snapshot.items, key, old key_of) }
    }
  }

  claim if succeeds {
    if result.latest is some(latest) {
      (any snapshot in snapshots { snapshot.time == latest })
        and every snapshot in snapshots { snapshot.time <= latest }
    } else {
      snapshots.is_empty()
    }
  }

  // Only a shared time or a repeated key can be refused.
  spec has_no_ties = snapshots.all_distinct(snapshot => snapshot.time)
    and every snapshot in snapshots { has_distinct_keys(snapshot.items, old key_of) }

  claim if has_no_ties { succeeds }

  // Ties are accepted where they agree, and a refusal names a key and a time where they don't.
  claim if every snapshot in snapshots {
    every key: K {
      agree_on(snapshots, key, snapshot.time, old key_of, old is_same)
    }
  } {
    succeeds
  }

  claim if fails {
    fails :conflict(key, time) and not agree_on(snapshots, key, time, old key_of, old is_same)
  }

  // Sorting the snapshots themselves would copy every item.
  var order = List.filled_by(snapshots.size, at => at)
  order.sort_with((a, b) => snapshots[a].time < snapshots[b].time)

  var history = History<K, Item, Time>.new(key_of, is_same)
  for done, at in order {
    invariant every added in order[..done] { history.reproduces(snapshots[added]) }
    invariant if done == 0 {
      history.latest is none
    } else {
      history.latest == snapshots[order[done - 1]].time
    }

    // So a sighting that conflicts with the history also disagrees with an earlier snapshot.
    invariant every key: K {
      if history.known(key).last() is some(last) {
        any added in order[..done] {
          snapshots[added].time == last.last_seen
            and history.was_seen(snapshots[added], key, last.item)
        }
      }
    }

    prove every added in order[..done] { added != at }
    prove every key: K {
      if history.conflicts(snapshots[at], key) {
        not agree_on(snapshots, key, snapshots[at].time, history.key_of, history.is_same)
      }
    }

    history.add(snapshots[at])
  }

  history
}

// Makes an empty history. `is_same(kept, new)` says whether a new sighting continues the period
// that began with `kept`.
pub fn History.new(
  take key_of: fn(Item) -> K,
  take is_same: fn(Item, Item) -> Bool,
) -> History<K, Item, Time> {
  claim identical(result.key_of, old key_of) and identical(result.is_same, old is_same)
  claim result.latest is none and every key: K { result.known(key).is_empty() }

  History { key_of, is_same, timelines: Map(), coverage: [], latest: none }
}

// Adds the next snapshot. It may have the same time as the last one, and may list a key twice, as
// long as each key has one state at that time. If it's refused, the history is left as it was.
pub fn History.add(edit self, snapshot: Snapshot<K, Item, Time>) fails Refusal<K, Time> {
  // Only an old time or a repeated key can be refused.
  claim if (old self).is_before(snapshot.time) and has_distinct_keys(snapshot.items, @key_of) {
    succeeds
  }

  // At a new time, a key is only refused if its own listings disagree, whatever came before.
  claim if (old self).is_before(snapshot.time) and fails :conflict(key, _) {
    not agree_on([snapshot], key, snapshot.time, @key_of, @is_same)
  }

  // It's refused exactly when it's out of order or some key conflicts, and the refusal says which.
  claim succeeds
    == ((old self).is_up_to(snapshot.time)
      and every key: K { not (old self).conflicts(snapshot, key) })

  claim (fails :out_of_order(_, _)) == not (old self).is_up_to(snapshot.time)
  claim if fails :out_of_order(given, newest) { given == snapshot.time and old @latest == newest }
  claim if fails :conflict(key, given) {
    given == snapshot.time and (old self).conflicts(snapshot, key)
  }

  claim if fails { identical(self, old self) }
  claim identical(@key_of, old @key_of) and identical(@is_same, old @is_same)
  claim if succeeds { @latest == snapshot.time and @reproduces(snapshot) }

  // A key that's outside the scope and isn't listed is left alone.
  claim every key: K {
    if not snapshot.scope.includes(key) and not lists(snapshot.items, key, @key_of) {
      identical(@known(key), (old self).known(key))
    }
  }

  claim if succeeds {
    every key: K {
      @has_listed(key) == ((old self).has_listed(key) or lists(snapshot.items, key, @key_of))
    }
  }

  // Whatever an earlier snapshot showed can still be read.
  claim every key: K { periods.only_grew((old self).known(key), @known(key)) }

  // A period only begins or ends at this time if the snapshot saw its state.
  claim every key: K {
    every at, period in @known(key) {
      (at < (old self).known(key).size or period.first_seen == snapshot.time)
        and ((period.last_seen == snapshot.time and @was_seen(snapshot, key, period.item))
          or ((old self).known(key).get(at) is some(before) and identical(period, before)))
    }
  }

  // A new period keeps the very item that was listed first, and not just one that's the same.
  claim every key: K {
    every at, period in @known(key) {
      if at >= (old self).known(key).size { @lists_first(snapshot.items, key, period.item) }
    }
  }

  time = snapshot.time
  if @latest is some(latest) and time < latest { fail :out_of_order(time, latest) }

  steps = @plan(snapshot)
  for key, step in steps {
    invariant every other: K {
      if steps.has(other) and not _rest.has(other) {
        @timelines.get(other) is some(timeline)
          and periods.is_after_step((old self).known(other), steps[other], time, timeline)
      } else {
        identical(@timelines.get(other), (old @timelines).get(other))
      }
    }

    edit timeline = @timelines.get_or_insert_by(key, () => absence<K, Item, Time>(@coverage, key))
    periods.take_step(edit timeline, step, time)
  }

  if snapshot.scope is not :keys(_) { @coverage.push(Coverage { time, scope: snapshot.scope }) }
  @latest = time
}

// Works out what a snapshot does to each key, before anything is changed.
fn History.plan(self, snapshot: Snapshot<K, Item, Time>) -> Map<K, Step<Item>>
    fails Refusal<K, Time> {
  claim if @is_before(snapshot.time) and has_distinct_keys(snapshot.items, @key_of) { succeeds }
  claim if succeeds {
    every key: K { not @conflicts(snapshot, key) }
  }

  claim if fails {
    fails :conflict(key, time) and time == snapshot.time and @conflicts(snapshot, key)
  }

  claim if succeeds and @is_up_to(snapshot.time) {
    every key, step in result { periods.can_take(@known(key), step, snapshot.time, @is_same) }
  }

  claim if succeeds {
    every item in snapshot.items {
      result.get(@key_of(item)) is some(step)
        and periods.stands_for(periods.state_after(@known(@key_of(item)), step), item, @is_same)
    }
  }

  claim if succeeds {
    every key, step in result {
      lists(snapshot.items, key, @key_of)
        or (snapshot.scope.includes(key) and periods.state_after(@known(key), step) is none)
    }
  }

  claim if succeeds {
    every key: K {
      if snapshot.scope.includes(key) and (snapshot.scope is :keys(_) or @timelines.has(key)) {
        result.has(key)
      }
    }
  }

  claim if succeeds {
    every key, step in result {
      if step is :begin(state) { @lists_first(snapshot.items, key, state) }
    }
  }

  var steps = Map<K, Step<Item>>()
  for at, item in snapshot.items {
    invariant every done in snapshot.items[..at] {
      steps.get(@key_of(done)) is some(step)
        and periods.stands_for(periods.state_after(@known(@key_of(done)), step), done, @is_same)
    }

    invariant every key, _ in steps { lists(snapshot.items[..at], key, @key_of) }
    invariant every done in snapshot.items[..at] {
      not @contradicts(@key_of(done), done, snapshot.time)
    }

    invariant every first in 0..at {
      if @is_first_of_key(snapshot.items, first) {
        steps.get(@key_of(snapshot.items[first])) is some(step)
          and identical(
            step,
            if @continues(snapshot.items[first]) { :extend } else { :begin(snapshot.items[first]) },
          )
      }
    }

    invariant every key, _ in steps {
      any first in 0..at {
        @is_first_of_key(snapshot.items, first) and @key_of(snapshot.items[first]) == key
      }
    }

    invariant every later in 0..at { not @is_bad_repeat(snapshot.items, later) }

    key = @key_of(item)
    step = @step_for(key, item, snapshot.time)
    if steps.get(key) is some(first) {
      is_repeat = match first {
        :extend => step is :extend
        :begin(kept) => periods.agrees(kept, item, @is_same)
      }

      prove is_repeat == not @is_bad_repeat(snapshot.items, at)
      if not is_repeat { fail :conflict(key, snapshot.time) }
    } else {
      steps[key] = step
    }
  }

  missing = match snapshot.scope {
    :keys(keys) => keys.filter_map(key => if steps.has(key) { none } else { some(key) })
    else => @timelines.filter_map((key, _) => {
      if snapshot.scope.covers(key) and not steps.has(key) { some(key) } else { none }
    })
  }

  prove every key in missing {
    snapshot.scope.includes(key) and not lists(snapshot.items, key, @key_of)
  }

  prove every key: K {
    if snapshot.scope.includes(key) and (snapshot.scope is :keys(_) or @timelines.has(key)) {
      steps.has(key) or missing.has(key)
    }
  }

  for key in missing { steps[key] = @step_for(key, none, snapshot.time) }
  prove every key in missing { not @contradicts(key, none, snapshot.time) }
  steps
}

fn History.step_for(self, key: K, seen: read Item?, time: Time) -> Step<Item>
    fails Refusal<K, Time> {
  claim if succeeds and @is_up_to(time) { periods.can_take(@known(key), result, time, @is_same) }
  claim if succeeds {
    match result {
      :extend =>
        @known(key).last() is some(last) and periods.is_same_state(last.item, seen, @is_same)
      :begin(item) => identical(item, seen)
    }
  }

  claim if @is_before(time) { succeeds }
  claim fails == @contradicts(key, seen, time)
  claim if fails {
    fails :conflict(found, given) and found == key and given == time
  }

  step = @with_periods(key, known => periods.next_step(known, seen, time, @is_same))
  step else fail :conflict(key, time)
}

// Returns the periods of a key that has no timeline: one of absence if any snapshot covered it.
fn absence<K: Key + Owned, Item: Owned, Time: Owned + Copy>(
  coverage: [Coverage<K, Time>],
  key: K,
) -> List<Period<Item, Time>> {
  claim identical(result[..], absence_in<K, Item, Time>(coverage, key))

  first = coverage.first_where(past => past.scope.covers(key)) else return []
  last = coverage.last_where(past => past.scope.covers(key)) else return []
  [Period { item: none, first_seen: first.time, last_seen: last.time }]
}

// Returns every key that a snapshot has listed, including those that have since disappeared.
pub fn History.keys(self) -> List<K> {
  claim every key: K { result.has(key) == @has_listed(key) }
  claim result.all_distinct(key => key)

  @timelines.filter_map((key, timeline) => {
    if timeline.any(period => period.item is not none) { some(key) } else { none }
  })
}

// Returns a key's periods, oldest first, including those in which it was absent. There are none if
// no snapshot has listed or covered it.
pub fn History.periods(self, key: K) -> List<Period<Item, Time>> {
  claim identical(result[..], @known(key))
  claim periods.never_overlap(result) and periods.are_joined(result, @is_same)

  @with_periods(key, known => copy known)
}

// Returns a key's appearance, and then its changes, disappearances and returns, oldest first.
pub fn History.boundaries(self, key: K) -> List<Boundary<Item, Time>> {
  claim boundaries.are_times_of(result, @known(key))
  claim boundaries.are_changes_of(result, @known(key))

  @with_periods(key, known => boundaries.boundaries_of(known))
}

// Reads one key at any time, whether or not that's a snapshot's.
pub fn History.at(self, key: K, time: Time) -> Reading<Item, Time> {
  claim every period in @known(key) {
    if periods.spans(period, time) { periods.shows(result, period.item) }
  }

  claim (result is :unknown(_, _))
    == every period in @known(key) { not periods.spans(period, time) }

  claim if result is :unknown(before, after) {
    periods.is_last_before(before, @known(key), time)
      and periods.is_first_after(after, @known(key), time)
  }

  @with_periods(key, known => periods.reading_at(known, time))
}

// Reads each of `keys()`. It returns readings and not a list of items, since a list would make an
// item whose state is unknown look removed.
pub fn History.all_at(self, time: Time) -> Map<K, Reading<Item, Time>> {
  claim every key: K { result.has(key) == @has_listed(key) }
  claim every key, reading in result { identical(reading, @at(key, time)) }

  Map.of(@keys(), key => (key, @at(key, time)))
}

// Calls `use` with a key's periods, without copying them.
fn History.with_periods<K, Item, Time, R: Owned>(
  self,
  key: K,
  use: fn([Period<Item, Time>]) -> R,
) -> R {
  if @timelines.get(key) is some(timeline) {
    use(timeline)
  } else {
    use(absence<K, Item, Time>(@coverage, key))
  }
}

// The claims are written in terms of these definitions, which are never compiled. They state their
// conditions with `if` and not `proved require`, which every importer would have to prove again.

// What a scope means. It's kept apart from `covers`, so that one slip can't change both the code
// and its claims.
pub spec fn Scope.includes(self, key: K) -> Bool {
  self is :everything
    or (self is :keys(keys) and keys.has(key))
    or (self is :matching(matches) and matches(key))
}

// A key's periods.
pub spec fn History.known(self, key: K) -> [Period<Item, Time>] {
  if @timelines.get(key) is some(timeline) {
    timeline
  } else {
    absence_in<K, Item, Time>(@coverage, key)
  }
}

spec fn absence_in<K: Key + Owned, Item: Owned, Time: Owned + Copy>(
  coverage: [Coverage<K, Time>],
  key: K,
) -> [Period<Item, Time>] {
  first = coverage.find_where(past => past.scope.includes(key)) else return []
  last = coverage.find_last_where(past => past.scope.includes(key)) else return []
  [Period { item: none, first_seen: coverage[first].time, last_seen: coverage[last].time }]
}

// Whether a key was ever present. `add` and `condense` claim that some snapshot then listed it.
pub spec fn History.has_listed(self, key: K) -> Bool {
  any period in @known(key) { period.item is not none }
}

// Whether no snapshot so far is later than a time.
pub spec fn History.is_up_to(self, time: Time) -> Bool {
  if @latest is some(latest) { latest <= time } else { true }
}

// Whether the history holds each item that a snapshot listed, and the absence of each other key in
// its scope.
pub spec fn History.reproduces(self, snapshot: Snapshot<K, Item, Time>) -> Bool {
  (every item in snapshot.items {
    any period in @known(@key_of(item)) {
      periods.spans(period, snapshot.time) and periods.stands_for(period.item, item, @is_same)
    }
  })
    and every key: K {
      if snapshot.scope.includes(key) and not lists(snapshot.items, key, @key_of) {
        any period in @known(key) { periods.spans(period, snapshot.time) and period.item is none }
      }
    }
}

pub spec fn lists<K: Key + Owned, Item: Owned>(
  items: [Item],
  key: K,
  key_of: fn(Item) -> K,
) -> Bool {
  any item in items { key_of(item) == key }
}

// Whether every snapshot so far is earlier than a time.
pub spec fn History.is_before(self, time: Time) -> Bool {
  if @latest is some(latest) { latest < time } else { true }
}

pub spec fn has_distinct_keys<K: Key + Owned, Item: Owned>(
  items: [Item],
  key_of: fn(Item) -> K,
) -> Bool {
  every later in 0..items.size {
    every earlier in 0..later { key_of(items[earlier]) != key_of(items[later]) }
  }
}

// Whether all the sightings of a key at one time agree. If a snapshot lists it, so does each one
// that covers it. If it's listed more than once, each listing is the same as all of them, itself
// included. A key that's only sighted once always agrees.
pub spec fn agree_on<K: Key + Owned, Item: Owned, Time: Ordered + Key + Owned>(
  snapshots: [Snapshot<K, Item, Time>],
  key: K,
  time: Time,
  key_of: fn(Item) -> K,
  is_same: fn(Item, Item) -> Bool,
) -> Bool {
  every a, one in snapshots {
    every b, other in snapshots {
      if one.time == time and other.time == time and lists(one.items, key, key_of) {
        (lists(other.items, key, key_of) or not other.scope.includes(key))
          and every i, item in one.items {
            every j, twin in other.items {
              if key_of(item) == key and key_of(twin) == key and (a != b or i != j) {
                is_same(item, twin) and is_same(item, item)
              }
            }
          }
      }
    }
  }
}

// Whether a snapshot would give a key two states at one time.
pub spec fn History.conflicts(self, snapshot: Snapshot<K, Item, Time>, key: K) -> Bool {
  if not lists(snapshot.items, key, @key_of) {
    return snapshot.scope.includes(key) and @contradicts(key, none, snapshot.time)
  }

  any at, item in snapshot.items {
    @key_of(item) == key
      and (@contradicts(key, item, snapshot.time) or @is_bad_repeat(snapshot.items, at))
  }
}

// Whether a key was already seen at this time, and the state that's kept for it is different.
spec fn History.contradicts(self, key: K, seen: Item?, time: Time) -> Bool {
  @known(key).last() is some(last)
    and last.last_seen == time
    and not periods.is_same_state(last.item, seen, @is_same)
}

// Whether an item repeats a key, and differs from what's kept after that key's first listing.
spec fn History.is_bad_repeat(self, items: [Item], at: Int) -> Bool {
  item = items.get(at) else return false
  any first in 0..at {
    @is_first_of_key(items, first)
      and @key_of(items[first]) == @key_of(item)
      and not (if @continues(items[first]) {
        @continues(item)
      } else {
        @is_same(items[first], item)
      })
  }
}

// Whether a state is the first item that's listed with a key, or none if there isn't one.
pub spec fn History.lists_first(self, items: [Item], key: K, state: Item?) -> Bool {
  kept = state else return not lists(items, key, @key_of)
  @key_of(kept) == key
    and any at, item in items { @is_first_of_key(items, at) and identical(item, kept) }
}

spec fn History.is_first_of_key(self, items: [Item], at: Int) -> Bool {
  item = items.get(at) else return false
  every earlier in 0..at { @key_of(items[earlier]) != @key_of(item) }
}

// Whether an item is the same as the one that's kept for its key's last period.
spec fn History.continues(self, item: Item) -> Bool {
  @known(@key_of(item)).last()?.item is some(kept) and @is_same(kept, item)
}

// Whether a snapshot saw a key in some state. Absence is only seen inside its scope.
pub spec fn History.was_seen(
  self,
  snapshot: Snapshot<K, Item, Time>,
  key: K,
  state: Item?,
) -> Bool {
  if state is none {
    return snapshot.scope.includes(key) and not lists(snapshot.items, key, @key_of)
  }

  any item in snapshot.items {
    @key_of(item) == key and periods.stands_for(state, item, @is_same)
  }
}

// Whether every period begins and ends at one of these snapshots, which saw its state. Its item is
// the very one that was listed as it began.
pub spec fn History.rests_on(self, snapshots: [Snapshot<K, Item, Time>]) -> Bool {
  every key: K {
    every period in @known(key) {
      (any first in snapshots {
        first.time == period.first_seen
          and @was_seen(first, key, period.item)
          and @lists_first(first.items, key, period.item)
      })
        and any last in snapshots {
          last.time == period.last_seen and @was_seen(last, key, period.item)
        }
    }
  }
}
